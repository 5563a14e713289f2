// What devices write down and pass on about one runner. An entry never changes once it's written,
// and runs and totals are always worked out afresh from the entries.
import ./pieces { Piece }
import ./spans { Span }

// Where a distance came from. The lowest rank is the best.
pub table Sensor | rank: Int {
  watch          | 1
  phone          | 2
}

pub type Fact =
  // `recording` is the number of the recording's first entry.
  | recorded(sensor: Sensor, recording: Size, piece: Piece)
  // A deletion names a stretch of time and not a run, so it outlives any regrouping.
  | deleted(Span)

// Each device numbers its own entries about a runner from 0, so no two share an author and a
// number.
pub data Entry { author: Text, number: Size, fact: Fact }

pub fn deletions(entries: [Entry]) -> List<Span> {
  entries.filter_map(entry => if entry.fact is :deleted(span) { span } else { none })
}
