// What devices write down and pass on about one runner. An entry never changes once it's written,
// and runs and totals are always worked out afresh from the entries.
import ./pieces { Piece }

// Where a distance came from. The lowest rank is the best.
pub table Sensor | rank: Int {
  watch          | 1
  phone          | 2
}

pub type Fact =
  // `recording` is the number of the recording's first entry.
  | recorded(sensor: Sensor, recording: Size, piece: Piece)

// Each device numbers its own entries about a runner from 0, so no two share an author and a
// number.
pub data Entry { author: Text, number: Size, fact: Fact }
