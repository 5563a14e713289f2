// Puts pieces back together as recordings.
import ./entries { Correction, Entry, Sensor }
import ./pieces { Piece }
import ./spans { Span }

// Identifies one recording.
pub data Source { device: Text, sensor: Sensor, number: Size }

// The pieces of a recording that have arrived so far. `span` includes the pauses between them.
pub data Recording { source: Source, span: Span, pieces: List<Piece> }

// The piece in an entry, if it has one. A distance entered by hand is a recording of one piece.
fn measured(entry: Entry) -> (Source, Piece)? {
  match entry.fact {
    :recorded(sensor, number, piece) => (Source { device: entry.author, sensor, number }, piece)
    :corrected(Correction { span, change: :distance(meters), .. }) => {
      (Source { device: entry.author, sensor: :hand, number: entry.number }, Piece { span, meters })
    }
    :corrected(_) | :deleted(_) => none
  }
}

pub spec fn holds(recording: Recording, piece: Piece) -> Bool {
  recording.pieces.has(piece) and recording.span.contains(piece.span)
}

// Returns the recordings with the best-ranked first. Those of one rank keep the entries' order.
pub fn gather(entries: [Entry]) -> List<Recording> {
  claim every entry in entries {
    if entry.fact is :recorded(_, _, piece) {
      any recording in result { holds(recording, piece) }
    }
  }

  var found = Map<Source, Recording>()
  for at, entry in entries {
    invariant every done in entries[..at] {
      if done.fact is :recorded(sensor, number, piece) {
        found.get(Source { device: done.author, sensor, number }) is some(kept)
          and holds(kept, piece)
      }
    }

    (source, piece) = measured(entry) else continue
    edit recording = found.get_or_insert(source, Recording { source, span: piece.span, pieces: [] })
    recording.span = recording.span.hull(piece.span)
    recording.pieces.push(piece)
  }

  found.values().sorted_by(recording => recording.source.sensor.rank)
}

// How far apart a runner may start, or stop, two devices for one run.
const slack_seconds = 120

// Whether this is a recording of the deleted stretch, give or take the slack at each end. Without
// the slack, nearly every late recording would leave a few seconds behind as a run of their own.
pub fn Recording.is_suppressed_by(self, deleted: Span) -> Bool {
  @span.overlaps(deleted)
    and deleted.start - slack_seconds <= @span.start
    and @span.end <= deleted.end + slack_seconds
}
