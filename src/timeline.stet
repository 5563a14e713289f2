// Chooses the source of each second of one runner's training.
import ./contest
import ./entries { Entry }
import ./pieces { Meters, Piece }
import ./recordings { Recording, Source }
import ./spans { Span }

// Some seconds of one piece.
pub data Stretch { span: Span, source: Source, piece: Piece } where piece.span.contains(span)

pub fn Stretch.meters(self) -> Meters { @piece.meters_in(@span) }

pub data Timeline {
  recordings: List<Recording>,  // These leave out the ones that a deletion suppresses.
  stretches: List<Stretch>,     // These are the seconds that count, in order of time.
}

pub fn merge(held: [Entry]) -> Timeline {
  // Sorting comes first, so that nothing below can depend on the order of arrival.
  sorted = held.sorted_by(entry => (entry.author[..], entry.number))
  deleted = entries.deletions(sorted)
  ranked = surviving(recordings.gather(sorted), deleted)
  Timeline { stretches: choose(deleted, offers(ranked)), recordings: ranked }
}

fn surviving(take ranked: List<Recording>, deleted: [Span]) -> List<Recording> {
  joined = spans.union(deleted)
  ranked.retain(recording => not joined.any(span => recording.is_suppressed_by(span)))
  ranked
}

// Every stretch that could count, with the best first.
fn offers(ranked: [Recording]) -> List<Stretch> {
  ranked.flat_map(recording => {
    recording.pieces.map(piece => Stretch { span: piece.span, source: recording.source, piece })
  })
}

// Gives each second to the first offer that covers it, unless it's deleted.
fn choose(deleted: [Span], offered: [Stretch]) -> List<Stretch> {
  var chosen = List<Stretch>()
  for win in contest.decide(copy deleted + offered.map(offer => offer.span)) {
    if win.entrant >= deleted.size {
      chosen.push(Stretch { ..offered[win.entrant - deleted.size], span: win.span })
    }
  }

  chosen
}
