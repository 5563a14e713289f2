// Chooses the source of each second of one runner's training.
import ./contest
import ./entries { Entry }
import ./pieces { Meters, Piece }
import ./recordings { Recording, Source }
import ./spans { Span }

// Some seconds of one piece.
pub data Stretch { span: Span, source: Source, piece: Piece } where piece.span.contains(span)

pub fn Stretch.meters(self) -> Meters { @piece.meters_in(@span) }

pub data Timeline {
  recordings: List<Recording>,
  stretches: List<Stretch>,  // These are the seconds that count, in order of time.
}

pub fn merge(entries: [Entry]) -> Timeline {
  // Sorting comes first, so that nothing below can depend on the order of arrival.
  sorted = entries.sorted_by(entry => (entry.author[..], entry.number))
  ranked = recordings.gather(sorted)
  Timeline { stretches: choose(offers(ranked)), recordings: ranked }
}

// Every stretch that could count, with the best first.
fn offers(ranked: [Recording]) -> List<Stretch> {
  ranked.flat_map(recording => {
    recording.pieces.map(piece => Stretch { span: piece.span, source: recording.source, piece })
  })
}

// Gives each second to the first offer that covers it.
fn choose(offered: [Stretch]) -> List<Stretch> {
  wins = contest.decide(offered.map(offer => offer.span))
  wins.map(win => Stretch { ..offered[win.entrant], span: win.span })
}
