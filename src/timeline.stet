// Chooses the source of each second of one runner's training.
import ./contest
import ./entries { Entry, Signed }
import ./pieces { Meters, Piece }
import ./recordings { Recording, Source }
import ./spans { Span }

// Some seconds of one piece. `chosen_by` is the device whose correction put it ahead of its rank.
pub data Stretch { span: Span, source: Source, piece: Piece, chosen_by: Text? = none }
  where piece.span.contains(span)

pub fn Stretch.meters(self) -> Meters { @piece.meters_in(@span) }

pub data Timeline {
  recordings: List<Recording>,  // These leave out the ones that a deletion suppresses.
  stretches: List<Stretch>,     // These are the seconds that count, in order of time.
  corrections: List<Signed>,    // The latest is first.
}

pub fn merge(held: [Entry]) -> Timeline {
  // Sorting comes first, so that nothing below can depend on the order of arrival.
  sorted = held.sorted_by(entry => (entry.author[..], entry.number))
  deleted = entries.deletions(sorted)
  ranked = surviving(recordings.gather(sorted), deleted)
  corrections = entries.corrections(sorted)
  stretches = choose(deleted, offers(ranked, corrections))
  Timeline { recordings: ranked, stretches, corrections }
}

fn surviving(take ranked: List<Recording>, deleted: [Span]) -> List<Recording> {
  joined = spans.union(deleted)
  ranked.retain(recording => not joined.any(span => recording.is_suppressed_by(span)))
  ranked
}

// Every stretch that could count, with the best first: what the corrections ask for, from the
// latest back, and then every piece by its rank.
fn offers(ranked: [Recording], latest_first: [Signed]) -> List<Stretch> {
  var offered = List<Stretch>()
  for signed in latest_first {
    for recording in ranked {
      if not favors(signed, recording) { continue }
      for piece in recording.pieces {
        span = piece.span.intersection(signed.correction.span) else continue
        offered.push(Stretch { span, source: recording.source, piece, chosen_by: signed.author })
      }
    }
  }

  for recording in ranked {
    for piece in recording.pieces {
      offered.push(Stretch { span: piece.span, source: recording.source, piece })
    }
  }

  offered
}

fn favors(signed: Signed, recording: Recording) -> Bool {
  if not recording.span.overlaps(signed.correction.span) { return false }
  source = recording.source
  match signed.correction.change {
    :prefer(device) => source.device == device and source.sensor != :hand
    :distance(_) => source == Source { device: signed.author, sensor: :hand, number: signed.number }
    :name(_) => false
  }
}

// Gives each second to the first offer that covers it, unless it's deleted.
fn choose(deleted: [Span], offered: [Stretch]) -> List<Stretch> {
  var chosen = List<Stretch>()
  for win in contest.decide(copy deleted + offered.map(offer => offer.span)) {
    if win.entrant >= deleted.size {
      chosen.push(Stretch { ..offered[win.entrant - deleted.size], span: win.span })
    }
  }

  chosen
}
