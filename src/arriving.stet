// Tells which runs a device has only a part of, as it may after a dropped contact.
part promises/arriving, proofs/arriving

import ./entries { Entry }
import ./recordings { Recording, Source }
import ./rules
import ./spans { Span }

// A run doesn't wait for this much, since no two devices are started or stopped together.
const unawaited_seconds = 120

spec fn are_remainders(gathered: [Recording], parts: [Span]) -> Bool {
  every part: Span {
    parts.has(part) == any recording in gathered {
      part.start == recording.span.end and part.end == recording.ends_at
    }
  }
}

// Pieces arrive in order, so all that a recording lacks comes after the last one that it has.
pub fn missing_parts(gathered: [Recording]) -> List<Span> {
  claim are_remainders(gathered, result)

  gathered.filter_map(recording => {
    if recording.ends_at <= recording.span.end { return none }
    Span { start: recording.span.end, end: recording.ends_at }
  })
}

pub fn is_still_arriving(run: Span, missing: [Span]) -> Bool {
  claim result == any part in missing { rules.waits_for(run, part) }

  missing.any(part => {
    meets = part.start <= run.end and run.start <= part.end
    meets and max(run.start - part.start, part.end - run.end) > unawaited_seconds
  })
}

pub spec fn are_missing_parts_of(held: [Entry], missing: [Span]) -> Bool {
  every part: Span { missing.has(part) == rules.is_missing_part(held, part) }
}
