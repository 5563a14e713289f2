// Tells which runs a device has only a part of, as it may after a dropped contact.
import ./recordings { Recording }
import ./spans { Span }

// A run doesn't wait for this much, since no two devices are started or stopped together.
const unawaited_seconds = 120

// Pieces arrive in order, so all that a recording lacks comes after the last one that it has.
pub fn missing_parts(gathered: [Recording]) -> List<Span> {
  gathered.filter_map(recording => {
    if recording.ends_at <= recording.span.end { return none }
    Span { start: recording.span.end, end: recording.ends_at }
  })
}

pub fn is_still_arriving(run: Span, missing: [Span]) -> Bool {
  missing.any(part => {
    meets = part.start <= run.end and run.start <= part.end
    meets and max(run.start - part.start, part.end - run.end) > unawaited_seconds
  })
}
