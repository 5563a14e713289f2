// Applies the deletions to each recording by itself, since an added run is spared by those that its
// device already held.
import ./entries { Deletion, Entry, are_deletions_of }
import ./recordings { Recording, Source }
import ./rules
import ./spans { Second, Span }
import ./timeline { Stretch }

// A part of a recording with no deleted time in it. `span` includes pauses, and `stretches` has the
// seconds that were recorded, of which there's at least one.
pub data Remnant { source: Source, span: Span, stretches: List<Stretch> }

pub spec fn is_best_first(ranked: [Remnant]) -> Bool {
  every j in 0..ranked.size {
    every i in 0..j { not rules.outranks(ranked[j].source, ranked[i].source) }
  }
}

pub spec fn holds_its_stretches(remnant: Remnant) -> Bool {
  every stretch in remnant.stretches {
    stretch.source == remnant.source
      and stretch.chosen_by is none
      and remnant.span.contains(stretch.span)
  }
}

pub spec fn reaches(left: [Remnant], source: Source, second: Int) -> Bool {
  any remnant in left {
    remnant.source == source and any stretch in remnant.stretches { stretch.span.covers(second) }
  }
}

spec fn is_going(left: [Remnant], source: Source, second: Int) -> Bool {
  any remnant in left { remnant.source == source and remnant.span.covers(second) }
}

spec fn is_live(held: [Entry], remnant: Remnant) -> Bool {
  holds_its_stretches(remnant)
    and every stretch in remnant.stretches { rules.is_live(held, remnant.source, stretch.piece) }
}

// They have just the seconds that the rules leave to this source.
spec fn match_source(held: [Entry], left: [Remnant], source: Source) -> Bool {
  every second: Second {
    reaches(left, source, second) == rules.has_second(held, source, second)
      and is_going(left, source, second) == rules.belongs_to(held, source, second)
  }
}

pub spec fn are_left_of(held: [Entry], left: [Remnant]) -> Bool {
  (every remnant in left { is_live(held, remnant) })
    and every source: Source { match_source(held, left, source) }
}

// Keeps the recordings' order.
pub fn after(ranked: [Recording], deletions: [Deletion]) -> List<Remnant> {
  claim if recordings.is_best_first(ranked) { is_best_first(result) }

  var left = List<Remnant>()
  for recording in ranked {
    deleted = deleted_from(recording, deletions)
    if not recording.is_suppressed(deleted) { left.append(cut(recording, deleted)) }
  }

  left
}

fn deleted_from(recording: Recording, deletions: [Deletion]) -> List<Span> {
  deletions.filter_map(deletion => {
    if not deletion.span.overlaps(recording.span) { return none }
    if recording.source.seen.has(deletion.id) { none } else { deletion.span }
  })
}

fn cut(recording: Recording, deleted: [Span]) -> List<Remnant> {
  recording.span.without(deleted).filter_map(span => part_of(recording, span))
}

// Returns none for paused time that's cut off from every recorded second.
fn part_of(recording: Recording, span: Span) -> Remnant? {
  stretches = recording.pieces.filter_map(piece => {
    Stretch { span: try piece.span.intersection(span), source: recording.source, piece }
  })

  if stretches.is_empty() { return none }
  Remnant { source: recording.source, span, stretches }
}
