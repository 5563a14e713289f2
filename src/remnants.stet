// Applies the deletions to each recording by itself, since an added run is spared by those that its
// device already held.
part proofs/remnants

import ./entries { Deletion, Entry, are_deletions_of }
import ./pieces { Piece }
import ./recordings { Recording, Source, is_whole }
import ./rules
import ./spans { Second, Span, is_clear_of }
import ./timeline { Stretch, counts }

// A part of a recording with no deleted time in it. `span` includes pauses, and `stretches` has the
// seconds that were recorded, of which there's at least one.
pub data Remnant { source: Source, span: Span, stretches: List<Stretch> }

pub spec fn is_best_first(ranked: [Remnant]) -> Bool {
  every j in 0..ranked.size {
    every i in 0..j { not rules.outranks(ranked[j].source, ranked[i].source) }
  }
}

pub spec fn holds_its_stretches(remnant: Remnant) -> Bool {
  every stretch in remnant.stretches {
    stretch.source == remnant.source
      and stretch.chosen_by is none
      and remnant.span.contains(stretch.span)
  }
}

pub spec fn reaches(left: [Remnant], source: Source, second: Int) -> Bool {
  any remnant in left {
    remnant.source == source and any stretch in remnant.stretches { stretch.span.covers(second) }
  }
}

pub spec fn is_under_way(left: [Remnant], second: Int) -> Bool {
  any remnant in left { remnant.span.covers(second) }
}

pub spec fn is_live(held: [Entry], remnant: Remnant) -> Bool {
  holds_its_stretches(remnant)
    and (every stretch in remnant.stretches { rules.is_live(held, remnant.source, stretch.piece) })
    and every second in remnant.span.start..remnant.span.end {
      rules.belongs_to(held, remnant.source, second)
    }
}

// They have all the seconds that the rules leave to this source.
spec fn have_all_of(held: [Entry], left: [Remnant], source: Source) -> Bool {
  (every second: Second {
    if rules.has_second(held, source, second) { reaches(left, source, second) }
  })
    and every second: Second {
      if rules.belongs_to(held, source, second) { is_under_way(left, second) }
    }
}

pub spec fn are_left_of(held: [Entry], left: [Remnant]) -> Bool {
  (every remnant in left { is_live(held, remnant) })
    and every source: Source { have_all_of(held, left, source) }
}

// Keeps the recordings' order. They and the deletions are those of `held`.
pub fn after(
  ranked: [Recording],
  deletions: [Deletion],
  held: ProofOnly<List<Entry>>,
) -> List<Remnant> {
  proved require every recording in ranked { is_whole(held, recording) }
  proved require recordings.has_every_source(held, ranked), are_deletions_of(held, deletions)
  claim are_left_of(held, result)
  claim if recordings.is_best_first(ranked) { is_best_first(result) }

  var left = List<Remnant>()
  for at, recording in ranked {
    invariant every remnant in left { is_live(held, remnant) }
    invariant every done in ranked[..at] { have_all_of(held, left, done.source) }
    invariant if recordings.is_best_first(ranked) {
      is_best_first(left) and every remnant in left {
        every later in at..ranked.size { not rules.outranks(ranked[later].source, remnant.source) }
      }
    }

    left.append(left_of(recording, deletions, held))
  }

  left
}

fn left_of(
  recording: Recording,
  deletions: [Deletion],
  held: ProofOnly<List<Entry>>,
) -> List<Remnant> {
  proved require is_whole(held, recording), are_deletions_of(held, deletions)
  claim every remnant in result {
    remnant.source == recording.source and is_live(held, remnant)
  }

  claim have_all_of(held, result, recording.source)

  deleted = deleted_from(recording, deletions)
  prove every entry in held {
    if entry.fact is :deleted(span, trim) { deletions.has(Deletion { id: entry.id(), span, trim }) }
  }

  proof gone_means_suppressed(held, recording, deleted)
  if recording.is_suppressed(deleted) { return [] }
  left = cut(recording, deleted)
  proof cuts_are_live(held, recording, deleted, left)
  proof cuts_have_all(held, recording, deleted, left)
  left
}

fn deleted_from(recording: Recording, deletions: [Deletion]) -> List<Span> {
  claim every span: Span {
    result.has(span) == any deletion in deletions {
      deletion.span == span
        and span.overlaps(recording.span)
        and not rules.was_added_after(recording.source, deletion.id)
    }
  }

  deletions.filter_map(deletion => {
    if not deletion.span.overlaps(recording.span) { return none }
    if recording.source.was_added_after(deletion.id) { none } else { deletion.span }
  })
}

spec fn has_piece_in(recording: Recording, span: Span) -> Bool {
  any piece in recording.pieces { piece.span.overlaps(span) }
}

// It has just what the recording does in its span.
spec fn matches_over_its_span(remnant: Remnant, recording: Recording) -> Bool {
  remnant.source == recording.source
    and holds_its_stretches(remnant)
    and has_piece_in(recording, remnant.span)
    and (every stretch in remnant.stretches { recording.pieces.has(stretch.piece) })
    and every piece in recording.pieces {
      every second: Second {
        if piece.span.covers(second) and remnant.span.covers(second) {
          counts(remnant.stretches, second)
        }
      }
    }
}

spec fn is_cut_from(recording: Recording, deleted: [Span], left: [Remnant]) -> Bool {
  (every remnant in left {
    matches_over_its_span(remnant, recording)
      and recording.span.contains(remnant.span)
      and is_clear_of(remnant.span, deleted)
  })
    and every clear: Span {
      if recording.span.contains(clear)
          and is_clear_of(clear, deleted)
          and has_piece_in(recording, clear) {
        any remnant in left { remnant.span.contains(clear) }
      }
    }
}

fn cut(recording: Recording, deleted: [Span]) -> List<Remnant> {
  claim is_cut_from(recording, deleted, result)

  recording.span.without(deleted).filter_map(span => part_of(recording, span))
}

// Returns none for paused time that's cut off from every recorded second.
fn part_of(recording: Recording, span: Span) -> Remnant? {
  claim (result is not none) == has_piece_in(recording, span)
  claim if result is some(remnant) {
    remnant.span == span and matches_over_its_span(remnant, recording)
  }

  stretches = recording.pieces.filter_map(piece => {
    Stretch { span: try piece.span.intersection(span), source: recording.source, piece }
  })

  if stretches.is_empty() { return none }
  Remnant { source: recording.source, span, stretches }
}
