// Lemmas for the claims of src/remnants.stet.
part of remnants

// Within the recording, these are just the seconds that are deleted from it.
spec fn are_deleted_from(held: [Entry], recording: Recording, deleted: [Span]) -> Bool {
  every second in recording.span.start..recording.span.end {
    rules.is_deleted_from(held, recording.source, second)
      == any span in deleted { span.covers(second) }
  }
}

spec fn clipped(span: Span, to: Span) -> Span {
  if span.start < to.end and to.start < span.end {
    Span { start: max(span.start, to.start), end: min(span.end, to.end) }
  } else {
    span
  }
}

// So the deletions that don't overlap a recording can't help to suppress it.
proof fn only_the_overlap_suppresses(recording: Recording, gone: Span) {
  require recordings.fits_its_pieces(recording), recordings.suppresses(gone, recording)
  claim recordings.suppresses(clipped(gone, recording.span), recording)
}

proof fn gone_means_suppressed(held: [Entry], recording: Recording, deleted: [Span]) {
  require is_whole(held, recording), are_deleted_from(held, recording, deleted)
  claim recordings.is_gone(recording, deleted) == rules.is_suppressed(held, recording.source)

  prove every gone: Span {
    recordings.suppresses(gone, recording) == rules.is_recording_of(held, recording.source, gone)
  }

  prove every gone: Span {
    if recordings.suppresses(gone, recording)
        and (spans.is_covered(gone, deleted)
          or rules.is_all_deleted(held, recording.source, gone)) {
      recordings.is_gone(recording, deleted) and rules.is_suppressed(held, recording.source)
    }
  } by {
    only_the_overlap_suppresses(recording, gone)
    prove spans.is_covered(clipped(gone, recording.span), deleted)
  }
}

proof fn cuts_are_live(held: [Entry], recording: Recording, deleted: [Span], left: [Remnant]) {
  require is_whole(held, recording), are_deleted_from(held, recording, deleted)
  require not rules.is_suppressed(held, recording.source), is_cut_from(recording, deleted, left)
  claim every remnant in left { is_live(held, remnant) }

  prove every remnant in left { rules.is_unbroken(held, recording.source, remnant.span) }
}

proof fn cuts_have_all(held: [Entry], recording: Recording, deleted: [Span], left: [Remnant]) {
  require is_whole(held, recording), are_deleted_from(held, recording, deleted)
  require is_cut_from(recording, deleted, left)
  claim have_all_of(held, left, recording.source)

  prove every piece: Piece {
    if rules.has_piece(held, recording.source, piece) {
      recording.pieces.has(piece) and recording.span.contains(piece.span)
    }
  }

  prove every link: Span {
    if rules.is_unbroken(held, recording.source, link) {
      any remnant in left { remnant.span.contains(clipped(link, recording.span)) }
    }
  } by {
    prove recording.span.contains(clipped(link, recording.span))
    prove every hole in deleted { not hole.overlaps(clipped(link, recording.span)) } by {
      // Or else this second would be deleted.
      first = max(hole.start, clipped(link, recording.span).start)
      prove if hole.overlaps(clipped(link, recording.span)) {
        rules.is_deleted_from(held, recording.source, first)
      }
    }
  }

  prove every second: Second {
    if rules.has_second(held, recording.source, second) { reaches(left, recording.source, second) }
  } by {
    recorded_second_belongs(held, recording.source, second)
  }
}

pub proof fn recorded_second_belongs(held: [Entry], source: Source, second: Int) {
  require rules.has_second(held, source, second)
  claim rules.belongs_to(held, source, second)

  prove rules.is_unbroken(held, source, Span { start: second, end: second + 1 })
}

// Restates the remnants in terms of the entries, as src/rules.stet has it.
pub proof fn match_the_rules(held: [Entry], left: [Remnant]) {
  require are_left_of(held, left)
  claim every second: Second {
    is_under_way(left, second) == rules.is_under_way(held, second)
  }

  claim every second: Second {
    every source: Source {
      reaches(left, source, second) == rules.has_second(held, source, second)
    }
  }
}

pub proof fn left_in_any_order(held: [Entry], sorted: [Entry], left: [Remnant]) {
  require is_permutation(sorted, held), are_left_of(sorted, left)
  claim are_left_of(held, left)

  prove every source: Source {
    rules.is_suppressed(sorted, source) == rules.is_suppressed(held, source)
  } by {
    recordings.same_pieces_in_any_order(held, sorted, source)
    prove every gone: Span {
      rules.is_recording_of(sorted, source, gone) == rules.is_recording_of(held, source, gone)
    }

    prove every gone: Span {
      rules.is_all_deleted(sorted, source, gone) == rules.is_all_deleted(held, source, gone)
    }
  }

  prove every source: Source {
    every link: Span {
      rules.is_unbroken(sorted, source, link) == rules.is_unbroken(held, source, link)
    }
  }

  prove every source: Source {
    every second: Second {
      rules.has_second(sorted, source, second) == rules.has_second(held, source, second)
        and rules.belongs_to(sorted, source, second) == rules.belongs_to(held, source, second)
    }
  }
}
