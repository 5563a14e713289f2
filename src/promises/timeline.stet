// What users are promised of src/timeline.stet, beyond the claims on its functions.
part of timeline

// Devices that hold the same entries get the same timeline, whatever order they hold them in.
pub proof fn order_is_ignored(mine: [Entry], yours: [Entry]) {
  require is_permutation(mine, yours)
  require entries.have_distinct_ids(mine)
  claim merge(mine) == merge(yours)

  only_standing_counts(mine, yours)
}

// A device shows just what it would if an undone change and its undos had never been written. So
// that change has no effect, and no other is taken back with it.
pub proof fn undo_takes_back_one_change(held: [Entry], change: Entry, undo: Entry, rest: [Entry]) {
  require entries.have_distinct_ids(held)
  require held.has(change), rules.is_change(change.fact), held.has(undo), rules.undoes(undo, change)
  require rest == held.filter(entry => entry != change and not rules.undoes(entry, change))
  claim merge(held) == merge(rest)

  only_standing_counts(held, rest)
}

// A run was added over this second, by a device that held the deletion.
spec fn is_filled(held: [Entry], deletion: Entry, second: Int) -> Bool {
  any source: Source {
    rules.was_added_after(source, rules.id_of(deletion)) and rules.belongs_to(held, source, second)
  }
}

// No undo of anything else brings back a second of a deletion, and nor does a late recording.
pub proof fn stays_deleted_until_undone(held: [Entry], deletion: Entry, second: Second) {
  require held.has(deletion), deletion.fact is :deleted(span, _) and span.covers(second)
  require every entry in held { not rules.undoes(entry, deletion) }
  claim not counts(merge(held).stretches, second)
    or is_filled(rules.standing(held), deletion, second)

  if counts(merge(held).stretches, second) {
    only_an_add_fills(rules.standing(held), deletion, second)
  }
}

spec fn is_near_deletion(held: [Entry], second: Int) -> Bool {
  any entry in held {
    entry.fact is :deleted(span, _) and span.start - 120 <= second < span.end + 120
  }
}

// Whatever is suppressed, a deletion never costs a second that's over two minutes away from it.
pub proof fn deletion_stays_near(held: [Entry], entry: Entry, second: Second) {
  require held.has(entry), not rules.is_undone(held, entry)
  require rules.measure_in(entry) is some(counted) and counted.piece.span.covers(second)

  spec standing = rules.standing(held)
  claim counts(merge(held).stretches, second) or is_near_deletion(standing, second)

  if rules.measure_in(entry) is some(measure) {
    prove every gone: Span {
      if rules.is_all_deleted(standing, measure.source, gone)
          and rules.is_recording_of(standing, measure.source, gone) {
        is_near_deletion(standing, second)
      }
    } by {
      // The nearest second of that span is deleted.
      prove is_deleted(standing, max(gone.start, min(second, gone.end - 1)))
    }
  }
}

// A recording that no deletion overlaps counts in full, however near one is.
pub proof fn separate_run_is_kept(held: [Entry], source: Source, reach: Span) {
  require every piece: Piece {
    if rules.has_piece(held, source, piece) { reach.contains(piece.span) }
  }

  require every second in reach.start..reach.end { not is_deleted(rules.standing(held), second) }
  require not source.is_added()  // That may be undone, so `added_run_counts` covers it.
  claim every piece: Piece {
    if rules.has_piece(held, source, piece) {
      every second in piece.span.start..piece.span.end { counts(merge(held).stretches, second) }
    }
  }

  only_an_overlap_suppresses(rules.standing(held), source, reach)
}

// An added run needs no recording. Unless it's undone, or a deletion that its device didn't hold
// overlaps it, each of its seconds counts, from it or from a better source.
pub proof fn added_run_counts(held: [Entry], entry: Entry, stamp: Size, run: Piece, known: Counts) {
  require entries.have_distinct_ids(held)
  require held.has(entry), entry.fact == :added(stamp, run, known), not rules.is_undone(held, entry)
  require every other in rules.standing(held) {
    if other.fact is :deleted(span, _) and span.overlaps(run.span) {
      rules.is_among(rules.id_of(other), known)
    }
  }

  claim every second in run.span.start..run.span.end { counts(merge(held).stretches, second) }

  source = Source { device: entry.author, position: entry.position, kind: :added(stamp, known) }
  prove every piece: Piece {
    rules.has_piece(rules.standing(held), source, piece) == (piece == run)
  }

  only_an_overlap_suppresses(rules.standing(held), source, run.span)
}

// No added run takes a second from a watch or a phone, whatever is corrected.
pub proof fn recording_beats_added_run(held: [Entry], recorded: Source, second: Second) {
  require recorded.kind is :recorded(_), rules.has_second(rules.standing(held), recorded, second)
  claim every stretch in merge(held).stretches {
    not (stretch.span.covers(second) and stretch.source.is_added())
  }
}
