// Lemmas for the claims of src/timeline.stet.
part of timeline

pub proof fn recordings_stand(held: [Entry]) {
  claim every source: Source {
    every piece: Piece {
      source.is_added()
        or rules.has_piece(rules.standing(held), source, piece)
          == rules.has_piece(held, source, piece)
    }
  }

  claim every part: Span {
    rules.is_missing_part(rules.standing(held), part) == rules.is_missing_part(held, part)
  }

  arriving.added_runs_are_whole(held)
  arriving.added_runs_are_whole(rules.standing(held))
}

proof fn winners_are_best(held: [Entry], offered: [Stretch], chosen: [Stretch]) {
  require lineup.has_best_first(held, offered)
  require every stretch in chosen {
    any at in 0..offered.size { is_won_by(stretch, offered, at) }
  }

  claim are_from_best_sources(held, chosen)
}

proof fn only_an_overlap_suppresses(held: [Entry], source: Source, reach: Span) {
  require every piece: Piece {
    if rules.has_piece(held, source, piece) { reach.contains(piece.span) }
  }

  require every second in reach.start..reach.end { not is_deleted_from(held, source, second) }
  claim not rules.is_suppressed(held, source)

  prove every gone: Span {
    if gone.overlaps(reach) { not rules.is_all_deleted(held, source, gone) }
  }
}

proof fn only_an_add_fills(held: [Entry], deletion: Entry, second: Second) {
  require held.has(deletion), deletion.fact is :deleted(span, _) and span.covers(second)
  require rules.is_under_way(held, second)
  claim is_filled(held, deletion, second)
}

proof fn only_standing_counts(mine: [Entry], yours: [Entry]) {
  require entries.have_distinct_ids(mine)
  require is_permutation(rules.standing(mine), rules.standing(yours))
  claim merge(mine) == merge(yours)

  sort_alike(entries.standing(mine), entries.standing(yours))
}

proof fn sort_alike(mine: List<Entry>, yours: List<Entry>) {
  require is_permutation(mine, yours), entries.have_distinct_ids(mine)
  claim identical(in_order(mine), in_order(yours))
}
