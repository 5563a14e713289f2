// Lemmas for the claims of src/node.stet.
part of node

proof fn same_entries_are_a_reordering(mine: [Entry], yours: [Entry]) {
  require have_distinct_ids(mine), have_distinct_ids(yours)
  require every entry: Entry { mine.has(entry) == yours.has(entry) }
  claim is_permutation(mine, yours)
}

proof fn nothing_is_missing(held: [Entry]) {
  require has_every_last_piece(held)
  claim every part: Span { not rules.is_missing_part(held, part) }

  arriving.added_runs_are_whole(held)
}
