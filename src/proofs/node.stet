// Lemmas for the claims of src/node.stet.
part of node

proof fn same_entries_are_a_reordering(mine: [Entry], yours: [Entry]) {
  require are_numbered_apart(mine), are_numbered_apart(yours)
  require every entry: Entry { mine.has(entry) == yours.has(entry) }
  claim is_permutation(mine, yours)
}

proof fn is_above_all_held(held: [Entry], corrections: [Signed], stamp: Int) {
  require entries.are_corrections_of(held, corrections)
  require every signed in corrections { signed.correction.stamp < stamp }
  claim every entry in held {
    if entry.fact is :corrected(seen) { seen.stamp < stamp }
  }

  prove every entry in held {
    if entry.fact is :corrected(correction) {
      corrections.has(Signed { author: entry.author, number: entry.number, correction })
    }
  }
}

proof fn nothing_is_missing(held: [Entry]) {
  require has_every_last_piece(held)
  claim every part: Span { not rules.is_missing_part(held, part) }
}
