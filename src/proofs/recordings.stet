// Lemmas for the claims of src/recordings.stet.
part of recordings

proof fn each_piece_has_an_entry(held: [Entry], source: Source, piece: Piece) {
  claim rules.pieces_of(held, source).count(each => each == piece)
    == held.count(entry => rules.piece_from(entry, source) == piece)

  if held.size > 0 {
    each_piece_has_an_entry(held[..held.size - 1], source, piece)
  }
}

pub proof fn same_pieces_in_any_order(held: [Entry], sorted: [Entry], source: Source) {
  require is_permutation(sorted, held)
  claim is_permutation(rules.pieces_of(sorted, source), rules.pieces_of(held, source))

  prove every piece: Piece {
    rules.pieces_of(sorted, source).count(each => each == piece)
      == rules.pieces_of(held, source).count(each => each == piece)
  } by {
    each_piece_has_an_entry(held, source, piece)
    each_piece_has_an_entry(sorted, source, piece)  // So both sides count the same entries.
  }
}

pub proof fn whole_in_any_order(held: [Entry], sorted: [Entry], found: [Recording]) {
  require is_permutation(sorted, held), every recording in found { is_whole(sorted, recording) }
  claim every recording in found { is_whole(held, recording) }

  prove every source: Source {
    is_permutation(rules.pieces_of(sorted, source), rules.pieces_of(held, source))
  } by {
    same_pieces_in_any_order(held, sorted, source)
  }
}
