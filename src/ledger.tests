import ./samples { piece, written_by }

fn two_pieces(author: Str) -> List<Entry> {
  written_by(author, [piece(:watch, 0, 10, 40), piece(:watch, 10, 20, 41)])
}

test "a repeat, or an entry out of turn, is ignored" {
  written = two_pieces("w")
  var held = Ledger()
  expect not held.accept(written[1])
  expect held.accept(written[0])
  expect not held.accept(written[0])
  expect held.accept(written[1])
  expect held.entries() == written
}

test "asking for the next entry until there's none copies a ledger" {
  var full = Ledger(), other = Ledger()
  for entry in two_pieces("w") + two_pieces("p") { _ = full.accept(entry) }
  while full.next_for(other.counts()) is some(entry) { expect other.accept(entry) }
  expect other == full
}
