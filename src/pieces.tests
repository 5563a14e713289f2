fn piece(start: Int, end: Int, meters: Meters) -> Piece {
  Piece { span: Span { start, end }, meters }
}

expect piece(0, 3, 10).meters_in(Span { start: 0, end: 1 }) == 3
expect piece(0, 3, 10).meters_in(Span { start: 2, end: 3 }) == 4

expect piece(0, 700, 1000).split()
  == [piece(0, 300, 428), piece(300, 600, 429), piece(600, 700, 143)]

test "the longest piece doesn't overflow" {
  longest = piece(spans.first_monday, 253_402_300_799, 1_000_000_000)
  expect longest.meters_in(longest.span) == 1_000_000_000
}

test "a leg's pieces add up to the leg" (start: i16, extra: u16, meters: Meters) {
  leg = piece(start, Int(start) + extra + 1, meters)
  parts = leg.split()
  expect parts.sum(part => part.meters) == meters
  expect parts.sum(part => part.span.seconds()) == leg.span.seconds()
  expect spans.union(parts.map(part => part.span)) == [leg.span]
}
