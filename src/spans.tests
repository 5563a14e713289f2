type Small = Int where 0 <= it <= 12

fn span(start: Second, end: Second) -> Span { Span { start, end } }

expect span(0, 5).intersection(span(3, 9)) == span(3, 5)
expect span(0, 5).intersection(span(5, 9)) is none
expect union([span(7, 9), span(0, 3), span(3, 5), span(1, 2)]) == [span(0, 5), span(7, 9)]

test "a union has the same seconds, with a gap after each span" (drawn: List<(Small, Small)>) {
  spans = drawn.map(((start, extra)) => span(start * 3, start * 3 + 1 + extra))
  joined = union(spans)
  for second in 0..50 {
    expect joined.any(one => one.covers(second)) == spans.any(one => one.covers(second))
  }

  for at in 1..joined.size { expect joined[at - 1].end < joined[at].start }
}

expect span(0, 9).without([span(7, 12), span(2, 4), span(3, 5)]) == [span(0, 2), span(5, 7)]
expect span(3, 6).without([span(0, 3), span(8, 9)]) == [span(3, 6)]
expect span(3, 6).without([span(0, 4), span(4, 6)]).is_empty()
