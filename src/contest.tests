type Small = Int where 0 <= it <= 12

fn span(start: Second, end: Second) -> Span { Span { start, end } }

expect decide([]).is_empty()

expect decide([span(2, 4), span(0, 6), span(8, 9)]) == [
  Win { span: span(0, 2), entrant: 1 },
  Win { span: span(2, 4), entrant: 0 },
  Win { span: span(4, 6), entrant: 1 },
  Win { span: span(8, 9), entrant: 2 },
]

test "each second goes to the first entrant that covers it" (drawn: List<(Small, Small)>) {
  entrants = drawn.map(((start, extra)) => span(start, start + 1 + extra))
  wins = decide(entrants)
  for second in -1..27 {
    winners = wins.filter(win => win.span.covers(second)).map(win => win.entrant)
    match entrants.find_where(entrant => entrant.start <= second < entrant.end) {
      some(first) => expect winners == [first]
      none => expect winners.is_empty()
    }
  }
}
