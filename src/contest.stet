// Decides, second by second, which of several overlapping spans comes first.
import ./spans { Second, Span }

// A span that the entrant at this position in the list has to itself.
pub data Win { span: Span, entrant: Size }

// Gives each second to the first entrant that covers it. The wins are in order of time, and one
// ends wherever any entrant starts or ends.
pub fn decide(entrants: [Span]) -> List<Win> {
  cuts = boundaries(entrants)
  var wins = List<Win>()
  for slot, winner in slot_winners(entrants, cuts) {
    if winner is some(entrant) {
      wins.push(Win { span: Span { start: cuts[slot], end: cuts[slot + 1] }, entrant })
    }
  }

  wins
}

// Every start and end, in order and once each.
fn boundaries(entrants: [Span]) -> List<Second> {
  var cuts = List<Second>()
  for span in entrants {
    cuts.push(span.start)
    cuts.push(span.end)
  }

  cuts.sort()
  cuts.dedup()
  cuts
}

// A slot is the time from one cut to the next, so an entrant covers all of it or none.
fn slot_winners(entrants: [Span], cuts: [Second]) -> List<Size?> {
  var winners = List<Size?>()
  winners.grow_to(cuts.size, none)
  for entrant, span in entrants {
    first = cuts.partition_point(cut => cut < span.start)
    end = cuts.partition_point(cut => cut < span.end)
    for slot in first..end {
      if winners[slot] is none { winners[slot] = entrant }
    }
  }

  winners
}
