// Decides, second by second, which of several overlapping spans comes first.
import ./spans { Second, Span }

// A span that the entrant at this position in the list has to itself.
pub data Win { span: Span, entrant: Size }

spec fn is_in_order(wins: [Win]) -> Bool {
  every j in 0..wins.size {
    every i in 0..j { wins[i].span.end <= wins[j].span.start }
  }
}

// The winner has all of these seconds, and nobody ahead of it has any.
pub spec fn is_deserved(entrants: [Span], win: Win) -> Bool {
  win.entrant < entrants.size
    and entrants[win.entrant].contains(win.span)
    and every ahead in 0..win.entrant { not entrants[ahead].overlaps(win.span) }
}

spec fn is_rising(cuts: [Second]) -> Bool {
  every j in 0..cuts.size {
    every i in 0..j { cuts[i] < cuts[j] }
  }
}

spec fn has_every_end(cuts: [Second], entrants: [Span]) -> Bool {
  every span in entrants { cuts.has(span.start) and cuts.has(span.end) }
}

// Whether `winner` is the first entrant that covers this second, or none if no entrant does.
spec fn is_first_at(entrants: [Span], second: Int, winner: Size?) -> Bool {
  match winner {
    some(at) => {
      at < entrants.size
        and entrants[at].covers(second)
        and every ahead in 0..at { not entrants[ahead].covers(second) }
    }
    none => every span in entrants { not span.covers(second) }
  }
}

// Gives each second to the first entrant that covers it. The wins are in order of time, and one
// ends wherever any entrant starts or ends.
pub fn decide(entrants: [Span]) -> List<Win> {
  claim is_in_order(result)
  claim every win in result { is_deserved(entrants, win) }
  claim every span in entrants {
    every second in span.start..span.end {
      any win in result { win.span.covers(second) }
    }
  }

  cuts = boundaries(entrants)
  winners = slot_winners(entrants, cuts)
  var wins = List<Win>()
  for slot, winner in winners {
    invariant every span in entrants {
      every second in span.start..span.end {
        (slot < cuts.size and cuts[slot] <= second) or any win in wins { win.span.covers(second) }
      }
    }

    if winner is some(entrant) {
      wins.push(Win { span: Span { start: cuts[slot], end: cuts[slot + 1] }, entrant })
    }
  }

  wins
}

// Every start and end, in order and once each.
fn boundaries(entrants: [Span]) -> List<Second> {
  claim is_rising(result), has_every_end(result, entrants)

  var cuts = List<Second>()
  for at, span in entrants {
    invariant has_every_end(cuts, entrants[..at])

    cuts.push(span.start)
    cuts.push(span.end)
  }

  cuts.sort()
  cuts.dedup()
  cuts
}

// A slot is the time from one cut to the next, so an entrant covers all of it or none.
fn slot_winners(entrants: [Span], cuts: [Second]) -> List<Size?> {
  proved require is_rising(cuts)
  claim result.size == cuts.size
  claim every slot in 0..cuts.size { is_first_at(entrants, cuts[slot], result[slot]) }

  var winners = List<Size?>()
  winners.grow_to(cuts.size, none)
  for entrant, span in entrants {
    first = cuts.partition_point(cut => cut < span.start)
    end = cuts.partition_point(cut => cut < span.end)
    for slot in first..end {
      if winners[slot] is none { winners[slot] = entrant }
    }
  }

  winners
}
