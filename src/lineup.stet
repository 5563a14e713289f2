// Lines up the candidates for a runner's seconds, by correction and then by rank.
part proofs/lineup

import ./entries { Entry, Signed }
import ./pieces { Meters, Piece }
import ./recordings { Source }
import ./remnants { Remnant, holds_its_stretches, is_under_way, reaches }
import ./rules
import ./spans { Second, Span }
import ./timeline { Stretch, counts }

// Every stretch that could count, with the best first: what the corrections ask for, from the
// latest back, and then every piece by its rank.
pub fn offers(ranked: [Remnant], latest_first: [Signed]) -> List<Stretch> {
  proved require every remnant in ranked { holds_its_stretches(remnant) }
  proved require remnants.is_best_first(ranked), entries.is_latest_first(latest_first)
  claim every remnant in ranked {
    every stretch in remnant.stretches { result.has(stretch) }
  }

  claim every offer in result { is_genuine(offer, ranked, latest_first) }
  claim are_lined_up(result, ranked, latest_first)
  claim have_all_wanted(result, ranked, latest_first)

  leading = leading_adds(ranked)
  var offered = List<Stretch>()
  for at, signed in latest_first {
    invariant are_lined_up(offered, ranked, latest_first)
    invariant have_all_wanted(offered, ranked, latest_first[..at])

    match signed.correction {
      :prefer(device) => offered.append(preferred(signed, device, ranked))
      :distance(meters) => offered.append(entered(signed, meters, ranked, leading))
      :name(_) => {}
    }
  }

  offered.append(by_rank(ranked))
  offered
}

// The stretches in which an added run is the best-ranked source.
fn leading_adds(ranked: [Remnant]) -> List<Stretch> {
  proved require every remnant in ranked { holds_its_stretches(remnant) }
  claim are_leading_adds(result, ranked)

  added = ranked.filter(remnant => remnant.source.is_added()).flat_map(remnant => remnant.stretches)
  prove every source: Source {
    every second: Second {
      has_from(added, source, second) == (source.is_added() and reaches(ranked, source, second))
    }
  }

  var leading = List<Stretch>()
  for at, stretch in added {
    invariant every source: Source {
      every second: Second {
        has_from(leading, source, second)
          == (has_from(added[..at], source, second) and is_top_ranked(source, ranked, second))
      }
    }

    leading.append(unbeaten_parts(stretch, ranked))
  }

  leading
}

fn unbeaten_parts(stretch: Stretch, ranked: [Remnant]) -> List<Stretch> {
  proved require every remnant in ranked { holds_its_stretches(remnant) }
  claim every part in result { part.source == stretch.source }
  claim every second: Second {
    counts(result, second)
      == (stretch.span.covers(second) and is_top_ranked(stretch.source, ranked, second))
  }

  var beaten = List<Span>()
  for at, rival in ranked {
    invariant every second in stretch.span.start..stretch.span.end {
      spans.covers(beaten, second) == any done in ranked[..at] {
        rules.outranks(done.source, stretch.source) and counts(done.stretches, second)
      }
    }

    if rival.span.overlaps(stretch.span) and rival.source.outranks(stretch.source) {
      spec before = beaten
      for place, better in rival.stretches {
        invariant every second: Second {
          spans.covers(beaten, second)
            == (spans.covers(before, second) or counts(rival.stretches[..place], second))
        }

        beaten.push(better.span)
      }
    }
  }

  stretch.span.without(beaten).map(span => Stretch { ..stretch, span })
}

// A distance corrects recordings and isn't one itself. So it's never suppressed, and it counts only
// where a recording is left, pauses included. A run that was added in the knowledge of it replaces
// it, wherever that run leads.
fn entered(signed: Signed, meters: Meters, ranked: [Remnant], leading: [Stretch]) -> List<Stretch> {
  proved require signed.correction == :distance(meters), are_leading_adds(leading, ranked)
  claim every offer in result {
    is_entered_by(offer, signed, ranked) and is_asked_by(offer, signed)
  }

  claim every second: Second { wants(signed, ranked, second) == counts(result, second) }

  source = Source { device: signed.id.author, position: signed.id.position, kind: :entered }
  piece = Piece { span: signed.span, meters }
  replaced = leading.filter_map(added => {
    is_newer = added.span.overlaps(piece.span) and added.source.was_added_after(signed.id)
    if is_newer { added.span } else { none }
  })

  prove every second in piece.span.start..piece.span.end {
    spans.covers(replaced, second) == is_passed_over(signed, ranked, second)
  }

  whole = Stretch { span: piece.span, source, piece, chosen_by: signed.id.author }
  parts = piece.span.without(replaced)
  var offered = List<Stretch>()
  for at, part in parts {
    invariant every second: Second {
      counts(offered, second)
        == (spans.covers(parts[..at], second) and is_under_way(ranked, second))
    }

    offered.append(while_under_way(whole, part, ranked))
  }

  offered
}

fn while_under_way(whole: Stretch, part: Span, ranked: [Remnant]) -> List<Stretch> {
  claim every offer in result {
    part.contains(offer.span)
      and offer == Stretch { ..whole, span: offer.span }
      and any remnant in ranked { remnant.span.contains(offer.span) }
  }

  claim every second: Second {
    counts(result, second) == (part.covers(second) and is_under_way(ranked, second))
  }

  ranked.filter_map(remnant => Stretch { ..whole, span: try remnant.span.intersection(part) })
}

fn preferred(signed: Signed, device: Str, ranked: [Remnant]) -> List<Stretch> {
  proved require signed.correction == :prefer(device)
  proved require every remnant in ranked { holds_its_stretches(remnant) }
  claim every offer in result { is_recorded(offer, ranked) and is_asked_by(offer, signed) }

  claim every second: Second {
    if wants(signed, ranked, second) { counts(result, second) }
  }

  var offered = List<Stretch>()
  for remnant in ranked {
    if not remnant.span.overlaps(signed.span) { continue }
    if remnant.source.device != device or remnant.source.kind is not :recorded(_) { continue }
    for at, stretch in remnant.stretches {
      invariant every done in remnant.stretches[..at] {
        every second: Second {
          if done.span.covers(second) and signed.span.covers(second) { counts(offered, second) }
        }
      }

      span = stretch.span.intersection(signed.span) else continue
      offered.push(Stretch { ..stretch, span, chosen_by: signed.id.author })
    }
  }

  offered
}

fn by_rank(ranked: [Remnant]) -> List<Stretch> {
  proved require every remnant in ranked { holds_its_stretches(remnant) }
  proved require remnants.is_best_first(ranked)
  claim every remnant in ranked {
    every stretch in remnant.stretches { result.has(stretch) }
  }

  claim every offer in result { is_recorded(offer, ranked) and offer.chosen_by is none }

  claim every at, offer in result {
    every second: Second {
      if leads(result, at, second) { is_top_ranked(offer.source, ranked, second) }
    }
  }

  var offered = List<Stretch>()
  for remnant in ranked { offered.extend(remnant.stretches) }
  offered
}

// The rest are the terms of the claims above.

// It's part of a recorded piece, or the part of a distance that lies within one recording.
spec fn is_genuine(offer: Stretch, ranked: [Remnant], corrections: [Signed]) -> Bool {
  is_recorded(offer, ranked) or any signed in corrections { is_entered_by(offer, signed, ranked) }
}

spec fn is_recorded(offer: Stretch, ranked: [Remnant]) -> Bool {
  any remnant in ranked {
    any whole in remnant.stretches {
      whole.source == offer.source
        and whole.piece == offer.piece
        and whole.span.contains(offer.span)
    }
  }
}

spec fn is_entered_by(offer: Stretch, signed: Signed, ranked: [Remnant]) -> Bool {
  offer.chosen_by is not none
    and rules.enters(signed, offer.source, offer.piece)
    and any remnant in ranked { remnant.span.contains(offer.span) }
}

spec fn is_asked_by(offer: Stretch, signed: Signed) -> Bool {
  offer.chosen_by == signed.id.author
    and signed.span.contains(offer.span)
    and rules.asks_for(signed, offer.source)
}

spec fn are_lined_up(offered: [Stretch], ranked: [Remnant], corrections: [Signed]) -> Bool {
  every at, offer in offered {
    every second: Second {
      if leads(offered, at, second) { deserves(offer, ranked, corrections, second) }
    }
  }
}

// No offer ahead of this one has the second.
pub spec fn leads(offered: [Stretch], at: Int, second: Int) -> Bool {
  0 <= at < offered.size
    and offered[at].span.covers(second)
    and every ahead in 0..at { not offered[ahead].span.covers(second) }
}

spec fn deserves(offer: Stretch, ranked: [Remnant], corrections: [Signed], second: Int) -> Bool {
  if offer.chosen_by is none {
    (every signed in corrections { not wants(signed, ranked, second) })
      and is_top_ranked(offer.source, ranked, second)
  } else {
    any signed in corrections {
      offer.chosen_by == signed.id.author
        and wants_from(signed, offer.source, ranked, second)
        and every rival in corrections {
          not (wants(rival, ranked, second) and rules.is_later(rival, signed))
        }
    }
  }
}

spec fn is_top_ranked(source: Source, ranked: [Remnant], second: Int) -> Bool {
  every other: Source {
    not (reaches(ranked, other, second) and rules.outranks(other, source))
  }
}

spec fn have_all_wanted(offered: [Stretch], ranked: [Remnant], corrections: [Signed]) -> Bool {
  every signed in corrections {
    every second: Second {
      if wants(signed, ranked, second) { counts(offered, second) }
    }
  }
}

spec fn wants(signed: Signed, ranked: [Remnant], second: Int) -> Bool {
  any source: Source { wants_from(signed, source, ranked, second) }
}

spec fn wants_from(signed: Signed, source: Source, ranked: [Remnant], second: Int) -> Bool {
  signed.span.covers(second)
    and rules.asks_for(signed, source)
    and if source.kind is :entered {
      is_under_way(ranked, second) and not is_passed_over(signed, ranked, second)
    } else {
      reaches(ranked, source, second)
    }
}

spec fn is_passed_over(signed: Signed, ranked: [Remnant], second: Int) -> Bool {
  any added: Source {
    is_leading_add(ranked, added, second) and rules.was_added_after(added, signed.id)
  }
}

spec fn is_leading_add(ranked: [Remnant], source: Source, second: Int) -> Bool {
  source.is_added() and reaches(ranked, source, second) and is_top_ranked(source, ranked, second)
}

spec fn are_leading_adds(leading: [Stretch], ranked: [Remnant]) -> Bool {
  every source: Source {
    every second: Second {
      has_from(leading, source, second) == is_leading_add(ranked, source, second)
    }
  }
}

spec fn has_from(stretches: [Stretch], source: Source, second: Int) -> Bool {
  any stretch in stretches { stretch.source == source and stretch.span.covers(second) }
}
