// Restates the order of the offers in terms of the entries, as src/rules.stet has it.
part of lineup

pub proof fn first_offer_is_best(
  held: [Entry],
  ranked: [Recording],
  corrections: [Signed],
  offered: [Stretch],
) {
  require recordings.are_live(held, ranked), entries.are_corrections_of(held, corrections)
  require every offer in offered { recordings.include(ranked, offer.source, offer.piece) }
  require are_lined_up(offered, ranked, corrections)
  claim has_best_first(held, offered)

  prove every at, offer in offered {
    every second: Second {
      if leads(offered, at, second) { rules.is_best(held, offer.source, offer.chosen_by, second) }
    }
  } by {
    deserving_is_best(held, ranked, corrections, offer, second)
  }
}

proof fn deserving_is_best(
  held: [Entry],
  ranked: [Recording],
  corrections: [Signed],
  offer: Stretch,
  second: Second,
) {
  require recordings.are_live(held, ranked), entries.are_corrections_of(held, corrections)
  require recordings.include(ranked, offer.source, offer.piece), offer.span.covers(second)
  require deserves(offer, ranked, corrections, second)
  claim rules.is_best(held, offer.source, offer.chosen_by, second)

  prove every source: Source {
    reaches(ranked, source, second) == any piece: Piece {
      recordings.include(ranked, source, piece) and piece.span.covers(second)
    }
  }

  prove every source: Source {
    reaches(ranked, source, second) == rules.has_second(held, source, second)
  }

  prove every signed: Signed {
    every source: Source {
      if rules.applies(held, signed, source, second) {
        corrections.has(signed) and wants(signed, ranked, second)
      }
    }
  }

  prove every signed in corrections {
    if is_asked_by(offer, signed) { rules.applies(held, signed, offer.source, second) }
  }
}
