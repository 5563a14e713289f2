// Lemmas for the claims of src/lineup.stet.
part of lineup

pub spec fn has_best_first(held: [Entry], offered: [Stretch]) -> Bool {
  every at, offer in offered {
    every second: Second {
      if leads(offered, at, second) { rules.is_best(held, offer.source, offer.chosen_by, second) }
    }
  }
}

// Restates the offers and their order in terms of the entries, as src/rules.stet has it.
pub proof fn first_offer_is_best(
  held: [Entry],
  ranked: [Remnant],
  corrections: [Signed],
  offered: [Stretch],
) {
  require remnants.are_left_of(held, ranked), entries.are_corrections_of(held, corrections)
  require every offer in offered { is_genuine(offer, ranked, corrections) }
  require are_lined_up(offered, ranked, corrections)
  claim has_best_first(held, offered)
  claim every offer in offered { timeline.is_recorded_or_entered(held, offer) }

  remnants.match_the_rules(held, ranked)
  wanted_means_applied(held, ranked, corrections)
}

proof fn wanted_means_applied(held: [Entry], ranked: [Remnant], corrections: [Signed]) {
  require remnants.are_left_of(held, ranked), entries.are_corrections_of(held, corrections)
  claim every signed: Signed {
    every source: Source {
      every second: Second {
        rules.applies(held, signed, source, second)
          == (corrections.has(signed) and wants_from(signed, source, ranked, second))
      }
    }
  }

  remnants.match_the_rules(held, ranked)
}

// Just the seconds that count by the rules are offered.
pub proof fn offered_seconds_count(
  held: [Entry],
  ranked: [Remnant],
  corrections: [Signed],
  offered: [Stretch],
) {
  require remnants.are_left_of(held, ranked), entries.are_corrections_of(held, corrections)
  require have_all_wanted(offered, ranked, corrections),
    every offer in offered { timeline.is_recorded_or_entered(held, offer) }
  require every remnant in ranked {
    every stretch in remnant.stretches { offered.has(stretch) }
  }

  claim every second: Second { counts(offered, second) == rules.is_counted(held, second) }

  prove every second: Second {
    every source: Source {
      if reaches(ranked, source, second) { counts(offered, second) }
    }
  }

  prove every signed in corrections {
    every second: Second {
      if rules.is_distance_at(signed, second) and is_under_way(ranked, second) {
        is_passed_over(signed, ranked, second)
          or wants_from(
            signed,
            Source { device: signed.id.author, position: signed.id.position, kind: :entered },
            ranked,
            second,
          )
      }
    }
  }
}
