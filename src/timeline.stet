// Chooses the source of each second of one runner's training.
part promises/timeline, proofs/timeline

import ./arriving
import ./contest
import ./entries { Counts, Deletion, Entry, Signed }
import ./lineup
import ./pieces { Meters, Piece }
import ./recordings { Source }
import ./remnants { Remnant }
import ./rules { is_deleted, is_deleted_from, is_live }
import ./spans { Second, Span }

// Some seconds of one piece. `chosen_by` is the device whose correction put it ahead of its rank.
pub data Stretch { span: Span, source: Source, piece: Piece, chosen_by: Text? = none }
  where piece.span.contains(span)

pub fn Stretch.meters(self) -> Meters { @piece.meters_in(@span) }

pub type Timeline {
  pub readonly remnants: List<Remnant>,    // What the deletions leave of the recordings.
  pub readonly stretches: List<Stretch>,   // These are the seconds that count, in order of time.
  pub readonly corrections: List<Signed>,  // The latest is first, and none is undone.
  pub readonly deletions: List<Deletion>,
  pub readonly missing: List<Span>,  // What's still to come of each recording, suppressed or not.
}
  claim entries.is_latest_first(@corrections)
  claim counts_no_second_twice(@stretches)
  claim every second: Second {
    if counts(@stretches, second) { remnants.is_under_way(@remnants, second) }
  }

pub spec fn counts(stretches: [Stretch], second: Int) -> Bool {
  any stretch in stretches { stretch.span.start <= second < stretch.span.end }
}

spec fn counts_no_second_twice(stretches: [Stretch]) -> Bool {
  every j in 0..stretches.size {
    every i in 0..j { stretches[i].span.end <= stretches[j].span.start }
  }
}

spec fn are_from_best_sources(held: [Entry], stretches: [Stretch]) -> Bool {
  every stretch in stretches {
    every second in stretch.span.start..stretch.span.end {
      rules.is_best(held, stretch.source, stretch.chosen_by, second)
    }
  }
}

// It's an undeleted part of a recording, or it was entered by hand for time that belongs to one.
pub spec fn is_recorded_or_entered(held: [Entry], stretch: Stretch) -> Bool {
  every second in stretch.span.start..stretch.span.end {
    rules.is_under_way(held, second)
      and ((rules.is_live(held, stretch.source, stretch.piece)
          and not rules.is_deleted_from(held, stretch.source, second))
        or (stretch.chosen_by is not none
          and rules.was_entered(held, stretch.source, stretch.piece)))
  }
}

spec fn lose_no_live_second(held: [Entry], stretches: [Stretch]) -> Bool {
  every source: Source {
    every piece: Piece {
      if is_live(held, source, piece) {
        every second in piece.span.start..piece.span.end {
          counts(stretches, second) or is_deleted_from(held, source, second)
        }
      }
    }
  }
}

// It has just the seconds that count, that belong to a recording and that are still to come.
pub spec fn is_outline_of(held: [Entry], merged: Timeline) -> Bool {
  arriving.are_missing_parts_of(held, merged.missing) and every second: Second {
    counts(merged.stretches, second) == rules.is_counted(rules.standing(held), second)
      and remnants.is_under_way(merged.remnants, second)
        == rules.is_under_way(rules.standing(held), second)
  }
}

pub fn merge(held: [Entry]) -> Timeline {
  spec standing = rules.standing(held)

  // No meter is made up, and a suppressed recording leaves no scraps, even under a correction.
  claim every stretch in result.stretches { is_recorded_or_entered(standing, stretch) }

  // Every second of any other recording counts, unless it's deleted.
  claim lose_no_live_second(standing, result.stretches)

  claim are_from_best_sources(standing, result.stretches)
  claim entries.are_corrections_of(standing, result.corrections)
  claim is_outline_of(held, result)

  // Sorting comes first, so that nothing below can depend on the order of arrival.
  sorted = in_order(entries.standing(held))
  gathered = recordings.gather(sorted)
  missing = arriving.missing_parts(gathered)
  proof recordings.whole_in_any_order(standing, sorted, gathered)
  proof arriving.remainders_are_missing(standing, gathered, missing)
  proof recordings_stand(held)
  deletions = entries.deletions(sorted)
  ranked = remnants.after(gathered, deletions, proof_only(sorted))
  proof remnants.left_in_any_order(standing, sorted, ranked)
  corrections = entries.corrections(sorted)
  offered = lineup.offers(ranked, corrections)
  proof lineup.first_offer_is_best(standing, ranked, corrections, offered)
  proof lineup.offered_seconds_count(standing, ranked, corrections, offered)
  stretches = choose(offered)
  proof winners_are_best(standing, offered, stretches)
  Timeline { remnants: ranked, stretches, corrections, deletions, missing }
}

fn in_order(take held: List<Entry>) -> List<Entry> {
  claim is_permutation(result, old held), rules.is_by_author(result)

  held.sort_by(entry => (entry.author[..], entry.position))
  held
}

// The stretch is a part of this offer, and no better offer has any of its seconds.
spec fn is_won_by(stretch: Stretch, offered: [Stretch], at: Int) -> Bool {
  0 <= at < offered.size
    and offered[at].span.contains(stretch.span)
    and stretch.source == offered[at].source
    and stretch.piece == offered[at].piece
    and stretch.chosen_by == offered[at].chosen_by
    and every better in 0..at { not offered[better].span.overlaps(stretch.span) }
}

// Gives each second to the first offer that covers it.
fn choose(offered: [Stretch]) -> List<Stretch> {
  claim counts_no_second_twice(result)
  claim every stretch in result {
    any at in 0..offered.size { is_won_by(stretch, offered, at) }
  }

  claim every second: Second { counts(result, second) == counts(offered, second) }

  wins = contest.decide(offered.map(offer => offer.span))
  wins.map(win => Stretch { ..offered[win.entrant], span: win.span })
}
