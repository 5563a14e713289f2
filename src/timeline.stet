// Chooses the source of each second of one runner's training.
import ./arriving
import ./contest
import ./entries { Counts, Deletion, Entry, Signed }
import ./lineup
import ./pieces { Meters, Piece }
import ./recordings { Source }
import ./remnants { Remnant }
import ./rules { is_deleted, is_deleted_from, is_live }
import ./spans { Second, Span }

// Some seconds of one piece. `chosen_by` is the device whose correction put it ahead of its rank.
pub data Stretch { span: Span, source: Source, piece: Piece, chosen_by: Text? = none }
  where piece.span.contains(span)

pub fn Stretch.meters(self) -> Meters { @piece.meters_in(@span) }

pub type Timeline {
  pub readonly remnants: List<Remnant>,    // What the deletions leave of the recordings.
  pub readonly stretches: List<Stretch>,   // These are the seconds that count, in order of time.
  pub readonly corrections: List<Signed>,  // The latest is first, and none is undone.
  pub readonly deletions: List<Deletion>,
  pub readonly missing: List<Span>,  // What's still to come of each recording, suppressed or not.
}
  claim entries.is_latest_first(@corrections)
  claim counts_no_second_twice(@stretches)
  claim every second: Second {
    if counts(@stretches, second) { remnants.is_under_way(@remnants, second) }
  }

pub spec fn counts(stretches: [Stretch], second: Int) -> Bool {
  any stretch in stretches { stretch.span.start <= second < stretch.span.end }
}

spec fn counts_no_second_twice(stretches: [Stretch]) -> Bool {
  every j in 0..stretches.size {
    every i in 0..j { stretches[i].span.end <= stretches[j].span.start }
  }
}

spec fn are_from_best_sources(held: [Entry], stretches: [Stretch]) -> Bool {
  every stretch in stretches {
    every second in stretch.span.start..stretch.span.end {
      rules.is_best(held, stretch.source, stretch.chosen_by, second)
    }
  }
}

spec fn lose_no_live_second(held: [Entry], stretches: [Stretch]) -> Bool {
  every source: Source {
    every piece: Piece {
      if is_live(held, source, piece) {
        every second in piece.span.start..piece.span.end {
          counts(stretches, second) or is_deleted_from(held, source, second)
        }
      }
    }
  }
}

// A run was added over this second, by a device that held the deletion.
spec fn is_filled(held: [Entry], deletion: Entry, second: Int) -> Bool {
  any source: Source {
    rules.was_added_after(source, rules.id_of(deletion)) and rules.belongs_to(held, source, second)
  }
}

// It has just the seconds that count, that belong to a recording and that are still to come.
pub spec fn is_outline_of(held: [Entry], merged: Timeline) -> Bool {
  arriving.are_missing_parts_of(held, merged.missing) and every second: Second {
    counts(merged.stretches, second) == rules.is_counted(rules.standing(held), second)
      and remnants.is_under_way(merged.remnants, second)
        == rules.is_under_way(rules.standing(held), second)
  }
}

pub fn merge(held: [Entry]) -> Timeline {
  spec standing = rules.standing(held)

  // No meter is made up, and a suppressed recording leaves no scraps, even under a correction.
  claim every stretch in result.stretches { lineup.is_held(standing, stretch) }

  // Every second of any other recording counts, unless it's deleted.
  claim lose_no_live_second(standing, result.stretches)

  claim are_from_best_sources(standing, result.stretches)
  claim entries.are_corrections_of(standing, result.corrections)
  claim is_outline_of(held, result)

  // Sorting comes first, so that nothing below can depend on the order of arrival.
  sorted = in_order(entries.standing(held))
  gathered = recordings.gather(sorted)
  missing = arriving.missing_parts(gathered)
  proof recordings.whole_in_any_order(standing, sorted, gathered)
  proof arriving.remainders_are_missing(standing, gathered, missing)
  proof recordings_stand(held)
  deletions = entries.deletions(sorted)
  ranked = remnants.after(gathered, deletions, proof_only(sorted))
  proof remnants.left_in_any_order(standing, sorted, ranked)
  corrections = entries.corrections(sorted)
  offered = lineup.offers(ranked, corrections)
  proof lineup.first_offer_is_best(standing, ranked, corrections, offered)
  proof lineup.offered_seconds_count(standing, ranked, corrections, offered)
  proof remnants.match_the_rules(standing, ranked)
  stretches = choose(offered)
  proof winners_are_best(standing, offered, stretches)
  Timeline { remnants: ranked, stretches, corrections, deletions, missing }
}

fn in_order(take held: List<Entry>) -> List<Entry> {
  claim is_permutation(result, old held), rules.is_by_author(result)

  held.sort_by(entry => (entry.author[..], entry.position))
  held
}

pub proof fn recordings_stand(held: [Entry]) {
  claim every source: Source {
    every piece: Piece {
      source.is_added()
        or rules.has_piece(rules.standing(held), source, piece)
          == rules.has_piece(held, source, piece)
    }
  }

  claim every part: Span {
    rules.is_missing_part(rules.standing(held), part) == rules.is_missing_part(held, part)
  }

  arriving.added_runs_are_whole(held)
  arriving.added_runs_are_whole(rules.standing(held))
}

spec fn is_near_deletion(held: [Entry], second: Int) -> Bool {
  any entry in held {
    entry.fact is :deleted(span, _) and span.start - 120 <= second < span.end + 120
  }
}

// Whatever is suppressed, a deletion never costs a second that's over two minutes away from it.
pub proof fn deletion_stays_near(held: [Entry], entry: Entry, second: Second) {
  require held.has(entry), not rules.is_undone(held, entry)
  require rules.measure_in(entry) is some(counted) and counted.piece.span.covers(second)

  spec standing = rules.standing(held)
  claim counts(merge(held).stretches, second) or is_near_deletion(standing, second)

  if rules.measure_in(entry) is some(measure) {
    prove every gone: Span {
      if rules.is_all_deleted(standing, measure.source, gone)
          and rules.is_recording_of(standing, measure.source, gone) {
        is_near_deletion(standing, second)
      }
    } by {
      // The nearest second of that span is deleted.
      prove is_deleted(standing, max(gone.start, min(second, gone.end - 1)))
    }
  }
}

// A recording that no deletion overlaps counts in full, however near one is.
pub proof fn separate_run_is_kept(held: [Entry], source: Source, reach: Span) {
  require every piece: Piece {
    if rules.has_piece(held, source, piece) { reach.contains(piece.span) }
  }

  require every second in reach.start..reach.end { not is_deleted(rules.standing(held), second) }
  require not source.is_added()  // That may be undone, so `added_run_counts` covers it.
  claim every piece: Piece {
    if rules.has_piece(held, source, piece) {
      every second in piece.span.start..piece.span.end { counts(merge(held).stretches, second) }
    }
  }

  only_an_overlap_suppresses(rules.standing(held), source, reach)
}

proof fn only_an_overlap_suppresses(held: [Entry], source: Source, reach: Span) {
  require every piece: Piece {
    if rules.has_piece(held, source, piece) { reach.contains(piece.span) }
  }

  require every second in reach.start..reach.end { not is_deleted_from(held, source, second) }
  claim not rules.is_suppressed(held, source)

  prove every gone: Span {
    if gone.overlaps(reach) { not rules.is_all_deleted(held, source, gone) }
  }
}

// An added run needs no recording. Unless it's undone, or a deletion that its device didn't hold
// overlaps it, each of its seconds counts, from it or from a better source.
pub proof fn added_run_counts(held: [Entry], entry: Entry, stamp: Size, run: Piece, known: Counts) {
  require entries.have_distinct_ids(held)
  require held.has(entry), entry.fact == :added(stamp, run, known), not rules.is_undone(held, entry)
  require every other in rules.standing(held) {
    if other.fact is :deleted(span, _) and span.overlaps(run.span) {
      rules.is_among(rules.id_of(other), known)
    }
  }

  claim every second in run.span.start..run.span.end { counts(merge(held).stretches, second) }

  source = Source { device: entry.author, position: entry.position, kind: :added(stamp, known) }
  prove every piece: Piece {
    rules.has_piece(rules.standing(held), source, piece) == (piece == run)
  }

  only_an_overlap_suppresses(rules.standing(held), source, run.span)
}

// No added run takes a second from a watch or a phone, whatever is corrected.
pub proof fn recording_beats_added_run(held: [Entry], recorded: Source, second: Second) {
  require recorded.kind is :recorded(_), rules.has_second(rules.standing(held), recorded, second)
  claim every stretch in merge(held).stretches {
    not (stretch.span.covers(second) and stretch.source.is_added())
  }
}

// Devices that hold the same entries get the same timeline, whatever order they hold them in.
pub proof fn order_is_ignored(mine: [Entry], yours: [Entry]) {
  require is_permutation(mine, yours)
  require entries.have_distinct_ids(mine)
  claim merge(mine) == merge(yours)

  only_standing_counts(mine, yours)
}

// A device shows just what it would if an undone change and its undos had never been written. So
// that change has no effect, and no other is taken back with it.
pub proof fn undo_takes_back_one_change(held: [Entry], change: Entry, undo: Entry, rest: [Entry]) {
  require entries.have_distinct_ids(held)
  require held.has(change), rules.is_change(change.fact), held.has(undo), rules.undoes(undo, change)
  require rest == held.filter(entry => entry != change and not rules.undoes(entry, change))
  claim merge(held) == merge(rest)

  only_standing_counts(held, rest)
}

// No undo of anything else brings back a second of a deletion, and nor does a late recording.
pub proof fn stays_deleted_until_undone(held: [Entry], deletion: Entry, second: Second) {
  require held.has(deletion), deletion.fact is :deleted(span, _) and span.covers(second)
  require every entry in held { not rules.undoes(entry, deletion) }
  claim not counts(merge(held).stretches, second)
    or is_filled(rules.standing(held), deletion, second)

  if counts(merge(held).stretches, second) {
    only_an_add_fills(rules.standing(held), deletion, second)
  }
}

proof fn only_an_add_fills(held: [Entry], deletion: Entry, second: Second) {
  require held.has(deletion), deletion.fact is :deleted(span, _) and span.covers(second)
  require rules.is_under_way(held, second)
  claim is_filled(held, deletion, second)
}

proof fn only_standing_counts(mine: [Entry], yours: [Entry]) {
  require entries.have_distinct_ids(mine)
  require is_permutation(rules.standing(mine), rules.standing(yours))
  claim merge(mine) == merge(yours)

  sort_alike(entries.standing(mine), entries.standing(yours))
}

proof fn sort_alike(mine: List<Entry>, yours: List<Entry>) {
  require is_permutation(mine, yours), entries.have_distinct_ids(mine)
  claim identical(in_order(mine), in_order(yours))
}

// The stretch is a part of this offer, and no better offer has any of its seconds.
spec fn is_won_by(stretch: Stretch, offered: [Stretch], at: Int) -> Bool {
  0 <= at < offered.size
    and offered[at].span.contains(stretch.span)
    and stretch.source == offered[at].source
    and stretch.piece == offered[at].piece
    and stretch.chosen_by == offered[at].chosen_by
    and every better in 0..at { not offered[better].span.overlaps(stretch.span) }
}

proof fn winners_are_best(held: [Entry], offered: [Stretch], chosen: [Stretch]) {
  require lineup.has_best_first(held, offered)
  require every stretch in chosen {
    any at in 0..offered.size { is_won_by(stretch, offered, at) }
  }

  claim are_from_best_sources(held, chosen)
}

// Gives each second to the first offer that covers it.
fn choose(offered: [Stretch]) -> List<Stretch> {
  claim counts_no_second_twice(result)
  claim every stretch in result {
    any at in 0..offered.size { is_won_by(stretch, offered, at) }
  }

  claim every second: Second { counts(result, second) == counts(offered, second) }

  wins = contest.decide(offered.map(offer => offer.span))
  wins.map(win => Stretch { ..offered[win.entrant], span: win.span })
}
