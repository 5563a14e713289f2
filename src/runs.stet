// Groups a timeline into the runs that people see. A run has no identity of its own, since the next
// piece to arrive may join it to another.
part promises/runs, proofs/runs

import ./arriving
import ./entries { Entry }
import ./naming { has_no_stale_name, inherited_by, loses_no_name, names_of }
import ./pieces { Piece }
import ./recordings { Source }
import ./remnants
import ./rules
import ./spans { Second, Span }
import ./timeline { Stretch, Timeline }

// `span` reaches from the first second that counts to the last. Runs that were named apart and then
// joined have all of their names, in order of time.
pub data Run {
  span: Span,
  stretches: List<Stretch>,
  names: List<Text> = [],
  is_arriving: Bool = false,
}

pub fn Run.meters(self) -> Int { @stretches.sum(stretch => stretch.meters()) }

spec fn fits_its_stretches(run: Run) -> Bool {
  run.stretches.first()?.span.start == run.span.start
    and run.stretches.last()?.span.end == run.span.end
}

spec fn are_in_order(runs: [Run]) -> Bool {
  every j in 0..runs.size {
    every i in 0..j { runs[i].span.end <= runs[j].span.start }
  }
}

spec fn is_linked(merged: Timeline, span: Span) -> Bool {
  timeline.counts(merged.stretches, span.start)
    and timeline.counts(merged.stretches, span.end - 1)
    and every second in span.start..span.end { remnants.is_under_way(merged.remnants, second) }
}

spec fn are_longest_links(runs: [Run], merged: Timeline) -> Bool {
  (every run in runs { is_linked(merged, run.span) }) and every span: Span {
    if is_linked(merged, span) {
      any run in runs { run.span.contains(span) }
    }
  }
}

pub spec fn are_outlined_by(runs: [Run], merged: Timeline) -> Bool {
  are_in_order(runs) and are_longest_links(runs, merged) and every run in runs {
    run.is_arriving == any part in merged.missing { rules.waits_for(run.span, part) }
  }
}

// They start and end just where the rules say, and are marked as the rules say.
pub spec fn are_runs_of(held: [Entry], runs: [Run]) -> Bool {
  (every run in runs {
    rules.is_run(rules.standing(held), run.span)
      and run.is_arriving == rules.is_still_arriving(held, run.span)
  })
    and every span: Span {
      if rules.is_run(rules.standing(held), span) {
        any run in runs { run.span == span }
      }
    }
}

// Each stretch is in exactly one run, and the runs are those of the rules. So the span of a
// deletion or a correction of one run has none of another's seconds.
pub spec fn are_grouped_from(runs: [Run], merged: Timeline) -> Bool {
  runs.flat_map(run => run.stretches) == merged.stretches
    and (every run in runs { fits_its_stretches(run) })
    and are_outlined_by(runs, merged)
    and every held: List<Entry> {
      if timeline.is_outline_of(held, merged) { are_runs_of(held, runs) }
    }
}

// Remnants that overlap or touch, directly or through others, are one run. So deleted time ends a
// run unless an added run fills it, and a correction never reaches over seconds that can't count.
pub fn group(merged: Timeline) -> List<Run> {
  claim are_grouped_from(result, merged)

  // However the runs fall, a name stays on each one that it overlaps until that run is renamed.
  claim every run in result {
    loses_no_name(run.span, run.names, merged.corrections, inherited_by(run.span, merged.deletions))
  }

  claim every run in result {
    has_no_stale_name(
      run.span,
      run.names,
      merged.corrections,
      inherited_by(run.span, merged.deletions),
    )
  }

  namings = merged.corrections.filter(signed => signed.correction is :name(_))
  var runs = unnamed(merged)
  for edit run in runs {
    run.names = names_of(run.span, namings, inherited_by(run.span, merged.deletions))
  }

  runs
}

// The same runs, for a caller that has no use for their names.
pub fn unnamed(merged: Timeline) -> List<Run> {
  claim are_grouped_from(result, merged)

  sessions = spans.union(merged.remnants.map(remnant => remnant.span))
  prove every second: Second {
    spans.covers(sessions, second) == remnants.is_under_way(merged.remnants, second)
  }

  prove every stretch in merged.stretches {
    any session in sessions { session.contains(stretch.span) }
  } by {
    spans.one_part_covers(stretch.span, sessions)
  }

  var runs = List<Run>(), current: Int? = none
  for at, stretch in merged.stretches {
    invariant runs.flat_map(run => run.stretches) == merged.stretches[..at]
    invariant every run in runs { at > 0 and run.span.end <= merged.stretches[at - 1].span.end }
    invariant every run in runs { fits_its_stretches(run) }

    // Each run lies in a session of its own, and the last is in the current one.
    invariant have_a_session_each(runs, sessions)
    invariant (current is none) == runs.is_empty()
    invariant if current is some(last) {
      0 <= last < sessions.size and sessions[last].contains(runs[runs.size - 1].span)
    }

    place = find_session(sessions, stretch)
    if place != current { runs.push(Run { span: stretch.span, stretches: [] }) }
    current = place

    edit run = runs[runs.size - 1]
    run.span = run.span.hull(stretch.span)
    run.stretches.push(stretch)
  }

  proof sessions_make_runs(runs, merged, sessions)
  for edit run in runs {
    invariant every each in runs { fits_its_stretches(each) }

    run.is_arriving = arriving.is_still_arriving(run.span, merged.missing)
  }

  prove every held: List<Entry> {
    if timeline.is_outline_of(held, merged) { are_runs_of(held, runs) }
  } by {
    match_the_rules(held, merged, runs)
  }

  runs
}

// The position of the session that has this stretch.
fn find_session(sessions: [Span], stretch: Stretch) -> Int {
  proved require spans.are_apart(sessions), any span in sessions { span.contains(stretch.span) }
  claim 0 <= result < sessions.size and sessions[result].contains(stretch.span)

  sessions.partition_point(span => span.end <= stretch.span.start)
}
