// Groups a timeline into the runs that people see. A run has no identity of its own, since the next
// piece to arrive may join it to another.
import ./arriving
import ./naming { has_no_stale_name, loses_no_name, names_of, passed_to }
import ./rules
import ./spans { Span }
import ./timeline { Stretch, Timeline }

// `span` reaches from the first second that counts to the last. Runs that were named apart and then
// joined have all of their names, in order of time.
pub data Run {
  span: Span,
  stretches: List<Stretch>,
  names: List<Text> = [],
  is_arriving: Bool = false,
}

pub fn Run.meters(self) -> Int { @stretches.sum(stretch => stretch.meters()) }

spec fn fits_its_stretches(run: Run) -> Bool {
  run.stretches.first()?.span.start == run.span.start
    and run.stretches.last()?.span.end == run.span.end
}

spec fn are_in_order(runs: [Run]) -> Bool {
  every j in 0..runs.size {
    every i in 0..j { runs[i].span.end <= runs[j].span.start }
  }
}

// Remnants that overlap or touch, directly or through others, are one run. So deleted time ends a
// run unless an added run fills it, and a correction never reaches over seconds that can't count.
pub fn group(merged: Timeline) -> List<Run> {
  // Each stretch is in exactly one run.
  claim result.flat_map(run => run.stretches) == merged.stretches
  claim every run in result { fits_its_stretches(run) }

  // So the span of a deletion or a correction of one run has none of another's seconds.
  claim are_in_order(result)

  // However the runs fall, a name stays on each one that it overlaps until that run is renamed.
  claim every run in result {
    loses_no_name(run.span, run.names, merged.corrections, passed_to(run.span, merged.deletions))
  }

  claim every run in result {
    has_no_stale_name(
      run.span,
      run.names,
      merged.corrections,
      passed_to(run.span, merged.deletions),
    )
  }

  claim every run in result {
    run.is_arriving == any part in merged.missing { rules.waits_for(run.span, part) }
  }

  namings = merged.corrections.filter(signed => signed.correction.change is :name(_))
  var runs = unnamed(merged)
  for edit run in runs {
    run.names = names_of(run.span, namings, passed_to(run.span, merged.deletions))
  }

  runs
}

// The same runs, for a caller that has no use for their names.
pub fn unnamed(merged: Timeline) -> List<Run> {
  claim result.flat_map(run => run.stretches) == merged.stretches
  claim every run in result { fits_its_stretches(run) }
  claim are_in_order(result)
  claim every run in result {
    run.is_arriving == any part in merged.missing { rules.waits_for(run.span, part) }
  }

  sessions = spans.union(merged.remnants.map(remnant => remnant.span))
  var runs = List<Run>(), current: Int? = none
  for at, stretch in merged.stretches {
    invariant runs.flat_map(run => run.stretches) == merged.stretches[..at]
    invariant every run in runs { fits_its_stretches(run) }
    invariant are_in_order(runs)
    invariant every run in runs { at > 0 and run.span.end <= merged.stretches[at - 1].span.end }

    place = ended_before(sessions, stretch)
    if place != current { runs.push(Run { span: stretch.span, stretches: [] }) }
    current = place

    edit run = runs[runs.size - 1]
    run.span = run.span.hull(stretch.span)
    run.stretches.push(stretch)
  }

  for edit run in runs {
    run.is_arriving = arriving.is_still_arriving(run.span, merged.missing)
  }

  runs
}

fn ended_before(in_order: [Span], stretch: Stretch) -> Int {
  in_order.partition_point(span => span.end <= stretch.span.start)
}
