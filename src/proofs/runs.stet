// Lemmas for the claims of src/runs.stet.
part of runs

spec fn have_a_session_each(runs: [Run], sessions: [Span]) -> Bool {
  every j in 0..runs.size {
    any session in sessions {
      session.contains(runs[j].span) and every i in 0..j { runs[i].span.end < session.start }
    }
  }
}

proof fn sessions_make_runs(runs: [Run], merged: Timeline, sessions: [Span]) {
  require spans.are_apart(sessions), have_a_session_each(runs, sessions)
  require every second: Second {
    spans.covers(sessions, second) == remnants.is_under_way(merged.remnants, second)
  }

  require every stretch in merged.stretches {
    any run in runs { run.span.contains(stretch.span) }
  }

  require every run in runs {
    timeline.counts(merged.stretches, run.span.start)
      and timeline.counts(merged.stretches, run.span.end - 1)
  }

  claim are_longest_links(runs, merged)

  // So no link reaches from one session into another.
  prove every session in sessions { not spans.covers(sessions, session.start - 1) }
}

// Restates the runs in terms of the entries, as src/rules.stet has it.
pub proof fn match_the_rules(held: [Entry], merged: Timeline, runs: [Run]) {
  require timeline.is_outline_of(held, merged), are_outlined_by(runs, merged)
  claim are_runs_of(held, runs)

  prove every span: Span {
    is_linked(merged, span) == rules.is_linked(rules.standing(held), span)
  }
}
