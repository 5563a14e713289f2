// Groups a timeline into the runs that people see. A run has no identity of its own, since the next
// piece to arrive may join it to another.
import ./spans { Span }
import ./timeline { Stretch, Timeline }

// `span` reaches from the first second that counts to the last.
pub data Run { span: Span, stretches: List<Stretch> }

pub fn Run.meters(self) -> Int { @stretches.sum(stretch => stretch.meters()) }

// Recordings that overlap or touch, directly or through others, are one run.
pub fn group(merged: Timeline) -> List<Run> {
  sessions = spans.union(merged.recordings.map(recording => recording.span))
  var runs = List<Run>(), current: Int? = none
  for stretch in merged.stretches {
    session = sessions.partition_point(span => span.end <= stretch.span.start)
    if session != current { runs.push(Run { span: stretch.span, stretches: [] }) }
    current = session

    edit run = runs[runs.size - 1]
    run.span = run.span.hull(stretch.span)
    run.stretches.push(stretch)
  }

  runs
}
