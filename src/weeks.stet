// Weekly distances. They're added up by the second and not by the run, so that regrouping can't
// move distance from one week to another.
import ./spans { Second, Span }
import ./timeline { Stretch }

const week_seconds = 7 * 24 * 60 * 60

// The start of the week that this second is in.
pub fn monday_of(second: Second) -> Second { second - (second - spans.first_monday) % week_seconds }

// The meters of each week that has a stretch, by its Monday, in the order of the stretches.
pub fn totals(stretches: [Stretch]) -> Map<Second, Int> {
  claim result.values().sum() == stretches.sum(stretch => stretch.meters())

  var by_monday = Map<Second, Int>()
  for at, stretch in stretches {
    invariant by_monday.values().sum() == stretches[..at].sum(done => done.meters())

    spec before = by_monday.values().sum()
    var start = stretch.span.start
    while start < stretch.span.end {
      invariant stretch.span.start <= start <= stretch.span.end
      invariant by_monday.values().sum()
        == before
          + if start == stretch.span.start {
            0
          } else {
            stretch.piece.meters_in(Span { start: stretch.span.start, end: start })
          }

      monday = monday_of(start)
      part = Span { start, end: min(monday + week_seconds, stretch.span.end) }
      by_monday.get_or_insert(monday, 0) += stretch.piece.meters_in(part)
      start = part.end
    }
  }

  by_monday
}
