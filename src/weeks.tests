import time
import ./samples { piece, written_by }

const monday = 4 * 86_400  // 1970-01-05

test "a week begins on Monday at midnight" (second: Second) {
  expected = time.date(Moment.from_seconds(second)).monday().start_of_day()
  expect Moment.from_seconds(monday_of(second)) == expected
}

test "a run across midnight on Sunday is shared between two weeks" {
  watch = written_by("w", [piece(:watch, monday - 100, monday + 200, 1000)])
  expect totals(timeline.merge(watch).stretches)
    == Map.of_pairs([(monday - week_seconds, 333), (monday, 667)])
}

test "a run that ends at midnight adds nothing to the next week" {
  watch = written_by("w", [piece(:watch, monday - 100, monday, 400)])
  expect totals(timeline.merge(watch).stretches) == Map.of_pairs([(monday - week_seconds, 400)])
}
