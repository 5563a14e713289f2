import ./samples { added, correction, piece, written_by }

const monday = 4 * 86_400  // 1970-01-05

expect lines("amina", timeline.merge([])) == ["amina: no runs"]

test "every stretch shows its source, and pieces of one recording share a line" {
  watch = written_by("w", [
    piece(:watch, 0, 300, 1200),
    piece(:watch, 300, 600, 1300),
    piece(:watch, 900, 1200, 1500),
  ])

  phone = written_by("p", [piece(:phone, 0, 660, 2200)])
  coach = written_by("t", [
    correction(1, 0, 60, :prefer("p")),
    correction(2, 1140, 1200, :distance(400)),
    correction(3, 0, 1200, :name("Fartlek")),
  ])

  expect lines("amina", timeline.merge(watch + phone + coach)) == [
    "amina, week of 1969-12-29: 4,260 m",
    "  1970-01-01 00:00:00-00:20:00   4,260 m  Fartlek",
    "             00:00:00-00:01:00     200 m  p, preferred on t",
    "             00:01:00-00:10:00   2,260 m  w",
    "             00:10:00-00:11:00     200 m  p",
    "             00:11:00-00:15:00            (paused)",
    "             00:15:00-00:19:00   1,200 m  w",
    "             00:19:00-00:20:00     400 m  entered by hand on t",
  ]
}

test "a run that crosses into a new week says how it's shared" {
  watch = written_by("w", [piece(:watch, monday - 60, monday + 120, 900)])
  expect lines("amina", timeline.merge(watch)) == [
    "amina, week of 1969-12-29: 300 m",
    "  1970-01-04 23:59:00-24:02:00     900 m  (300 m of it in this week)",
    "             23:59:00-24:02:00     900 m  w",
    "amina, week of 1970-01-05: 600 m",
  ]
}

test "the preferred part of a recording has a line of its own" {
  watch = written_by("w", [piece(:watch, 0, 120, 400), correction(1, 60, 120, :prefer("w"))])
  expect lines("amina", timeline.merge(watch))[2..] == [
    "             00:00:00-00:01:00     200 m  w",
    "             00:01:00-00:02:00     200 m  w, preferred on w",
  ]
}

test "an added run is told apart from a distance that was entered for a part of it" {
  coach = written_by("t", [added(1, 0, 120, 400), correction(1, 60, 120, :distance(250))])
  expect lines("amina", timeline.merge(coach))[2..] == [
    "             00:00:00-00:01:00     200 m  added by hand on t",
    "             00:01:00-00:02:00     250 m  entered by hand on t",
  ]
}
