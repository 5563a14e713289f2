// Plays scripts that trim or delete runs. What becomes of their names is in naming.tests.
import ./plays { play, summary }

test "a trim takes just its part, which has to lie within one run" {
  expect summary([
    "record p 06:00-07:00 12000 07:00-07:30 20000",
    "delete p amina 07:00-07:31",
    "delete p amina 07:00-07:30",
    "delete p amina 06:20-06:30",
    "delete p amina 06:10-06:40",
  ])
    == [
      "p changed nothing: it shows no run of amina's over all of 07:00:00-07:31:00",
      "p changed nothing: it shows no run of amina's over all of 06:10:00-06:40:00",
      "06:00:00-06:20:00   4,000 m",
      "06:30:00-07:00:00   6,000 m",
    ]
}

test "a trim may take all that's shown of a run that's still arriving" {
  expect summary([
    "record w 06:00-07:00 12000",
    "sync w coach drop 3",
    "delete coach amina 06:00-06:15",
  ]) == ["06:15:00-07:00:00   9,000 m"]
}

test "a trim within a pause splits the run" {
  expect summary(["record w 06:00-06:20 4000 06:30-06:50 4100", "delete w amina 06:24-06:25"])
    == ["06:00:00-06:20:00   4,000 m", "06:30:00-06:50:00   4,100 m"]
}

test "a trim suppresses a recording of which it would leave two minutes or less" {
  run = "record w 06:00-07:00 10800"
  expect summary([run, "delete w amina 06:02-06:58"]).is_empty()
  expect summary([run, "delete w amina 06:02:01-07:00"]) == ["06:00:00-06:02:01     363 m"]
}

test "a trim takes its share of a distance that was entered by hand" {
  expect summary([
    "record p 06:00-07:30 32000",
    "distance p amina 06:00 12000",
    "delete p amina 07:00-07:30",
  ]) == ["06:00:00-07:00:00   8,000 m"]
}

test "a trim that took too much is undone and made again" {
  input = """
    record w 06:00-07:00 12000
    record p 06:00-07:00 12100 07:00-07:30 20000
    sync w p
    delete p amina 07:00-07:31
    delete p amina 06:50-07:30
    delete p amina 07:00-07:30
    undo p amina p 1
    delete p amina 07:00-07:30
    prefer p amina 06:00-06:30 p
    changes p amina
    """
  expect play(input) == """
    p changed nothing: it shows no run of amina's over all of 2027-01-05 07:00:00-07:31:00
    p deleted amina's 2027-01-05 06:50:00-07:30:00
    p changed nothing: it shows no run of amina's over all of 2027-01-05 07:00:00-07:30:00
    p undid amina's change p 1
    p deleted amina's 2027-01-05 07:00:00-07:30:00
    p preferred p for amina's 2027-01-05 06:00:00-06:30:00

    == p lists amina's changes ==
      2027-01-05 06:00:00-06:30:00  p 3: preferred p
      2027-01-05 06:50:00-07:30:00  p 1: deleted  (undone on p)
      2027-01-05 07:00:00-07:30:00  p 2: deleted

    == After all devices have met, they agree ==
    amina, week of 2027-01-04: 12,050 m
      2027-01-05 06:00:00-07:00:00  12,050 m
                 06:00:00-06:30:00   6,050 m  p, preferred on p
                 06:30:00-07:00:00   6,000 m  w
    """
}

test "a trim of a run that's still arriving can be undone" {
  input = """
    record w 06:00-07:00 12000
    sync w coach drop 3
    delete coach amina 06:05-06:10
    show coach
    delete coach amina 06:10-06:15
    undo coach amina coach 1
    show coach
    """
  expect play(input) == """
    w lost contact with coach after 3 entries
    coach deleted amina's 2027-01-05 06:05:00-06:10:00

    == coach shows ==
    amina, week of 2027-01-04: 2,000 m
      2027-01-05 06:00:00-06:05:00   1,000 m
                 06:00:00-06:05:00   1,000 m  w
      2027-01-05 06:10:00-06:15:00   1,000 m  (still arriving)
                 06:10:00-06:15:00   1,000 m  w

    coach deleted amina's 2027-01-05 06:10:00-06:15:00
    coach undid amina's change coach 1

    == coach shows ==
    amina, week of 2027-01-04: 2,000 m
      2027-01-05 06:00:00-06:10:00   2,000 m
                 06:00:00-06:10:00   2,000 m  w

    == After all devices have met, they agree ==
    amina, week of 2027-01-04: 11,000 m
      2027-01-05 06:00:00-06:10:00   2,000 m
                 06:00:00-06:10:00   2,000 m  w
      2027-01-05 06:15:00-07:00:00   9,000 m
                 06:15:00-07:00:00   9,000 m  w
    """
}

// A ride out and a ride back, with a pause between them.
const rides = "record w 14:00-14:20 15000 15:00-15:20 15000"

test "a distance doesn't count in the pause between two deleted rides" {
  expect summary([
    rides,
    "distance w amina 14:05 31000",
    "delete w amina 14:00-14:20",
    "delete w amina 15:00-15:20",
  ]).is_empty()
}

test "a pause still belongs to its recording while one recorded second is joined to it" {
  expect summary([
    rides,
    "distance w amina 14:05 48000",
    "delete w amina 14:00-14:19:59",
    "delete w amina 14:30-14:40",
    "delete w amina 15:00-15:10",
  ]) == ["14:19:59-14:30:00   6,010 m", "15:10:00-15:20:00   6,000 m"]
}

test "a pause that's cut off joins no runs" {
  expect summary([
    rides,
    "record w 14:20-14:30 2000",
    "add w amina 14:40-14:50 2500",
    "delete w amina 14:00-14:20",
    "delete w amina 15:00-15:20",
  ]) == ["14:20:00-14:30:00   2,000 m", "14:40:00-14:50:00   2,500 m"]
}

test "rides that another device deleted leave no pause behind" {
  input = """
    record w 14:00-14:20 15000 15:00-15:20 15000
    record p 14:00-14:20 15000
    record p 15:00-15:20 15000
    distance w amina 14:05 31000
    delete p amina 14:05
    delete p amina 15:05
    sync w p
    show p
    add p amina 14:30-14:50 4000
    """
  expect play(input) == """
    w entered 31,000 m for amina's 2027-01-05 14:00:00-15:20:00
    p deleted amina's 2027-01-05 14:00:00-14:20:00
    p deleted amina's 2027-01-05 15:00:00-15:20:00

    == p shows ==
    amina: no runs

    p added 4,000 m for amina's 2027-01-05 14:30:00-14:50:00

    == After all devices have met, they agree ==
    amina, week of 2027-01-04: 4,000 m
      2027-01-05 14:30:00-14:50:00   4,000 m
                 14:30:00-14:50:00   4,000 m  added by hand on p
    """
}

test "deleting a paused ride takes the run in its pause, until each leg is trimmed instead" {
  input = """
    record w 06:00-07:30 20000
    record p 05:30-05:50 15000 08:00-08:20 15000
    delete p amina 05:35
    sync w p
    show w
    undo w amina p 1
    delete w amina 05:30-05:50
    delete w amina 08:00-08:20
    """
  expect play(input) == """
    p deleted amina's 2027-01-05 05:30:00-08:20:00

    == w shows ==
    amina: no runs

    w undid amina's change p 1
    w deleted amina's 2027-01-05 05:30:00-05:50:00
    w deleted amina's 2027-01-05 08:00:00-08:20:00

    == After all devices have met, they agree ==
    amina, week of 2027-01-04: 20,000 m
      2027-01-05 06:00:00-07:30:00  20,000 m
                 06:00:00-07:30:00  20,000 m  w
    """
}
