// Plays scripts that list and undo a runner's changes.
import ./plays { play, summary }

test "changes are listed by start, then by author and then by number" {
  expect summary([
    "record w 06:00-07:00 12000",
    "changes w amina",
    "changes coach amina",
    "delete w amina 06:50-07:00",
    "name w amina 06:05 Long run",
    "sync w coach",
    "distance coach amina 06:05 8200",
    "prefer coach amina 06:00-06:10 w",
    "changes coach amina",
  ])
    == [
      "none",
      "none",
      "06:00:00-06:50:00  coach 1: entered 8,200 m",
      "06:00:00-06:10:00  coach 2: preferred w",
      `06:00:00-06:50:00  w 2: named "Long run"`,
      "06:50:00-07:00:00  w 1: deleted",
      "06:00:00-06:50:00   8,560 m  Long run",
    ]
}

test "recordings, refusals, crashes and other runners' changes don't move a device's numbers" {
  expect summary([
    "watch k kibet",
    "record k 06:00-06:30 7000",
    "record w 06:00-07:00 12000",
    "delete w amina 06:50-07:00",
    "record w 14:00-14:45 34000",
    "crash w",
    "delete w amina 14:00",
    "sync k coach",
    "sync w coach",
    "delete coach kibet 06:00",
    "delete coach amina 14:00",
    "delete coach amina 06:00",
    "sync coach p",
    "changes p amina",
  ])
    == [
      "coach changed nothing: it shows no run of amina's at 14:00:00",
      "06:00:00-06:50:00  coach 1: deleted",
      "06:50:00-07:00:00  w 1: deleted",
      "14:00:00-14:45:00  w 2: deleted",
    ]
}

test "a deleted run comes back with its name and its suppressed recording, despite a crash" {
  input = """
    record w 06:00-07:00 12000
    record p 05:59-07:01 12200
    sync w coach
    name coach amina 06:05 Long run
    delete coach amina 06:05
    sync p coach
    show p
    undo p amina coach 2
    crash p
    changes p amina
    """
  expect play(input) == """
    coach named amina's 2027-01-05 06:00:00-07:00:00 "Long run"
    coach deleted amina's 2027-01-05 06:00:00-07:00:00

    == p shows ==
    amina: no runs

    p undid amina's change coach 2
    p crashed, and lost 0 unsaved entries

    == p lists amina's changes ==
      2027-01-05 06:00:00-07:00:00  coach 1: named "Long run"
      2027-01-05 06:00:00-07:00:00  coach 2: deleted  (undone on p)

    == After all devices have met, they agree ==
    amina, week of 2027-01-04: 12,393 m
      2027-01-05 05:59:00-07:01:00  12,393 m  Long run
                 05:59:00-06:00:00     196 m  p
                 06:00:00-07:00:00  12,000 m  w
                 07:00:00-07:01:00     197 m  p
    """
}

test "what an undone correction overrode shows again" {
  input = """
    record w 06:00-06:20 4000 06:30-06:50 4000
    sync w coach
    changes coach amina
    distance coach amina 06:05 8200
    name coach amina 06:05 Tempo
    distance coach amina 06:05 80000
    undo coach amina coach 3
    name coach amina 06:05 Easy
    undo coach amina coach 4
    show coach
    undo coach amina coach 1
    changes coach amina
    """
  expect play(input) == """
    == coach lists amina's changes ==
      none

    coach entered 8,200 m for amina's 2027-01-05 06:00:00-06:50:00
    coach named amina's 2027-01-05 06:00:00-06:50:00 "Tempo"
    coach entered 80,000 m for amina's 2027-01-05 06:00:00-06:50:00
    coach undid amina's change coach 3
    coach named amina's 2027-01-05 06:00:00-06:50:00 "Easy"
    coach undid amina's change coach 4

    == coach shows ==
    amina, week of 2027-01-04: 8,200 m
      2027-01-05 06:00:00-06:50:00   8,200 m  Tempo
                 06:00:00-06:50:00   8,200 m  entered by hand on coach

    coach undid amina's change coach 1

    == coach lists amina's changes ==
      2027-01-05 06:00:00-06:50:00  coach 1: entered 8,200 m  (undone on coach)
      2027-01-05 06:00:00-06:50:00  coach 2: named "Tempo"
      2027-01-05 06:00:00-06:50:00  coach 3: entered 80,000 m  (undone on coach)
      2027-01-05 06:00:00-06:50:00  coach 4: named "Easy"  (undone on coach)

    == After all devices have met, they agree ==
    amina, week of 2027-01-04: 8,000 m
      2027-01-05 06:00:00-06:50:00   8,000 m  Tempo
                 06:00:00-06:20:00   4,000 m  w
                 06:20:00-06:30:00            (paused)
                 06:30:00-06:50:00   4,000 m  w
    """
}

test "a run that two devices deleted stays deleted after one is undone" {
  input = """
    record w 14:00-14:45 34000
    sync w coach
    sync w p
    delete w amina 14:05
    delete coach amina 14:05
    undo p amina coach 1
    sync p coach
    undo p amina coach 1
    undo coach amina coach 1
    sync p coach
    sync w p
    undo w amina coach 1
    changes w amina
    """
  expect play(input) == """
    w deleted amina's 2027-01-05 14:00:00-14:45:00
    coach deleted amina's 2027-01-05 14:00:00-14:45:00
    p changed nothing: it doesn't hold amina's change coach 1
    p undid amina's change coach 1
    coach undid amina's change coach 1
    w changed nothing: amina's change coach 1 is already undone

    == w lists amina's changes ==
      2027-01-05 14:00:00-14:45:00  coach 1: deleted  (undone on coach)
      2027-01-05 14:00:00-14:45:00  w 1: deleted

    == After all devices have met, they agree ==
    amina: no runs
    """
}

test "an undo may arrive before its change" {
  input = """
    record w 06:00-06:10 2000
    sync w coach
    delete coach amina 06:05
    sync w coach
    undo w amina coach 1
    sync w p drop 3
    changes p amina
    sync p coach
    changes p amina
    """
  expect play(input) == """
    coach deleted amina's 2027-01-05 06:00:00-06:10:00
    w undid amina's change coach 1
    w lost contact with p after 3 entries

    == p lists amina's changes ==
      none

    == p lists amina's changes ==
      2027-01-05 06:00:00-06:10:00  coach 1: deleted  (undone on w)

    == After all devices have met, they agree ==
    amina, week of 2027-01-04: 2,000 m
      2027-01-05 06:00:00-06:10:00   2,000 m
                 06:00:00-06:10:00   2,000 m  w
    """
}

test "an undone correction still counts in the chain of a later one" {
  input = """
    record w 06:00-07:00 12000
    sync w p
    sync w coach
    distance p amina 06:05 1250
    undo p amina p 1
    distance p amina 06:05 12500
    distance coach amina 06:05 12300
    """
  expect play(input) == """
    p entered 1,250 m for amina's 2027-01-05 06:00:00-07:00:00
    p undid amina's change p 1
    p entered 12,500 m for amina's 2027-01-05 06:00:00-07:00:00
    coach entered 12,300 m for amina's 2027-01-05 06:00:00-07:00:00

    == After all devices have met, they agree ==
    amina, week of 2027-01-04: 12,500 m
      2027-01-05 06:00:00-07:00:00  12,500 m
                 06:00:00-07:00:00  12,500 m  entered by hand on p
    """
}

test "a refused undo saves nothing, and one that's made saves its change too" {
  expect summary([
    "record w 06:00-06:05 1000",
    "name w amina 06:00 Easy",
    "undo w amina w 1",
    "delete w amina 06:00",
    "record w 07:00-07:05 1100",
    "sync w p drop 4",
    "undo p amina w 1",
    "undo p amina w 3",
    "crash p",
    "changes p amina",
    "sync w p drop 4",
    "undo p amina w 2",
    "crash p",
    "changes p amina",
  ])
    == [
      "p changed nothing: amina's change w 1 is already undone",
      "p changed nothing: it doesn't hold amina's change w 3",
      "none",
      `06:00:00-06:05:00  w 1: named "Easy"  (undone on w)`,
      "06:00:00-06:05:00  w 2: deleted  (undone on p)",
      "06:00:00-06:05:00   1,000 m",
      "07:00:00-07:05:00   1,100 m",
    ]
}

test "a device that holds only the undo doesn't hold the change" {
  expect summary([
    "record w 06:00-06:10 2000",
    "sync w coach",
    "delete coach amina 06:05",
    "sync w coach",
    "undo w amina coach 1",
    "sync w p drop 3",
    "undo p amina coach 1",
  ]) == ["p changed nothing: it doesn't hold amina's change coach 1", "06:00:00-06:10:00   2,000 m"]
}

test "an undo leaves alone another runner's change with the same author and number" {
  expect summary([
    "watch k kibet",
    "record w 06:00-06:10 2000",
    "record k 06:00-06:10 2400",
    "sync w coach",
    "sync k coach",
    "delete coach amina 06:05",
    "delete coach kibet 06:05",
    "undo coach kibet coach 1",
  ]) == ["06:00:00-06:10:00   2,400 m"]
}
