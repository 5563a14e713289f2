// Plays scripts that add a run by hand.
import ./plays { play, summary, summary_with }

test "an added run shows on its device, and on the others once they've met" {
  input = """
    record w 06:00-07:00 15000
    sync w coach
    add coach amina 16:00-16:40 8000
    show coach
    show w
    """
  expect play(input) == """
    coach added 8,000 m for amina's 2027-01-05 16:00:00-16:40:00

    == coach shows ==
    amina, week of 2027-01-04: 23,000 m
      2027-01-05 06:00:00-07:00:00  15,000 m
                 06:00:00-07:00:00  15,000 m  w
      2027-01-05 16:00:00-16:40:00   8,000 m
                 16:00:00-16:40:00   8,000 m  added by hand on coach

    == w shows ==
    amina, week of 2027-01-04: 15,000 m
      2027-01-05 06:00:00-07:00:00  15,000 m
                 06:00:00-07:00:00  15,000 m  w

    == After all devices have met, they agree ==
    amina, week of 2027-01-04: 23,000 m
      2027-01-05 06:00:00-07:00:00  15,000 m
                 06:00:00-07:00:00  15,000 m  w
      2027-01-05 16:00:00-16:40:00   8,000 m
                 16:00:00-16:40:00   8,000 m  added by hand on coach
    """
}

test "an added run outlasts a crash, and is passed on as one entry" {
  input = """
    add p amina 06:00-08:00 30000
    crash p
    sync p coach drop 0
    show coach
    sync p coach drop 1
    crash coach
    show coach
    """
  expect play(input) == """
    p added 30,000 m for amina's 2027-01-05 06:00:00-08:00:00
    p crashed, and lost 0 unsaved entries
    p lost contact with coach after 0 entries

    == coach shows ==
    amina: no runs

    coach crashed, and lost 0 unsaved entries

    == coach shows ==
    amina, week of 2027-01-04: 30,000 m
      2027-01-05 06:00:00-08:00:00  30,000 m
                 06:00:00-08:00:00  30,000 m  added by hand on p

    == After all devices have met, they agree ==
    amina, week of 2027-01-04: 30,000 m
      2027-01-05 06:00:00-08:00:00  30,000 m
                 06:00:00-08:00:00  30,000 m  added by hand on p
    """
}

test "an add takes the device's next number, is listed and can be undone" {
  input = """
    record w 06:00-07:00 15000
    sync w coach
    name coach amina 06:30 Tempo
    add coach amina 16:00-16:40 8000
    add coach amina 18:00-18:20 3000
    sync coach p
    undo p amina coach 2
    changes p amina
    """
  expect play(input) == """
    coach named amina's 2027-01-05 06:00:00-07:00:00 "Tempo"
    coach added 8,000 m for amina's 2027-01-05 16:00:00-16:40:00
    coach added 3,000 m for amina's 2027-01-05 18:00:00-18:20:00
    p undid amina's change coach 2

    == p lists amina's changes ==
      2027-01-05 06:00:00-07:00:00  coach 1: named "Tempo"
      2027-01-05 16:00:00-16:40:00  coach 2: added 8,000 m  (undone on p)
      2027-01-05 18:00:00-18:20:00  coach 3: added 3,000 m

    == After all devices have met, they agree ==
    amina, week of 2027-01-04: 18,000 m
      2027-01-05 06:00:00-07:00:00  15,000 m  Tempo
                 06:00:00-07:00:00  15,000 m  w
      2027-01-05 18:00:00-18:20:00   3,000 m
                 18:00:00-18:20:00   3,000 m  added by hand on coach
    """
}

test "an added run can be named, trimmed, deleted and given another distance" {
  input = """
    add p amina 06:00-07:00 12000
    add p amina 11:00-11:30 5000
    add p amina 16:00-16:40 8000
    sync p coach
    name coach amina 06:10 Forest loop
    delete coach amina 06:40-07:00
    delete coach amina 11:15
    distance coach amina 16:20 8400
    """
  expect play(input) == """
    p added 12,000 m for amina's 2027-01-05 06:00:00-07:00:00
    p added 5,000 m for amina's 2027-01-05 11:00:00-11:30:00
    p added 8,000 m for amina's 2027-01-05 16:00:00-16:40:00
    coach named amina's 2027-01-05 06:00:00-07:00:00 "Forest loop"
    coach deleted amina's 2027-01-05 06:40:00-07:00:00
    coach deleted amina's 2027-01-05 11:00:00-11:30:00
    coach entered 8,400 m for amina's 2027-01-05 16:00:00-16:40:00

    == After all devices have met, they agree ==
    amina, week of 2027-01-04: 16,400 m
      2027-01-05 06:00:00-06:40:00   8,000 m  Forest loop
                 06:00:00-06:40:00   8,000 m  added by hand on p
      2027-01-05 16:00:00-16:40:00   8,400 m
                 16:00:00-16:40:00   8,400 m  entered by hand on coach
    """
}

test "an added run joins the part before the battery died" {
  input = """
    record w 06:00-06:30 7500
    sync w p
    add p amina 06:30-07:00 7000
    name p amina 06:45 Flat battery
    """
  expect play(input) == """
    p added 7,000 m for amina's 2027-01-05 06:30:00-07:00:00
    p named amina's 2027-01-05 06:00:00-07:00:00 "Flat battery"

    == After all devices have met, they agree ==
    amina, week of 2027-01-04: 14,500 m
      2027-01-05 06:00:00-07:00:00  14,500 m  Flat battery
                 06:00:00-06:30:00   7,500 m  w
                 06:30:00-07:00:00   7,000 m  added by hand on p
    """
}

test "an added run that crosses into Monday is shared between the weeks" {
  input = """
    watch kw kibet
    day 2027-01-10
    add coach kibet 23:45-24:25 8001
    """
  expect play(input) == """
    coach added 8,001 m for kibet's 2027-01-10 23:45:00-24:25:00

    == After all devices have met, they agree ==
    amina: no runs
    kibet, week of 2027-01-04: 3,000 m
      2027-01-10 23:45:00-24:25:00   8,001 m  (3,000 m of it in this week)
                 23:45:00-24:25:00   8,001 m  added by hand on coach
    kibet, week of 2027-01-11: 5,001 m
    """
}

test "a recording that turns up late beats an added run, which still fills its pause" {
  expect summary_with(:stretch, [
    "add coach amina 06:00-07:00 12000",
    "record p 06:10-06:20 2500 06:30-06:50 5000",
  ])
    == [
      "06:00:00-07:00:00  13,500 m",
      "06:00:00-06:10:00   2,000 m  added by hand on coach",
      "06:10:00-06:20:00   2,500 m  p",
      "06:20:00-06:30:00   2,000 m  added by hand on coach",
      "06:30:00-06:50:00   5,000 m  p",
      "06:50:00-07:00:00   2,000 m  added by hand on coach",
    ]
}

test "a run that two devices added counts once, and one deletion takes both" {
  adds = ["add p amina 16:00-16:41 8200", "add coach amina 16:00-16:40 7900"]
  expect summary_with(:stretch, adds) == [
    "16:00:00-16:41:00   8,100 m",
    "16:00:00-16:40:00   7,900 m  added by hand on coach",
    "16:40:00-16:41:00     200 m  added by hand on p",
  ]
  expect summary(copy adds[..] + ["delete coach amina 16:10"]).is_empty()
}

test "a run that's added over deleted time counts there until the deletion is undone" {
  lines: List<Str> = [
    "record w 16:00-16:30 34000",
    "delete w amina 16:00",
    "add w amina 16:00-16:40 8000",
  ]

  expect summary_with(:stretch, lines)
    == ["16:00:00-16:40:00   8,000 m", "16:00:00-16:40:00   8,000 m  added by hand on w"]
  expect summary(lines + ["undo w amina w 1"])[0] == "16:00:00-16:40:00  36,000 m"
}

test "an add is redone after an undo, or after a deletion" {
  (wrong, right) = ("add p amina 16:00-16:40 80000", "add p amina 16:00-16:40 8000")
  expect summary([wrong, "undo p amina p 1", right])[0] == "16:00:00-16:40:00   8,000 m"
  expect summary([wrong, right])[0] == "16:00:00-16:40:00   8,000 m"
  expect summary([wrong, "delete p amina 16:00", right])[0] == "16:00:00-16:40:00   8,000 m"
}

test "the corrections of an undone add apply to whatever else is there" {
  lines: List<Str> = [
    "add p amina 16:00-16:40 8000",
    "name p amina 16:00 Easy",
    "distance p amina 16:00 8400",
    "undo p amina p 1",
  ]

  expect summary(lines).is_empty()
  other = each("record p 16:00-16:20 5000", "add w amina 16:00-16:20 5000")
  expect summary_with(:stretch, lines + [other])
    == ["16:00:00-16:20:00   4,200 m  Easy", "16:00:00-16:20:00   4,200 m  entered by hand on p"]

  // This device held the distance, so just the name applies.
  expect summary_with(:stretch, lines + ["add p amina 16:00-16:20 5000"])
    == ["16:00:00-16:20:00   5,000 m  Easy", "16:00:00-16:20:00   5,000 m  added by hand on p"]
}

test "a run can be added beside one that's still arriving, and then waits with it" {
  expect summary([
    "record w 06:00-07:00 12000",
    "sync w coach drop 3",
    "add coach amina 07:00-07:20 4000",
    "delete coach amina 07:10",
  ])[..2]
    == [
      "coach changed nothing: amina's 07:00:00-07:20:00 is still arriving",
      "06:00:00-07:20:00  16,000 m",
    ]
}

test "an add doesn't make its device's next correction later than another's" {
  expect summary([
    "record w 06:00-07:00 12000",
    "sync w coach",
    "add w amina 16:00-16:40 8000",
    "distance w amina 06:00 12500",
    "distance coach amina 06:00 12300",
  ])[0] == "06:00:00-07:00:00  12,300 m"
}

test "an added run fills time that its device knew was deleted, and no other" {
  input = """
    record w 06:00-07:00 30000
    record p 05:59:30-07:00:30 29000
    sync w coach
    delete coach amina 06:10
    add coach amina 06:00-07:00 14000
    show coach
    record w 16:00-16:40 25000
    delete w amina 16:10
    add coach amina 16:00-16:40 8000
    """
  expect play(input) == """
    coach deleted amina's 2027-01-05 06:00:00-07:00:00
    coach added 14,000 m for amina's 2027-01-05 06:00:00-07:00:00

    == coach shows ==
    amina, week of 2027-01-04: 14,000 m
      2027-01-05 06:00:00-07:00:00  14,000 m
                 06:00:00-07:00:00  14,000 m  added by hand on coach

    w deleted amina's 2027-01-05 16:00:00-16:40:00
    coach added 8,000 m for amina's 2027-01-05 16:00:00-16:40:00

    == After all devices have met, they agree ==
    amina, week of 2027-01-04: 14,000 m
      2027-01-05 06:00:00-07:00:00  14,000 m
                 06:00:00-07:00:00  14,000 m  added by hand on coach
    """
}

test "a run that's added over a deletion can be trimmed, corrected and deleted" {
  input = """
    add p amina 16:00-16:40 80000
    delete p amina 16:10
    add p amina 16:00-16:40 8000
    crash p
    show p
    delete p amina 16:00-16:05
    show p
    distance p amina 16:10 7200
    delete p amina 16:10
    show p
    undo p amina p 6
    """
  expect play(input) == """
    p added 80,000 m for amina's 2027-01-05 16:00:00-16:40:00
    p deleted amina's 2027-01-05 16:00:00-16:40:00
    p added 8,000 m for amina's 2027-01-05 16:00:00-16:40:00
    p crashed, and lost 0 unsaved entries

    == p shows ==
    amina, week of 2027-01-04: 8,000 m
      2027-01-05 16:00:00-16:40:00   8,000 m
                 16:00:00-16:40:00   8,000 m  added by hand on p

    p deleted amina's 2027-01-05 16:00:00-16:05:00

    == p shows ==
    amina, week of 2027-01-04: 7,000 m
      2027-01-05 16:05:00-16:40:00   7,000 m
                 16:05:00-16:40:00   7,000 m  added by hand on p

    p entered 7,200 m for amina's 2027-01-05 16:05:00-16:40:00
    p deleted amina's 2027-01-05 16:05:00-16:40:00

    == p shows ==
    amina: no runs

    p undid amina's change p 6

    == After all devices have met, they agree ==
    amina, week of 2027-01-04: 7,200 m
      2027-01-05 16:05:00-16:40:00   7,200 m
                 16:05:00-16:40:00   7,200 m  entered by hand on p
    """
}

test "a run that's added over a trim joins both parts, and no recording comes back with it" {
  input = """
    record w 06:00-07:00 12000
    delete w amina 06:20-06:30
    add w amina 06:20-06:30 2500
    show w
    prefer w amina 06:05 w
    show w
    undo w amina w 3
    undo w amina w 1
    """
  expect play(input) == """
    w deleted amina's 2027-01-05 06:20:00-06:30:00
    w added 2,500 m for amina's 2027-01-05 06:20:00-06:30:00

    == w shows ==
    amina, week of 2027-01-04: 12,500 m
      2027-01-05 06:00:00-07:00:00  12,500 m
                 06:00:00-06:20:00   4,000 m  w
                 06:20:00-06:30:00   2,500 m  added by hand on w
                 06:30:00-07:00:00   6,000 m  w

    w preferred w for amina's 2027-01-05 06:00:00-07:00:00

    == w shows ==
    amina, week of 2027-01-04: 12,500 m
      2027-01-05 06:00:00-07:00:00  12,500 m
                 06:00:00-06:20:00   4,000 m  w, preferred on w
                 06:20:00-06:30:00   2,500 m  added by hand on w
                 06:30:00-07:00:00   6,000 m  w, preferred on w

    w undid amina's change w 3
    w undid amina's change w 1

    == After all devices have met, they agree ==
    amina, week of 2027-01-04: 12,000 m
      2027-01-05 06:00:00-07:00:00  12,000 m
                 06:00:00-07:00:00  12,000 m  w
    """
}

test "a deletion that the adding device held doesn't help a later one to suppress the run" {
  expect summary([
    "record w 06:00-07:00 30000",
    "delete w amina 06:10",
    "add w amina 06:00-07:00 12000",
    "delete w amina 06:59-07:00",
  ])[0] == "06:00:00-06:59:00  11,800 m"
}

test "an added run stays deleted if its device held just one of two deletions" {
  lines: List<Str> = [
    "record w 06:00-07:00 30000",
    "sync w coach",
    "delete coach amina 06:10",
    "delete w amina 06:10",
    "add w amina 06:00-07:00 12000",
  ]

  expect summary(lines).is_empty()
  expect summary(lines + ["undo coach amina coach 1"])[0] == "06:00:00-07:00:00  12,000 m"
}

test "an added run beats a distance that its device held, with or without an undo" {
  expect summary_with(:stretch, [
    "add p amina 16:00-16:40 8000",
    "distance p amina 16:10 80000",
    each("undo p amina p 1", ""),
    "add p amina 16:00-16:40 7000",
  ]) == ["16:00:00-16:40:00   7,000 m", "16:00:00-16:40:00   7,000 m  added by hand on p"]
}

test "an older distance still applies where a recording beats the added run" {
  input = """
    record w 06:00-06:30 6000
    distance w amina 06:10 6500
    add w amina 06:00-07:00 14000
    add p amina 16:00-16:40 8000
    distance p amina 16:10 80000
    undo p amina p 1
    add p amina 16:00-16:40 7000
    show p
    distance p amina 16:10 9000
    show p
    add p amina 16:00-16:40 7500
    """
  expect play(input) == """
    w entered 6,500 m for amina's 2027-01-05 06:00:00-06:30:00
    w added 14,000 m for amina's 2027-01-05 06:00:00-07:00:00
    p added 8,000 m for amina's 2027-01-05 16:00:00-16:40:00
    p entered 80,000 m for amina's 2027-01-05 16:00:00-16:40:00
    p undid amina's change p 1
    p added 7,000 m for amina's 2027-01-05 16:00:00-16:40:00

    == p shows ==
    amina, week of 2027-01-04: 7,000 m
      2027-01-05 16:00:00-16:40:00   7,000 m
                 16:00:00-16:40:00   7,000 m  added by hand on p

    p entered 9,000 m for amina's 2027-01-05 16:00:00-16:40:00

    == p shows ==
    amina, week of 2027-01-04: 9,000 m
      2027-01-05 16:00:00-16:40:00   9,000 m
                 16:00:00-16:40:00   9,000 m  entered by hand on p

    p added 7,500 m for amina's 2027-01-05 16:00:00-16:40:00

    == After all devices have met, they agree ==
    amina, week of 2027-01-04: 21,000 m
      2027-01-05 06:00:00-07:00:00  13,500 m
                 06:00:00-06:30:00   6,500 m  entered by hand on w
                 06:30:00-07:00:00   7,000 m  added by hand on w
      2027-01-05 16:00:00-16:40:00   7,500 m
                 16:00:00-16:40:00   7,500 m  added by hand on p
    """
}

test "two adds that hadn't met share a run with a distance for a part of it" {
  input = """
    add p amina 16:00-16:40 8000
    distance p amina 16:00-16:10 2500
    add coach amina 16:00-16:30 5400
    show coach
    """
  expect play(input) == """
    p added 8,000 m for amina's 2027-01-05 16:00:00-16:40:00
    p entered 2,500 m for amina's 2027-01-05 16:00:00-16:10:00
    coach added 5,400 m for amina's 2027-01-05 16:00:00-16:30:00

    == coach shows ==
    amina, week of 2027-01-04: 5,400 m
      2027-01-05 16:00:00-16:30:00   5,400 m
                 16:00:00-16:30:00   5,400 m  added by hand on coach

    == After all devices have met, they agree ==
    amina, week of 2027-01-04: 8,100 m
      2027-01-05 16:00:00-16:40:00   8,100 m
                 16:00:00-16:10:00   2,500 m  entered by hand on p
                 16:10:00-16:30:00   3,600 m  added by hand on coach
                 16:30:00-16:40:00   2,000 m  added by hand on p
    """
}
