// Plays scripts in which a dropped contact leaves a device with only a part of a recording.
import ./plays { play, summary_with }

test "a distance for a half-synced run is refused until the rest has come" {
  input = """
    record w 06:00-07:00 12000
    sync w coach drop 3
    show coach
    distance coach amina 06:05 12500
    sync w coach
    distance coach amina 06:05 12500
    """
  expect play(input) == """
    w lost contact with coach after 3 entries

    == coach shows ==
    amina, week of 2027-01-04: 3,000 m
      2027-01-05 06:00:00-06:15:00   3,000 m  (still arriving)
                 06:00:00-06:15:00   3,000 m  w

    coach changed nothing: amina's 2027-01-05 06:00:00-06:15:00 is still arriving
    coach entered 12,500 m for amina's 2027-01-05 06:00:00-07:00:00

    == After all devices have met, they agree ==
    amina, week of 2027-01-04: 12,500 m
      2027-01-05 06:00:00-07:00:00  12,500 m
                 06:00:00-07:00:00  12,500 m  entered by hand on coach
    """
}

test "a half-synced ride can't be deleted, though its pieces came through another device" {
  input = """
    record w 14:00-14:45 34000
    sync w p drop 3
    sync p coach
    delete coach amina 14:05
    sync w coach
    delete coach amina 14:05
    """
  expect play(input) == """
    w lost contact with p after 3 entries
    coach changed nothing: amina's 2027-01-05 14:00:00-14:15:00 is still arriving
    coach deleted amina's 2027-01-05 14:00:00-14:45:00

    == After all devices have met, they agree ==
    amina: no runs
    """
}

test "a run that's cut off at a pause can be named, and corrected in parts" {
  input = """
    record w 06:00-06:20 4000 06:30-06:50 4000
    sync w coach drop 4
    prefer coach amina 06:05 w
    name coach amina 06:05 Tempo
    distance coach amina 06:00-06:10 2100
    prefer coach amina 06:10-06:20 w
    show coach
    """
  expect play(input) == """
    w lost contact with coach after 4 entries
    coach changed nothing: amina's 2027-01-05 06:00:00-06:20:00 is still arriving
    coach named amina's 2027-01-05 06:00:00-06:20:00 "Tempo"
    coach entered 2,100 m for amina's 2027-01-05 06:00:00-06:10:00
    coach preferred w for amina's 2027-01-05 06:10:00-06:20:00

    == coach shows ==
    amina, week of 2027-01-04: 4,100 m
      2027-01-05 06:00:00-06:20:00   4,100 m  Tempo  (still arriving)
                 06:00:00-06:10:00   2,100 m  entered by hand on coach
                 06:10:00-06:20:00   2,000 m  w, preferred on coach

    == After all devices have met, they agree ==
    amina, week of 2027-01-04: 8,100 m
      2027-01-05 06:00:00-06:50:00   8,100 m  Tempo
                 06:00:00-06:10:00   2,100 m  entered by hand on coach
                 06:10:00-06:20:00   2,000 m  w, preferred on coach
                 06:20:00-06:30:00            (paused)
                 06:30:00-06:50:00   4,000 m  w
    """
}

test "two minutes aren't waited for, and a second more is" {
  input = """
    watch k kibet
    record w 06:00-06:17 3400
    record k 06:00-06:17:01 4084
    sync w coach drop 3
    sync k coach drop 3
    show coach
    delete coach amina 06:05
    delete coach kibet 06:05
    """
  expect play(input) == """
    w lost contact with coach after 3 entries
    k lost contact with coach after 3 entries

    == coach shows ==
    amina, week of 2027-01-04: 3,000 m
      2027-01-05 06:00:00-06:15:00   3,000 m
                 06:00:00-06:15:00   3,000 m  w
    kibet, week of 2027-01-04: 3,600 m
      2027-01-05 06:00:00-06:15:00   3,600 m  (still arriving)
                 06:00:00-06:15:00   3,600 m  k

    coach deleted amina's 2027-01-05 06:00:00-06:15:00
    coach changed nothing: kibet's 2027-01-05 06:00:00-06:15:00 is still arriving

    == After all devices have met, they agree ==
    amina: no runs
    kibet, week of 2027-01-04: 4,084 m
      2027-01-05 06:00:00-06:17:01   4,084 m
                 06:00:00-06:17:01   4,084 m  k
    """
}

test "a missing part holds up the runs at both of its ends, and no other" {
  input = """
    record w 06:00-06:20 4000
    record w 06:35-06:50 3000
    record w 17:00-17:30 6000
    sync w coach
    sync w p
    record p 06:00-06:50 10000
    sync p coach drop 2
    show coach
    delete coach amina 06:40
    distance coach amina 17:10 6100
    """
  expect play(input) == """
    p lost contact with coach after 2 entries

    == coach shows ==
    amina, week of 2027-01-04: 13,000 m
      2027-01-05 06:00:00-06:20:00   4,000 m  (still arriving)
                 06:00:00-06:20:00   4,000 m  w
      2027-01-05 06:35:00-06:50:00   3,000 m  (still arriving)
                 06:35:00-06:50:00   3,000 m  w
      2027-01-05 17:00:00-17:30:00   6,000 m
                 17:00:00-17:30:00   6,000 m  w

    coach changed nothing: amina's 2027-01-05 06:35:00-06:50:00 is still arriving
    coach entered 6,100 m for amina's 2027-01-05 17:00:00-17:30:00

    == After all devices have met, they agree ==
    amina, week of 2027-01-04: 16,100 m
      2027-01-05 06:00:00-06:50:00  10,000 m
                 06:00:00-06:20:00   4,000 m  w
                 06:20:00-06:35:00   3,000 m  p
                 06:35:00-06:50:00   3,000 m  w
      2027-01-05 17:00:00-17:30:00   6,100 m
                 17:00:00-17:30:00   6,100 m  entered by hand on coach
    """
}

test "a run isn't held up by pieces that would hardly lengthen it" {
  input = """
    record p 14:00-14:45 34200
    sync p coach
    sync p w
    record w 14:00-14:45:20 34000
    sync w coach drop 2
    show coach
    delete coach amina 14:05
    """
  expect play(input) == """
    w lost contact with coach after 2 entries

    == coach shows ==
    amina, week of 2027-01-04: 34,100 m
      2027-01-05 14:00:00-14:45:00  34,100 m
                 14:00:00-14:10:00   7,500 m  w
                 14:10:00-14:45:00  26,600 m  p

    coach deleted amina's 2027-01-05 14:00:00-14:45:00

    == After all devices have met, they agree ==
    amina: no runs
    """
}

test "a refusal saves nothing" {
  input = """
    record w 06:00-07:00 12000
    sync w coach drop 3
    delete coach amina 06:05
    crash coach
    show coach
    """
  expect play(input) == """
    w lost contact with coach after 3 entries
    coach changed nothing: amina's 2027-01-05 06:00:00-06:15:00 is still arriving
    coach crashed, and lost 3 unsaved entries

    == coach shows ==
    amina: no runs

    == After all devices have met, they agree ==
    amina, week of 2027-01-04: 12,000 m
      2027-01-05 06:00:00-07:00:00  12,000 m
                 06:00:00-07:00:00  12,000 m  w
    """
}

test "the mark comes after a run's name and its share of the week" {
  input = """
    day 2027-01-10
    record w 23:50-24:30 8000
    sync w coach drop 3
    name coach amina 23:55 Night run
    show coach
    """
  expect play(input) == """
    w lost contact with coach after 3 entries
    coach named amina's 2027-01-10 23:50:00-24:05:00 "Night run"

    == coach shows ==
    amina, week of 2027-01-04: 2,000 m
      2027-01-10 23:50:00-24:05:00   3,000 m  Night run  (2,000 m of it in this week)  (still arriving)
                 23:50:00-24:05:00   3,000 m  w
    amina, week of 2027-01-11: 1,000 m

    == After all devices have met, they agree ==
    amina, week of 2027-01-04: 2,000 m
      2027-01-10 23:50:00-24:30:00   8,000 m  Night run  (2,000 m of it in this week)
                 23:50:00-24:30:00   8,000 m  w
    amina, week of 2027-01-11: 6,000 m
    """
}

test "a suppressed recording holds up a run that its missing part touches" {
  expect summary_with(:event, [
    "record w 06:00-06:15 3000",
    "record w 07:00-07:10 2000",
    "record w 07:10:01-07:20 2000",
    "delete w amina 06:00",
    "sync w p",
    "sync w coach",
    "record p 06:00-07:00 12000",
    "sync p coach drop 3",
    "show coach",
  ])
    == [
      "w deleted amina's 06:00:00-06:15:00",
      "p lost contact with coach after 3 entries",
      "07:00:00-07:10:00   2,000 m  (still arriving)",
      "07:10:01-07:20:00   2,000 m",
      "06:15:00-07:10:00  11,000 m",
      "07:10:01-07:20:00   2,000 m",
    ]
}

test "a missing part holds up a run though all of it is deleted" {
  expect summary_with(:event, [
    "record p 06:15-07:00 9000",
    "delete p amina 06:15",
    "sync p w",
    "sync p coach",
    "record w 06:00-07:00 12000",
    "sync w coach drop 3",
    "delete coach amina 06:00",
  ])
    == [
      "p deleted amina's 06:15:00-07:00:00",
      "w lost contact with coach after 3 entries",
      "coach changed nothing: amina's 06:00:00-06:15:00 is still arriving",
      "06:00:00-06:15:00   3,000 m",
    ]
}

test "another device's correction applies to a run that's still arriving" {
  expect summary_with(:event, [
    "record p 06:00-06:10 2000",
    "distance p amina 06:00 2500",
    "sync p w",
    "sync p coach",
    "record w 06:00-07:00 12000",
    "sync w coach drop 3",
    "show coach",
  ])
    == [
      "p entered 2,500 m for amina's 06:00:00-06:10:00",
      "w lost contact with coach after 3 entries",
      "06:00:00-06:15:00   3,500 m  (still arriving)",
      "06:00:00-07:00:00  12,500 m",
    ]
}

test "FROM-TO may cover all that's shown, and the run is still arriving after a crash" {
  expect summary_with(:event, [
    "record w 06:00-07:00 12000",
    "sync w coach drop 3",
    "distance coach amina 06:00-06:15 3100",
    "crash coach",
    "delete coach amina 06:14:59",
    "delete coach amina 06:15",
  ])
    == [
      "w lost contact with coach after 3 entries",
      "coach entered 3,100 m for amina's 06:00:00-06:15:00",
      "coach crashed, and lost 0 unsaved entries",
      "coach changed nothing: amina's 06:00:00-06:15:00 is still arriving",
      "coach changed nothing: it shows no run of amina's at 06:15:00",
      "06:00:00-07:00:00  12,100 m",
    ]
}

// The rest are the ways in which README.md says that a corrected run can still grow.
test "a recording with no piece on the device isn't waited for" {
  expect summary_with(:event, [
    "record w 06:00-06:15 3000",
    "record w 06:15-07:00 9000",
    "sync w coach drop 3",
    "distance coach amina 06:05 12500",
  ])
    == [
      "w lost contact with coach after 3 entries",
      "coach entered 12,500 m for amina's 06:00:00-06:15:00",
      "06:00:00-07:00:00  21,500 m",
    ]
}

test "two minutes aren't waited for, even if they'll join two runs" {
  expect summary_with(:event, [
    "record p 06:17-07:00 8600",
    "sync p w",
    "sync p coach",
    "record w 06:00-06:17 3400",
    "sync w coach drop 3",
    "distance coach amina 06:05 12500",
  ])
    == [
      "w lost contact with coach after 3 entries",
      "coach entered 12,500 m for amina's 06:00:00-06:15:00",
      "06:00:00-07:00:00  21,500 m",
    ]
}

test "a missing part that stops short of a run isn't waited for, even if a pause will join them" {
  expect summary_with(:event, [
    "record w 06:00-06:10 2000",
    "delete w amina 06:00",
    "record w 06:05-06:10 1000 06:30-06:40 2000",
    "sync w p",
    "sync w coach",
    "record p 06:00-06:25 5000",
    "sync p coach drop 1",
    "distance coach amina 06:30 2100",
  ])
    == [
      "w deleted amina's 06:00:00-06:10:00",
      "p lost contact with coach after 1 entry",
      "coach entered 2,100 m for amina's 06:30:00-06:40:00",
      "06:10:00-06:40:00   5,100 m",
    ]
}
