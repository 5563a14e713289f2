// Plays scripts that trim named runs.
import ./plays { play, summary }

test "a run keeps its name when the time that it was given over is trimmed" {
  input = """
    record w 06:00-07:00 12000
    sync w coach drop 1
    name coach amina 06:02 Tempo
    sync w coach
    delete coach amina 06:00-06:05
    changes coach amina
    """
  expect play(input) == """
    w lost contact with coach after 1 entry
    coach named amina's 2027-01-05 06:00:00-06:05:00 "Tempo"
    coach deleted amina's 2027-01-05 06:00:00-06:05:00

    == coach lists amina's changes ==
      2027-01-05 06:00:00-06:05:00  coach 1: named "Tempo"
      2027-01-05 06:00:00-06:05:00  coach 2: deleted

    == After all devices have met, they agree ==
    amina, week of 2027-01-04: 11,000 m
      2027-01-05 06:05:00-07:00:00  11,000 m  Tempo
                 06:05:00-07:00:00  11,000 m  w
    """
}

test "a trim brings back no name that had lost, until the winner is undone" {
  input = """
    record w 06:00-07:00 12000
    record p 06:00-06:20 4000
    name w amina 06:05 Easy
    name p amina 06:05 Tempo
    sync w p
    delete w amina 06:30-06:35
    show w
    name w amina 06:05 Hills
    show w
    undo w amina p 1
    """
  expect play(input) == """
    w named amina's 2027-01-05 06:00:00-07:00:00 "Easy"
    p named amina's 2027-01-05 06:00:00-06:20:00 "Tempo"
    w deleted amina's 2027-01-05 06:30:00-06:35:00

    == w shows ==
    amina, week of 2027-01-04: 11,000 m
      2027-01-05 06:00:00-06:30:00   6,000 m  Tempo
                 06:00:00-06:30:00   6,000 m  w
      2027-01-05 06:35:00-07:00:00   5,000 m  Tempo
                 06:35:00-07:00:00   5,000 m  w

    w named amina's 2027-01-05 06:00:00-06:30:00 "Hills"

    == w shows ==
    amina, week of 2027-01-04: 11,000 m
      2027-01-05 06:00:00-06:30:00   6,000 m  Hills
                 06:00:00-06:30:00   6,000 m  w
      2027-01-05 06:35:00-07:00:00   5,000 m  Tempo
                 06:35:00-07:00:00   5,000 m  w

    w undid amina's change p 1

    == After all devices have met, they agree ==
    amina, week of 2027-01-04: 11,000 m
      2027-01-05 06:00:00-06:30:00   6,000 m  Hills
                 06:00:00-06:30:00   6,000 m  w
      2027-01-05 06:35:00-07:00:00   5,000 m  Easy
                 06:35:00-07:00:00   5,000 m  w
    """
}

test "each part keeps the names that were given over it, or all of them if none was" {
  input = """
    record w 06:00-06:20 4000
    record w 06:30-06:50 5000
    name w amina 06:05 Warm-up
    name w amina 06:35 Tempo
    record p 06:00-07:20 16000
    sync w p
    show w
    delete w amina 06:20-06:30
    delete w amina 06:55-07:00
    """
  expect play(input) == """
    w named amina's 2027-01-05 06:00:00-06:20:00 "Warm-up"
    w named amina's 2027-01-05 06:30:00-06:50:00 "Tempo"

    == w shows ==
    amina, week of 2027-01-04: 17,000 m
      2027-01-05 06:00:00-07:20:00  17,000 m  Warm-up + Tempo
                 06:00:00-06:20:00   4,000 m  w
                 06:20:00-06:30:00   2,000 m  p
                 06:30:00-06:50:00   5,000 m  w
                 06:50:00-07:20:00   6,000 m  p

    w deleted amina's 2027-01-05 06:20:00-06:30:00
    w deleted amina's 2027-01-05 06:55:00-07:00:00

    == After all devices have met, they agree ==
    amina, week of 2027-01-04: 14,000 m
      2027-01-05 06:00:00-06:20:00   4,000 m  Warm-up
                 06:00:00-06:20:00   4,000 m  w
      2027-01-05 06:30:00-06:55:00   6,000 m  Tempo
                 06:30:00-06:50:00   5,000 m  w
                 06:50:00-06:55:00   1,000 m  p
      2027-01-05 07:00:00-07:20:00   4,000 m  Tempo
                 07:00:00-07:20:00   4,000 m  p
    """
}

// Every device shows 06:00-07:20 as "Warm-up + Tempo", and neither was given after 06:50.
const joined = """
  record w 06:00-06:20 4000
  record w 06:30-06:50 5000
  name w amina 06:05 Warm-up
  name w amina 06:35 Tempo
  record p 06:00-07:20 16000
  sync w p
  sync p coach
  """

test "a part that no name was given over keeps them all, until it's named" {
  trimmed: List<Str> = [joined, "delete p amina 06:55-07:00", "delete p amina 07:05-07:10"]
  expect summary(trimmed) == [
    "06:00:00-06:55:00  12,000 m  Warm-up + Tempo",
    "07:00:00-07:05:00   1,000 m  Warm-up + Tempo",
    "07:10:00-07:20:00   2,000 m  Warm-up + Tempo",
  ]
  expect summary(trimmed + ["name p amina 07:15 Jog", "delete p amina 07:13-07:15"]) == [
    "06:00:00-06:55:00  12,000 m  Warm-up + Tempo",
    "07:00:00-07:05:00   1,000 m  Warm-up + Tempo",
    "07:10:00-07:13:00     600 m  Jog",
    "07:15:00-07:20:00   1,000 m  Jog",
  ]
}

test "a second trim keeps what its device showed, even once the first is undone" {
  expect summary([
    joined,
    "delete p amina 06:20-06:30",
    "delete p amina 06:55-07:00",
    "undo p amina p 1",
  ]) == ["06:00:00-06:55:00  12,000 m  Warm-up + Tempo", "07:00:00-07:20:00   4,000 m  Tempo"]
}

test "an undone name doesn't keep another from a part" {
  expect summary([
    joined,
    "delete p amina 06:20-06:30",
    "delete p amina 06:55-07:00",
    "undo coach amina w 2",
  ])
    == [
      "06:00:00-06:20:00   4,000 m  Warm-up",
      "06:30:00-06:55:00   6,000 m  Warm-up",
      "07:00:00-07:20:00   4,000 m  Warm-up",
    ]
}

test "two devices may trim a run at the same time" {
  expect summary([joined, "delete p amina 06:20-06:22", "delete coach amina 06:28-06:30"]) == [
    "06:00:00-06:20:00   4,000 m  Warm-up",
    "06:22:00-06:28:00   1,200 m  Warm-up + Tempo",
    "06:30:00-07:20:00  11,000 m  Tempo",
  ]
}

test "a part keeps what was passed to it when it's joined to another named run" {
  expect summary([
    joined,
    "delete p amina 06:00-07:00",
    "record w 07:30-07:40 1500",
    "name w amina 07:35 Jog",
    "add coach amina 07:20-07:30 1500",
  ]) == ["07:00:00-07:40:00   7,000 m  Warm-up + Tempo + Jog"]
}

test "a trim passes no name to a run that's added within the trimmed time" {
  expect summary([joined, "delete p amina 06:55-07:20", "add p amina 07:00-07:20 4000"])
    == ["06:00:00-06:55:00  12,000 m  Warm-up + Tempo", "07:00:00-07:20:00   4,000 m"]
}

test "a trim passes on no name that its device lacked, and none to a part that it lacked" {
  early = "record w 06:00-07:00 12000\nsync w coach drop 1\nname coach amina 06:02 Tempo"
  expect summary([early, "delete w amina 06:30-06:35"])
    == ["06:00:00-06:30:00   6,000 m  Tempo", "06:35:00-07:00:00   5,000 m"]
  expect summary([early, "delete coach amina 06:04-06:05"])
    == ["06:00:00-06:04:00     800 m  Tempo", "06:05:00-07:00:00  11,000 m"]
}

test "a trim that passes on names is one entry, and outlasts a crash" {
  expect summary([
    joined,
    "delete p amina 06:00-07:00",
    "crash p",
    "sync p coach drop 1",
    "delete coach amina 07:05-07:10",
    "undo coach amina p 1",
  ])
    == [
      "06:00:00-07:05:00  14,000 m  Warm-up + Tempo",
      "07:10:00-07:20:00   2,000 m  Warm-up + Tempo",
    ]
}

test "a name that a device knew of only from an earlier trim outlives its own trim" {
  expect summary([
    "record w 06:00-06:05 1000",
    "sync w p",
    "name p amina 06:00 Tempo",
    "record w 06:05-06:15 2000",
    "sync w p",
    "delete w amina 06:14-06:15",
    "sync w coach drop 4",
    "delete coach amina 06:06-06:07",
  ]) == ["06:00:00-06:06:00   1,200 m  Tempo", "06:07:00-06:14:00   1,400 m  Tempo"]
}

test "a name isn't given over the time that an earlier trim passed it to" {
  input = """
    record w 06:00-06:20 4000
    name w amina 06:05 Tempo
    record w 06:20-07:00 8000
    delete w amina 06:00-06:30
    record w 07:10-07:30 3000
    name w amina 07:15 Jog
    add w amina 07:00-07:10 1500
    show w
    delete w amina 06:30-06:40
    """
  expect play(input) == """
    w named amina's 2027-01-05 06:00:00-06:20:00 "Tempo"
    w deleted amina's 2027-01-05 06:00:00-06:30:00
    w named amina's 2027-01-05 07:10:00-07:30:00 "Jog"
    w added 1,500 m for amina's 2027-01-05 07:00:00-07:10:00

    == w shows ==
    amina, week of 2027-01-04: 10,500 m
      2027-01-05 06:30:00-07:30:00  10,500 m  Tempo + Jog
                 06:30:00-07:00:00   6,000 m  w
                 07:00:00-07:10:00   1,500 m  added by hand on w
                 07:10:00-07:30:00   3,000 m  w

    w deleted amina's 2027-01-05 06:30:00-06:40:00

    == After all devices have met, they agree ==
    amina, week of 2027-01-04: 8,500 m
      2027-01-05 06:40:00-07:30:00   8,500 m  Jog
                 06:40:00-07:00:00   4,000 m  w
                 07:00:00-07:10:00   1,500 m  added by hand on w
                 07:10:00-07:30:00   3,000 m  w
    """
}

test "a name that the trimming device hadn't heard of stays where it was given" {
  input = """
    record w 06:00-07:00 12000
    sync w coach drop 1
    name coach amina 06:02 Tempo
    delete w amina 06:30-06:35
    """
  expect play(input) == """
    w lost contact with coach after 1 entry
    coach named amina's 2027-01-05 06:00:00-06:05:00 "Tempo"
    w deleted amina's 2027-01-05 06:30:00-06:35:00

    == After all devices have met, they agree ==
    amina, week of 2027-01-04: 11,000 m
      2027-01-05 06:00:00-06:30:00   6,000 m  Tempo
                 06:00:00-06:30:00   6,000 m  w
      2027-01-05 06:35:00-07:00:00   5,000 m
                 06:35:00-07:00:00   5,000 m  w
    """
}

test "a trim passes on a name though another device deleted the time that it was given over" {
  input = """
    record p 06:00-06:35 7000
    sync p w
    name p amina 06:05 Hills
    record p 06:35-07:00 5000
    delete w amina 06:05
    delete p amina 06:10-06:20
    """
  expect play(input) == """
    p named amina's 2027-01-05 06:00:00-06:35:00 "Hills"
    w deleted amina's 2027-01-05 06:00:00-06:35:00
    p deleted amina's 2027-01-05 06:10:00-06:20:00

    == After all devices have met, they agree ==
    amina, week of 2027-01-04: 5,000 m
      2027-01-05 06:35:00-07:00:00   5,000 m  Hills
                 06:35:00-07:00:00   5,000 m  p
    """
}
