// Plays scripts that trim named runs.
import ./camp
import ./script

fn play(input: Str) -> Text { camp.play(script.parse(input)).join("\n") }

test "a run keeps its name when the time that it was given over is trimmed" {
  input = """
    watch w amina
    phone p amina
    tablet coach
    day 2027-01-05
    record w 06:00-07:00 12000
    sync w coach drop 1
    name coach amina 06:02 Tempo
    sync w coach
    delete coach amina 06:00-06:05
    changes coach amina
    """
  expect play(input) == """
    w lost contact with coach after 1 entry
    coach named amina's 2027-01-05 06:00:00-06:05:00 "Tempo"
    coach deleted amina's 2027-01-05 06:00:00-06:05:00

    == coach lists amina's changes ==
      2027-01-05 06:00:00-06:05:00  coach 1: named "Tempo"
      2027-01-05 06:00:00-06:05:00  coach 2: deleted

    == After all devices have met, they agree ==
    amina, week of 2027-01-04: 11,000 m
      2027-01-05 06:05:00-07:00:00  11,000 m  Tempo
                 06:05:00-07:00:00  11,000 m  w
    """
}

test "a trim brings back no name that had lost, until the winner is undone" {
  input = """
    watch w amina
    phone p amina
    tablet coach
    day 2027-01-05
    record w 06:00-07:00 12000
    record p 06:00-06:20 4000
    name w amina 06:05 Easy
    name p amina 06:05 Tempo
    sync w p
    delete w amina 06:30-06:35
    show w
    name w amina 06:05 Hills
    show w
    undo w amina p 1
    """
  expect play(input) == """
    w named amina's 2027-01-05 06:00:00-07:00:00 "Easy"
    p named amina's 2027-01-05 06:00:00-06:20:00 "Tempo"
    w deleted amina's 2027-01-05 06:30:00-06:35:00

    == w shows ==
    amina, week of 2027-01-04: 11,000 m
      2027-01-05 06:00:00-06:30:00   6,000 m  Tempo
                 06:00:00-06:30:00   6,000 m  w
      2027-01-05 06:35:00-07:00:00   5,000 m  Tempo
                 06:35:00-07:00:00   5,000 m  w

    w named amina's 2027-01-05 06:00:00-06:30:00 "Hills"

    == w shows ==
    amina, week of 2027-01-04: 11,000 m
      2027-01-05 06:00:00-06:30:00   6,000 m  Hills
                 06:00:00-06:30:00   6,000 m  w
      2027-01-05 06:35:00-07:00:00   5,000 m  Tempo
                 06:35:00-07:00:00   5,000 m  w

    w undid amina's change p 1

    == After all devices have met, they agree ==
    amina, week of 2027-01-04: 11,000 m
      2027-01-05 06:00:00-06:30:00   6,000 m  Hills
                 06:00:00-06:30:00   6,000 m  w
      2027-01-05 06:35:00-07:00:00   5,000 m  Easy
                 06:35:00-07:00:00   5,000 m  w
    """
}

test "each part keeps the names that were given over it, or all of them if none was" {
  input = """
    watch w amina
    phone p amina
    tablet coach
    day 2027-01-05
    record w 06:00-06:20 4000
    record w 06:30-06:50 5000
    name w amina 06:05 Warm-up
    name w amina 06:35 Tempo
    record p 06:00-07:20 16000
    sync w p
    show w
    delete w amina 06:20-06:30
    delete w amina 06:55-07:00
    """
  expect play(input) == """
    w named amina's 2027-01-05 06:00:00-06:20:00 "Warm-up"
    w named amina's 2027-01-05 06:30:00-06:50:00 "Tempo"

    == w shows ==
    amina, week of 2027-01-04: 17,000 m
      2027-01-05 06:00:00-07:20:00  17,000 m  Warm-up + Tempo
                 06:00:00-06:20:00   4,000 m  w
                 06:20:00-06:30:00   2,000 m  p
                 06:30:00-06:50:00   5,000 m  w
                 06:50:00-07:20:00   6,000 m  p

    w deleted amina's 2027-01-05 06:20:00-06:30:00
    w deleted amina's 2027-01-05 06:55:00-07:00:00

    == After all devices have met, they agree ==
    amina, week of 2027-01-04: 14,000 m
      2027-01-05 06:00:00-06:20:00   4,000 m  Warm-up
                 06:00:00-06:20:00   4,000 m  w
      2027-01-05 06:30:00-06:55:00   6,000 m  Tempo
                 06:30:00-06:50:00   5,000 m  w
                 06:50:00-06:55:00   1,000 m  p
      2027-01-05 07:00:00-07:20:00   4,000 m  Tempo
                 07:00:00-07:20:00   4,000 m  p
    """
}
