// Plays scripts that delete the legs around a pause.
import ./plays { play, summary }

// A ride out and a ride back, with a pause between them.
const rides = "record w 14:00-14:20 15000 15:00-15:20 15000"

test "a distance doesn't count in the pause between two deleted rides" {
  expect summary([
    rides,
    "distance w amina 14:05 31000",
    "delete w amina 14:00-14:20",
    "delete w amina 15:00-15:20",
  ]).is_empty()
}

test "a pause still belongs to its recording while one recorded second is joined to it" {
  expect summary([
    rides,
    "distance w amina 14:05 48000",
    "delete w amina 14:00-14:19:59",
    "delete w amina 14:30-14:40",
    "delete w amina 15:00-15:10",
  ]) == ["14:19:59-14:30:00   6,010 m", "15:10:00-15:20:00   6,000 m"]
}

test "a pause that's cut off joins no runs" {
  expect summary([
    rides,
    "record w 14:20-14:30 2000",
    "add w amina 14:40-14:50 2500",
    "delete w amina 14:00-14:20",
    "delete w amina 15:00-15:20",
  ]) == ["14:20:00-14:30:00   2,000 m", "14:40:00-14:50:00   2,500 m"]
}

test "rides that another device deleted leave no pause behind" {
  input = """
    record w 14:00-14:20 15000 15:00-15:20 15000
    record p 14:00-14:20 15000
    record p 15:00-15:20 15000
    distance w amina 14:05 31000
    delete p amina 14:05
    delete p amina 15:05
    sync w p
    show p
    add p amina 14:30-14:50 4000
    """
  expect play(input) == """
    w entered 31,000 m for amina's 2027-01-05 14:00:00-15:20:00
    p deleted amina's 2027-01-05 14:00:00-14:20:00
    p deleted amina's 2027-01-05 15:00:00-15:20:00

    == p shows ==
    amina: no runs

    p added 4,000 m for amina's 2027-01-05 14:30:00-14:50:00

    == After all devices have met, they agree ==
    amina, week of 2027-01-04: 4,000 m
      2027-01-05 14:30:00-14:50:00   4,000 m
                 14:30:00-14:50:00   4,000 m  added by hand on p
    """
}
