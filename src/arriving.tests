// Plays scripts in which a dropped contact leaves a device with only a part of a recording.
import ./camp
import ./script

fn play(input: Str) -> Text { camp.play(script.parse(input)).join("\n") }

test "a distance for a half-synced run is refused until the rest has come" {
  input = """
    watch w amina
    phone p amina
    tablet coach
    day 2027-01-05
    record w 06:00-07:00 12000
    sync w coach drop 3
    show coach
    distance coach amina 06:05 12500
    sync w coach
    distance coach amina 06:05 12500
    """
  expect play(input) == """
    w lost contact with coach after 3 entries

    == coach shows ==
    amina, week of 2027-01-04: 3,000 m
      2027-01-05 06:00:00-06:15:00   3,000 m  (still arriving)
                 06:00:00-06:15:00   3,000 m  w

    coach changed nothing: amina's 2027-01-05 06:00:00-06:15:00 is still arriving
    coach entered 12,500 m for amina's 2027-01-05 06:00:00-07:00:00

    == After all devices have met, they agree ==
    amina, week of 2027-01-04: 12,500 m
      2027-01-05 06:00:00-07:00:00  12,500 m
                 06:00:00-07:00:00  12,500 m  entered by hand on coach
    """
}

test "a half-synced ride can't be deleted, though its pieces came through another device" {
  input = """
    watch w amina
    phone p amina
    tablet coach
    day 2027-01-05
    record w 14:00-14:45 34000
    sync w p drop 3
    sync p coach
    delete coach amina 14:05
    sync w coach
    delete coach amina 14:05
    """
  expect play(input) == """
    w lost contact with p after 3 entries
    coach changed nothing: amina's 2027-01-05 14:00:00-14:15:00 is still arriving
    coach deleted amina's 2027-01-05 14:00:00-14:45:00

    == After all devices have met, they agree ==
    amina: no runs
    """
}
