import ./plays { summary, summary_with }

const two_runners = """
  watch k kibet
  record w 06:00-06:05 1000
  record k 06:00-06:30 7000
  """

// The meeting at the end of a play would hide a sync that did too little, so these two show a
// device before it.
test "tablets exchange every runner's training" {
  input = """
    tablet assistant
    sync w coach
    sync k coach
    sync coach assistant
    show assistant
    """
  expect plays.play("{two_runners}\n{input}").starts_with("""
    == assistant shows ==
    amina, week of 2027-01-04: 1,000 m
      2027-01-05 06:00:00-06:05:00   1,000 m
                 06:00:00-06:05:00   1,000 m  w
    kibet, week of 2027-01-04: 7,000 m
      2027-01-05 06:00:00-06:30:00   7,000 m
                 06:00:00-06:30:00   7,000 m  k

    == After
    """)
}

test "a watch shows only its own runner" {
  expect plays.play("{two_runners}\nsync k coach\nsync coach w\nshow w").starts_with("""
    == w shows ==
    amina, week of 2027-01-04: 1,000 m
      2027-01-05 06:00:00-06:05:00   1,000 m
                 06:00:00-06:05:00   1,000 m  w

    == After
    """)
}

test "noise lasts until the next noise line" {
  syncs = "noise 100 seed 1\nsync w coach\nnoise 0 seed 1\nsync k coach"
  expect summary_with(:event, [two_runners, syncs]) == [
    "w lost contact with coach after 0 entries",
    "06:00:00-06:05:00   1,000 m",
    "06:00:00-06:30:00   7,000 m",
  ]
}

test "a contact that noise defeated is made again, and then outlasts a crash" {
  input = """
    record w 06:00-07:00 12000
    noise 100 seed 1
    sync w coach
    show coach
    noise 0 seed 1
    sync w coach
    crash coach
    show coach
    """
  expect plays.play(input) == """
    w lost contact with coach after 0 entries

    == coach shows ==
    amina: no runs

    coach crashed, and lost 0 unsaved entries

    == coach shows ==
    amina, week of 2027-01-04: 12,000 m
      2027-01-05 06:00:00-07:00:00  12,000 m
                 06:00:00-07:00:00  12,000 m  w

    == After all devices have met, they agree ==
    amina, week of 2027-01-04: 12,000 m
      2027-01-05 06:00:00-07:00:00  12,000 m
                 06:00:00-07:00:00  12,000 m  w
    """
}
