import ./plays { summary, summary_with }

const two_runners = """
  watch k kibet
  record w 06:00-06:05 1000
  record k 06:00-06:30 7000
  """

// The meeting at the end of a play would hide a sync that did too little, so these two show a
// device before it.
test "tablets exchange every runner's training" {
  input = """
    tablet assistant
    sync w coach
    sync k coach
    sync coach assistant
    show assistant
    """
  expect plays.play("{two_runners}\n{input}").starts_with("""
    == assistant shows ==
    amina, week of 2027-01-04: 1,000 m
      2027-01-05 06:00:00-06:05:00   1,000 m
                 06:00:00-06:05:00   1,000 m  w
    kibet, week of 2027-01-04: 7,000 m
      2027-01-05 06:00:00-06:30:00   7,000 m
                 06:00:00-06:30:00   7,000 m  k

    == After
    """)
}

test "a watch shows only its own runner" {
  expect plays.play("{two_runners}\nsync k coach\nsync coach w\nshow w").starts_with("""
    == w shows ==
    amina, week of 2027-01-04: 1,000 m
      2027-01-05 06:00:00-06:05:00   1,000 m
                 06:00:00-06:05:00   1,000 m  w

    == After
    """)
}

test "noise lasts until the next noise line" {
  syncs = "noise 100 seed 1\nsync w coach\nnoise 0 seed 1\nsync k coach"
  expect summary_with(:event, [two_runners, syncs]) == [
    "w lost contact with coach after 0 entries",
    "06:00:00-06:05:00   1,000 m",
    "06:00:00-06:30:00   7,000 m",
  ]
}

test "a trim takes just its part, which has to lie within one run" {
  expect summary([
    "record p 06:00-07:00 12000 07:00-07:30 20000",
    "delete p amina 07:00-07:31",
    "delete p amina 07:00-07:30",
    "delete p amina 06:20-06:30",
    "delete p amina 06:10-06:40",
  ])
    == [
      "p changed nothing: it shows no run of amina's over all of 07:00:00-07:31:00",
      "p changed nothing: it shows no run of amina's over all of 06:10:00-06:40:00",
      "06:00:00-06:20:00   4,000 m",
      "06:30:00-07:00:00   6,000 m",
    ]
}

test "a trim may take all that's shown of a run that's still arriving" {
  expect summary([
    "record w 06:00-07:00 12000",
    "sync w coach drop 3",
    "delete coach amina 06:00-06:15",
  ]) == ["06:15:00-07:00:00   9,000 m"]
}

test "a trim within a pause splits the run" {
  expect summary(["record w 06:00-06:20 4000 06:30-06:50 4100", "delete w amina 06:24-06:25"])
    == ["06:00:00-06:20:00   4,000 m", "06:30:00-06:50:00   4,100 m"]
}

test "a trim suppresses a recording of which it would leave two minutes or less" {
  run = "record w 06:00-07:00 10800"
  expect summary([run, "delete w amina 06:02-06:58"]).is_empty()
  expect summary([run, "delete w amina 06:02:01-07:00"]) == ["06:00:00-06:02:01     363 m"]
}

test "a trim takes its share of a distance that was entered by hand" {
  expect summary([
    "record p 06:00-07:30 32000",
    "distance p amina 06:00 12000",
    "delete p amina 07:00-07:30",
  ]) == ["06:00:00-07:00:00   8,000 m"]
}
