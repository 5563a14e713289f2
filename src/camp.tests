// The meeting at the end of a play would hide a sync that did too little, so these leave it out.
fn before_meeting(lines: Str) -> List<Text> {
  cast = "watch a amina\nwatch k kibet\ntablet t\ntablet u\nday 2027-01-04"
  runs = "record a 06:00-06:05 1000\nrecord k 06:00-06:30 7000"
  out = play(script.parse("{cast}\n{runs}\n{lines}"))
  end = out.find_where(line => line.starts_with("== After")) else panic("no report")
  out[..end].filter(line => not line.is_empty() and not line.starts_with(" "))
}

test "tablets exchange every runner's training" {
  expect before_meeting("sync a t\nsync k t\nsync t u\nshow u")
    == ["== u shows ==", "amina, week of 2027-01-04: 1,000 m", "kibet, week of 2027-01-04: 7,000 m"]
}

test "a watch shows only its own runner" {
  expect before_meeting("sync k t\nsync t a\nshow a")
    == ["== a shows ==", "amina, week of 2027-01-04: 1,000 m"]
}

test "noise lasts until the next noise line" {
  expect before_meeting("noise 100 seed 1\nsync a t\nnoise 0 seed 1\nsync k t")
    == ["a lost contact with t after 0 entries"]
}
