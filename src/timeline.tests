import ./entries { Correction }
import ./samples { added, correction, piece, span, written_by }

fn chosen(entries: [Entry]) -> List<Text> {
  merge(entries).stretches.map(each => {
    "{each.span.start}-{each.span.end} {each.source.device} {each.meters()}"
  })
}

expect chosen([]).is_empty()

test "the phone fills the watch's pause, and takes over when its battery is flat" {
  watch = written_by("w", [piece(:watch, 0, 100, 400), piece(:watch, 150, 200, 200)])
  phone = written_by("p", [piece(:phone, 0, 300, 1500)])
  expect chosen(phone + watch) == ["0-100 w 400", "100-150 p 250", "150-200 w 200", "200-300 p 500"]
}

test "between two watches, the name decides, whichever arrived first" {
  old_watch = written_by("a", [piece(:watch, 0, 100, 400)])
  new_watch = written_by("b", [piece(:watch, 0, 100, 410)])
  expect chosen(each(old_watch + new_watch, new_watch + old_watch)) == ["0-100 a 400"]
}

test "a device whose recordings overlap doesn't count a second twice" {
  watch = written_by("w", [piece(:watch, 0, 100, 400), piece(:watch, 50, 150, 500, recording: 1)])
  expect chosen(watch) == ["0-50 w 200", "50-100 w 200", "100-150 w 250"]
}

fn watch_and_phone() -> List<Entry> {
  written_by("w", [piece(:watch, 0, 300, 1200)]) + written_by("p", [piece(:phone, 0, 200, 1000)])
}

test "a preferred device is used only where it has a piece" {
  coach = written_by("t", [correction(1, 100, 300, :prefer("p"))])
  expect chosen(watch_and_phone() + coach) == ["0-100 w 400", "100-200 p 500", "200-300 w 400"]
}

test "a distance entered by hand replaces every recording of its stretch" {
  coach = written_by("t", [correction(1, 0, 200, :distance(777))])
  expect chosen(watch_and_phone() + coach) == ["0-200 t 777", "200-300 w 400"]
}

test "the later correction wins where two overlap, and the name settles a tie" {
  first = written_by("a", [correction(1, 0, 300, :distance(900))])
  later = written_by("b", [correction(2, 200, 300, :prefer("w"))])
  tied = written_by("b", [correction(1, 200, 300, :prefer("w"))])
  expect chosen(watch_and_phone() + first + later) == ["0-200 a 600", "200-300 w 400"]
  expect chosen(watch_and_phone() + tied + first) == ["0-200 a 600", "200-300 a 300"]
}

test "preferring a phone means its recording, and not a distance that was typed on it" {
  phone = written_by("p", [
    piece(:phone, 0, 100, 500),
    correction(1, 0, 200, :distance(2000)),
    correction(2, 0, 200, :prefer("p")),
  ])

  watch = written_by("w", [piece(:watch, 0, 200, 800)])
  expect chosen(phone + watch) == ["0-100 p 500", "100-200 p 1000"]

  // The rest of the distance waits for the recording that it corrects.
  expect chosen(phone) == ["0-100 p 500"]
}

test "no correction brings back a deleted run" {
  runner = written_by("r", [:deleted(span(0, 300), none)])
  coach = written_by("t", [correction(9, 0, 310, each(Correction.prefer("p"), :distance(900)))])
  expect chosen(watch_and_phone() + runner + coach).is_empty()
}

test "a distance that reaches just past a deleted run still counts for the run that's left" {
  phone = written_by("p", [piece(:phone, 0, 3000, 3000), correction(1, 520, 1120, :distance(3000))])
  runner = written_by("r", [:deleted(span(0, 1000), none)])
  expect chosen(phone + runner) == ["1000-1120 p 600", "1120-3000 p 1880"]
}

test "a distance doesn't bring back the edge of a suppressed recording" {
  phone = written_by("p", [
    piece(:phone, 0, 1000, 1000),
    piece(:phone, 1000, 3000, 2000, recording: 1),
    correction(1, 0, 3000, :distance(6000)),
  ])

  runner = written_by("r", [:deleted(span(60, 1000), none)])
  expect chosen(phone + runner) == ["1000-3000 p 4000"]
}

test "an added run counts only the seconds that no watch or phone has" {
  coach = written_by("a", [added(1, 100, 400, 900)])
  expect chosen(coach) == ["100-400 a 900"]
  expect chosen(coach + watch_and_phone())
    == ["0-100 w 400", "100-200 w 400", "200-300 w 400", "300-400 a 300"]
}

test "the later of two added runs wins where they overlap, and the name settles a tie" {
  first = written_by("a", [added(1, 0, 200, 800)])
  expect chosen(first + written_by("b", [added(2, 100, 300, 1000)]))
    == ["0-100 a 400", "100-200 b 500", "200-300 b 500"]
  expect chosen(written_by("b", [added(1, 100, 300, 1000)]) + first)
    == ["0-100 a 400", "100-200 a 400", "200-300 b 500"]
}

test "preferring a phone doesn't mean a run that was added on it" {
  phone = written_by("p", [added(1, 0, 200, 2000), correction(1, 0, 200, :prefer("p"))])
  watch = written_by("w", [piece(:watch, 0, 200, 800)])
  expect chosen(phone + watch) == ["0-200 w 800"]
}
