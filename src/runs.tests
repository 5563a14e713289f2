import ./entries { Entry }
import ./samples { correction, piece, span, undo, written_by }

fn shown(held: [Entry]) -> List<Text> {
  group(timeline.merge(held)).map(run => "{run.span.start}-{run.span.end} {run.meters()}")
}

test "a pause doesn't split a recording" {
  watch = written_by("w", [piece(:watch, 0, 100, 400), piece(:watch, 900, 1000, 400)])
  expect shown(watch) == ["0-1000 800"]
}

test "recordings that touch are one run, and a second between them makes two" {
  watch = written_by("w", [piece(:watch, 0, 100, 400)])
  expect shown(watch + written_by("p", [piece(:phone, 100, 200, 300)])) == ["0-200 700"]
  expect shown(watch + written_by("p", [piece(:phone, 101, 200, 300)]))
    == ["0-100 400", "101-200 300"]
}

test "a late piece joins two apparent runs" {
  watch = written_by("w", [piece(:watch, 0, 100, 400), piece(:watch, 200, 300, 400, recording: 1)])
  phone = written_by("p", [piece(:phone, 0, 150, 450), piece(:phone, 150, 300, 450)])
  expect shown(watch + phone[..1]) == ["0-150 550", "200-300 400"]
  expect shown(watch + phone) == ["0-300 1100"]
}

fn deletion(start: Int, end: Int) -> List<Entry> {
  written_by("t", [:deleted(span(start, end), none)])
}

test "a deletion suppresses a late recording that sticks out by up to two minutes" {
  phone = written_by("p", [piece(:phone, 1000 - each(-5, 0, 120), 2000 + each(-5, 0, 120), 4000)])
  expect shown(deletion(1000, 2000) + phone).is_empty()
}

test "a longer recording loses only the deleted seconds" {
  expect shown(deletion(1000, 2000) + written_by("p", [piece(:phone, 1000, 2121, 1121)]))
    == ["2000-2121 121"]
  expect shown(deletion(1000, 2000) + written_by("p", [piece(:phone, 879, 2000, 1121)]))
    == ["879-1000 121"]
}

test "a short run just after a deleted one is kept" {
  expect shown(deletion(1000, 2000) + written_by("p", [piece(:phone, 2000, 2060, 300)]))
    == ["2000-2060 300"]
}

test "deleting a false start doesn't take the four-minute run around it" {
  expect shown(deletion(118, 123) + written_by("w", [piece(:watch, 0, 240, 1440)]))
    == ["0-118 708", "123-240 702"]
}

test "a short run that barely overlaps a deleted one is kept" {
  expect shown(deletion(1000, 2005) + written_by("w", [piece(:watch, 2000, 2120, 720)]))
    == ["2005-2120 690"]
}

test "deleting the walk in a pause doesn't take the laps on either side" {
  laps = written_by("w", [piece(:watch, 0, 120, 720), piece(:watch, 720, 840, 720)])
  expect shown(deletion(120, 720) + laps) == ["0-120 720", "720-840 720"]
  expect shown(deletion(115, 725) + laps) == ["0-115 690", "725-840 690"]
}

test "a short recording is suppressed once half of it is deleted" {
  watch = written_by("w", [piece(:watch, 0, 200, 200)])
  expect shown(deletion(0, 99) + watch) == ["99-200 101"]
  expect shown(deletion(0, 100) + watch).is_empty()
}

test "two deletions that touch suppress a recording of both" {
  tablet = written_by("t", [:deleted(span(1000, 2000), none), :deleted(span(2000, 3000), none)])
  expect shown(tablet + written_by("p", [piece(:phone, 990, 3010, 8000)])).is_empty()
}

test "joining a deleted run to a kept one neither revives the first nor deletes the second" {
  watch =
    written_by("w", [piece(:watch, 0, 500, 2000), piece(:watch, 600, 900, 1200, recording: 1)])
  phone = written_by("p", [piece(:phone, 0, 900, 900)])
  expect shown(watch + deletion(0, 500)) == ["600-900 1200"]
  expect shown(watch + deletion(0, 500) + phone) == ["500-900 1300"]
}

fn names(held: [Entry]) -> List<Text> {
  group(timeline.merge(held)).map(run => run.names.join(" + "))
}

test "corrections outlive a join" {
  watch =
    written_by("w", [piece(:watch, 0, 500, 2000), piece(:watch, 600, 900, 1200, recording: 1)])
  coach = written_by("t", [
    correction(1, 600, 900, :name("Tempo")),
    correction(2, 0, 500, :name("Warm-up")),
    correction(3, 600, 900, :distance(1600)),
  ])

  phone = written_by("p", [piece(:phone, 0, 900, 900)])
  expect names(watch + coach) == ["Warm-up", "Tempo"]
  expect names(watch + coach + phone) == ["Warm-up + Tempo"]
  expect shown(watch + coach + phone) == ["0-900 3700"]

  renamed = written_by("r", [correction(4, 0, 900, :name("Tuesday"))])
  expect names(watch + coach + phone + renamed) == ["Tuesday"]
}

test "a deletion that carries no names leaves none to what's left around it" {
  phone = written_by("p", [piece(:phone, 0, 3000, 3000), correction(1, 1000, 2000, :name("Bus"))])
  expect names(phone) == ["Bus"]
  expect names(phone + deletion(1000, 2000)) == ["", ""]
}

test "naming one half of a split run leaves the other half its name" {
  watch = written_by("w", [piece(:watch, 0, 3000, 3000), correction(1, 0, 3000, :name("Long"))])
  split = watch + deletion(1000, 2000)
  expect names(split) == ["Long", "Long"]
  expect names(split + written_by("r", [correction(2, 0, 1000, :name("Easy"))])) == ["Easy", "Long"]
  expect names(split + written_by("r", [correction(2, 1000, 2000, :name("Bus"))]))
    == ["Long", "Long"]
}

test "undoing a deletion rejoins a run, and brings back its suppressed recording and corrections" {
  watch = written_by("w", [piece(:watch, 990, 2010, 2040), correction(1, 1000, 2000, :name("Bus"))])
  held = written_by("p", [piece(:phone, 0, 3000, 3000)]) + watch + deletion(1000, 2000)
  expect shown(held) == ["0-1000 1000", "2000-3000 1000"]
  undone = written_by(each("a", "z"), [undo("t", 0)])
  expect shown(held + undone) == ["0-3000 4020"]
  expect names(held + undone) == ["Bus"]
}

test "a deletion is judged without the undone one that it touches" {
  tablet = written_by("t", [
    :deleted(span(1000, 2000), none),
    :deleted(span(2000, 3000), none),
    undo("t", 1),
  ])
  expect shown(tablet + written_by("p", [piece(:phone, 990, 3010, 2020)]))
    == ["990-1000 10", "2000-3010 1010"]
}

test "neither a recording nor an undo can be undone" {
  watch = written_by("w", [piece(:watch, 0, 100, 400), undo("t", 0), undo("w", 0), undo("w", 1)])
  expect shown(watch + deletion(0, 100)) == ["0-100 400"]
}
