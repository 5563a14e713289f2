import ./entries { Entry }
import ./samples { piece, written_by }

fn shown(held: [Entry]) -> List<Text> {
  group(timeline.merge(held)).map(run => "{run.span.start}-{run.span.end} {run.meters()}")
}

test "a pause doesn't split a recording" {
  watch = written_by("w", [piece(:watch, 0, 100, 400), piece(:watch, 900, 1000, 400)])
  expect shown(watch) == ["0-1000 800"]
}

test "recordings that touch are one run, and a second between them makes two" {
  watch = written_by("w", [piece(:watch, 0, 100, 400)])
  expect shown(watch + written_by("p", [piece(:phone, 100, 200, 300)])) == ["0-200 700"]
  expect shown(watch + written_by("p", [piece(:phone, 101, 200, 300)]))
    == ["0-100 400", "101-200 300"]
}

test "a late piece joins two apparent runs" {
  watch = written_by("w", [piece(:watch, 0, 100, 400), piece(:watch, 200, 300, 400, recording: 1)])
  phone = written_by("p", [piece(:phone, 0, 150, 450), piece(:phone, 150, 300, 450)])
  expect shown(watch + phone[..1]) == ["0-150 550", "200-300 400"]
  expect shown(watch + phone) == ["0-300 1100"]
}
