import ./samples { piece, written_by }

fn chosen(entries: [Entry]) -> List<Text> {
  merge(entries).stretches.map(each => {
    "{each.span.start}-{each.span.end} {each.source.device} {each.meters()}"
  })
}

expect chosen([]).is_empty()

test "the phone fills the watch's pause, and takes over when its battery is flat" {
  watch = written_by("w", [piece(:watch, 0, 100, 400), piece(:watch, 150, 200, 200)])
  phone = written_by("p", [piece(:phone, 0, 300, 1500)])
  expect chosen(phone + watch) == ["0-100 w 400", "100-150 p 250", "150-200 w 200", "200-300 p 500"]
}

test "between two watches, the name decides, whichever arrived first" {
  old_watch = written_by("a", [piece(:watch, 0, 100, 400)])
  new_watch = written_by("b", [piece(:watch, 0, 100, 410)])
  expect chosen(each(old_watch + new_watch, new_watch + old_watch)) == ["0-100 a 400"]
}

test "a device whose recordings overlap doesn't count a second twice" {
  watch = written_by("w", [piece(:watch, 0, 100, 400), piece(:watch, 50, 150, 500, recording: 1)])
  expect chosen(watch) == ["0-50 w 200", "50-100 w 200", "100-150 w 250"]
}
