import ./samples { span }

const cast = "watch w amina\nphone p kibet\ntablet t\nday 1970-01-02\n"

fn step(line: Str) -> Step { parse("{cast}{line}").steps[0] }

fn complaint(lines: Str) -> Text {
  _ = parse("{cast}{lines}") catch mistake { return "{mistake.line}: {mistake.message}" }
  "no mistake"
}

test "each kind of line" {
  expect parse(cast).runners == ["amina", "kibet"]
  expect step("record w 00:00-00:01:30 400 23:59-24:01 7") == :record(0, [
    Piece { span: span(86_400, 86_490), meters: 400 },
    Piece { span: span(172_740, 172_860), meters: 7 },
  ])

  expect step("add t kibet 23:59-24:01 0")
    == :add(2, "kibet", Piece { span: span(172_740, 172_860), meters: 0 })
  expect step("noise 20 seed 7") == :noise(20, 7)
  expect step("#first\n\n  sync w t  # a comment") == :sync(0, 2, none)
  expect step("sync t p drop 3") == :sync(2, 1, 3)
  expect step("crash p") == :crash(1)
  expect step("show t") == :show(2)
  expect step("undo t kibet p 3") == :undo(2, "kibet", "p", 3)
  expect step("changes t kibet") == :changes(2, "kibet")
  expect step("delete t amina 00:01") == :delete(2, "amina", :run_at(86_460))
  expect step("delete t amina 00:00-00:01") == :delete(2, "amina", :part(span(86_400, 86_460)))
  expect step("name w amina 00:00 Hills #2")
    == :correct(0, "amina", :run_at(86_400), :name("Hills #2"))
  expect step("prefer t kibet 00:00-00:01 p")
    == :correct(2, "kibet", :part(span(86_400, 86_460)), :prefer("p"))
  expect step("distance t kibet 00:00 0") == :correct(2, "kibet", :run_at(86_400), :distance(0))
}

test "each mistake says where it is and what's wrong" {
  expect complaint("jog w") == "5: no line begins with jog"
  expect complaint("sync w") == "5: expected: sync DEVICE DEVICE [drop N]"
  expect complaint("record w 06:00-07:00 5 08:00-09:00").starts_with("5: expected: record")
  expect complaint("tablet w") == "5: there's already a device named w"
  expect complaint("tablet \u{1b}x") == "5: it has a control character"
  expect complaint("crash x") == "5: there's no device named x"
  expect complaint("sync w w") == "5: w can't sync with itself"
  expect complaint("record t 06:00-07:00 5") == "5: t can't record: it's a tablet"
  expect complaint("delete t nobody 06:00") == "5: there's no runner named nobody"
  expect complaint("delete p amina 06:00") == "5: p isn't amina's"
  expect complaint("prefer t amina 06:00 p") == "5: p isn't amina's"
  expect complaint("changes t") == "5: expected: changes DEVICE RUNNER"
  expect complaint("changes p amina") == "5: p isn't amina's"
  expect complaint("undo t amina w") == "5: expected: undo DEVICE RUNNER AUTHOR N"
  expect complaint(each("undo x amina w 1", "undo t amina x 1")) == "5: there's no device named x"
  expect complaint(each("undo p amina w 1", "undo t amina p 1")) == "5: p isn't amina's"
  expect complaint("undo t amina w 0") == "5: changes are numbered from 1"
  expect complaint("undo t amina w -1") == "5: -1 isn't a whole number"
  expect complaint("undo t amina w 1.5") == "5: 1.5 isn't a whole number"
  expect complaint("day 2027-02-29") == "5: 2027-02-29 isn't a date"
  expect complaint("delete t amina 06:60") == "5: 06:60 isn't a time like 06:05:30"
  expect complaint("record w 06:00 5") == "5: 06:00 isn't a stretch like 06:00-06:45"
  expect complaint("record w 06:00-06:00 5").starts_with("5: 06:00-06:00 doesn't end after")
  expect complaint("record w 06:00-07:00 5 06:59-08:00 5").starts_with("5: 06:59-08:00 starts")
  expect complaint("record w 06:00-07:00 -5") == "5: -5 isn't a whole number"
  expect complaint("record w 06:00-07:00 1000000001") == "5: 1000000001 is over a billion meters"
  expect complaint("noise 101 seed 1") == "5: 101 is over 100 percent"
  expect complaint("day 9999-12-31\ndelete t amina 24:00")
    == "6: 24:00 on 9999-12-31 is outside the years 1 to 9999"
  expect parse("watch w a\nrecord w 06:00-07:00 5") fails Mistake { line: 2, .. }
}

test "an add needs FROM-TO, and has the mistakes that a distance has" {
  expect complaint("add t amina 16:00 8000") == "5: 16:00 isn't a stretch like 06:00-06:45"
  expect complaint("add p amina 16:00-16:40 8000") == "5: p isn't amina's"
  expect complaint(each("add t amina 16:00-16:40", "add t amina 16:00-16:20 5 16:30-16:40 5"))
    == "5: expected: add DEVICE RUNNER FROM-TO METERS"
  expect parse("watch w a\nadd w a 06:00-07:00 5") fails Mistake { line: 2, .. }

  whose = each("t amina", "x amina", "t nobody", "p amina")
  when = each("16:00-16:40", "16:00-16:00", "16:00-16:60", "16:00-")
  meters = each("0", "1000000000", "1000000001", "-5", "8,000")
  expect complaint("add {whose} {when} {meters}") == complaint("distance {whose} {when} {meters}")
}
