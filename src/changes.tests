// Plays scripts that list a runner's changes.
import ./camp
import ./script

fn play(input: Str) -> Text { camp.play(script.parse(input)).join("\n") }

// The refusals, the lists and the first line of each run, with no dates.
fn summary(lines: [Str]) -> List<Text> {
  cast = "watch w amina\nphone p amina\nwatch k kibet\ntablet coach\nday 2027-01-05"
  play("{cast}\n{lines.join("\n")}")
    .lines()
    .filter(line => {
      line.contains("changed nothing") or line.starts_with("  2027") or line == "  none"
    })
    .map(line => line.trim().replace("2027-01-05 ", ""))
}

test "changes are listed by start, then by author and then by number" {
  expect summary([
    "record w 06:00-07:00 12000",
    "changes w amina",
    "changes coach amina",
    "delete w amina 06:50-07:00",
    "name w amina 06:05 Long run",
    "sync w coach",
    "distance coach amina 06:05 8200",
    "prefer coach amina 06:00-06:10 w",
    "changes coach amina",
  ])
    == [
      "none",
      "none",
      "06:00:00-06:50:00  coach 1: entered 8,200 m",
      "06:00:00-06:10:00  coach 2: preferred w",
      `06:00:00-06:50:00  w 2: named "Long run"`,
      "06:50:00-07:00:00  w 1: deleted",
      "06:00:00-06:50:00   8,560 m  Long run",
    ]
}

test "recordings, refusals, crashes and other runners' changes don't move a device's numbers" {
  expect summary([
    "record k 06:00-06:30 7000",
    "record w 06:00-07:00 12000",
    "delete w amina 06:50-07:00",
    "record w 14:00-14:45 34000",
    "crash w",
    "delete w amina 14:00",
    "sync k coach",
    "sync w coach",
    "delete coach kibet 06:00",
    "delete coach amina 14:00",
    "delete coach amina 06:00",
    "sync coach p",
    "changes p amina",
  ])
    == [
      "coach changed nothing: it shows no run of amina's at 14:00:00",
      "06:00:00-06:50:00  coach 1: deleted",
      "06:50:00-07:00:00  w 1: deleted",
      "14:00:00-14:45:00  w 2: deleted",
    ]
}
