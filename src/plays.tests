// Plays scripts in tests. Each begins with the same cast and day, and may declare more of its own.
import ./camp
import ./script

const cast = """
  watch w amina
  phone p amina
  tablet coach
  day 2027-01-05
  """

// All that's printed.
pub fn play(input: Str) -> Text { camp.play(script.parse("{cast}\n{input}")).join("\n") }

// The kinds of line that a play prints. An event is a change, an undo, a crash or a lost contact.
pub type LineKind = event | refusal | heading | run | stretch | listed_change

fn kind_of(line: Str) -> LineKind {
  if line.starts_with("   ") { return :stretch }
  if line == "  none" or (line.starts_with("  ") and line.contains(": ")) { return :listed_change }
  if line.starts_with("  ") { return :run }
  if line.contains(" changed nothing: ") { return :refusal }
  if line.is_empty() or line.starts_with("== ") or line.contains(": ") { :heading } else { :event }
}

// The refusals, the listed changes and the first line of each run, without the cast's day.
pub fn summary(lines: [Str]) -> List<Text> { summary_with(:run, lines) }

// The same, with the lines of one more kind.
pub fn summary_with(extra: LineKind, lines: [Str]) -> List<Text> {
  kinds = [LineKind.refusal, :listed_change, :run, extra]
  play(lines.join("\n"))
    .lines()
    .filter(line => kinds.has(kind_of(line)))
    .map(line => line.trim().replace("2027-01-05 ", ""))
}
