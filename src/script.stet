// Reads the script that drives a simulation. README.md describes its lines. Every mistake is found
// here, before anything is played.
import time
import ./entries { Correction }
import ./node { Role, Target }
import ./pieces { Meters, Piece }
import ./radio { Percent }
import ./spans { Second, Span }

pub data Device { name: Text, role: Role }

// A device is given by its position in `Script.devices`.
pub type Step =
  | noise(percent: Percent, seed: Int)
  | record(device: Size, legs: List<Piece>)
  | add(device: Size, runner: Text, run: Piece)
  | sync(first: Size, second: Size, drop_after: Size?)
  | crash(device: Size)
  | delete(device: Size, runner: Text, target: Target)
  | correct(device: Size, runner: Text, target: Target, correction: Correction)
  | undo(device: Size, runner: Text, author: Text, number: Size)
  | show(device: Size)
  | changes(device: Size, runner: Text)

pub data Script { devices: List<Device> = [], runners: List<Text> = [], steps: List<Step> = [] }

pub data Mistake { line: Int, message: Text }

table Keyword | operands: Str {
  watch       | "NAME RUNNER"
  phone       | "NAME RUNNER"
  tablet      | "NAME"
  day         | "YYYY-MM-DD"
  noise       | "PERCENT seed N"
  record      | "DEVICE FROM-TO METERS [FROM-TO METERS]..."
  add         | "DEVICE RUNNER FROM-TO METERS"
  sync        | "DEVICE DEVICE [drop N]"
  crash       | "DEVICE"
  delete      | "DEVICE RUNNER TIME|FROM-TO"
  name        | "DEVICE RUNNER TIME WORD..."
  prefer      | "DEVICE RUNNER TIME|FROM-TO SOURCE"
  distance    | "DEVICE RUNNER TIME|FROM-TO METERS"
  undo        | "DEVICE RUNNER AUTHOR N"
  show        | "DEVICE"
  changes     | "DEVICE RUNNER"
}

type Parser { script: Script = Script {}, line: Int = 0, day: time.Date? = none }

pub fn parse(text: Str) -> Script {
  var parser = Parser {}
  for line in text.trim_prefix("\u{feff}").lines() {
    parser.line += 1
    words = line.words().list()
    comment = words.find("#") else words.size
    if comment == 0 or words[0].starts_with("#") { continue }
    if parser.read(words[..comment]) is some(step) { parser.script.steps.push(step) }
  }

  parser.script
}

fn Parser.mistake(self, take message: Text) -> Mistake { Mistake { line: @line, message } }

// Returns none for a line that only declares something.
fn Parser.read(edit self, words: [Str]) -> Step? {
  if words.any(word => word.chars.any(c => c.is_unsafe_to_print())) {
    fail @mistake("it has a control character")
  }

  keyword = Keyword.from_name(words[0]) else fail @mistake("no line begins with {words[0]}")
  match words {
    ["watch", name, runner] => @declare(name, :watch(runner))
    ["phone", name, runner] => @declare(name, :phone(runner))
    ["tablet", name] => @declare(name, :tablet)
    ["day", date] => @day = time.Date.parse(date) else fail @mistake("{date} isn't a date")
    ["noise", percent, "seed", seed] => return :noise(@percent(percent), @count(seed))
    ["record", device, _, _, ..] if words.size % 2 == 0 => {
      return :record(@recorder(device), @legs(words[2..]))
    }
    ["add", device, runner, when, meters] => {
      adder = @holder(device, runner)
      return :add(adder, runner, Piece { span: @span(when), meters: @meters(meters) })
    }
    ["sync", first, second] => return @sync(first, second, none)
    ["sync", first, second, "drop", count] => return @sync(first, second, @count(count))
    ["crash", device] => return :crash(@device(device))
    ["delete", device, runner, when] => {
      return :delete(@holder(device, runner), runner, @target(when))
    }
    ["name", device, runner, at, _, ..] => {
      name = words[4..].join(" ")
      return :correct(@holder(device, runner), runner, :run_at(@second(at)), :name(name))
    }
    ["prefer", device, runner, when, source] => {
      _ = (@recorder(source), @holder(source, runner))
      return :correct(@holder(device, runner), runner, @target(when), :prefer(source))
    }
    ["distance", device, runner, when, meters] => {
      return :correct(@holder(device, runner), runner, @target(when), :distance(@meters(meters)))
    }
    ["undo", device, runner, author, number] => {
      (undoer, _) = (@holder(device, runner), @holder(author, runner))
      return :undo(undoer, runner, author, @change_number(number))
    }
    ["show", device] => return :show(@device(device))
    ["changes", device, runner] => return :changes(@holder(device, runner), runner)
    else => fail @mistake("expected: {keyword.name} {keyword.operands}")
  }

  none
}

fn Parser.declare(edit self, name: Str, role: Role) {
  if @script.devices.any(device => device.name == name) {
    fail @mistake("there's already a device named {name}")
  }

  if role is :watch(runner) | :phone(runner) { _ = @script.runners.push_unique(runner) }
  @script.devices.push(Device { name, role })
}

fn Parser.device(self, name: Str) -> Size {
  @script.devices.find_where(device => device.name == name)
    else fail @mistake("there's no device named {name}")
}

fn Parser.recorder(self, name: Str) -> Size {
  device = @device(name)
  if @script.devices[device].role is :tablet { fail @mistake("{name} can't record: it's a tablet") }
  device
}

// A device that holds this runner's training.
fn Parser.holder(self, name: Str, runner: Str) -> Size {
  device = @device(name)
  if not @script.runners.has(runner) { fail @mistake("there's no runner named {runner}") }
  if not @script.devices[device].role.follows(runner) { fail @mistake("{name} isn't {runner}'s") }
  device
}

fn Parser.sync(self, first: Str, second: Str, drop_after: Size?) -> Step {
  if first == second { fail @mistake("{first} can't sync with itself") }
  :sync(@device(first), @device(second), drop_after)
}

fn Parser.legs(self, words: [Str]) -> List<Piece> {
  var legs = List<Piece>()
  for pair in words.chunks(2) {
    span = @span(pair[0])
    if legs.last() is some(last) and span.start < last.span.end {
      fail @mistake("{pair[0]} starts before the leg ahead of it has ended")
    }

    legs.push(Piece { span, meters: @meters(pair[1]) })
  }

  legs
}

fn Parser.target(self, word: Str) -> Target {
  if word.has('-') { :part(@span(word)) } else { :run_at(@second(word)) }
}

fn Parser.span(self, word: Str) -> Span {
  (from, some(to)) = word.cut('-') else fail @mistake("{word} isn't a stretch like 06:00-06:45")
  (start, end) = (@second(from), @second(to))
  if end <= start {
    fail @mistake("{word} doesn't end after it starts (00:20 next day is 24:20)")
  }

  Span { start, end }
}

fn Parser.second(self, word: Str) -> Second {
  since = seconds_since_midnight(word) else fail @mistake("{word} isn't a time like 06:05:30")
  day = @day else fail @mistake("a time needs a day line above it")
  Second.of(day.start_of_day().seconds() + since)
    else fail @mistake("{word} on {day} is outside the years 1 to 9999")
}

// Reads HH:MM or HH:MM:SS.
fn seconds_since_midnight(word: Str) -> Int? {
  fields = word.split(':').list()
  if not 2 <= fields.size <= 3 { return none }
  var total = 0
  for at, field in fields {
    number = try field.parse_digits(10)
    if field.size != 2 or (at > 0 and number >= 60) { return none }
    total = total * 60 + Int(number)
  }

  if fields.size == 2 { total * 60 } else { total }
}

fn Parser.count(self, word: Str) -> Size {
  number = word.parse_digits(10) else fail @mistake("{word} isn't a whole number")
  Size.of(number) else fail @mistake("{word} is too large")
}

fn Parser.change_number(self, word: Str) -> Size {
  number = @count(word)
  if number == 0 { fail @mistake("changes are numbered from 1") }
  number
}

fn Parser.percent(self, word: Str) -> Percent {
  Percent.of(@count(word)) else fail @mistake("{word} is over 100 percent")
}

fn Parser.meters(self, word: Str) -> Meters {
  Meters.of(@count(word)) else fail @mistake("{word} is over a billion meters")
}
