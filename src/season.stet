// Makes up the script of a training camp, with the mishaps that a real one has.
import random
import time
import ./clock
import ./radio { Percent }
import ./spans { Span }

const first_day = time.Date { year: 2027, month: 1, day: 4 }

pub type Runners = Int where it >= 1
pub type Weeks = Int where 1 <= it <= 416_000  // The calendar ends with the year 9999.

const first_names: List<Text> = ["amina", "kibet", "chebet", "kiprop", "jeptoo", "ruto", "wanjiru"]
const run_names: List<Text> = ["Easy", "Tempo", "Fartlek", "Hills", "Long run", "Kamariny track"]

const minute = 60
const hour = 3600

type Mishap = nothing | phone_left_on | slip_undone_on_watch | slip_undone_elsewhere

// These come in turn and not by chance, so that even a short camp has some.
table mishap_of(place_in_fourteen_runs: Int) -> Mishap {
  0 or 7 => :phone_left_on
  2      => :slip_undone_elsewhere
  5      => :slip_undone_on_watch
  else   => :nothing
}

type Writer {
  rng: random.Rng,
  text: Text = "",
  run_count: Int = 0,
  // By runner. A watch only changes what it has just recorded, so it's never refused, and the
  // numbers of its changes are known without playing the script.
  watch_changes: Map<Text, Int> = Map(),
}

// What really happened. Its times are seconds since midnight.
data Outing { runner: Text, span: Span, seconds_per_km: Int }

fn Outing.watch(self) -> Text { "{@runner}-watch" }
fn Outing.phone(self) -> Text { "{@runner}-phone" }

pub fn script(runner_count: Runners, weeks: Weeks, noise: Percent, seed: Size) -> Text {
  var writer = Writer { rng: random.stream(seed, 1) }
  runners = List.filled_by(runner_count, runner_name)
  writer.line("tablet coach")
  for runner in runners {
    writer.line("watch {runner}-watch {runner}")
    writer.line("phone {runner}-phone {runner}")
  }

  writer.line("noise {noise} seed {seed}")
  for day in 0..weeks * 7 {
    writer.line("\nday {first_day.plus_days(day) else panic("Weeks stays within the calendar")}")
    for runner in runners { writer.day(runner) }
  }

  writer.text
}

fn runner_name(index: Int) -> Text {
  (round, name) = (index / first_names.size, first_names[index % first_names.size])
  if round == 0 { name } else { "{name}{round + 1}" }
}

fn Writer.line(edit self, line: Str) { @text.add("{line}\n") }

fn Writer.happens(edit self, percent: Percent) -> Bool { @rng.below(100) < percent }

fn Writer.day(edit self, runner: Str) {
  if @happens(85) {
    run = @outing(runner, 6 * hour, seconds_per_km: @rng.between(200, 290))
    mishap = mishap_of(@run_count % 14)
    @run_count += 1
    @record_on_watch(run)
    @record_on_phone(run, is_left_on: mishap is :phone_left_on)
    match mishap {
      :slip_undone_on_watch => @slip(run, undoer: run.watch())
      :slip_undone_elsewhere => @slip(run, undoer: if @happens(50) { "coach" } else { run.phone() })
      :nothing | :phone_left_on => {}
    }

    @meet(run)
    @correct(run)
    @meet(run)
  }

  // Both devices are left recording on a matatu, and the ride is deleted before they've synced.
  if @happens(8) {
    ride = @outing(runner, 14 * hour, seconds_per_km: 80)
    @line("record {ride.watch()} {@leg(ride, ride.span)}")
    @line("record {ride.phone()} {@leg(ride, @roughly(ride.span))}")
    _ = @change_on_watch(ride, "delete", clock.time_since(0, ride.span.start))
  }
}

fn Writer.outing(edit self, runner: Str, earliest: Int, seconds_per_km: Int) -> Outing {
  start = earliest + @rng.below(30 * minute)
  span = Span { start, end: start + @rng.between(40 * minute, 100 * minute) }
  Outing { runner, span, seconds_per_km }
}

// A second device is started and stopped a little before or after the first.
fn Writer.roughly(edit self, span: Span) -> Span {
  Span { start: span.start + @rng.between(-20, 20), end: span.end + @rng.between(-20, 20) }
}

// A device's measure of part of an outing, which is off by up to 3%.
fn Writer.leg(edit self, run: Outing, span: Span) -> Text {
  meters = span.seconds() * @rng.between(970, 1030) / run.seconds_per_km
  "{clock.times_since(0, span)} {meters}"
}

fn Writer.record_on_watch(edit self, run: Outing) {
  stop = run.span.start + @rng.between(10 * minute, 25 * minute)
  before = @leg(run, Span { start: run.span.start, end: stop })
  after = @leg(run, Span { start: stop + @rng.between(minute, 10 * minute), end: run.span.end })
  watch = run.watch()
  match @rng.below(10) {
    0 | 1 => @line("record {watch} {before} {after}  # a pause")
    2 => @line("record {watch} {before}  # a flat battery")
    3 | 4 => @line("record {watch} {before}\ncrash {watch}\nrecord {watch} {after}")
    else => @line("record {watch} {@leg(run, run.span)}")
  }
}

fn Writer.record_on_phone(edit self, run: Outing, is_left_on: Bool) {
  if is_left_on {
    span = Span { start: run.span.end, end: run.span.end + @rng.between(10 * minute, 30 * minute) }
    ride = Outing { ..run, span, seconds_per_km: 80 }
    @line("record {run.phone()} {@leg(run, run.span)} {@leg(ride, span)}  # and the ride home")
    @line("delete {run.phone()} {run.runner} {clock.times_since(0, span)}")
  } else if @happens(80) {
    @line("record {run.phone()} {@leg(run, @roughly(run.span))}")
  }
}

// Returns the change's number.
fn Writer.change_on_watch(edit self, run: Outing, keyword: Str, operands: Str) -> Int {
  @line("{keyword} {run.watch()} {run.runner} {operands}")
  @watch_changes.increment(run.runner)
  @watch_changes[run.runner]
}

// The run is deleted by mistake, or its distance is typed with a 0 too many, and that's undone.
fn Writer.slip(edit self, run: Outing, undoer: Str) {
  at = clock.time_since(0, run.span.start)
  number = if @happens(50) {
    @change_on_watch(run, "delete", at)
  } else {
    @change_on_watch(run, "distance", "{at} {run.span.seconds() * 1000 / run.seconds_per_km}0")
  }

  if undoer != run.watch() { @line("sync {run.watch()} {undoer}") }
  @line("undo {undoer} {run.runner} {run.watch()} {number}")
}

fn Writer.meet(edit self, run: Outing) {
  if @happens(50) { @sync(run.watch(), run.phone()) }
  if @happens(50) { @sync(run.watch(), "coach") }
  if @happens(30) { @sync(run.phone(), "coach") }
}

fn Writer.sync(edit self, first: Str, second: Str) {
  if not @happens(25) { return @line("sync {first} {second}") }
  @line("sync {first} {second} drop {@rng.below(12)}")
  if @happens(40) { @line("crash {if @happens(50) { first } else { second }}") }
}

fn Writer.correct(edit self, run: Outing) {
  device = if @happens(50) { "coach" } else { run.phone() }
  about = "{device} {run.runner}"
  early = Span { start: run.span.start + 2 * minute, end: run.span.start + 8 * minute }
  at = clock.time_since(0, early.start)
  match @rng.below(12) {
    0..=2 => @line("name {about} {at} {run_names[@rng.below(run_names.size)]}")
    3 => @line("prefer {about} {at} {run.phone()}")
    4 => @line("distance {about} {@leg(run, early)}")
    else => {}
  }
}
