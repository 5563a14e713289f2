// Compares the merge with a slow model of its rules, which looks at one second at a time and shares
// no code with it.
import random
import ./entries { Count, Counts, Entry, Fact, Sensor }
import ./runs
import ./samples { added, correction, piece, span, undo, written_by }
import ./timeline
import ./weeks

// Times are in steps of 40 seconds around the start of a week, so that spans often share an end,
// and stick out by less than two minutes, by just that or by more.
const monday = 4 * 86_400
const step = 40
const earliest = monday - 6 * step
const latest = monday + 14 * step

type Author = a | b | c
type Word = easy | tempo | hills
type Start = Int where 0 <= it <= 12
type Length = Int where 1 <= it <= 8
type Few = Int where 0 <= it <= 2
type ToCome = Int where 0 <= it <= 12

type Drawn =
  | record(is_watch: Bool, recording: Few, meters: u16, ToCome)
  | add(stamp: Few, meters: u16, heard: List<Author>)  // It held their draws that come before it.
  | delete
  | prefer(stamp: Few, device: Author)
  | distance(stamp: Few, meters: u16)
  | name(stamp: Few, word: Word)

data Draw { author: Author, start: Start, length: Length, what: Drawn }

// One draw, with what the model needs to know about it.
data Item { author: Text, position: Size, start: Int, end: Int, what: Drawn }

fn items_of(draws: [Draw]) -> List<Item> {
  List.filled_by(draws.size, position => {
    draw = draws[position]
    start = earliest + draw.start * step
    Item {
      author: draw.author.name,
      position,
      start,
      end: start + draw.length * step,
      what: draw.what,
    }
  })
}

fn Item.entry(self) -> Entry {
  fact: Fact = match @what {
    :record(is_watch, recording, meters, to_come) => {
      sensor: Sensor = if is_watch { :watch } else { :phone }
      piece(sensor, @start, @end, meters, recording, to_come * step)
    }
    :add(stamp, meters, heard) => {
      by_author = heard.map(author => Count { author: author.name, entries: @position })
      added(stamp, @start, @end, meters, Counts { by_author })
    }
    :delete => :deleted(span(@start, @end), none)
    :prefer(stamp, device) => correction(stamp, @start, @end, :prefer(device.name))
    :distance(stamp, meters) => correction(stamp, @start, @end, :distance(meters))
    :name(stamp, word) => correction(stamp, @start, @end, :name(word.name))
  }

  Entry { author: @author, position: @position, fact }
}

fn Item.has(self, second: Int) -> Bool { @start <= second < @end }

// It was recorded or added, so it needs nothing else in order to count.
fn Item.is_run(self) -> Bool { @what is :record(_, _, _, _) | :add(_, _, _) }

fn Item.meters_at(self, second: Int) -> Int {
  meters = match @what {
    :record(_, _, meters, _) | :add(_, meters, _) | :distance(_, meters) => Int(meters)
    else => panic("only a recording has meters")
  }

  length = @end - @start
  meters * (second + 1 - @start) / length - meters * (second - @start) / length
}

fn is_same_recording(one: Item, other: Item) -> Bool {
  match (one.what, other.what) {
    (:record(x, m, _, _), :record(y, n, _, _)) => one.author == other.author and x == y and m == n
    else => one.position == other.position
  }
}

// The first second of an item's recording, and the one after its last.
fn reach(items: [Item], item: Item) -> (Int, Int) {
  parts = items.filter(other => is_same_recording(item, other))
  (parts.map(part => part.start).sorted()[0], parts.map(part => part.end).sorted()[parts.size - 1])
}

fn Item.had_held(self, other: Item) -> Bool {
  @what is :add(_, _, heard)
    and other.position < @position
    and heard.any(author => author.name == other.author)
}

fn is_deleted(items: [Item], from: Item, second: Int) -> Bool {
  items.any(item => item.what is :delete and item.has(second) and not from.had_held(item))
}

// The second is part of this item's recording, though it may be paused.
fn belongs_to(items: [Item], item: Item, second: Int) -> Bool {
  (start, end) = reach(items, item)
  if not start <= second < end or is_deleted(items, item, second) { return false }
  var from = second, to = second
  while from > start and not is_deleted(items, item, from - step) { from -= step }
  while to < end and not is_deleted(items, item, to) { to += step }
  items.any(part => is_same_recording(item, part) and part.start < to and from < part.end)
}

fn live_runs(items: [Item]) -> List<Item> {
  items.filter(item => item.is_run() and not is_suppressed(items, item))
}

fn is_suppressed(items: [Item], item: Item) -> Bool {
  (start, end) = reach(items, item)
  for second in start..end by step {
    if not is_deleted(items, item, second) { continue }
    var from = second, to = second
    while is_deleted(items, item, from - 1) { from -= 1 }
    while is_deleted(items, item, to) { to += 1 }
    var inside = 0, outside = 0
    for part in items.filter(other => is_same_recording(item, other)) {
      for at in part.start..part.end by step {
        if from <= at < to { inside += 1 } else { outside += 1 }
      }
    }

    if from - start <= 120 and end - to <= 120 and inside >= outside { return true }
  }

  false
}

// The best of some pieces, with a watch ahead of a phone, and then by name. Between two recordings
// of a device, it's the one that the device began to write first.
fn best(items: [Item], pieces: [Item]) -> Item? {
  pieces.min_by(item => {
    begun = items.find_where(other => is_same_recording(item, other))
    (item.what is not :record(true, _, _, _), item.author[..], begun else -1, item.position)
  })
}

// A device never gives two added runs one stamp, but the draws can, and then they share a rank.
fn Item.ranks_with(self, other: Item) -> Bool {
  (@what, other.what) is (:add(mine, _, _), :add(theirs, _, _))
    and (mine, @author) == (theirs, other.author)
}

fn source_at(items: [Item], live: [Item], second: Int, is_under_way: Bool) -> Item? {
  if not is_under_way { return none }
  left = live.filter(item => item.has(second) and not is_deleted(items, item, second))
  recorded = left.filter(item => item.what is :record(_, _, _, _))
  by_rank = best(items, recorded) else latest_added(left, second)
  for stamp in reverse 0..=2 {
    for item in items.filter(each => each.has(second)).sorted_by(each => each.author[..]) {
      is_passed_over =
        by_rank is some(leader) and left.any(add => add.ranks_with(leader) and add.had_held(item))
      if item.what is :distance(at, _) and at == stamp and not is_passed_over { return item }
      if item.what is :prefer(at, device) and at == stamp {
        found = best(items, recorded.filter(each => each.author == device.name))
        if found is not none { return found }
      }
    }
  }

  by_rank
}

fn latest_added(live: [Item], second: Int) -> Item? {
  for stamp in reverse 0..=2 {
    for item in live.filter(each => each.has(second)).sorted_by(each => each.author[..]) {
      if item.what is :add(at, _, _) and at == stamp { return item }
    }
  }

  none
}

// A run has each name that's the latest at every second that the two share, in order of time.
fn names_between(items: [Item], start: Int, end: Int) -> List<Text> {
  var leading = List<(Size, Word)>(), beaten = Set<Size>()
  for second in start..end by step {
    here = items.filter_map(item => {
      if item.what is :name(stamp, word) and item.has(second) { (stamp, item, word) } else { none }
    })

    latest_first = here.sorted_by(((stamp, item, _)) => (-stamp, item.author[..]))
    for place, (_, item, word) in latest_first {
      if place == 0 { leading.push((item.position, word)) } else { _ = beaten.add(item.position) }
    }
  }

  var names = List<Text>()
  for (position, word) in leading {
    if not beaten.has(position) { names.push_unique(word.name) }
  }

  names
}

fn expect_match(items: [Item], held: [Entry]) {
  live = live_runs(items)
  merged = timeline.merge(held)

  var by_week = Map<Int, Int>(), found = List<(Int, Int, Int)>(), is_in_run = false
  var is_under_way = false
  for second in earliest..latest {
    if second % step == 0 {
      is_under_way = live.any(item => belongs_to(items, item, second))
    }

    if not is_under_way { is_in_run = false }
    counted = merged.stretches.filter(stretch => stretch.span.start <= second < stretch.span.end)
    source = source_at(items, live, second, is_under_way) else {
      expect counted.is_empty()
      continue
    }

    expect counted.map(stretch => stretch.source.device) == [source.author]
    expect counted[0].source.is_added() == (source.what is :add(_, _, _))
    meters = source.meters_at(second)
    by_week.get_or_insert(if second < monday { monday - 7 * 86_400 } else { monday }, 0) += meters
    if not is_in_run { found.push((second, second, 0)) }
    is_in_run = true
    (start, _, before) = found[found.size - 1]
    found[found.size - 1] = (start, second + 1, before + meters)
  }

  expect runs.group(merged).map(run => (Int(run.span.start), Int(run.span.end), run.meters()))
    == found
  expect runs.group(merged).map(run => run.names)
    == found.map(((start, end, _)) => names_between(items, start, end))
  totals = weeks.totals(merged.stretches)
  expect totals.size == by_week.size
  for week, meters in by_week { expect totals.get(week) == meters }
}

test "runs, sources, names and weekly totals match the model" (draws: List<Draw>) {
  items = items_of(draws)
  expect_match(items, items.map(item => item.entry()))
}

test "with undos, they match a model that never hears of the undone changes" (
  draws: List<(Draw, Author?)>,
  seed: u8,
) {
  var kept = List<Item>(), held = List<Entry>(), rng = random.new(seed)
  for at, item in items_of(draws.map(((draw, _)) => draw)) {
    held.push(item.entry())
    if draws[at].1 is some(undoer) and item.what is not :record(_, _, _, _) {
      held.push(Entry {
        author: undoer.name,
        position: draws.size + at,
        fact: undo(item.author, at),
      })
    } else {
      kept.push(item)
    }
  }

  rng.shuffle(edit held)
  expect_match(kept, held)
}

// The seconds after a recording's last piece that this piece of it says are to come.
fn missing_seconds(items: [Item], item: Item) -> List<Int> {
  :record(_, _, _, to_come) = item.what else return []
  (_, held_to) = reach(items, item)
  List.filled_by(to_come * step, at => item.end + at).filter(second => second >= held_to)
}

test "the runs that are still arriving match the model" (draws: List<Draw>) {
  items = items_of(draws)
  parts = items.map(item => missing_seconds(items, item))
  for run in runs.group(timeline.merge(items.map(item => item.entry()))) {
    (first, last) = (run.span.start, run.span.end - 1)
    expect run.is_arriving == parts.any(part => {
      part.any(second => first - 1 <= second <= last + 1)
        and not part.all(second => first - 120 <= second <= last + 120)
    })
  }
}

// The next two don't use the model's rules, which could share a mistake with the code.
test "no recording loses more seconds outside the deletions than in them" (draws: List<Draw>) {
  items = items_of(draws)
  counted = timeline.merge(items.map(item => item.entry())).stretches
  for item in items.filter(each => each.is_run()) {
    var deleted = 0, lost = 0
    for part in items.filter(other => is_same_recording(item, other)) {
      for second in part.start..part.end by step {
        if is_deleted(items, item, second) {
          deleted += step
        } else if not counted.any(stretch => stretch.span.covers(second)) {
          lost += step
        }
      }
    }

    expect lost <= deleted
  }
}

test "whatever is deleted, a distance counts just where a recording of its run is left" (
  draws: List<Draw>,
  start: Start,
  length: Length,
) {
  items = items_of(draws.filter(draw => draw.what is not :distance(_, _)))
  entered = span(earliest + start * step, earliest + (start + length) * step)
  coach = written_by("coach", [correction(3, entered.start, entered.end, :distance(1000))])
  (live, after) = (live_runs(items), timeline.merge(items.map(item => item.entry()) + coach))
  for second in earliest..latest by step {
    is_left = live.any(item => belongs_to(items, item, second))
    device = after.stretches.first_where(stretch => stretch.span.covers(second))?.source.device
    expect (device == "coach") == (is_left and entered.covers(second))
  }
}

test "the order of arrival makes no difference" (draws: List<Draw>, seed: u8) {
  held = items_of(draws).map(item => item.entry())
  var shuffled = copy held, rng = random.new(seed)
  rng.shuffle(edit shuffled)
  expect timeline.merge(shuffled) == timeline.merge(held)
}
