// Has devices act between each other's messages, and checks them against a plain record of what
// each one wrote, took and saved. No message is ever taken out of the air, so any of them can
// arrive never, twice or after a crash.
import ./entries { Correction, Count, Counts, Entry, Fact, Sensor }
import ./node { Message, Node, Target }
import ./pieces { Piece }
import ./runs
import ./samples { span, undo }
import ./spans { Span }

type Runner = amina | kibet
type Who = Int where 0 <= it <= 5
type Slot = Int where 0 <= it <= 5
type Turns = Int where 1 <= it <= 5
type Number = Int where 1 <= it <= 3
type Edit = prefer | distance(u16) | name(Slot)

type Move =
  | record(Who, start: Slot, extra: Slot, meters: u16)
  | add(Who, Runner, start: Slot, extra: Slot, meters: u16)
  | delete(Who, Runner, Slot)
  | trim(Who, Runner, start: Slot, extra: Slot)
  | correct(Who, Runner, Slot, Edit)
  | undo(Who, Runner, author: Who, Number)
  | ask(from: Who, to: Who, Runner)
  | deliver(which: u8, Turns)
  | fetch(from: Who, to: Who, Runner)
  | save(Who)
  | crash(Who)

data Posted { from: Size, to: Size, message: Message }
data Known { runner: Text, entry: Entry }

// A node, what it should hold, and how many of those should outlast a crash.
data Device { node: Node, known: List<Known> = [], saved: Size = 0 }

data Network { devices: List<Device>, runners: List<Text>, air: List<Posted> = [] }

fn Device.about(self, runner: Str) -> List<Entry> {
  @known.filter(each => each.runner == runner).map(each => each.entry)
}

fn Device.count(self, runner: Str, author: Str) -> Size {
  @about(runner).count(entry => entry.author == author)
}

fn Device.wrote(edit self, runner: Str, fact: Fact) {
  entry = Entry { author: @node.name, position: @count(runner, @node.name), fact }
  @known.push(Known { runner, entry })
  @saved = @known.size
}

fn Device.record(edit self, leg: Piece) {
  (sensor, runner) = match @node.role {
    :watch(owner) => (Sensor.watch, copy owner)
    :phone(owner) => (Sensor.phone, copy owner)
    :tablet => return
  }

  @node.record([leg])
  recording = @count(runner, @node.name)
  for piece in leg.split() {
    @wrote(runner, :recorded(sensor, recording, piece, leg.span.end))
  }
}

fn Device.add(edit self, runner: Str, run: Piece) {
  if not @node.role.follows(runner) { return }
  @node.add(runner, run)
  stamps = @about(runner).map(entry => if entry.fact is :added(stamp, _, _) { stamp } else { 0 })
  by_author = @about(runner)
    .group_by(entry => copy entry.author)
    .map((author, theirs) => Count { author, entries: theirs.size })
  @wrote(runner, :added((stamps.max() else 0) + 1, run, Counts { by_author }))

  // Whatever was added before, the device that added a run shows no other added run in its place.
  shown = @node.timeline(runner)
  mine = @count(runner, @node.name) - 1
  for stretch in shown.stretches.filter(each => each.span.overlaps(run.span)) {
    if stretch.source.is_added() {
      expect (stretch.source.device, stretch.source.position) == (@node.name, mine)
    }
  }
}

fn Device.delete(edit self, runner: Str, target: Target) {
  gone = @node.delete(runner, target) catch _ { return }
  written = @node.entries(runner).last_where(entry => entry.author == @node.name)?.fact
  some(:deleted(_, trim)) = written else panic("it didn't write a deletion")
  @wrote(runner, :deleted(gone, trim))
}

fn Device.correct(edit self, runner: Str, second: Int, what: Edit) {
  correction: Correction = match what {
    :prefer => :prefer("phone")
    :distance(meters) => :distance(meters)
    :name(number) => :name("Run {number}")
  }

  tied_to = @node.correct(runner, :run_at(second), correction) catch _ { return }
  stamps =
    @about(runner).map(entry => if entry.fact is :corrected(stamp, _, _) { stamp } else { 0 })
  @wrote(runner, :corrected((stamps.max() else 0) + 1, tied_to, correction))

  // Whatever came before, the device that made a correction shows it.
  shown = runs.group(@node.timeline(runner)).filter(run => run.span == tied_to)
  if correction is :name(name) { expect shown.map(run => run.names) == [[name]] }
  if correction is :distance(meters) { expect shown.map(run => run.meters()) == [meters] }
}

fn undoers(held: [Entry], change: Entry) -> List<Text> {
  held
    .filter(entry => entry.fact == undo(change.author, change.position))
    .map(entry => entry.author)
}

fn Device.undo(edit self, runner: Str, author: Str, number: Int) {
  theirs = @changes(runner).filter(entry => entry.author == author)
  if number > theirs.size {
    expect @node.undo(runner, author, number) fails :not_held
  } else if not undoers(@about(runner), theirs[number - 1]).is_empty() {
    expect @node.undo(runner, author, number) fails :already_undone
  } else {
    expect @node.undo(runner, author, number) succeeds
    @wrote(runner, undo(author, theirs[number - 1].position))
  }
}

fn Device.receive(edit self, message: Message) -> Message? {
  if message is :entry(runner, entry) and entry.position == @count(runner, entry.author) {
    is_anothers = @node.role is :watch(owner) | :phone(owner) and owner != runner
    if not is_anothers { @known.push(Known { runner, entry }) }
  }

  @node.receive(message)
}

fn expect_holds(node: Node, runner: Str, expected: [Entry]) {
  held = node.entries(runner)
  expect held.size == expected.size and expected.all(entry => held.has(entry))
}

fn Network.device(self, who: Who) -> edit Device { @devices[who % @devices.size] }

fn Network.runner(self, runner: Runner) -> Text { @runners[Int(runner) % @runners.size] }

fn Network.ask(edit self, from: Who, to: Who, runner: Str) {
  message = @device(from).node.ask(runner)
  @air.push(Posted { from: from % @devices.size, to: to % @devices.size, message })
}

// Delivers a message, and then the reply to it, and so on.
fn Network.follow(edit self, which: Size, turns: Int) {
  var posted = copy @air[which]
  for _ in 0..turns {
    message = @devices[posted.to].receive(posted.message) else return
    posted = Posted { from: posted.to, to: posted.from, message }
    @air.push(posted)
  }
}

fn Network.fetch(edit self, from: Who, to: Who, runner: Str) {
  @ask(from, to, runner)
  @follow(@air.size - 1, turns: 2 * @device(to).known.size)
}

fn Network.make(edit self, move: Move) {
  match move {
    :record(who, start, extra, meters) => {
      @device(who).record(Piece { span: span(start * 200, (start + extra + 1) * 200), meters })
    }
    :add(who, whose, start, extra, meters) => {
      run = Piece { span: span(start * 300, (start + extra + 1) * 300), meters }
      @device(who).add(@runner(whose), run)
    }
    :delete(who, whose, slot) => @device(who).delete(@runner(whose), :run_at(slot * 200))
    :trim(who, whose, start, extra) => {
      @device(who).delete(@runner(whose), :part(span(start * 100, (start + extra + 1) * 100)))
    }
    :correct(who, whose, slot, what) => @device(who).correct(@runner(whose), slot * 200, what)
    :undo(who, whose, author, number) => {
      name = copy @device(author).node.name
      @device(who).undo(@runner(whose), name, number)
    }
    :ask(from, to, whose) => @ask(from, to, @runner(whose))
    :deliver(which, turns) => if not @air.is_empty() { @follow(Int(which) % @air.size, turns) }
    :fetch(from, to, whose) => @fetch(from, to, @runner(whose))
    :save(who) => {
      edit device = @device(who)
      device.node.save()
      device.saved = device.known.size
    }
    :crash(who) => {
      edit device = @device(who)
      expect device.node.restart() == device.known.size - device.saved
      device.known.truncate(device.saved)
    }
  }
}

// The ends of the pieces that a device should hold of the same recording as this entry.
fn Device.ends_beside(self, runner: Str, entry: Entry) -> List<Int> {
  :recorded(_, recording, _, _) = entry.fact else return []
  @about(runner).filter_map(other => {
    :recorded(_, first, piece, _) = other.fact else return none
    if other.author == entry.author and first == recording { Int(piece.span.end) } else { none }
  })
}

// Goes by the pieces that other devices really have, and not by what any piece says is to come.
fn Network.is_arriving(self, device: Device, runner: Str, run: Span) -> Bool {
  device.about(runner).any(entry => {
    held_to = device.ends_beside(runner, entry).max() else return false
    @devices.flat_map(other => other.ends_beside(runner, entry)).any(end => {
      held_to < end
        and held_to <= run.end
        and run.start <= end
        and (held_to < run.start - 120 or end > run.end + 120)
    })
  })
}

fn Device.changes(self, runner: Str) -> List<Entry> {
  @about(runner)
    .filter(entry => entry.fact is :added(_, _, _) | :deleted(_, _) | :corrected(_, _, _))
}

fn Device.own_changes(self, runner: Str) -> List<Entry> {
  @changes(runner).filter(entry => entry.author == @node.name)
}

// A number has to mean what it does on the device that made the change.
fn Network.check_changes(self, device: Device, runner: Str) {
  (list, expected) = (device.node.changes(runner), device.changes(runner))
  expect list.size == expected.size
  expect expected.all(entry => list.any(listed => listed.entry == entry))
  held = device.about(runner)
  for listed in list {
    expect listed.undone_by == undoers(held, listed.entry).sorted().first()
  }

  for author in @devices {
    made = author.own_changes(runner)
    for listed in list.filter(each => each.entry.author == author.node.name) {
      expect listed.entry == made[listed.number - 1]
    }
  }
}

fn Network.check_device(self, device: Device, runner: Str) {
  expect_holds(device.node, runner, device.about(runner))
  @check_changes(device, runner)
  for run in runs.group(device.node.timeline(runner)) {
    expect run.is_arriving == @is_arriving(device, runner, run.span)
  }
}

// Makes the moves, and then has everyone meet the last node, which has to be a tablet.
fn check(nodes: [Node], runners: List<Text>, moves: [Move]) {
  var network = Network { devices: nodes.map(node => Device { node }), runners }
  for edit device in network.devices {
    if device.node.role is :watch(_) { device.record(Piece { span: span(0, 900), meters: 3600 }) }
  }

  for move in moves {
    network.make(move)
    for device in network.devices {
      for runner in runners { network.check_device(device, runner) }
    }
  }

  hub = nodes.size - 1
  for runner in runners {
    for other in 0..hub { network.fetch(hub, other, runner) }
    for other in 0..hub { network.fetch(other, hub, runner) }
    written = network.devices.flat_map(device => {
      device.about(runner).filter(entry => entry.author == device.node.name)
    })

    agreed = network.devices[hub].node.timeline(runner)
    for device in network.devices {
      if not device.node.role.follows(runner) { continue }
      expect_holds(device.node, runner, written)
      expect device.node.timeline(runner) == agreed
    }

    expect not runs.group(agreed).any(run => run.is_arriving)
    standing = written.filter(entry => undoers(written, entry).is_empty())
    for deletion in standing {
      :deleted(gone, _) = deletion.fact else continue
      for stretch in agreed.stretches {
        filled = gone.intersection(stretch.span) else continue
        expect stretch.source.kind is :added(_, _) | :entered
        expect standing.any(entry => {
          entry.fact is :added(_, run, held)
            and run.span.contains(filled)
            and held.has(deletion.id())
        })
      }
    }
  }
}

test "whatever the network does, nothing is lost and the devices end up agreeing" (
  moves: List<Move>,
) {
  nodes = [Node("watch", :watch("amina")), Node("phone", :phone("amina")), Node("coach", :tablet)]
  check(nodes, ["amina"], moves)
}

test "tablets keep apart two runners who train at the same time" (moves: List<Move>) {
  nodes = [
    Node("assistant", :tablet),
    Node("watch", :watch("amina")),
    Node("phone", :phone("amina")),
    Node("kibet's", :watch("kibet")),
    Node("coach", :tablet),
  ]

  check(nodes, ["amina", "kibet"], moves)
}

test "devices may undo each other's changes at the same time" (moves: List<Move>) {
  nodes = [Node("watch", :watch("amina")), Node("phone", :phone("amina")), Node("coach", :tablet)]

  // Drawn moves alone seldom leave a device with another's change to undo.
  opening: List<Move> = [
    :correct(0, :amina, 0, :distance(4000)),
    :trim(0, :amina, 0, 1),
    :fetch(1, 0, :amina),
    :correct(1, :amina, 2, :name(1)),
    :fetch(2, 1, :amina),
    :delete(2, :amina, 2),
    :fetch(0, 2, :amina),
  ]

  check(nodes, ["amina"], opening + moves)
}

test "devices may add, correct and undo the same run at the same time" (moves: List<Move>) {
  nodes = [Node("watch", :watch("amina")), Node("phone", :phone("amina")), Node("coach", :tablet)]
  opening: List<Move> = [
    :add(1, :amina, 3, 1, 2500),
    :add(2, :amina, 2, 2, 3500),
    :crash(2),
    :fetch(0, 2, :amina),
  ]

  check(nodes, ["amina"], opening + moves)
}
