import ./samples { span }

fn leg(start: Int, end: Int, meters: Int) -> Piece { Piece { span: span(start, end), meters } }

// Has `to` fetch at most this many of Amina's entries.
fn pull(edit to: Node, edit from: Node, at_most: Int = 1000) {
  for _ in 0..at_most {
    reply = from.receive(to.ask("amina")) else panic("a request is always answered")
    if to.receive(reply) is none { return }
  }
}

fn watch_with_run() -> Node {
  var watch = Node("watch", :watch("amina"))
  watch.record([leg(0, 900, 3600)])
  watch
}

test "a dropped contact resumes where it stopped" {
  var watch = watch_with_run(), coach = Node("coach", :tablet)
  pull(edit coach, edit watch, at_most: 2)
  expect watch.receive(coach.ask("amina")) == :entry("amina", watch.entries("amina")[2])
  pull(edit coach, edit watch)
  expect coach.timeline("amina") == watch.timeline("amina")
  expect watch.receive(coach.ask("amina")) == :nothing_more("amina")
}

test "a crash loses only what was received and not yet saved" {
  var watch = watch_with_run(), phone = Node("phone", :phone("amina"))
  pull(edit phone, edit watch, at_most: 1)
  phone.record([leg(0, 100, 400)])
  kept = phone.entries("amina")
  pull(edit phone, edit watch)
  expect phone.restart() == 2
  expect phone.entries("amina") == kept
}

test "a watch doesn't take another runner's training" {
  var watch = watch_with_run(), other = Node("other", :watch("kibet"))
  pull(edit other, edit watch)
  expect other.entries("amina").is_empty()
}

fn Node.meters(self) -> Int {
  @timeline("amina").stretches.sum(stretch => stretch.meters())
}

test "a device can't correct what it doesn't show" {
  var watch = watch_with_run()
  expect watch.delete("amina", 900) fails NoSuchRun {}
  expect watch.delete("kibet", 0) fails NoSuchRun {}
  expect watch.correct("amina", :part(span(800, 901)), :distance(1)) fails NoSuchRun {}
  expect watch.entries("amina") == watch_with_run().entries("amina")
}

test "a correction beats one that its device had seen, whatever their names" {
  var watch = watch_with_run(), coach = Node(each("a", "z"), :tablet)
  _ = watch.correct("amina", :run_at(0), :distance(4000))
  pull(edit coach, edit watch)
  expect coach.correct("amina", :run_at(899), :distance(5000)) == span(0, 900)
  pull(edit watch, edit coach)
  expect (watch.meters(), coach.meters()) == (5000, 5000)
}

test "deleting a half-synced run deletes the half that was shown" {
  var watch = watch_with_run(), coach = Node("coach", :tablet)
  pull(edit coach, edit watch, at_most: 2)
  expect coach.delete("amina", 0) == span(0, 600)
  pull(edit coach, edit watch)
  expect coach.meters() == 1200
}

test "a distance entered next to a deleted run counts in full" {
  var watch = Node("watch", :watch("amina"))
  watch.record([leg(1000, 2000, 4000)])
  _ = watch.delete("amina", 1000)
  watch.record([leg(0, 3000, 3000)])
  expect watch.correct("amina", :run_at(0), :distance(5000)) == span(0, 1000)
  expect watch.meters() == 6000
}

type Who = Int where 0 <= it <= 2
type Slot = Int where 0 <= it <= 5

type Move =
  | record(is_watch: Bool, start: Slot, extra: Slot, meters: u16)
  | delete(Who, Slot)
  | correct(Who, Slot, meters: u16?)
  | ask(from: Who, to: Who)
  | deliver(which: u8, times: Who)
  | save(Who)
  | crash(Who)

data Posted { from: Who, to: Who, message: Message }

// All three act between each other's messages. No message is ever taken out of the air, so any of
// them can arrive never, twice or after a crash.
test "whatever the network does, nothing is lost and the devices end up agreeing" (
  moves: List<Move>,
) {
  var nodes: List<Node> = [watch_with_run(), Node("phone", :phone("amina")), Node("coach", :tablet)]
  var air = List<Posted>(), written = nodes[0].entries("amina"), deleted = List<Span>()
  for move in moves {
    match move {
      :record(is_watch, start, extra, meters) => {
        nodes[if is_watch { 0 } else { 1 }].record([
          leg(start * 200, (start + extra + 1) * 200, meters),
        ])
      }
      :delete(who, slot) =>
        deleted.push(nodes[who].delete("amina", slot * 200) catch _ { continue })
      :correct(who, slot, meters) => {
        change: Change = if meters is some(n) { :distance(n) } else { :prefer("phone") }
        _ = nodes[who].correct("amina", :run_at(slot * 200), change) catch _ { continue }
      }
      :ask(from, to) => air.push(Posted { from, to, message: nodes[from].ask("amina") })
      :deliver(which, times) => if not air.is_empty() {
        // This follows an exchange for a few turns, so that entries do get across.
        var posted = copy air[Int(which) % air.size]
        for _ in 0..=times * 2 {
          message = nodes[posted.to].receive(posted.message) else break
          posted = Posted { from: posted.to, to: posted.from, message }
          air.push(posted)
        }
      }
      :save(who) => nodes[who].save()
      :crash(who) => _ = nodes[who].restart()
    }

    for node in nodes {
      for entry in node.entries("amina") {
        if entry.author == node.name { written.push_unique(entry) }
      }
    }
  }

  for (to, from) in [(2, 0), (2, 1), (0, 2), (1, 2)] {
    nodes.edit_two(to, from, (a, b) => pull(edit a, edit b, at_most: written.size))
  }

  for node in nodes {
    held = node.entries("amina")
    expect held.size == written.size and written.all(entry => held.has(entry))
    expect node.timeline("amina") == nodes[0].timeline("amina")
    for stretch in node.timeline("amina").stretches {
      expect not deleted.any(gone => gone.overlaps(stretch.span))
    }
  }
}
