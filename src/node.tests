import ./samples { span }

fn leg(start: Int, end: Int, meters: Int) -> Piece { Piece { span: span(start, end), meters } }

// Has `to` fetch at most this many of Amina's entries.
fn pull(edit to: Node, edit from: Node, at_most: Int = 1000) {
  for _ in 0..at_most {
    reply = from.receive(to.ask("amina")) else panic("a request is always answered")
    if to.receive(reply) is none { return }
  }
}

fn watch_with_run() -> Node {
  var watch = Node("watch", :watch("amina"))
  watch.record([leg(0, 900, 3600)])
  watch
}

test "a dropped contact resumes where it stopped" {
  var watch = watch_with_run(), coach = Node("coach", :tablet)
  pull(edit coach, edit watch, at_most: 2)
  expect watch.receive(coach.ask("amina")) == :entry("amina", watch.entries("amina")[2])
  pull(edit coach, edit watch)
  expect coach.timeline("amina") == watch.timeline("amina")
  expect watch.receive(coach.ask("amina")) == :nothing_more("amina")
}

test "a crash loses only what was received and not yet saved" {
  var watch = watch_with_run(), phone = Node("phone", :phone("amina"))
  pull(edit phone, edit watch, at_most: 1)
  phone.record([leg(0, 100, 400)])
  kept = phone.entries("amina")
  pull(edit phone, edit watch)
  expect phone.restart() == 2
  expect phone.entries("amina") == kept
}

test "a watch doesn't take another runner's training" {
  var watch = watch_with_run(), other = Node("other", :watch("kibet"))
  pull(edit other, edit watch)
  expect other.entries("amina").is_empty()
}

fn Node.meters(self) -> Int {
  @timeline("amina").stretches.sum(stretch => stretch.meters())
}

test "a device can't correct what it doesn't show" {
  var watch = watch_with_run()
  expect watch.delete("amina", :run_at(900)) fails :no_such_run
  expect watch.delete("kibet", :run_at(0)) fails :no_such_run
  expect watch.correct("amina", :part(span(800, 901)), :distance(1)) fails :no_such_run
  expect watch.entries("amina") == watch_with_run().entries("amina")
}

test "a correction beats one that its device had seen, whatever their names" {
  var watch = watch_with_run(), coach = Node(each("a", "z"), :tablet)
  _ = watch.correct("amina", :run_at(0), :distance(4000))
  pull(edit coach, edit watch)
  expect coach.correct("amina", :run_at(899), :distance(5000)) == span(0, 900)
  pull(edit watch, edit coach)
  expect (watch.meters(), coach.meters()) == (5000, 5000)
}

test "a half-synced run can only be deleted once the rest has come" {
  var watch = watch_with_run(), coach = Node("coach", :tablet)
  pull(edit coach, edit watch, at_most: 2)
  expect coach.delete("amina", :run_at(0)) fails :still_arriving(Span { start: 0, end: 600 })
  pull(edit coach, edit watch)
  expect coach.delete("amina", :run_at(0)) == span(0, 900)
  expect coach.meters() == 0
}

test "a distance entered next to a deleted run counts in full" {
  var watch = Node("watch", :watch("amina"))
  watch.record([leg(1000, 2000, 4000)])
  _ = watch.delete("amina", :run_at(1000))
  watch.record([leg(0, 3000, 3000)])
  expect watch.correct("amina", :run_at(0), :distance(5000)) == span(0, 1000)
  expect watch.meters() == 6000
}

type Minutes = Int where 1 <= it <= 12
type Rest = Int where 0 <= it <= 3

data Lap { minutes: Minutes, rest_after: Rest }

// A recording, and a number that chooses how many of its pieces get through at first.
data Outing { laps: List<Lap>, luck: u8 } where 1 <= laps.size <= 4

// Has `from` record from second 0, and `to` fetch at least the first piece.
fn record_and_drop(edit to: Node, edit from: Node, outing: Outing) {
  var legs = List<Piece>(), start = 0
  for lap in outing.laps {
    legs.push(leg(start, start + lap.minutes * 60, lap.minutes * 200))
    start += (lap.minutes + lap.rest_after) * 60
  }

  from.record(legs)
  pull(edit to, edit from, at_most: 1 + Int(outing.luck) % from.entries("amina").size)
}

type Deed = delete | distance | prefer

// Returns none if it's refused.
fn Node.attempt(edit self, deed: Deed) -> Span? {
  match deed {
    :delete => @delete("amina", :run_at(0))
    :distance => @correct("amina", :run_at(0), :distance(5000))
    :prefer => @correct("amina", :run_at(0), :prefer("phone"))
  } catch _ {
    return none
  }
}

fn Node.first_run(self) -> Span { runs.group(@timeline("amina"))[0].span }

// This goes by what the run turns out to be, and not by any rule for telling that in advance.
test "a run is changed as a whole just when no more than two minutes of it are still to come" (
  on_watch: Outing,
  on_phone: Outing?,
  deed: Deed,
) {
  var watch = Node("watch", :watch("amina")), phone = Node("phone", :phone("amina"))
  var relay = Node("relay", :tablet), coach = Node("coach", :tablet)
  record_and_drop(edit relay, edit watch, on_watch)
  if on_phone is some(outing) { record_and_drop(edit relay, edit phone, outing) }
  pull(edit coach, edit relay)
  pull(edit relay, edit watch)
  pull(edit relay, edit phone)

  (shown, whole) = (coach.first_run(), relay.first_run())
  if whole.seconds() - shown.seconds() <= 120 {
    expect coach.attempt(deed) == shown
    return
  }

  before = copy coach
  expect coach.attempt(deed) == none
  expect coach == before
  pull(edit coach, edit relay)
  expect coach.attempt(deed) == whole
}

test "an added run is one entry however long it is, and outlasts a crash" {
  var coach = Node("coach", :tablet), phone = Node("phone", :phone("amina"))
  coach.add("amina", leg(0, 99 * 3600, 500_000))
  expect coach.restart() == 0
  pull(edit phone, edit coach, at_most: 1)
  expect (coach.entries("amina").size, phone.meters()) == (1, 500_000)
}

test "an added run beats one that its device had seen, whatever their names" {
  var phone = Node("phone", :phone("amina")), coach = Node(each("a", "z"), :tablet)
  phone.add("amina", leg(0, 900, 4000))
  pull(edit coach, edit phone)
  coach.add("amina", leg(0, 900, 5000))
  pull(edit phone, edit coach)
  expect (phone.meters(), coach.meters()) == (5000, 5000)
}
