// The simulated network, which carries one contact between two nodes at a time.
import random
import ./node { Message, Node }

pub type Percent = Int where 0 <= it <= 100

// `noise` is each message's chance of being lost, of being repeated, and of jumping the queue.
pub type Radio { noise: Percent, rng: random.Rng }

pub fn Radio.new(noise: Percent = 0, seed: Int = 0) -> Radio {
  Radio { noise, rng: random.new(seed) }
}

// `carried` counts the entries that were new to their receiver.
pub data Outcome { carried: Size, is_complete: Bool }

// A contact is dropped when this many rounds of asking in a row have brought no entry.
const max_fruitless_rounds = 5

type Side = first | second

data Packet { to: Side, message: Message }

fn Side.other(self) -> Side {
  if self is :first { :second } else { :first }
}

// Both nodes fetch what they lack about these runners, at the same time. With `drop_after`, the
// contact breaks once that many entries are across, if another arrives, even a repeat.
pub fn Radio.contact(
  edit self,
  edit first: Node,
  edit second: Node,
  runners: [Text],
  drop_after: Size? = none,
) -> Outcome {
  var waiting = List<(Side, Text)>()
  for runner in runners {
    for side in Side.all { waiting.push((side, runner)) }
  }

  var air = List<Packet>(), carried: Size = 0, rounds = 0
  while not waiting.is_empty() {
    packet = @next(edit air) else {
      if rounds == max_fruitless_rounds { return Outcome { carried, is_complete: false } }
      rounds += 1
      for (side, runner) in waiting {
        message = if side is :first { first.ask(runner) } else { second.ask(runner) }
        @send(edit air, Packet { to: side.other(), message })
      }

      continue
    }

    is_entry = packet.message is :entry(_, _)
    if is_entry and carried == drop_after { return Outcome { carried, is_complete: false } }
    if packet.message is :nothing_more(done) {
      waiting.retain(((side, runner)) => side != packet.to or runner != done)
    }

    edit receiver = if packet.to is :first { first } else { second }
    reply = receiver.receive(packet.message) else continue
    @send(edit air, Packet { to: packet.to.other(), message: reply })
    if is_entry {
      carried += 1
      rounds = 0
    }
  }

  first.save()
  second.save()
  Outcome { carried, is_complete: true }
}

fn Radio.glitches(edit self) -> Bool { @rng.below(100) < @noise }

fn Radio.send(edit self, edit air: List<Packet>, take packet: Packet) {
  if @glitches() { return }
  if @glitches() { air.push(packet) }
  air.push(packet)
}

fn Radio.next(edit self, edit air: List<Packet>) -> Packet? {
  if air.is_empty() { return none }
  air.remove(if @glitches() { @rng.below(air.size) } else { 0 })
}
