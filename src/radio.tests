import ./pieces { Piece }
import ./samples { span }

const amina: List<Text> = ["amina"]

// Each has four pieces that the other lacks.
fn pair() -> (Node, Node) {
  var watch = Node("watch", :watch("amina")), phone = Node("phone", :phone("amina"))
  watch.record([Piece { span: span(0, 1200), meters: 5000 }])
  phone.record([Piece { span: span(600, 1800), meters: 4000 }])
  (watch, phone)
}

test "a whole contact goes both ways, and is saved" {
  var (watch, phone) = pair()
  var radio = Radio()
  expect radio.contact(edit watch, edit phone, amina, drop_after: each(none, 8, 9))
    == Outcome { carried: 8, is_complete: true }
  expect (watch.restart(), phone.restart()) == (0, 0)
  expect watch.timeline("amina") == phone.timeline("amina")
}

test "a dropped contact leaves what it carried unsaved" {
  var (watch, phone) = pair()
  var radio = Radio()
  limit = each(0..8)
  expect radio.contact(edit watch, edit phone, amina, drop_after: limit)
    == Outcome { carried: limit, is_complete: false }
  expect watch.restart() + phone.restart() == limit
}

test "a contact gives up when nothing gets through" {
  var (watch, phone) = pair()
  var radio = Radio(100)
  expect radio.contact(edit watch, edit phone, amina) == Outcome { carried: 0, is_complete: false }
}

test "under any noise, a contact that completes has carried everything" (
  noise: Percent,
  seed: Int,
) {
  var (watch, phone) = pair()
  var radio = Radio(noise, seed)
  outcome = radio.contact(edit watch, edit phone, amina)
  expect watch.entries("amina").size + phone.entries("amina").size == 8 + outcome.carried
  if outcome.is_complete { expect outcome.carried == 8 }
}

test "a contact that completes has carried every runner's entries" (noise: Percent, seed: Int) {
  var coach = Node("coach", :tablet), other = Node("other", :tablet), quiet = Radio()
  runners: List<Text> = ["amina", "kibet"]
  for at, runner in runners {
    var watch = Node(runner, :watch(runner))
    watch.record([Piece { span: span(0, 300 + at * 1500), meters: 1000 }])
    _ = quiet.contact(edit watch, edit coach, [copy runner])
  }

  var radio = Radio(noise, seed)
  if radio.contact(edit coach, edit other, runners).is_complete {
    for runner in runners { expect other.entries(runner) == coach.entries(runner) }
  }
}

test "a long contact gets through light noise" {
  var (watch, phone) = pair()
  watch.record([Piece { span: span(3000, 63_000), meters: 100_000 }])
  var radio = Radio(5, seed: each(0..5))
  expect radio.contact(edit watch, edit phone, amina) == Outcome { carried: 208, is_complete: true }
}

test "noise loses, repeats and reorders messages" {
  var radio = Radio(30), air = List<Packet>(), heard = List<Text>()
  for number in 0..100 {
    radio.send(edit air, Packet { to: :first, message: :nothing_more(number.zero_pad(2)) })
  }

  while radio.next(edit air)?.message is some(:nothing_more(number)) { heard.push(number) }
  expect Set.of(heard).size < min(100, heard.size)
  expect not heard.is_sorted()
}
