import ./pieces { Piece }
import ./samples { span }

const amina: List<Text> = ["amina"]

// Each has four pieces that the other lacks.
fn pair() -> (Node, Node) {
  var watch = Node("watch", :watch("amina")), phone = Node("phone", :phone("amina"))
  watch.record([Piece { span: span(0, 1200), meters: 5000 }])
  phone.record([Piece { span: span(600, 1800), meters: 4000 }])
  (watch, phone)
}

test "a whole contact goes both ways, and is saved" {
  var (watch, phone) = pair()
  var radio = Radio()
  expect radio.contact(edit watch, edit phone, amina, drop_after: each(none, 8, 9))
    == Outcome { carried: 8, is_complete: true }
  expect (watch.restart(), phone.restart()) == (0, 0)
  expect watch.timeline("amina") == phone.timeline("amina")
}

test "a dropped contact leaves what it carried unsaved" {
  var (watch, phone) = pair()
  var radio = Radio()
  limit = each(0..8)
  expect radio.contact(edit watch, edit phone, amina, drop_after: limit)
    == Outcome { carried: limit, is_complete: false }
  expect watch.restart() + phone.restart() == limit
}

test "a contact gives up when nothing gets through" {
  var (watch, phone) = pair()
  var radio = Radio(100)
  expect radio.contact(edit watch, edit phone, amina) == Outcome { carried: 0, is_complete: false }
}

test "under any noise, a contact that completes has carried everything" (
  noise: Percent,
  seed: Int,
) {
  var (watch, phone) = pair()
  var radio = Radio(noise, seed)
  outcome = radio.contact(edit watch, edit phone, amina)
  expect watch.entries("amina").size + phone.entries("amina").size == 8 + outcome.carried
  if outcome.is_complete { expect outcome.carried == 8 }
}
