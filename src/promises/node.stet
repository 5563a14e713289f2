// What users are promised of src/node.stet, beyond the claims on its functions.
part of node

// Devices that hold the same entries about a runner show the same, however they came by them.
pub proof fn devices_agree(one: Node, other: Node, runner: Text) {
  require every entry: Entry { one.holds(runner, entry) == other.holds(runner, entry) }
  claim one.timeline(runner) == other.timeline(runner)

  same_entries_are_a_reordering(one.entries(runner), other.entries(runner))
  timeline.order_is_ignored(one.entries(runner), other.entries(runner))
}

// A number means the same change on any device that holds at least as much of its author's. The
// author is such a device for ever, since it never loses an entry of its own.
pub proof fn numbers_keep_their_meaning(
  fewer: Node,
  more: Node,
  runner: Text,
  one: Listed,
  other: Listed,
) {
  require fewer.lists(runner, one),
    more.lists(runner, other),
    one.entry.author == other.entry.author
  require every entry: Entry {
    if entry.author == one.entry.author and fewer.holds(runner, entry) { more.holds(runner, entry) }
  }

  claim (one.number == other.number) == (one.entry == other.entry)

  ledger.numbers_agree(fewer.ledgers[runner], more.ledgers[runner], one, other)
}

// A device marks just the runs that are still arriving, going by the entries that it holds.
pub proof fn marks_what_is_arriving(device: Node, runner: Text) {
  claim every run in runs.group(device.timeline(runner)) {
    run.is_arriving == rules.is_still_arriving(device.entries(runner), run.span)
  }
}

spec fn has_every_last_piece(held: [Entry]) -> Bool {
  every entry in held {
    if entry.fact is :recorded(_, _, _, ends_at) and rules.measure_in(entry) is some(measure) {
      any last: Piece {
        rules.has_piece(held, measure.source, last) and last.span.end == ends_at
      }
    }
  }
}

// No run is left waiting once its recordings have come, whatever was deleted or corrected.
pub proof fn waiting_ends(device: Node, runner: Text) {
  require has_every_last_piece(device.entries(runner))
  claim every run in runs.group(device.timeline(runner)) { not run.is_arriving }

  nothing_is_missing(device.entries(runner))
}
