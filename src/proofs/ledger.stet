// Lemmas for the claims of src/ledger.stet.
part of ledger

// The entries that are near a second have the same run there as all of them do.
pub proof fn near_is_enough(ledger: Ledger, held: [Entry], near: [Entry], second: Second) {
  require have_distinct_ids(held), every entry: Entry { held.has(entry) == ledger.holds(entry) }
  require have_distinct_ids(near)
  require any window: Window {
    window.start <= second <= window.end and ledger.has_within(window, near)
  }

  claim calendar.agree_at(held, near, second)

  prove every entry: Entry {
    ledger.undone.has(entry.id()) == any undo in held { rules.undoes(undo, entry) }
  }

  prove every window: Window {
    if window.start <= second <= window.end and ledger.has_within(window, near) {
      calendar.agree_at(held, near, second)
    }
  } by {
    calendar.window_is_enough(held, near, ledger.bookings, window, second)
  }
}

pub proof fn numbered_change_is_listed(held: Ledger, id: EntryId, number: Int) {
  require held.numbers(id, number)
  claim any listed: Listed {
    held.lists(listed) and listed.entry.id() == id and listed.number == number
  }

  entry = Entry {
    author: id.author,
    position: id.position,
    fact: held.by_author[id.author][id.position],
  }

  undoers = held.by_author.keys().filter(author => held.by_author[author].has(:undone(id)))
  prove every undo: Entry {
    if held.holds(undo) and rules.undoes(undo, entry) { undoers.has(undo.author) }
  }

  if undoers.min() is some(author) and held.by_author[author].find(:undone(id)) is some(at) {
    prove held.holds(Entry { author, position: at, fact: :undone(id) })
  }

  prove held.is_first_undoer(entry, undoers.min())
  if entry.fact is :added(_, Piece { span, .. }, _) | :deleted(span, _) | :corrected(_, span, _) {
    prove held.lists(Listed { entry, number, span, undone_by: undoers.min() })
  }
}

// Two ledgers give a number to the same change, however much more of its author's one of them has.
pub proof fn numbers_agree(fewer: Ledger, more: Ledger, one: Listed, other: Listed) {
  require fewer.lists(one), more.lists(other), one.entry.author == other.entry.author
  require every entry: Entry {
    if entry.author == one.entry.author and fewer.holds(entry) { more.holds(entry) }
  }

  claim (one.number == other.number) == (one.entry == other.entry)

  author = one.entry.author
  prove every position, fact in fewer.by_author[author] {
    more.holds(Entry { author, position, fact })
  }

  // So both ledgers count along the same facts.
  prove fewer.by_author[author].is_prefix_of(more.by_author[author])
  numbers_rise(more.by_author[author], one, other)
}

proof fn numbers_rise(facts: [Fact], one: Listed, other: Listed) {
  require is_listed_from(facts, one), is_listed_from(facts, other)
  claim if one.entry.position < other.entry.position { one.number < other.number }
}
