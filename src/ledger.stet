// The entries that a device holds about one runner. It has each author's from 0 with none missing,
// so a count for each author says exactly what it holds.
part proofs/ledger

import ./calendar { Booking, Calendar, Window }
import ./entries { Count, Counts, Entry, EntryId, Fact, have_distinct_ids }
import ./pieces { Piece }
import ./rules
import ./spans { Second, Span }

// The highest stamps, undone or not. Added runs have chains of their own, so an add never changes
// which correction is later.
pub data Stamps { added: Size = 0, corrected: Int = 0 }

pub spec fn Stamps.reach(self, fact: Fact) -> Bool {
  match fact {
    :added(stamp, _, _) => stamp <= @added
    :corrected(stamp, _, _) => stamp <= @corrected
    else => true
  }
}

pub type Ledger {
  by_author: Map<Text, List<Fact>>,
  // These three are worked out from the entries as they come, so that a change needn't read them
  // all.
  bookings: Calendar = Map(),
  undone: Set<EntryId> = Set(),
  pub readonly stamps: Stamps = Stamps {},
}
  claim every entry: Entry {
    if @holds(entry) {
      calendar.is_booked(@bookings, entry) and @stamps.reach(entry.fact)
    }
  }
  claim every id: EntryId {
    @undone.has(id) == any undo: Entry { @holds(undo) and undo.fact == :undone(id) }
  }

pub fn Ledger.new() -> Ledger { Ledger { by_author: Map() } }

pub spec fn Ledger.holds(self, entry: Entry) -> Bool {
  @by_author.get(entry.author) is some(facts) and facts.get(entry.position) == entry.fact
}

// How many of this author's entries it holds, which is also the position of the next.
pub fn Ledger.count(self, author: Str) -> Size {
  if @by_author.get(author) is some(facts) { facts.size } else { 0 }
}

pub fn Ledger.counts(self) -> Counts {
  claim every author: Text { rules.count_in(result, author) == @count(author) }

  Counts { by_author: @by_author.map((author, facts) => Count { author, entries: facts.size }) }
}

// Takes an entry only if it's its author's next, so that a repeat or one out of turn does nothing.
pub fn Ledger.accept(edit self, entry: Entry) -> Bool {
  claim result == (entry.position == (old self).count(entry.author))
  claim if not result { identical(self, old self) }
  claim if result { @by_author[entry.author].last() == entry.fact }
  claim every author, facts in old @by_author { facts.is_prefix_of(@by_author[author]) }
  claim every other: Entry {
    @holds(other) == ((old self).holds(other) or (result and other == entry))
  }

  claim every author: Text {
    @count(author)
      == (old self).count(author) + if result and author == entry.author { 1 } else { 0 }
  }

  if entry.position != @count(entry.author) { return false }
  @by_author.get_or_insert(entry.author, []).push(entry.fact)
  calendar.book(edit @bookings, entry)
  match entry.fact {
    :added(stamp, _, _) => @stamps.added = max(@stamps.added, stamp)
    :corrected(stamp, _, _) => @stamps.corrected = max(@stamps.corrected, stamp)
    :undone(id) => @undone.add(id)
    :recorded(_, _, _, _) | :deleted(_, _) => {}
  }

  true
}

// An entry that a ledger with these counts lacks, and can take next.
pub fn Ledger.next_for(self, theirs: Counts) -> Entry? {
  claim (result is none)
    == every author, facts in @by_author { facts.size <= rules.count_in(theirs, author) }
  claim if result is some(entry) {
    entry.position == rules.count_in(theirs, entry.author)
      and @by_author[entry.author][entry.position] == entry.fact
  }

  for at, position in @in_own_order(theirs) {
    if @by_author.value_at(at).get(position) is some(fact) {
      return Entry { author: @by_author.key_at(at), position, fact }
    }
  }

  none
}

// The count for each of this ledger's authors. Searching the counts for each one would slow down
// every message when a runner has many devices.
fn Ledger.in_own_order(self, theirs: Counts) -> List<Size> {
  claim result.size == @by_author.size
  claim every at, count in result { count == rules.count_in(theirs, @by_author.key_at(at)) }

  var found: List<Size> = List.filled(@by_author.size, 0)
  for count in reverse theirs.by_author {
    if @by_author.position(count.author) is some(at) { found[at] = count.entries }
  }

  found
}

pub fn Ledger.entries(self) -> List<Entry> {
  claim every entry: Entry { result.has(entry) == @holds(entry) }
  claim have_distinct_ids(result)

  var held = List<Entry>()
  for author, facts in @by_author {
    invariant every entry: Entry {
      held.has(entry) == (@holds(entry) and not _rest.has(entry.author))
    }

    spec before = held
    for position, fact in facts {
      invariant every entry: Entry {
        held.has(entry)
          == (before.has(entry)
            or (@holds(entry) and entry.author == author and entry.position < position))
      }

      invariant have_distinct_ids(held)

      held.push(Entry { author, position, fact })
    }
  }

  held
}

pub fn Ledger.is_undone(self, change: EntryId) -> Bool {
  claim result == any undo: Entry { @holds(undo) and undo.fact == :undone(change) }

  @undone.has(change)
}

// The recordings and the standing changes that can bear on a run at this second.
pub fn Ledger.near(self, second: Second) -> List<Entry> {
  claim have_distinct_ids(result)
  claim any window: Window {
    window.start <= second <= window.end and @has_within(window, result)
  }

  window = calendar.window_at(@bookings, second)
  var found = List<Entry>()
  for subject, booking in @bookings {
    invariant every entry: Entry {
      found.has(entry)
        == (@has_standing(entry)
          and calendar.is_booked_in(@bookings, entry, window)
          and not _rest.has(calendar.subject_of(entry)))
    }

    if window.meets(booking.reach) { found.append(@standing_in(subject, booking)) }
  }

  found
}

spec fn Ledger.has_standing(self, entry: Entry) -> Bool {
  @holds(entry) and entry.stands(@undone.has(entry.id()))
}

pub spec fn Ledger.has_within(self, window: Window, found: [Entry]) -> Bool {
  calendar.is_closed(@bookings, window) and every entry: Entry {
    found.has(entry) == (@has_standing(entry) and calendar.is_booked_in(@bookings, entry, window))
  }
}

fn Ledger.standing_in(self, subject: EntryId, booking: Booking) -> List<Entry> {
  proved require @bookings.get(subject) == booking
  claim have_distinct_ids(result)
  claim every entry: Entry {
    result.has(entry) == (@has_standing(entry) and calendar.subject_of(entry) == subject)
  }

  facts = @by_author[subject.author]
  var found = List<Entry>()
  for position in booking.first..booking.last + 1 {
    invariant every done: Entry {
      found.has(done)
        == (@has_standing(done)
          and calendar.subject_of(done) == subject
          and done.position < position)
    }

    entry = Entry { author: subject.author, position, fact: facts[position] }
    if calendar.subject_of(entry) == subject and entry.stands(@undone.has(entry.id())) {
      found.push(entry)
    }
  }

  found
}

// An added run, a deletion or a correction. `number` is its place among its author's changes, from
// 1. That needn't be stored, since whoever holds an entry holds all of its author's earlier ones.
pub data Listed { entry: Entry, number: Int, span: Span, undone_by: Text? }

// The entry is a change, and these are its span and its number among the author's facts.
spec fn is_listed_from(facts: [Fact], listed: Listed) -> Bool {
  facts.get(listed.entry.position) == listed.entry.fact
    and rules.is_change_of(listed.entry.fact, listed.span)
    and listed.number == 1 + facts[..listed.entry.position].count(fact => rules.is_change(fact))
}

pub spec fn Ledger.lists(self, listed: Listed) -> Bool {
  @by_author.get(listed.entry.author) is some(facts)
    and is_listed_from(facts, listed)
    and @is_first_undoer(listed.entry, listed.undone_by)
}

spec fn Ledger.is_first_undoer(self, change: Entry, undoer: Text?) -> Bool {
  match undoer {
    some(name) => (any undo: Entry {
      @holds(undo) and rules.undoes(undo, change) and undo.author == name
    })
      and every undo: Entry {
        not (@holds(undo) and rules.undoes(undo, change) and undo.author < name)
      }
    none => every undo: Entry { not (@holds(undo) and rules.undoes(undo, change)) }
  }
}

// Returns them by start, then by author and then by number.
pub fn Ledger.changes(self) -> List<Listed> {
  claim every listed: Listed { result.has(listed) == @lists(listed) }

  undoers = entries.undoers(@entries())
  var found = List<Listed>()
  for author, facts in @by_author {
    invariant every listed: Listed {
      found.has(listed) == (@lists(listed) and not _rest.has(listed.entry.author))
    }

    found.append(changes_by(author, facts, undoers))
  }

  found.sort_by(listed => (listed.span.start, listed.entry.author[..], listed.number))
  found
}

pub spec fn Ledger.numbers(self, id: EntryId, number: Int) -> Bool {
  @by_author.get(id.author) is some(facts)
    and facts.get(id.position) is some(fact)
    and rules.is_change(fact)
    and number == 1 + facts[..id.position].count(done => rules.is_change(done))
}

// The change that's listed with this author and number.
pub fn Ledger.find_change(self, author: Str, number: Int) -> EntryId? {
  claim every listed: Listed {
    if @lists(listed) and listed.entry.author == author and listed.number == number {
      result == listed.entry.id()
    }
  }

  claim if result is some(id) { @numbers(id, number) and id.author == author }

  facts = try @by_author.get(author)
  var count = 0
  for at, fact in facts {
    invariant count == facts[..at].count(done => rules.is_change(done))
    invariant every listed: Listed {
      if is_listed_from(facts, listed) and listed.number == number { at <= listed.entry.position }
    }

    if not fact.is_change() { continue }
    count += 1
    if count == number { return EntryId { author, position: at } }
  }

  none
}

spec fn is_listed_by(
  author: Str,
  facts: [Fact],
  undoers: Map<EntryId, Text>,
  listed: Listed,
) -> Bool {
  listed.entry.author == author
    and is_listed_from(facts, listed)
    and listed.undone_by == undoers.get(EntryId { author, position: listed.entry.position })
}

fn changes_by(author: Str, facts: [Fact], undoers: Map<EntryId, Text>) -> List<Listed> {
  claim every listed: Listed {
    result.has(listed) == is_listed_by(author, facts, undoers, listed)
  }

  var found = List<Listed>()
  for at, fact in facts {
    invariant found.size == facts[..at].count(done => rules.is_change(done))

    if not fact.is_change() { continue }
    entry = Entry { author, position: at, fact }
    span = fact.changed_span()
    found.push(Listed { entry, number: found.size + 1, span, undone_by: undoers.get(entry.id()) })
  }

  found
}
