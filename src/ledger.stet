// The entries that a device holds about one runner. It has each author's from 0 with none missing,
// so a count for each author says exactly what it holds.
import ./entries { Entry, EntryId, Fact, are_numbered_apart }
import ./spans { Span }

pub type Counts = Map<Text, Size>

pub type Ledger { by_author: Map<Text, List<Fact>> }

pub fn Ledger.new() -> Ledger { Ledger { by_author: Map() } }

pub spec fn Ledger.holds(self, entry: Entry) -> Bool {
  @by_author.get(entry.author) is some(facts) and facts.get(entry.number) == entry.fact
}

// How many of this author's entries it holds, which is also the number of the next.
pub fn Ledger.count(self, author: Str) -> Size {
  if @by_author.get(author) is some(facts) { facts.size } else { 0 }
}

pub fn Ledger.counts(self) -> Counts {
  claim every author: Text { (result.get(author) else 0) == @count(author) }

  var counts = Counts()
  for author, facts in @by_author { counts[author] = facts.size }
  counts
}

// Takes an entry only if it's its author's next, so that a repeat or one out of turn does nothing.
pub fn Ledger.accept(edit self, entry: Entry) -> Bool {
  claim result == (entry.number == (old self).count(entry.author))
  claim if not result { identical(self, old self) }
  claim if result { @by_author[entry.author].last() == entry.fact }
  claim every author, facts in old @by_author { facts.is_prefix_of(@by_author[author]) }
  claim every other: Entry {
    @holds(other) == ((old self).holds(other) or (result and other == entry))
  }

  claim every author: Text {
    @count(author)
      == (old self).count(author) + if result and author == entry.author { 1 } else { 0 }
  }

  if entry.number != @count(entry.author) { return false }
  @by_author.get_or_insert(entry.author, []).push(entry.fact)
  true
}

// An entry that a ledger with these counts lacks, and can take next.
pub fn Ledger.next_for(self, theirs: Counts) -> Entry? {
  claim (result is none)
    == every author, facts in @by_author { facts.size <= (theirs.get(author) else 0) }
  claim if result is some(entry) {
    entry.number == (theirs.get(entry.author) else 0)
      and @by_author[entry.author][entry.number] == entry.fact
  }

  for author, facts in @by_author {
    number = theirs.get(author) else 0
    if facts.get(number) is some(fact) { return Entry { author, number, fact } }
  }

  none
}

pub fn Ledger.entries(self) -> List<Entry> {
  claim every entry: Entry { result.has(entry) == @holds(entry) }
  claim are_numbered_apart(result)

  var held = List<Entry>()
  for author, facts in @by_author {
    invariant every entry: Entry {
      held.has(entry) == (@holds(entry) and not _rest.has(entry.author))
    }

    spec before = held
    for number, fact in facts {
      invariant every entry: Entry {
        held.has(entry)
          == (before.has(entry)
            or (@holds(entry) and entry.author == author and entry.number < number))
      }

      invariant are_numbered_apart(held)

      held.push(Entry { author, number, fact })
    }
  }

  held
}

// A deletion or a correction. `number` is its place among its author's changes, from 1. That
// needn't be stored, since whoever holds an entry holds all of its author's earlier ones.
pub data Listed { entry: Entry, number: Int, span: Span, undone_by: Text? }

// Returns them by start, then by author and then by number.
pub fn Ledger.changes(self) -> List<Listed> {
  undoers = entries.undoers(@entries())
  var found = List<Listed>()
  for author, facts in @by_author { found.append(changes_by(author, facts, undoers)) }
  found.sort_by(listed => (listed.span.start, listed.entry.author[..], listed.number))
  found
}

fn changes_by(author: Str, facts: [Fact], undoers: Map<EntryId, Text>) -> List<Listed> {
  var found = List<Listed>()
  for at, fact in facts {
    span = fact.changed_span() else continue
    entry = Entry { author, number: at, fact }
    found.push(Listed { entry, number: found.size + 1, span, undone_by: undoers.get(entry.id()) })
  }

  found
}
