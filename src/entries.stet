// What devices write down and pass on about one runner. An entry never changes once it's written,
// and runs and totals are always worked out afresh from the entries.
import ./pieces { Meters, Piece }
import ./rules
import ./spans { Second, Span }

// What made a recording. The lowest rank is the best.
pub table Sensor | rank: Int {
  watch          | 1
  phone          | 2
}

pub type Correction =
  | prefer(device: Text)  // Use this device wherever it has a piece.
  | distance(Meters)      // This is how far it really was.
  | name(Text)

// Which of a runner's entries is meant.
pub data EntryId { author: Text, position: Size }

pub data Count { author: Text, entries: Size }

// The entries that a device holds at some moment. It has each author's from 0 with none missing, so
// a count for each author says exactly which. This is a list since an added run's source has one,
// and a source is a key, which a Map can't be.
pub data Counts { by_author: List<Count> = [] }

pub fn Counts.has(self, id: EntryId) -> Bool {
  claim result == rules.is_among(id, self)

  id.position < (@by_author.first_where(count => count.author == id.author)?.entries else 0)
}

pub type NameOrigin =
  | own                           // It was given over some of the run.
  | inherited(parts: List<Span>)  // Earlier trims brought it, to these parts.

// A name that was on a run when it was trimmed. `given` is the time that it was given over.
pub data CarriedName { id: EntryId, given: Span, origin: NameOrigin }

// The named run that a part was deleted from, as the trimming device had it. src/naming.stet says
// what becomes of its names.
pub data Trim { run: Span, names: List<CarriedName>, held: Counts }

pub type Fact =
  // `recording` is the position of the recording's first entry. Every piece says when the whole
  // recording ends, so a device that holds any of them can tell whether more are coming.
  | recorded(sensor: Sensor, recording: Size, piece: Piece, ends_at: Second)
  // A whole run that nothing recorded. `stamp` is above that of every one that the author had seen.
  | added(stamp: Size, piece: Piece, held: Counts)
  // This and a correction name a stretch of time and not a run, so they outlive any regrouping.
  | deleted(Span, Frozen<Trim>?)
  // `stamp` is above that of every correction that the author had seen.
  | corrected(stamp: Int, Span, Correction)
  // Takes back one change, which may reach a device before or after this does.
  | undone(EntryId)

// A change is an added run, a deletion or a correction. Only these are numbered, listed and undone.
pub fn Fact.is_change(self) -> Bool {
  claim result == rules.is_change(self)

  match self {
    :added(_, _, _) | :deleted(_, _) | :corrected(_, _, _) => true
    :recorded(_, _, _, _) | :undone(_) => false
  }
}

// The time that a change is about.
pub fn Fact.changed_span(self) -> Span {
  match self {
    :added(_, piece, _) => piece.span
    :deleted(span, _) | :corrected(_, span, _) => span
    :recorded(_, _, _, _) | :undone(_) => panic("only a change has a changed span")
  }
}

// `position` is the entry's place among its author's entries about the runner, from 0, so no two
// share an id. It's never shown, unlike a change's number, which counts only changes and from 1.
pub data Entry { author: Text, position: Size, fact: Fact }

pub fn Entry.id(self) -> EntryId { EntryId { author: @author, position: @position } }

pub spec fn have_distinct_ids(held: [Entry]) -> Bool {
  every j in 0..held.size {
    every i in 0..j {
      held[i].author != held[j].author or held[i].position != held[j].position
    }
  }
}

pub spec fn is_first_undoer(held: [Entry], id: EntryId, undoer: Text?) -> Bool {
  match undoer {
    some(name) => (any undo in held { undo.fact == :undone(id) and undo.author == name })
      and every undo in held { not (undo.fact == :undone(id) and undo.author < name) }
    none => every undo in held { undo.fact != :undone(id) }
  }
}

// Who undid each entry. If several devices did, it's the name that sorts first.
pub fn undoers(held: [Entry]) -> Map<EntryId, Text> {
  claim every id: EntryId { is_first_undoer(held, id, result.get(id)) }

  var found = Map<EntryId, Text>()
  for entry in held {
    :undone(id) = entry.fact else continue
    if found.get(id) is some(first) and first < entry.author { continue }
    found[id] = entry.author
  }

  found
}

// Leaves out the undos, and the changes that they take back.
pub fn standing(held: [Entry]) -> List<Entry> {
  claim result == rules.standing(held)

  undone = undoers(held)
  held.filter(entry => entry.stands(undone.has(entry.id())))
}

pub fn Entry.stands(self, has_undo: Bool) -> Bool {
  match @fact {
    :recorded(_, _, _, _) => true
    :added(_, _, _) | :deleted(_, _) | :corrected(_, _, _) => not has_undo
    :undone(_) => false
  }
}

// A deleted stretch, and the entry that it came from.
pub data Deletion { id: EntryId, span: Span, trim: Frozen<Trim>? }

spec fn is_deletion_in(entry: Entry, deletion: Deletion) -> Bool {
  entry.fact is :deleted(span, trim) and deletion == Deletion { id: entry.id(), span, trim }
}

pub spec fn are_deletions_of(held: [Entry], found: [Deletion]) -> Bool {
  every deletion: Deletion {
    found.has(deletion) == any entry in held { is_deletion_in(entry, deletion) }
  }
}

pub fn deletions(entries: [Entry]) -> List<Deletion> {
  claim are_deletions_of(entries, result)

  entries.filter_map(entry => {
    if entry.fact is :deleted(span, trim) { Deletion { id: entry.id(), span, trim } } else { none }
  })
}

// A correction, and the entry that it came from.
pub data Signed { id: EntryId, stamp: Int, span: Span, correction: Correction }

pub spec fn are_corrections_of(held: [Entry], found: [Signed]) -> Bool {
  every signed: Signed { found.has(signed) == rules.has_correction(held, signed) }
}

pub spec fn is_latest_first(found: [Signed]) -> Bool {
  every j in 0..found.size {
    every i in 0..j { not rules.is_later(found[j], found[i]) }
  }
}

// Returns the latest first. Those with one stamp keep the entries' order.
pub fn corrections(entries: [Entry]) -> List<Signed> {
  claim are_corrections_of(entries, result)
  claim if rules.is_by_author(entries) { is_latest_first(result) }

  var found = List<Signed>()
  for entry in entries {
    invariant if rules.is_by_author(entries) {
      every j in 0..found.size {
        every i in 0..j { not found[j].id.author < found[i].id.author }
      }
    }

    if entry.fact is :corrected(stamp, span, correction) {
      found.push(Signed { id: entry.id(), stamp, span, correction })
    }
  }

  found.sort_with((a, b) => a.stamp > b.stamp)
  found
}
