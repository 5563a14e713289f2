// Short ways to write entries in tests.
import ./entries { Correction, Counts, Entry, EntryId, Fact, Sensor }
import ./pieces { Meters, Piece }
import ./spans { Second, Span }

pub fn span(start: Second, end: Second) -> Span { Span { start, end } }

// A piece of a device's first recording, unless another is named. The recording goes on for at
// least `to_come` seconds after it.
pub fn piece(
  sensor: Sensor,
  start: Second,
  end: Second,
  meters: Meters,
  recording: Size = 0,
  to_come: Size = 0,
) -> Fact {
  :recorded(sensor, recording, Piece { span: span(start, end), meters }, end + to_come)
}

pub fn added(
  stamp: Size,
  start: Second,
  end: Second,
  meters: Meters,
  held: Counts = Counts {},
) -> Fact {
  :added(stamp, Piece { span: span(start, end), meters }, held)
}

pub fn correction(stamp: Int, start: Second, end: Second, what: Correction) -> Fact {
  :corrected(stamp, span(start, end), what)
}

pub fn undo(author: Str, position: Size) -> Fact { :undone(EntryId { author, position }) }

// Gives the facts their positions, as their author would.
pub fn written_by(author: Str, facts: [Fact]) -> List<Entry> {
  List.filled_by(facts.size, position => Entry { author, position, fact: facts[position] })
}
