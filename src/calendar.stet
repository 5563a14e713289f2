// An index of a ledger by time, so that a change to one run needn't look at all of a runner's
// history.
import ./entries { Entry, EntryId, Fact, Trim }
import ./spans { Second, Span }

// All the time in which a fact has a say, or on which it depends. An undo has no time of its own.
pub fn reach_of(fact: Fact) -> Span? {
  match fact {
    :recorded(_, _, piece, ends_at) => Span { ..piece.span, end: max(piece.span.end, ends_at) }
    :added(_, piece, _) => piece.span
    :deleted(span, none) => span
    :deleted(span, some(trim)) => span.hull(reach_of_names(trim))
    :corrected(correction) => correction.span
    :undone(_) => none
  }
}

fn reach_of_names(trim: Trim) -> Span {
  var reach = trim.run
  for passed in trim.names { reach = reach.hull(passed.given) }
  reach
}

// The pieces of a recording are booked together, under its number, and each change by itself.
pub fn subject_of(entry: Entry) -> EntryId {
  number = if entry.fact is :recorded(_, recording, _, _) { recording } else { entry.number }
  EntryId { author: entry.author, number }
}

// A subject's entries are among its author's from `first` to `last`.
pub data Booking { reach: Span, first: Size, last: Size }

pub type Calendar = Map<EntryId, Booking>

pub fn book(edit calendar: Calendar, entry: Entry) {
  reach = reach_of(entry.fact) else return
  edit booking = calendar.get_or_insert(subject_of(entry), Booking {
    reach,
    first: entry.number,
    last: entry.number,
  })

  booking.reach = booking.reach.hull(reach)
  booking.first = min(booking.first, entry.number)
  booking.last = max(booking.last, entry.number)
}

// Unlike a span, it may be empty.
pub data Window { start: Second, end: Second }

pub fn Window.meets(self, span: Span) -> Bool { span.start <= @end and @start <= span.end }

pub fn Window.contains(self, span: Span) -> Bool { @start <= span.start and span.end <= @end }

// The time around this second that no booking reaches into or touches from outside.
pub fn window_at(calendar: Calendar, second: Second) -> Window {
  var window = Window { start: second, end: second }
  loop {
    wider = widen(window, calendar)
    if wider == window { return window }
    window = wider
  }
}

fn widen(window: Window, calendar: Calendar) -> Window {
  var wider = window
  for _, booking in calendar {
    if not wider.meets(booking.reach) { continue }
    wider.start = min(wider.start, booking.reach.start)
    wider.end = max(wider.end, booking.reach.end)
  }

  wider
}
