// An index of a ledger by time, so that a change to one run needn't look at all of a runner's
// history.
part proofs/calendar

import ./entries { Entry, EntryId, Fact, Trim }
import ./pieces { Piece }
import ./recordings { Source }
import ./remnants
import ./rules
import ./spans { Second, Span }
import ./timeline

// All the time that the rules read in this fact is between these two.
spec fn lies_in(fact: Fact, start: Int, end: Int) -> Bool {
  match fact {
    :recorded(_, _, piece, ends_at) =>
      start <= piece.span.start and max(piece.span.end, ends_at) <= end
    :added(_, piece, _) => start <= piece.span.start and piece.span.end <= end
    :deleted(span, _) | :corrected(_, span, _) => start <= span.start and span.end <= end
    :undone(_) => false
  }
}

// All the time in which a fact has a say, or on which it depends. An undo has no time of its own.
fn reach_of(fact: Fact) -> Span? {
  claim if result is some(reach) {
    lies_in(fact, reach.start, reach.end)
  } else {
    fact is :undone(_)
  }

  match fact {
    :recorded(_, _, piece, ends_at) => Span { ..piece.span, end: max(piece.span.end, ends_at) }
    :added(_, piece, _) => piece.span
    :deleted(span, none) => span
    :deleted(span, some(trim)) => span.hull(reach_of_names(trim))
    :corrected(_, span, _) => span
    :undone(_) => none
  }
}

fn reach_of_names(trim: Trim) -> Span {
  var reach = trim.run
  for name in trim.names { reach = reach.hull(name.given) }
  reach
}

// The pieces of a recording are booked together, under the id of its first, and each change by
// itself.
pub fn subject_of(entry: Entry) -> EntryId {
  position = if entry.fact is :recorded(_, recording, _, _) { recording } else { entry.position }
  EntryId { author: entry.author, position }
}

// A subject's entries are among its author's from `first` to `last`.
pub data Booking { reach: Span, first: Size, last: Size }

pub type Calendar = Map<EntryId, Booking>

pub spec fn is_booked(calendar: Calendar, entry: Entry) -> Bool {
  entry.fact is :undone(_)
    or (calendar.get(subject_of(entry)) is some(booking)
      and lies_in(entry.fact, booking.reach.start, booking.reach.end)
      and booking.first <= entry.position <= booking.last)
}

pub fn book(edit calendar: Calendar, entry: Entry) {
  claim is_booked(calendar, entry)
  claim every other: Entry {
    if is_booked(old calendar, other) { is_booked(calendar, other) }
  }

  reach = reach_of(entry.fact) else return
  edit booking = calendar.get_or_insert(subject_of(entry), Booking {
    reach,
    first: entry.position,
    last: entry.position,
  })

  booking.reach = booking.reach.hull(reach)
  booking.first = min(booking.first, entry.position)
  booking.last = max(booking.last, entry.position)
}

// Unlike a span, it may be empty.
pub data Window { start: Second, end: Second } where start <= end

pub fn Window.meets(self, span: Span) -> Bool { span.start <= @end and @start <= span.end }

pub spec fn is_booked_in(calendar: Calendar, entry: Entry, window: Window) -> Bool {
  calendar.get(subject_of(entry)) is some(booking) and window.meets(booking.reach)
}

spec fn Window.contains(self, span: Span) -> Bool { @start <= span.start and span.end <= @end }

pub spec fn is_closed(calendar: Calendar, window: Window) -> Bool {
  every _, booking in calendar {
    window.contains(booking.reach) or not window.meets(booking.reach)
  }
}

// The time around this second that no booking reaches into or touches from outside.
pub fn window_at(calendar: Calendar, second: Second) -> Window {
  claim result.start <= second <= result.end, is_closed(calendar, result)

  var window = Window { start: second, end: second }
  loop {
    wider = widen(window, calendar)
    if wider == window { return window }
    window = wider
  }
}

fn widen(window: Window, calendar: Calendar) -> Window {
  claim result.start <= window.start, window.end <= result.end
  claim every _, booking in calendar {
    result.contains(booking.reach) or not window.meets(booking.reach)
  }

  // Bookings come roughly in order of time, so going both ways follows a chain of them to its ends.
  var wider = window
  for _, booking in calendar { wider.take_in(booking.reach) }
  for _, booking in reverse calendar { wider.take_in(booking.reach) }
  wider
}

fn Window.take_in(edit self, reach: Span) {
  if @meets(reach) {
    self = Window { start: min(@start, reach.start), end: max(@end, reach.end) }
  }
}

// Both have the same run at this second, if any, and agree on whether it's still arriving.
pub spec fn agree_at(held: [Entry], near: [Entry], second: Int) -> Bool {
  every run: Span {
    if run.covers(second) {
      rules.is_run(rules.standing(held), run) == rules.is_run(rules.standing(near), run)
        and (not rules.is_run(rules.standing(near), run)
          or rules.is_still_arriving(held, run) == rules.is_still_arriving(near, run))
    }
  }
}
