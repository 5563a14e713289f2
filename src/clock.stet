// Writes times as people read them. Hours go on past 24 for a run that crosses midnight.
import time
import ./spans { Second, Span }

pub const day_seconds = 24 * 60 * 60

pub fn midnight_before(second: Second) -> Second {
  second - (second - spans.first_monday) % day_seconds
}

pub fn date(second: Second) -> time.Date { time.date(Moment.from_seconds(second)) }

// Such as 06:05:00.
pub fn time_since(midnight: Second, second: Second) -> Text {
  since = second - midnight
  "{(since / 3600).zero_pad(2)}:{(since / 60 % 60).zero_pad(2)}:{(since % 60).zero_pad(2)}"
}

pub fn times_since(midnight: Second, span: Span) -> Text {
  "{time_since(midnight, span.start)}-{time_since(midnight, span.end)}"
}

// Such as 2027-01-04 06:00:00-07:10:00.
pub fn dated(span: Span) -> Text {
  "{date(span.start)} {times_since(midnight_before(span.start), span)}"
}

expect dated(Span { start: -60, end: 61 }) == "1969-12-31 23:59:00-24:01:01"
