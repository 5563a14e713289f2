// Words what happens during a play. Each message is printed after the name of its device.
import ./clock
import ./entries { Correction }
import ./node { Refusal, Target, UndoRefusal }
import ./pieces { Piece }
import ./report { distance }
import ./spans { Span }

pub fn added(runner: Str, run: Piece) -> Text {
  "added {distance(run.meters)} for {stretch(runner, run.span)}"
}

pub fn deleted(runner: Str, span: Span) -> Text { "deleted {stretch(runner, span)}" }

pub fn corrected(runner: Str, span: Span, correction: Correction) -> Text {
  what = stretch(runner, span)
  match correction {
    :prefer(device) => "preferred {device} for {what}"
    :distance(meters) => "entered {distance(meters)} for {what}"
    :name(name) => "named {what} \"{name}\""
  }
}

pub fn refused(runner: Str, target: Target, refusal: Refusal) -> Text {
  changed_nothing(match refusal {
    :no_such_run => "it shows no run of {runner}'s {when(target)}"
    :still_arriving(shown) => "{stretch(runner, shown)} is still arriving"
  })
}

pub fn undid(runner: Str, author: Str, number: Size) -> Text {
  "undid {change(runner, author, number)}"
}

pub fn refused_undo(runner: Str, author: Str, number: Size, refusal: UndoRefusal) -> Text {
  changed_nothing(match refusal {
    :not_held => "it doesn't hold {change(runner, author, number)}"
    :already_undone => "{change(runner, author, number)} is already undone"
  })
}

pub fn crashed(lost: Size) -> Text {
  "crashed, and lost {lost.with_noun("unsaved entry", "unsaved entries")}"
}

pub fn lost_contact(other: Str, carried: Size) -> Text {
  "lost contact with {other} after {carried.with_noun("entry", "entries")}"
}

fn changed_nothing(reason: Str) -> Text { "changed nothing: {reason}" }

fn stretch(runner: Str, span: Span) -> Text { "{runner}'s {clock.dated(span)}" }

fn change(runner: Str, author: Str, number: Size) -> Text { "{runner}'s change {author} {number}" }

fn when(target: Target) -> Text {
  match target {
    :run_at(at) => "at {clock.date(at)} {clock.time_since(clock.midnight_before(at), at)}"
    :part(span) => "over all of {clock.dated(span)}"
  }
}
