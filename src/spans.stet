// Stretches of time, in whole seconds.
part proofs/spans

pub const first_monday = -62_135_596_800  // 0001-01-01

// Seconds since 1970 on the camp's wall clock, in the years 1 to 9999.
pub type Second = Int where first_monday <= it <= 253_402_300_799

// The seconds from `start` up to `end`, which is left out.
pub data Span { start: Second, end: Second } where start < end

pub fn Span.seconds(self) -> Int { @end - @start }

pub fn Span.covers(self, second: Int) -> Bool { @start <= second < @end }

pub fn Span.contains(self, other: Span) -> Bool {
  claim result == (@covers(other.start) and @covers(other.end - 1))

  @start <= other.start and other.end <= @end
}

pub fn Span.overlaps(self, other: Span) -> Bool {
  claim result == (@covers(other.start) or other.covers(@start))

  @start < other.end and other.start < @end
}

// The seconds that both have, or none if they share no second.
pub fn Span.intersection(self, other: Span) -> Span? {
  claim every second: Second {
    (result is some(both) and both.covers(second)) == (@covers(second) and other.covers(second))
  }

  if not @overlaps(other) { return none }
  Span { start: max(@start, other.start), end: min(@end, other.end) }
}

// The shortest span that contains both.
pub fn Span.hull(self, other: Span) -> Span {
  Span { start: min(@start, other.start), end: max(@end, other.end) }
}

pub spec fn is_covered(whole: Span, parts: [Span]) -> Bool {
  every second in whole.start..whole.end {
    any part in parts { part.covers(second) }
  }
}

// They're in order of time, with at least a second between each two.
pub spec fn are_apart(spans: [Span]) -> Bool {
  every j in 0..spans.size {
    every i in 0..j { spans[i].end < spans[j].start }
  }
}

// Joins the spans that overlap or touch, and returns the results in order of time.
pub fn union(spans: [Span]) -> List<Span> {
  claim are_apart(result)
  claim every span in result { is_covered(span, spans) }
  claim every span in spans {
    any whole in result { whole.contains(span) }
  }

  sorted = spans.sorted_by(each => each.start)
  var joined = List<Span>()
  for at, span in sorted {
    invariant every whole in joined { at > 0 and whole.start <= sorted[at - 1].start }

    if joined.last() is some(last) and span.start <= last.end {
      joined[joined.size - 1] = Span { start: last.start, end: max(last.end, span.end) }
    } else {
      joined.push(span)
    }
  }

  joined
}

pub spec fn covers(parts: [Span], second: Int) -> Bool {
  any part in parts { part.covers(second) }
}

pub spec fn is_clear_of(span: Span, holes: [Span]) -> Bool {
  every hole in holes { not hole.overlaps(span) }
}

// The longest parts of this span that no hole overlaps, in order of time.
pub fn Span.without(self, holes: [Span]) -> List<Span> {
  claim every part in result { @contains(part) and is_clear_of(part, holes) }
  claim every clear: Span {
    if @contains(clear) and is_clear_of(clear, holes) {
      any part in result { part.contains(clear) }
    }
  }

  claim every second: Second {
    covers(result, second) == (@covers(second) and not covers(holes, second))
  } by {
    prove if @covers(second) and not covers(holes, second) {
      is_clear_of(Span { start: second, end: second + 1 }, holes)
    }
  }

  joined = union(holes)
  prove every clear: Span { is_clear_of(clear, holes) == is_clear_of(clear, joined) }
  var parts = List<Span>(), start = @start
  for at, hole in joined {
    invariant @start <= start and every done in joined[..at] { done.end <= start }

    // All the clear time before `start` has been found.
    invariant every clear: Span {
      if @contains(clear) and is_clear_of(clear, joined) {
        start <= clear.start or any part in parts { part.contains(clear) }
      }
    }

    end = min(hole.start, @end)
    if start < end { parts.push(Span { start, end }) }
    start = max(start, hole.end)
  }

  if start < @end { parts.push(Span { start, end: @end }) }
  parts
}
