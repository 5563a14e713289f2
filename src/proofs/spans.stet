// Lemmas for the claims of src/spans.stet.
part of spans

// Spans that are apart can't share the covering of another.
pub proof fn one_part_covers(whole: Span, parts: [Span]) {
  require are_apart(parts), is_covered(whole, parts)
  claim any part in parts { part.contains(whole) }

  // If the first part ended early, no other could have the next second.
  if parts.first_where(part => part.covers(whole.start)) is some(first) {
    prove every part in parts { not part.covers(first.end) }
  }
}
