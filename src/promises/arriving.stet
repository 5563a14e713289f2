// What users are promised of src/arriving.stet, beyond the claims on its functions.
part of arriving

// An added run is one entry, so no run ever waits for more of it.
pub proof fn added_runs_are_whole(held: [Entry]) {
  claim every source: Source {
    every part: Span {
      not (source.is_added()
        and rules.is_held_up_to(held, source, part.start)
        and rules.is_end_of(held, source, part.end))
    }
  }
}
