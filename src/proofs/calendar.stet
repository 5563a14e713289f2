// Shows that no entry outside a closed window bears on the runs within it.
part of calendar

pub proof fn window_is_enough(
  held: [Entry],
  near: [Entry],
  calendar: Calendar,
  window: Window,
  second: Second,
) {
  require entries.have_distinct_ids(held), entries.have_distinct_ids(near)
  require is_closed(calendar, window), window.start <= second <= window.end
  require every entry in held { is_booked(calendar, entry) }
  require every entry: Entry {
    near.has(entry) == (rules.standing(held).has(entry) and is_booked_in(calendar, entry, window))
  }

  claim agree_at(held, near, second)

  standing = rules.standing(held)
  prove rules.standing(near) == near
  prove entries.have_distinct_ids(standing)
  bookings_cut_out(standing, near, calendar, window)
  seconds_agree(standing, near, window)
  runs_agree(standing, near, window, second)
  arrivals_agree(standing, near, window)
  timeline.recordings_stand(held)
}

spec fn is_piece_of(entry: Entry, source: Source) -> Bool {
  rules.measure_in(entry) is some(measure) and measure.source == source
}

spec fn is_inside(held: [Entry], near: [Entry], source: Source) -> Bool {
  every entry in held { near.has(entry) or not is_piece_of(entry, source) }
}

spec fn is_outside(held: [Entry], window: Window, source: Source) -> Bool {
  any reach: Span {
    not window.meets(reach) and every entry in held {
      lies_in(entry.fact, reach.start, reach.end) or not is_piece_of(entry, source)
    }
  }
}

// The near entries lie in the window, no other touches it, and no recording is on both sides.
spec fn is_cut_out(held: [Entry], near: [Entry], window: Window) -> Bool {
  (every entry in near {
    held.has(entry) and lies_in(entry.fact, window.start, window.end)
  })
    and (every entry in held {
      near.has(entry) or any reach: Span {
        not window.meets(reach) and lies_in(entry.fact, reach.start, reach.end)
      }
    })
    and every source: Source {
      is_inside(held, near, source) or is_outside(held, window, source)
    }
}

proof fn bookings_cut_out(held: [Entry], near: [Entry], calendar: Calendar, window: Window) {
  require is_closed(calendar, window)
  require every entry in held { is_booked(calendar, entry) and entry.fact is not :undone(_) }
  require every entry: Entry {
    near.has(entry) == (held.has(entry) and is_booked_in(calendar, entry, window))
  }

  claim is_cut_out(held, near, window)

  prove every source: Source {
    every entry in held {
      if is_piece_of(entry, source) {
        subject_of(entry) == EntryId { author: source.device, position: source.position }
      }
    }
  }
}

proof fn seconds_agree(held: [Entry], near: [Entry], window: Window) {
  require entries.have_distinct_ids(held), entries.have_distinct_ids(near)
  require is_cut_out(held, near, window)
  claim have_same_seconds(held, near, window)

  prove every source: Source { agree_on(held, near, window, source) } by {
    if is_inside(held, near, source) {
      inside_agrees(held, near, window, source)
    } else {
      outside_agrees(held, near, window, source)
    }
  }

  prove every signed: entries.Signed {
    every second in window.start - 1..window.end + 1 {
      if rules.is_distance_at(signed, second) {
        rules.has_correction(held, signed) == rules.has_correction(near, signed)
      }
    }
  }

  prove every source: Source {
    every piece: Piece {
      if rules.has_piece(near, source, piece) { window.contains(piece.span) }
    }
  }
}

// They agree on the window and the second on each side of it, when no recording is going.
spec fn have_same_seconds(held: [Entry], near: [Entry], window: Window) -> Bool {
  not rules.is_under_way(near, window.start - 1)
    and not rules.is_under_way(near, window.end)
    and every second in window.start - 1..window.end + 1 {
      rules.is_under_way(held, second) == rules.is_under_way(near, second)
        and rules.is_counted(held, second) == rules.is_counted(near, second)
    }
}

spec fn agree_on(held: [Entry], near: [Entry], window: Window, source: Source) -> Bool {
  every second in window.start - 1..window.end + 1 {
    rules.has_second(held, source, second) == rules.has_second(near, source, second)
      and rules.belongs_to(held, source, second) == rules.belongs_to(near, source, second)
  }
}

proof fn outside_agrees(held: [Entry], near: [Entry], window: Window, source: Source) {
  require every entry in near { held.has(entry) }, is_outside(held, window, source)
  claim agree_on(held, near, window, source)
}

// They have the same pieces of this source, all in the window, and delete the same seconds near it.
spec fn are_alike(held: [Entry], near: [Entry], window: Window, source: Source) -> Bool {
  (every piece: Piece {
    rules.has_piece(held, source, piece) == rules.has_piece(near, source, piece)
      and (window.contains(piece.span) or not rules.has_piece(near, source, piece))
  })
    and not rules.is_deleted_from(near, source, window.start - 1)
    and not rules.is_deleted_from(near, source, window.end)
    and every second in window.start - 1..window.end + 1 {
      rules.is_deleted_from(held, source, second) == rules.is_deleted_from(near, source, second)
    }
}

proof fn inside_agrees(held: [Entry], near: [Entry], window: Window, source: Source) {
  require entries.have_distinct_ids(held), entries.have_distinct_ids(near)
  require is_cut_out(held, near, window), is_inside(held, near, source)
  claim agree_on(held, near, window, source)

  inside_has_every_piece(held, near, source)
  suppression_agrees(held, near, window, source)
  links_carry_over(held, near, window, source)
  links_carry_over(near, held, window, source)
}

proof fn inside_has_every_piece(held: [Entry], near: [Entry], source: Source) {
  require entries.have_distinct_ids(held), entries.have_distinct_ids(near)
  require every entry in near { held.has(entry) }, is_inside(held, near, source)
  claim is_permutation(rules.pieces_of(near, source), rules.pieces_of(held, source))

  kept = held.filter(entry => near.has(entry))
  prove entries.have_distinct_ids(kept)
  recordings.same_pieces_in_any_order(kept, near, source)
  filter_keeps_pieces(held, near, source)
}

proof fn filter_keeps_pieces(held: [Entry], near: [Entry], source: Source) {
  require is_inside(held, near, source)
  claim rules.pieces_of(held.filter(entry => near.has(entry)), source)
    == rules.pieces_of(held, source)

  if held.size > 0 { filter_keeps_pieces(held[..held.size - 1], near, source) }
}

proof fn suppression_agrees(held: [Entry], near: [Entry], window: Window, source: Source) {
  require are_alike(held, near, window, source)
  require is_permutation(rules.pieces_of(near, source), rules.pieces_of(held, source))
  claim rules.is_suppressed(held, source) == rules.is_suppressed(near, source)
}

proof fn links_carry_over(from: [Entry], to: [Entry], window: Window, source: Source) {
  require are_alike(from, to, window, source)
  require rules.is_suppressed(from, source) == rules.is_suppressed(to, source)
  claim every second in window.start - 1..window.end + 1 {
    if rules.belongs_to(from, source, second) { rules.belongs_to(to, source, second) }
  }

  // The part of a link that's in the window will do.
  prove every link: Span {
    if rules.is_unbroken(from, source, link) {
      rules.is_unbroken(to, source, Span {
        start: max(link.start, window.start),
        end: min(link.end, window.end),
      })
    }
  }
}

proof fn runs_agree(held: [Entry], near: [Entry], window: Window, second: Second) {
  require have_same_seconds(held, near, window), window.start <= second <= window.end
  claim every run: Span {
    if run.covers(second) {
      rules.is_run(held, run) == rules.is_run(near, run)
        and (window.contains(run) or not rules.is_run(near, run))
    }
  }

  prove every span: Span {
    if window.meets(span) and (rules.is_linked(held, span) or rules.is_linked(near, span)) {
      window.contains(span) and rules.is_linked(held, span) and rules.is_linked(near, span)
    }
  }
}

proof fn arrivals_agree(held: [Entry], near: [Entry], window: Window) {
  require is_cut_out(held, near, window)
  claim every part: Span {
    if window.meets(part) {
      rules.is_missing_part(held, part) == rules.is_missing_part(near, part)
    }
  }
}
