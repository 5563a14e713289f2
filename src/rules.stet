// The rules of README.md and NOTES.md for a merge, in terms of the entries that a device holds.
// Only claims use these. They share no code with the merge, so that one slip can't change both.
import ./entries { Counts, Entry, EntryId, Fact, Signed }
import ./pieces { Piece }
import ./recordings { Source }
import ./spans { Second, Span }

pub spec fn is_change(fact: Fact) -> Bool {
  fact is :added(_, _, _) | :deleted(_, _) | :corrected(_, _, _)
}

pub spec fn is_change_of(fact: Fact, span: Span) -> Bool {
  (fact is :added(_, piece, _) and piece.span == span)
    or (fact is :deleted(gone, _) and gone == span)
    or (fact is :corrected(_, over, _) and over == span)
}

pub spec fn id_of(entry: Entry) -> EntryId {
  EntryId { author: entry.author, position: entry.position }
}

pub spec fn undoes(undo: Entry, change: Entry) -> Bool { undo.fact == :undone(id_of(change)) }

pub spec fn is_undone(held: [Entry], entry: Entry) -> Bool {
  is_change(entry.fact) and any undo in held { undoes(undo, entry) }
}

// The recordings, and the changes that aren't undone. The rules below are applied to these.
pub spec fn standing(held: [Entry]) -> [Entry] {
  held.filter(entry => entry.fact is not :undone(_) and not is_undone(held, entry))
}

pub data Measure { source: Source, piece: Piece }

// The piece that an entry records or adds. So below, an added run is one of the recordings.
pub spec fn measure_in(entry: Entry) -> Measure? {
  if entry.fact is :added(stamp, whole, counts) {
    source = Source { device: entry.author, position: entry.position, kind: :added(stamp, counts) }
    return Measure { source, piece: whole }
  }

  :recorded(sensor, first, piece, _) = entry.fact else return none
  Measure {
    source: Source { device: entry.author, position: first, kind: :recorded(sensor) },
    piece,
  }
}

pub spec fn has_piece(held: [Entry], source: Source, piece: Piece) -> Bool {
  any entry in held { measure_in(entry) == Measure { source, piece } }
}

pub spec fn is_deleted(held: [Entry], second: Int) -> Bool {
  any entry in held {
    entry.fact is :deleted(span, _) and span.start <= second < span.end
  }
}

// An author who isn't listed has a count of 0.
pub spec fn count_in(counts: Counts, author: Str) -> Int {
  if counts.by_author.first_where(each => each.author == author) is some(count) {
    count.entries
  } else {
    0
  }
}

pub spec fn is_among(id: EntryId, counts: Counts) -> Bool {
  id.position < count_in(counts, id.author)
}

// It's a run that was added by a device that held this entry.
pub spec fn was_added_after(source: Source, id: EntryId) -> Bool {
  source.kind is :added(_, counts) and is_among(id, counts)
}

// A deletion applies to every recording, but for a run that was added by a device that held it.
pub spec fn is_deleted_from(held: [Entry], source: Source, second: Int) -> Bool {
  any entry in held {
    entry.fact is :deleted(span, _)
      and span.start <= second < span.end
      and not was_added_after(source, id_of(entry))
  }
}

pub spec fn piece_from(entry: Entry, source: Source) -> Piece? {
  measure = try measure_in(entry)
  if measure.source == source { measure.piece } else { none }
}

pub spec fn pieces_of(held: [Entry], source: Source) -> [Piece] {
  held.filter_map(entry => piece_from(entry, source))
}

pub spec fn seconds_in(piece: Piece, span: Span) -> Int {
  max(0, min(piece.span.end, span.end) - max(piece.span.start, span.start))
}

// At least half of the seconds of these pieces are in the span.
pub spec fn are_half_in(parts: [Piece], span: Span) -> Bool {
  2 * parts.sum(piece => seconds_in(piece, span))
    >= parts.sum(piece => piece.span.end - piece.span.start)
}

// At least half of the recording is in this span, and it sticks out by two minutes at most.
pub spec fn is_recording_of(held: [Entry], source: Source, span: Span) -> Bool {
  (any piece: Piece {
    has_piece(held, source, piece) and piece.span.start < span.end
  })
    and (any piece: Piece {
      has_piece(held, source, piece) and span.start < piece.span.end
    })
    and are_half_in(pieces_of(held, source), span)
    and every piece: Piece {
      if has_piece(held, source, piece) {
        span.start - 2 * 60 <= piece.span.start and piece.span.end <= span.end + 2 * 60
      }
    }
}

pub spec fn is_all_deleted(held: [Entry], source: Source, span: Span) -> Bool {
  every second in span.start..span.end { is_deleted_from(held, source, second) }
}

pub spec fn is_suppressed(held: [Entry], source: Source) -> Bool {
  any gone: Span {
    is_all_deleted(held, source, gone) and is_recording_of(held, source, gone)
  }
}

// The piece may count, wherever it isn't deleted.
pub spec fn is_live(held: [Entry], source: Source, piece: Piece) -> Bool {
  has_piece(held, source, piece) and not is_suppressed(held, source)
}

// A watch beats a phone, and both beat an added run. The later of two added runs wins. Otherwise,
// between two of a kind, the name that sorts first does.
pub spec fn outranks(one: Source, other: Source) -> Bool {
  match (one.kind, other.kind) {
    (:recorded(ones), :recorded(others)) if ones != others => ones is :watch
    (:added(ones, _), :added(others, _)) if ones != others => ones > others
    (:recorded(_), :added(_, _) | :entered) | (:added(_, _), :entered) => true
    (:added(_, _) | :entered, :recorded(_)) | (:entered, :added(_, _)) => false
    else => one.device < other.device
  }
}

pub spec fn has_correction(held: [Entry], signed: Signed) -> Bool {
  held.has(Entry {
    author: signed.id.author,
    position: signed.id.position,
    fact: :corrected(signed.stamp, signed.span, signed.correction),
  })
}

pub spec fn is_later(one: Signed, other: Signed) -> Bool {
  if one.stamp == other.stamp { return one.id.author < other.id.author }
  one.stamp > other.stamp
}

pub spec fn asks_for(signed: Signed, source: Source) -> Bool {
  match signed.correction {
    :prefer(device) => source.device == device and source.kind is :recorded(_)
    :distance(_) => source
      == Source { device: signed.id.author, position: signed.id.position, kind: :entered }
    :name(_) => false
  }
}

pub spec fn has_second(held: [Entry], source: Source, second: Int) -> Bool {
  not is_deleted_from(held, source, second) and any piece: Piece {
    is_live(held, source, piece) and piece.span.start <= second < piece.span.end
  }
}

// The recording isn't suppressed, and was going at this second, though it may have been paused. No
// deletion lies between this second and one that it recorded.
pub spec fn belongs_to(held: [Entry], source: Source, second: Int) -> Bool {
  (any piece: Piece { is_live(held, source, piece) and piece.span.start <= second })
    and (any piece: Piece { is_live(held, source, piece) and second < piece.span.end })
    and any link: Span {
      link.start <= second < link.end and is_unbroken(held, source, link)
    }
}

// None of these seconds is deleted from the recording, and it recorded at least one.
pub spec fn is_unbroken(held: [Entry], source: Source, link: Span) -> Bool {
  (every second in link.start..link.end { not is_deleted_from(held, source, second) })
    and any piece: Piece {
      has_piece(held, source, piece) and piece.span.start < link.end and link.start < piece.span.end
    }
}

pub spec fn is_under_way(held: [Entry], second: Int) -> Bool {
  any source: Source { belongs_to(held, source, second) }
}

// The correction is a distance, and this is its source, its span and its meters.
pub spec fn enters(signed: Signed, source: Source, piece: Piece) -> Bool {
  asks_for(signed, source)
    and signed.span == piece.span
    and signed.correction == :distance(piece.meters)
}

pub spec fn was_entered(held: [Entry], source: Source, piece: Piece) -> Bool {
  any signed: Signed {
    has_correction(held, signed) and enters(signed, source, piece)
  }
}

// The best-ranked source of this second is a run that was added by a device that held the distance.
pub spec fn is_passed_over(held: [Entry], distance: Signed, second: Int) -> Bool {
  any added: Source {
    was_added_after(added, distance.id)
      and has_second(held, added, second)
      and every other: Source {
        not (has_second(held, other, second) and outranks(other, added))
      }
  }
}

// The correction asks for this source at this second, and the source has it. A distance has every
// second of a recording, but for those in which it's passed over.
pub spec fn applies(held: [Entry], signed: Signed, source: Source, second: Int) -> Bool {
  has_correction(held, signed)
    and signed.span.start <= second < signed.span.end
    and asks_for(signed, source)
    and if source.kind is :entered {
      is_under_way(held, second) and not is_passed_over(held, signed, second)
    } else {
      has_second(held, source, second)
    }
}

// A second goes to the latest correction that applies to it, and by rank if none does.
pub spec fn is_best(held: [Entry], source: Source, chosen_by: Text?, second: Int) -> Bool {
  match chosen_by {
    some(author) => any signed: Signed {
      signed.id.author == author and applies(held, signed, source, second) and every rival: Signed {
        every other: Source {
          not (applies(held, rival, other, second) and is_later(rival, signed))
        }
      }
    }
    none => every other: Source {
      not (has_second(held, other, second) and outranks(other, source))
        and every signed: Signed { not applies(held, signed, other, second) }
    }
  }
}

pub spec fn is_distance_at(signed: Signed, second: Int) -> Bool {
  signed.correction is :distance(_) and signed.span.start <= second < signed.span.end
}

// It was recorded or added, or it's in a pause that a distance is spread over.
pub spec fn is_counted(held: [Entry], second: Int) -> Bool {
  (any source: Source { has_second(held, source, second) })
    or (is_under_way(held, second) and any signed: Signed {
      has_correction(held, signed) and is_distance_at(signed, second)
    })
}

// Its first and last seconds count, and a recording was going all the while.
pub spec fn is_linked(held: [Entry], span: Span) -> Bool {
  is_counted(held, span.start)
    and is_counted(held, span.end - 1)
    and every second in span.start..span.end { is_under_way(held, second) }
}

// A run is a linked span that no other sticks out of.
pub spec fn is_run(held: [Entry], run: Span) -> Bool {
  is_linked(held, run) and every other: Span {
    if is_linked(held, other) and other.start < run.end and run.start < other.end {
      run.start <= other.start and other.end <= run.end
    }
  }
}

pub spec fn is_by_author(held: [Entry]) -> Bool {
  every j in 0..held.size {
    every i in 0..j { not held[j].author < held[i].author }
  }
}

// When an entry says that this recording ends, if it's a piece of it.
pub spec fn end_told_by(entry: Entry, source: Source) -> Second? {
  piece = try piece_from(entry, source)
  if entry.fact is :recorded(_, _, _, ends_at) { ends_at } else { piece.span.end }
}

// A device gives all the pieces of a recording one end. Among any other entries, the latest counts.
pub spec fn is_end_of(held: [Entry], source: Source, second: Second) -> Bool {
  (any entry in held { end_told_by(entry, source) == second }) and every entry in held {
    if end_told_by(entry, source) is some(told) { told <= second }
  }
}

pub spec fn is_held_up_to(held: [Entry], source: Source, second: Int) -> Bool {
  (any piece: Piece { has_piece(held, source, piece) and piece.span.end == second })
    and every piece: Piece {
      if has_piece(held, source, piece) { piece.span.end <= second }
    }
}

pub spec fn is_missing_part(held: [Entry], part: Span) -> Bool {
  any source: Source {
    is_held_up_to(held, source, part.start) and is_end_of(held, source, part.end)
  }
}

// The part overlaps or touches the run, and sticks out of it by over two minutes at either end.
pub spec fn waits_for(run: Span, part: Span) -> Bool {
  max(run.start, part.start) <= min(run.end, part.end)
    and (part.start < run.start - 2 * 60 or run.end + 2 * 60 < part.end)
}

pub spec fn is_still_arriving(held: [Entry], run: Span) -> Bool {
  any part: Span { is_missing_part(held, part) and waits_for(run, part) }
}
