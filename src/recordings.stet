// Puts pieces back together as recordings. An added run is a recording of one piece.
part proofs/recordings

import ./entries { Counts, Entry, EntryId, Sensor }
import ./pieces { Piece }
import ./rules { has_piece, measure_in }
import ./spans { Second, Span }

pub type SourceKind =
  | recorded(Sensor)
  | added(stamp: Size, held: Counts)  // A run that was added by hand, and what its device held.
  | entered                           // A distance that was entered by hand.

// Identifies where some meters came from.
pub data Source { device: Text, position: Size, kind: SourceKind }

pub fn Source.is_added(self) -> Bool { @kind is :added(_, _) }

// Whether this is a run that was added by a device that held the entry.
pub fn Source.was_added_after(self, id: EntryId) -> Bool {
  claim result == rules.was_added_after(self, id)

  @kind is :added(_, held) and held.has(id)
}

// The lowest is the best, so the later of two added runs comes first.
fn Source.rank(self) -> (Int, Int) {
  match @kind {
    :recorded(sensor) => (sensor.rank, 0)
    :added(stamp, _) => (3, -stamp)
    :entered => (4, 0)  // A distance wins by being a correction, and never by rank.
  }
}

pub fn Source.outranks(self, other: Source) -> Bool {
  claim result == rules.outranks(self, other)

  (@rank(), @device[..]) < (other.rank(), other.device[..])
}

// The pieces of a recording that have arrived so far. `span` includes the pauses between them, and
// `ends_at` is where it will end once they've all arrived.
pub data Recording { source: Source, span: Span, pieces: List<Piece>, ends_at: Second }

// Its span is the shortest that has all of its pieces.
pub spec fn fits_its_pieces(recording: Recording) -> Bool {
  (every piece in recording.pieces { recording.span.contains(piece.span) })
    and (any piece in recording.pieces { piece.span.start == recording.span.start })
    and (any piece in recording.pieces { piece.span.end == recording.span.end })
}

// It has every piece of its source that the entries have, and no other.
pub spec fn is_whole(held: [Entry], recording: Recording) -> Bool {
  fits_its_pieces(recording)
    and is_permutation(recording.pieces, rules.pieces_of(held, recording.source))
    and (every piece in recording.pieces { has_piece(held, recording.source, piece) })
    and every entry in held {
      if measure_in(entry) is some(measure) and measure.source == recording.source {
        recording.pieces.has(measure.piece)
      }
    }
}

pub spec fn has_every_source(held: [Entry], found: [Recording]) -> Bool {
  every entry in held {
    if measure_in(entry) is some(measure) {
      any recording in found { recording.source == measure.source }
    }
  }
}

pub spec fn know_their_ends(held: [Entry], found: [Recording]) -> Bool {
  every recording in found { rules.is_end_of(held, recording.source, recording.ends_at) }
}

pub spec fn is_best_first(ranked: [Recording]) -> Bool {
  every j in 0..ranked.size {
    every i in 0..j { not rules.outranks(ranked[j].source, ranked[i].source) }
  }
}

spec fn is_by_device(found: [Recording]) -> Bool {
  every j in 0..found.size {
    every i in 0..j { not found[j].source.device < found[i].source.device }
  }
}

// Returns the recordings with the best-ranked first. Those of one rank keep the entries' order.
pub fn gather(entries: [Entry]) -> List<Recording> {
  claim every recording in result { is_whole(entries, recording) }
  claim has_every_source(entries, result), know_their_ends(entries, result)
  claim if rules.is_by_author(entries) { is_best_first(result) }

  assemble(entries).sorted_by(recording => recording.source.rank())
}

fn assemble(entries: [Entry]) -> List<Recording> {
  claim every recording in result { is_whole(entries, recording) }
  claim has_every_source(entries, result), know_their_ends(entries, result)
  claim if rules.is_by_author(entries) { is_by_device(result) }

  var found = Map<Source, Recording>()
  for at, entry in entries {
    invariant every source, kept in found {
      kept.source == source and is_whole(entries[..at], kept)
    }

    invariant every source, kept in found { rules.is_end_of(entries[..at], source, kept.ends_at) }
    invariant every done in entries[..at] {
      if measure_in(done) is some(measure) { found.has(measure.source) }
    }

    invariant every source: Source {
      found.has(source) or rules.pieces_of(entries[..at], source).is_empty()
    }

    invariant if rules.is_by_author(entries) { is_by_device(found.values()) }

    (source, piece, ends_at) = piece_in(entry) else continue
    edit recording =
      found.get_or_insert(source, Recording { source, span: piece.span, pieces: [], ends_at })
    recording.span = recording.span.hull(piece.span)
    recording.pieces.push(piece)
    recording.ends_at = max(recording.ends_at, ends_at)
  }

  found.values()
}

// The recording that an entry is a piece of, that piece, and when the recording ends.
fn piece_in(entry: Entry) -> (Source, Piece, Second)? {
  device = entry.author
  match entry.fact {
    :recorded(sensor, first, piece, ends_at) => {
      (Source { device, position: first, kind: :recorded(sensor) }, piece, ends_at)
    }
    :added(stamp, piece, held) => {
      (
        Source { device, position: entry.position, kind: :added(stamp, held) },
        piece,
        piece.span.end,
      )
    }
    :deleted(_, _) | :corrected(_, _, _) | :undone(_) => none
  }
}

// How far apart a runner may start, or stop, two devices for one run.
const slack_seconds = 120

// Proofs use this in place of `is_suppressed_by`, since a spec's sums can't overflow.
pub spec fn suppresses(gone: Span, recording: Recording) -> Bool {
  recording.span.overlaps(gone)
    and gone.start - slack_seconds <= recording.span.start
    and recording.span.end <= gone.end + slack_seconds
    and rules.are_half_in(recording.pieces, gone)
}

// Whether this is a recording of the deleted stretch, give or take the slack at each end. Without
// the slack, nearly every late recording would leave a few seconds behind as a run of their own.
// One that lies mostly outside the stretch is another run, however short it is.
fn Recording.is_suppressed_by(self, deleted: Span) -> Bool {
  claim result == suppresses(deleted, self)

  @span.overlaps(deleted)
    and deleted.start - slack_seconds <= @span.start
    and @span.end <= deleted.end + slack_seconds
    and @is_half_in(deleted)
}

// Pauses don't count, or deleting a walk between two short laps would take the laps too.
fn Recording.is_half_in(self, span: Span) -> Bool {
  claim result == rules.are_half_in(@pieces, span)

  inside = @pieces.sum(piece => piece.span.intersection(span)?.seconds() else 0)
  2 * inside >= @pieces.sum(piece => piece.span.seconds())
}

pub spec fn is_gone(recording: Recording, deleted: [Span]) -> Bool {
  any gone: Span {
    spans.is_covered(gone, deleted) and suppresses(gone, recording)
  }
}

// Deletions that overlap or touch suppress as one.
pub fn Recording.is_suppressed(self, deleted: [Span]) -> Bool {
  claim result == is_gone(self, deleted)

  joined = spans.union(deleted)
  prove every gone: Span {
    if spans.is_covered(gone, deleted) {
      any span in joined { span.contains(gone) }
    }
  } by {
    spans.one_part_covers(gone, joined)
  }

  joined.any(span => @is_suppressed_by(span))
}
