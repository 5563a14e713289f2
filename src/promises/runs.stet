// What users are promised of src/runs.stet, beyond the claims on its functions.
part of runs

// No run is only a pause: each has an undeleted second that was recorded or added.
pub proof fn no_run_is_only_a_pause(held: [Entry], run: Span) {
  require rules.is_run(held, run)
  claim any source: Source {
    any second in run.start..run.end { rules.has_second(held, source, second) }
  }

  prove every source: Source {
    every link: Span {
      every piece: Piece {
        if rules.belongs_to(held, source, run.start)
            and link.covers(run.start)
            and rules.is_unbroken(held, source, link)
            and rules.has_piece(held, source, piece)
            and piece.span.overlaps(link) {
          any second in run.start..run.end { rules.has_second(held, source, second) }
        }
      }
    }
  } by {
    // This second is linked to the run's first, so it can't lie outside the run.
    recorded = max(piece.span.start, link.start)
    prove rules.has_second(held, source, recorded)
    between = Span { start: min(recorded, run.start), end: max(recorded, run.start) + 1 }
    prove rules.is_linked(held, between)
  }
}
