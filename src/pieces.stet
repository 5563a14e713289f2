// A piece is the unit in which distance is recorded and synced.
part promises/pieces

import ./spans { Span }

// The limit only keeps totals far from overflowing.
pub type Meters = Int where 0 <= it <= 1_000_000_000

// A distance that was covered at an even pace.
pub data Piece { span: Span, meters: Meters }

// Devices send a recording in pieces of at most five minutes.
const piece_seconds = 300

// The whole meters covered before this second. Shares are differences of this one rounded reading,
// so no meter is lost or gained wherever a piece is cut.
fn Piece.odometer(self, second: Int) -> Meters {
  require @span.start <= second <= @span.end

  Meters(i128(@meters) * (second - @span.start) / @span.seconds())
}

pub fn Piece.meters_in(self, part: Span) -> Meters {
  require @span.contains(part)
  claim result <= @meters
  claim if part == @span { result == @meters }

  // It's less than a meter from an exact share.
  claim (result - 1) * @span.seconds() < @meters * part.seconds() < (result + 1) * @span.seconds()

  @odometer(part.end) - @odometer(part.start)
}

// Cuts a leg of any length into pieces that are short enough to send.
pub fn Piece.split(self) -> List<Piece> {
  claim result.sum(part => part.meters) == @meters
  claim every part in result {
    @span.contains(part.span)
      and part.span.seconds() <= 5 * 60
      and part.meters == @meters_in(part.span)
  }

  // They follow on from one another, from the leg's start to its end.
  claim result.first()?.span.start == @span.start and result.last()?.span.end == @span.end
  claim every at in 1..result.size { result[at - 1].span.end == result[at].span.start }

  var parts = List<Piece>()
  for start in @span.start..@span.end by piece_seconds {
    invariant parts.sum(part => part.meters) == @odometer(start)
    invariant start == (parts.last()?.span.end else @span.start)

    span = Span { start, end: min(start + piece_seconds, @span.end) }
    parts.push(Piece { span, meters: @meters_in(span) })
  }

  parts
}
