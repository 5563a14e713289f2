// What users are promised of src/pieces.stet, beyond the claims on its functions.
part of pieces

// Cutting a stretch in two, as a change of source or of week does, doesn't change its distance.
pub proof fn cutting_keeps_meters(piece: Piece, left: Span, right: Span) {
  require piece.span.contains(left), piece.span.contains(right), left.end == right.start
  claim piece.meters_in(left) + piece.meters_in(right) == piece.meters_in(left.hull(right))
}
