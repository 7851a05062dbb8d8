part of polyline

// Rounding can't take a reference curve near 0.
pub proof fn stays_in_range(line: Polyline, x: F32) {
  require line.is_amplitude_curve(), 0.0 <= x <= 1e15

  claim 0.5 <= line.value_at(x) <= 70_000.0

  pieces_stay_in_range(line, line.pieces.size, x)
}

proof fn pieces_stay_in_range(line: Polyline, count: Size, x: F32) {
  require line.is_amplitude_curve(),
    count <= line.pieces.size,
    0.0 <= x <= 1e15,
    x <= line.start_of(count)

  claim 0.5 <= line.value_by(count, x) <= 70_000.0

  if count == 0 { return }
  piece = line.pieces[count - 1]
  if x - piece.from >= 0.0 {
    piece_stays_in_range(piece, x, line.start_of(count))
  } else {
    pieces_stay_in_range(line, count - 1, x)
  }
}

proof fn piece_stays_in_range(piece: Piece, x: F32, end: F32) {
  require piece.is_amplitude_until(end), 0.0 <= x <= 1e15, x - piece.from >= 0.0, x <= end

  claim 0.5 <= piece.value_at(x) <= 70_000.0

  prove x - piece.from <= end - piece.from

  if piece.slope >= 0.0 {
    prove 0.0 <= (x - piece.from) * piece.slope <= (end - piece.from) * piece.slope
    prove piece.value <= piece.value_at(x) <= piece.value_at(end)
  } else {
    prove 0.0 >= (x - piece.from) * piece.slope >= (end - piece.from) * piece.slope
    prove piece.value >= piece.value_at(x) >= piece.value_at(end)
  }
}
