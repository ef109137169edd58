// Terms and lemmas that only the proofs in pieces.stet use.
part of pieces

spec fn is_flagged(flags: [List<Bool>], drawing: Shape, at: Square) -> Bool {
  foam.is_set(flags, drawing.bounds, at.x, at.y)
}

// Whether just these squares have been flagged, and none of them was before.
spec fn has_newly_flagged(
  before: [List<Bool>],
  after: [List<Bool>],
  drawing: Shape,
  squares: [Square],
) -> Bool {
  every at: Square {
    if squares.has(at) {
      is_flagged(after, drawing, at) and not is_flagged(before, drawing, at)
    } else {
      is_flagged(after, drawing, at) == is_flagged(before, drawing, at)
    }
  }
}

spec fn flags_whole_pieces(flags: [List<Bool>], drawing: Shape) -> Bool {
  every a: Square, b: Square {
    if is_flagged(flags, drawing, a) and drawing.covers(b.x, b.y) and are_touching(a, b) {
      is_flagged(flags, drawing, b)
    }
  }
}

spec fn is_in_any(found: [List<Square>], at: Square) -> Bool {
  any piece in found { piece.has(at) }
}

// They're all pieces, and the first two differ.
spec fn are_distinct_pieces(found: [List<Square>], drawing: Shape) -> Bool {
  (every piece in found { is_piece(piece, drawing) })
    and (found.size < 2 or any at in found[1] { not found[0].has(at) })
}

proof fn in_pieces_if_several(found: [List<Square>], drawing: Shape) {
  require are_distinct_pieces(found, drawing)
  claim if found.size > 1 { is_in_pieces(drawing) }
}
