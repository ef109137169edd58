// Terms and lemmas that only the proofs in pieces.stet use.
part of pieces

spec fn is_flagged(flags: [List<Bool>], drawing: Shape, at: Square) -> Bool {
  foam.is_set(flags, drawing.bounds, at.x, at.y)
}

// Whether just these squares have been flagged, and none of them was before.
spec fn has_newly_flagged(
  before: [List<Bool>],
  after: [List<Bool>],
  drawing: Shape,
  squares: [Square],
) -> Bool {
  every at: Square {
    if squares.has(at) {
      is_flagged(after, drawing, at) and not is_flagged(before, drawing, at)
    } else {
      is_flagged(after, drawing, at) == is_flagged(before, drawing, at)
    }
  }
}

spec fn flags_whole_pieces(flags: [List<Bool>], drawing: Shape) -> Bool {
  every a: Square, b: Square {
    if is_flagged(flags, drawing, a) and drawing.covers(b.x, b.y) and are_touching(a, b) {
      is_flagged(flags, drawing, b)
    }
  }
}

spec fn is_in_any(found: [List<Square>], at: Square) -> Bool {
  any piece in found { piece.has(at) }
}

// They're all pieces, and the first two differ.
spec fn are_distinct_pieces(found: [List<Square>], drawing: Shape) -> Bool {
  (every piece in found { is_piece(piece, drawing) })
    and (found.size < 2 or any at in found[1] { not found[0].has(at) })
}

proof fn still_holds_together(piece: [Square], touching: [Square], from: Square, drawing: Shape) {
  require holds_together(piece, drawing) and piece.has(from) and drawing.covers(from.x, from.y)
  require every at in touching { drawing.covers(at.x, at.y) and are_touching(from, at) }
  claim holds_together(piece + touching, drawing)

  prove every at in touching { are_touching(at, from) }
  prove (piece + touching)[0] == piece[0]
}

proof fn several_if_in_pieces(found: [List<Square>], drawing: Shape) {
  require are_distinct_pieces(found, drawing)
  require every at: Square {
    if drawing.covers(at.x, at.y) { is_in_any(found, at) }
  }

  claim if is_in_pieces(drawing) { found.size > 1 }
}

proof fn in_pieces_if_several(found: [List<Square>], drawing: Shape) {
  require are_distinct_pieces(found, drawing)
  claim if found.size > 1 { is_in_pieces(drawing) }

  if found.size < 2 { return }
  prove is_piece(found[0], drawing) and is_piece(found[1], drawing)
  prove found[0].has(found[0][0])
}
