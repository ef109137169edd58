// The pieces that a drawing is in. Squares that touch at a side or a corner are one piece.
import ./grid { Shape, Square }

spec fn are_touching(a: Square, b: Square) -> Bool { -1 <= a.x - b.x <= 1 and -1 <= a.y - b.y <= 1 }

// Whether none of the drawing's other squares touches one of these.
spec fn stands_apart(group: [Square], drawing: Shape) -> Bool {
  every a: Square, b: Square {
    if group.has(a) and drawing.covers(b.x, b.y) and are_touching(a, b) { group.has(b) }
  }
}

// Whether some of a drawing's squares stand apart from the rest.
pub spec fn is_in_pieces(drawing: Shape) -> Bool {
  opaque
  any group: List<Square>, a: Square, b: Square {
    stands_apart(group, drawing)
      and drawing.covers(a.x, a.y)
      and drawing.covers(b.x, b.y)
      and group.has(a)
      and not group.has(b)
  }
}
