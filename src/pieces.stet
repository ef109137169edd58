// The pieces that a drawing is in. Squares that touch at a side or a corner are one piece.
import ./foam
import ./grid { Shape, Square }

part proofs/pieces

spec fn are_touching(a: Square, b: Square) -> Bool { -1 <= a.x - b.x <= 1 and -1 <= a.y - b.y <= 1 }

// Whether none of the drawing's other squares touches one of these.
spec fn stands_apart(group: [Square], drawing: Shape) -> Bool {
  every a: Square, b: Square {
    if group.has(a) and drawing.covers(b.x, b.y) and are_touching(a, b) { group.has(b) }
  }
}

// Whether some of a drawing's squares stand apart from the rest.
pub spec fn is_in_pieces(drawing: Shape) -> Bool {
  opaque
  any group: List<Square>, a: Square, b: Square {
    stands_apart(group, drawing)
      and drawing.covers(a.x, a.y)
      and drawing.covers(b.x, b.y)
      and group.has(a)
      and not group.has(b)
  }
}

// Some of the drawing's squares that stand apart, and can't be split into groups that do.
spec fn is_piece(piece: [Square], drawing: Shape) -> Bool {
  piece.size > 0
    and (every at in piece { drawing.covers(at.x, at.y) })
    and stands_apart(piece, drawing)
    and holds_together(piece, drawing)
}

spec fn holds_together(piece: [Square], drawing: Shape) -> Bool {
  every group: List<Square>, at: Square {
    if stands_apart(group, drawing) and piece.has(at) { group.has(at) == group.has(piece[0]) }
  }
}

// The squares of each piece.
pub fn find(drawing: Shape) -> List<List<Square>> {
  claim (result.size > 1) == is_in_pieces(drawing)

  area = drawing.bounds
  var is_taken = List.filled(area.height(), List.filled(area.width(), false))
  var found = List<List<Square>>()
  squares = drawing.squares()
  for index, start in squares {
    invariant every at: Square { is_flagged(is_taken, drawing, at) == is_in_any(found, at) }
    invariant every done in squares[..index] { is_flagged(is_taken, drawing, done) }

    if is_taken[start.y - area.top][start.x - area.left] { continue }
    found.push(take_piece(drawing, start, edit is_taken))
  }

  proof in_pieces_if_several(found, drawing)
  found
}

// Finds the piece that has this square, and flags all of it as taken.
fn take_piece(drawing: Shape, start: Square, edit is_taken: List<List<Bool>>) -> List<Square> {
  proved require drawing.covers(start.x, start.y) and not is_flagged(is_taken, drawing, start)
  proved require flags_whole_pieces(is_taken, drawing)
  claim is_piece(result, drawing) and result[0] == start
  claim flags_whole_pieces(is_taken, drawing)
  claim has_newly_flagged(old is_taken, is_taken, drawing, result)

  is_taken[start.y - drawing.bounds.top][start.x - drawing.bounds.left] = true
  var piece: List<Square> = [start], next = 0
  while next < piece.size {
    invariant every at in piece { drawing.covers(at.x, at.y) }
    invariant has_newly_flagged(old is_taken, is_taken, drawing, piece)
    invariant every done in piece[..next] {
      every at: Square {
        if drawing.covers(at.x, at.y) and are_touching(done, at) {
          is_flagged(is_taken, drawing, at)
        }
      }
    }

    touching = take_touching(drawing, piece[next], edit is_taken)
    piece.append(touching)
    next += 1
  }

  piece
}

// Flags and returns the squares that touch this one, and weren't taken yet.
fn take_touching(drawing: Shape, from: Square, edit is_taken: List<List<Bool>>) -> List<Square> {
  claim has_newly_flagged(old is_taken, is_taken, drawing, result)
  claim every at in result { drawing.covers(at.x, at.y) and are_touching(from, at) }
  claim every at: Square {
    if drawing.covers(at.x, at.y) and are_touching(from, at) { is_flagged(is_taken, drawing, at) }
  }

  area = drawing.bounds
  var touching = List<Square>()
  for y in from.y - 1..from.y + 2 {
    for x in from.x - 1..from.x + 2 {
      invariant every at in touching { drawing.covers(at.x, at.y) and are_touching(from, at) }
      invariant every at: Square {
        if drawing.covers(at.x, at.y)
            and are_touching(from, at)
            and (at.y < y or (at.y == y and at.x < x)) {
          is_flagged(is_taken, drawing, at)
        }
      }

      if not drawing.has(x, y) or is_taken[y - area.top][x - area.left] { continue }
      is_taken[y - area.top][x - area.left] = true
      touching.push(Square { x, y })
    }
  }

  touching
}
