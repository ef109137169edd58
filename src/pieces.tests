import ./samples { numbered_shape, slow_pieces }

fn in_order(parts: [List<Square>]) -> List<List<(Int, Int)>> {
  parts.map(piece => piece.map(at => (at.y, at.x)).sorted()).sorted()
}

test "every shape of up to 4 by 4 squares has the pieces that the slow way finds" {
  for pattern in 0..1 << 16 {
    shape = numbered_shape(pattern, 4)
    expect in_order(find(shape)) == in_order(slow_pieces(shape))
  }
}
