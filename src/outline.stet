// Traces the lines that a knife follows round a shape.
import ./grid { Shape }

// A point where the grid's lines cross. It's the top left corner of the square at x, y.
pub data Corner { x: Int, y: Int }

// Each loop goes clockwise round the shape, and lists only the corners at which it turns.
pub fn loops(shape: Shape) -> List<List<Corner>> {
  var unused = edges(shape), found = List<List<Corner>>()
  for start in unused.keys() {
    var path = List<Corner>(), at = start

    // As many edges leave a corner as reach it, so this can only run out back at the start.
    while unused.get_or_insert(at, []).pop() is some(next) {
      path.push(at)
      at = next
    }

    if not path.is_empty() { found.push(turning_points(path)) }
  }

  found
}

// The sides of squares that have foam beyond them, as the corners that each corner leads to.
fn edges(shape: Shape) -> Map<Corner, List<Corner>> {
  var leads_to = Map<Corner, List<Corner>>()
  for square in shape.squares() {
    (x, y) = (square.x, square.y)
    corners = [
      Corner { x, y },
      Corner { x: x + 1, y },
      Corner { x: x + 1, y: y + 1 },
      Corner { x, y: y + 1 },
    ]
    for side, (dx, dy) in [(0, -1), (1, 0), (0, 1), (-1, 0)] {
      if not shape.has(x + dx, y + dy) {
        leads_to.get_or_insert(corners[side], []).push(corners[(side + 1) % 4])
      }
    }
  }

  leads_to
}

fn turning_points(path: [Corner]) -> List<Corner> {
  var turns = List<Corner>()
  for index, corner in path {
    before = path[(index - 1).floor_mod(path.size)]
    after = path[(index + 1) % path.size]
    if before.x != after.x and before.y != after.y { turns.push(corner) }
  }

  turns
}
