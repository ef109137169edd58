// What's cut out of the foam for a tool, and where that leaves the foam too thin.
import ./grid { Rect, Shape, Square, is_within }

part proofs/foam

// No foam is left under the tool, or less than `clearance` from it.
pub spec fn gives_clearance(cut: Shape, tool: Shape, clearance: Int) -> Bool {
  every x: Int, y: Int {
    if tool.covers(x, y) or tool.comes_near(x, y, clearance) { cut.covers(x, y) }
  }
}

// The pocket only meets foam within the tool's clearance, so any more of it is enclosed by that.
pub spec fn is_snug(cut: Shape, tool: Shape, clearance: Int) -> Bool {
  every x: Int, y: Int {
    if is_on_rim(cut, x, y) { tool.covers(x, y) or tool.comes_near(x, y, clearance) }
  }
}

// The pocket has all the foam that the tool and its clearance go round.
pub spec fn has_no_islands(cut: Shape, tool: Shape, clearance: Int) -> Bool {
  opaque
  every hole: Shape {
    if is_snug(hole, tool, clearance) { cut.includes(hole) }
  }
}

// Whether a square is cut away, and has foam on one of its four sides.
pub spec fn is_on_rim(cut: Shape, x: Int, y: Int) -> Bool {
  cut.covers(x, y)
    and not (cut.covers(x - 1, y)
      and cut.covers(x + 1, y)
      and cut.covers(x, y - 1)
      and cut.covers(x, y + 1))
}

pub fn pocket(silhouette: Shape, clearance: Size) -> Shape {
  claim gives_clearance(result, silhouette, clearance)
  claim is_snug(result, silhouette, clearance)
  claim has_no_islands(result, silhouette, clearance)

  without_islands(silhouette.grown(clearance))
}

// Whether the cut goes all round the hole, so that none of the hole is joined to the foam outside.
pub spec fn encloses(cut: Shape, hole: Shape) -> Bool {
  every x: Int, y: Int {
    if is_on_rim(hole, x, y) { cut.covers(x, y) }
  }
}

// Foam that a cut goes all round, as inside a ring, falls out with it.
pub fn without_islands(cut: Shape) -> Shape {
  claim result.includes(cut) and encloses(cut, result)
  claim every hole: Shape {
    if encloses(cut, hole) { result.includes(hole) }
  }

  attached = attached_foam(cut)
  Shape.select(cut.bounds, (x, y) => cut.has(x, y) or not attached.has(x, y))
}

// The foam in and just around a cut's bounds that's joined to the rest of the sheet.
fn attached_foam(cut: Shape) -> Shape {
  // The foam that it leaves out has no side on the bounds, or on the foam that it has.
  claim every x: Int, y: Int {
    if cut.bounds.has(x, y) and not cut.covers(x, y) and not result.covers(x, y) {
      cut.bounds.left < x < cut.bounds.right - 1
        and cut.bounds.top < y < cut.bounds.bottom - 1
        and not (result.covers(x - 1, y) or result.covers(x + 1, y))
        and not (result.covers(x, y - 1) or result.covers(x, y + 1))
    }
  }

  claim every hole: Shape, x: Int, y: Int {
    if encloses(cut, hole) and hole.covers(x, y) {
      cut.bounds.has(x, y) and not result.covers(x, y)
    }
  }

  prove every hole: Shape, x: Int, y: Int {
    if encloses(cut, hole) and not cut.bounds.has(x, y) { not hole.covers(x, y) }
  } by {
    stays_in_bounds(cut, hole, x, y)
  }

  area = cut.bounds.grown(1)
  var reached = List.filled(area.height(), List.filled(area.width(), false))
  var waiting: List<(Int, Int)> = [(area.left, area.top)]
  while waiting.pop() is some((x, y)) {
    invariant reached.size == area.height() and every row in reached { row.size == area.width() }
    invariant not area.has(area.left, area.top)
      or is_set(reached, area, area.left, area.top)
      or waiting.has((area.left, area.top))

    // No foam beside a square that's been reached is forgotten.
    invariant every a: Int, b: Int, u: Int, v: Int {
      if is_set(reached, area, a, b) and are_side_by_side(a, b, u, v) and area.has(u, v) {
        cut.covers(u, v) or is_set(reached, area, u, v) or waiting.has((u, v))
      }
    }

    // It never gets past the cut.
    invariant every hole: Shape, u: Int, v: Int {
      if encloses(cut, hole) and hole.covers(u, v) {
        not is_set(reached, area, u, v) and (cut.covers(u, v) or not waiting.has((u, v)))
      }
    }

    if not area.has(x, y) or cut.has(x, y) or reached[y - area.top][x - area.left] { continue }
    reached[y - area.top][x - area.left] = true
    waiting.extend([(x - 1, y), (x + 1, y), (x, y - 1), (x, y + 1)])
  }

  attached = Shape.select(area, (x, y) => reached[y - area.top][x - area.left])
  prove every x: Int, y: Int { attached.covers(x, y) == is_set(reached, area, x, y) }
  prove has_spread(attached, cut, area)
  prove every x: Int, y: Int {
    if area.has(x, y) and not cut.bounds.has(x, y) { attached.covers(x, y) }
  } by {
    spreads_round_the_border(attached, cut, area, x, y)
  }

  attached
}

// The squares of a cut that are less than a wall's thickness from another cut.
pub fn too_near(cut: Shape, other: Shape, wall: Size) -> Shape {
  claim every x: Int, y: Int {
    result.covers(x, y) == (cut.covers(x, y) and other.comes_near(x, y, wall))
  }

  Shape.select(
    cut.bounds.overlap(other.bounds.grown(wall)),
    (x, y) => cut.has(x, y) and other.is_near(x, y, wall),
  )
}

pub spec fn is_near_edge(sheet: Rect, x: Int, y: Int, wall: Int) -> Bool {
  min(min(x - sheet.left, sheet.right - 1 - x), min(y - sheet.top, sheet.bottom - 1 - y)) < wall
}

// The squares of a cut that are less than a wall's thickness from the sheet's edge, or over it.
pub fn too_near_edge(cut: Shape, sheet: Rect, wall: Size) -> Shape {
  claim every x: Int, y: Int {
    result.covers(x, y) == (cut.covers(x, y) and is_near_edge(sheet, x, y, wall))
  }

  safe = sheet.grown(-wall)
  Shape.select(cut.bounds, (x, y) => cut.has(x, y) and not safe.has(x, y))
}

// The foam that's too thin between two parts of one cut, such as a wrench's jaws. That's any
// rectangle of foam with a square of the cut in two opposite corners, less than a wall's thickness
// apart. An ordinary inside corner has no such rectangle.
pub spec fn is_sliver(cut: Shape, x: Int, y: Int, wall: Int) -> Bool {
  not cut.covers(x, y)
    and any a: Square, b: Square { are_facing(cut, a, b, wall) and is_between(a, b, x, y) }
}

spec fn are_facing(cut: Shape, a: Square, b: Square, wall: Int) -> Bool {
  cut.covers(a.x, a.y)
    and cut.covers(b.x, b.y)
    and grid.is_closer(b.x - a.x, b.y - a.y, wall)
    and every x: Int, y: Int {
      if is_between(a, b, x, y) and cut.covers(x, y) {
        (x, y) == (a.x, a.y) or (x, y) == (b.x, b.y)
      }
    }
}

// Whether x, y is in the rectangle that has these two squares in opposite corners.
spec fn is_between(a: Square, b: Square, x: Int, y: Int) -> Bool {
  min(a.x, b.x) <= x <= max(a.x, b.x) and min(a.y, b.y) <= y <= max(a.y, b.y)
}

// Whether x, y is foam between two squares of the cut that are in line, and too close together.
spec fn is_in_narrow_strip(cut: Shape, a: Square, b: Square, x: Int, y: Int, wall: Int) -> Bool {
  is_across = a.y == y and b.y == y and a.x < x < b.x and b.x - a.x - 1 < wall
  is_down = a.x == x and b.x == x and a.y < y < b.y and b.y - a.y - 1 < wall
  (is_across or is_down) and cut.covers(a.x, a.y) and cut.covers(b.x, b.y) and not cut.covers(x, y)
}

pub fn slivers(cut: Shape, wall: Size) -> Shape {
  claim every x: Int, y: Int { result.covers(x, y) == is_sliver(cut, x, y, wall) }

  // Wherever a ruler along a row or a column finds too little foam, it's marked.
  claim every a: Square, b: Square, x: Int, y: Int {
    if is_in_narrow_strip(cut, a, b, x, y, wall) { result.covers(x, y) }
  } by {
    narrow_strip_is_sliver(cut, a, b, x, y, wall)
  }

  bounds = cut.bounds
  var is_thin = List.filled(bounds.height(), List.filled(bounds.width(), false))
  squares = cut.squares()
  for index, from in squares {
    invariant every x: Int, y: Int {
      if is_set(is_thin, bounds, x, y) and not cut.covers(x, y) { is_sliver(cut, x, y, wall) }
    }

    invariant every done in squares[..index] {
      every to: Square, x: Int, y: Int {
        if (sees(cut, done, to, -1, wall) or sees(cut, done, to, 1, wall))
            and is_between(done, to, x, y) {
          is_set(is_thin, bounds, x, y)
        }
      }
    }

    flag_between(edit is_thin, bounds, from, facing_squares(cut, from, -1, wall))
    flag_between(edit is_thin, bounds, from, facing_squares(cut, from, 1, wall))
  }

  // Of two squares that face each other, the upper one sees the other.
  prove every a: Square, b: Square, x: Int, y: Int {
    if are_facing(cut, a, b, wall) and is_between(a, b, x, y) and not cut.covers(x, y) {
      is_set(is_thin, bounds, x, y) and bounds.has(x, y)
    }
  } by {
    prove sees(cut, a, b, -1, wall)
      or sees(cut, a, b, 1, wall)
      or sees(cut, b, a, -1, wall)
      or sees(cut, b, a, 1, wall)
    prove is_between(b, a, x, y)
  }

  Shape.select(bounds, (x, y) => is_thin[y - bounds.top][x - bounds.left] and not cut.has(x, y))
}

// Flags the rectangles from one square to each of some others.
fn flag_between(edit flags: List<List<Bool>>, area: Rect, from: Square, others: [Square]) {
  claim every x: Int, y: Int {
    is_set(flags, area, x, y)
      == (is_set(old flags, area, x, y) or any to in others { is_between(from, to, x, y) })
  }

  for to in others { flag_all(edit flags, area, Rect.between(from, to)) }
}

fn flag_all(edit flags: List<List<Bool>>, area: Rect, inner: Rect) {
  claim every x: Int, y: Int {
    is_set(flags, area, x, y) == (is_set(old flags, area, x, y) or inner.has(x, y))
  }

  for y in inner.top..inner.bottom {
    for x in inner.left..inner.right {
      invariant every u: Int, v: Int {
        is_set(flags, area, u, v)
          == (is_set(old flags, area, u, v) or (inner.has(u, v) and (v < y or (v == y and u < x))))
      }

      flags[y - area.top][x - area.left] = true
    }
  }
}

// Looks down and to one side for the squares of a cut that are less than `wall` away, and have none
// of its other squares in the rectangle between.
fn facing_squares(cut: Shape, from: Square, direction: Int, wall: Size) -> List<Square> {
  proved require (direction == -1 or direction == 1) and cut.covers(from.x, from.y)
  claim every to: Square { result.has(to) == sees(cut, from, to, direction, wall) }

  var found = List<Square>(), reach = wall + 1
  for down in 0..wall + 1 {
    invariant every at: Square {
      found.has(at) == (sees(cut, from, at, direction, wall) and at.y < from.y + down)
    }

    invariant every at: Square {
      if sees(cut, from, at, direction, wall) and at.y >= from.y + down {
        sideways(from, at.x, direction) < reach
      }
    }

    invariant every x: Int, y: Int {
      if cut.covers(x, y)
          and 0 <= sideways(from, x, direction) < reach
          and from.y <= y < from.y + down {
        (x, y) == (from.x, from.y)
      }
    }

    for across in (if down == 0 { 1 } else { 0 })..reach {
      invariant every x: Int, y: Int {
        if cut.covers(x, y) and 0 <= sideways(from, x, direction) < across and y == from.y + down {
          (x, y) == (from.x, from.y)
        }
      }

      to = Square { x: from.x + across * direction, y: from.y + down }
      if not cut.has(to.x, to.y) { continue }

      // This square hides all that's below it and further across, which is why `reach` can shrink.
      prove every at: Square {
        if sees(cut, from, at, direction, wall)
            and at.y >= to.y
            and sideways(from, at.x, direction) >= across {
          at == to
        }
      }

      if across + down > 1 and is_within(across, down, wall) { found.push(to) }
      if across == 0 { return found }
      reach = across
      break
    }
  }

  found
}

// Whether x, y is a sliver in a cut, but not in its pocket alone.
spec fn is_new_sliver(cut: Shape, bare_pocket: Shape, x: Int, y: Int, wall: Int) -> Bool {
  opaque
  is_sliver(cut, x, y, wall) and not is_sliver(bare_pocket, x, y, wall)
}

pub spec fn has_no_new_sliver(cut: Shape, bare_pocket: Shape, wall: Int) -> Bool {
  opaque
  every x: Int, y: Int { not is_new_sliver(cut, bare_pocket, x, y, wall) }
}

// Whether `wider` adds nothing to a cut but its new slivers, and what those enclose.
spec fn is_one_round_wider(wider: Shape, cut: Shape, bare_pocket: Shape, wall: Int) -> Bool {
  opaque
  every x: Int, y: Int {
    if is_on_rim(wider, x, y) {
      cut.covers(x, y) or is_new_sliver(cut, bare_pocket, x, y, wall)
    }
  }
}

spec data Widening { stages: List<Shape> }

spec fn Widening.leads(self, from: Shape, to: Shape, bare_pocket: Shape, wall: Int) -> Bool {
  @stages.first() == from and @stages.last() == to and every round in 1..@stages.size {
    is_one_round_wider(@stages[round], @stages[round - 1], bare_pocket, wall)
  }
}

// Whether some number of such rounds, perhaps none, lead from the cut to `wider`.
pub spec fn is_widened_from(wider: Shape, cut: Shape, bare_pocket: Shape, wall: Int) -> Bool {
  opaque
  any widening: Widening { widening.leads(cut, wider, bare_pocket, wall) }
}

// Cuts away the slivers that a notch has left in a cut, and then any slivers or enclosed foam that
// this leaves. The slivers that the pocket has by itself stay, unless they're enclosed.
pub fn widened(cut: Shape, bare_pocket: Shape, wall: Size) -> Shape {
  claim result.includes(cut) and has_no_new_sliver(result, bare_pocket, wall)
  claim is_widened_from(result, cut, bare_pocket, wall)

  var wider = cut
  spec var widening = Widening { stages: [cut] }
  while new_slivers(wider, bare_pocket, wall) is some(extra) {
    invariant wider.includes(cut) and widening.leads(cut, wider, bare_pocket, wall)

    next = without_islands(Shape.select(wider.bounds, (x, y) => wider.has(x, y) or extra.has(x, y)))
    prove is_one_round_wider(next, wider, bare_pocket, wall)
    wider = next
    spec widening = Widening { stages: widening.stages + [wider] }
  }

  wider
}

// Returns none if there aren't any.
fn new_slivers(cut: Shape, bare_pocket: Shape, wall: Size) -> Shape? {
  claim every x: Int, y: Int {
    is_new_sliver(cut, bare_pocket, x, y, wall) == (result is some(found) and found.covers(x, y))
  }

  thin = try slivers(cut, wall).trimmed()
  own = slivers(bare_pocket, wall)
  Shape.select(thin.bounds, (x, y) => thin.has(x, y) and not own.has(x, y)).trimmed()
}
