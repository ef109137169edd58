// Terms and lemmas for the proofs in foam.stet.
part of foam

spec fn are_side_by_side(x: Int, y: Int, u: Int, v: Int) -> Bool {
  (x - u).abs() + (y - v).abs() == 1
}

// Reads a table that has a flag for each square of `area`.
pub spec fn is_set(flags: [List<Bool>], area: Rect, x: Int, y: Int) -> Bool {
  (column, row) = (x - area.left, y - area.top)
  0 <= row < flags.size and 0 <= column < flags[row].size and flags[row][column]
}

// Whether `attached` has all of the area's foam that's beside it.
spec fn has_spread(attached: Shape, cut: Shape, area: Rect) -> Bool {
  every x: Int, y: Int, u: Int, v: Int {
    if attached.covers(x, y) and are_side_by_side(x, y, u, v) and area.has(u, v) {
      cut.covers(u, v) or attached.covers(u, v)
    }
  }
}

// The border round a cut's bounds is all foam, so what spreads from one corner reaches all of it.
proof fn spreads_round_the_border(attached: Shape, cut: Shape, area: Rect, x: Int, y: Int) {
  require area.left == cut.bounds.left - 1 and area.right == cut.bounds.right + 1
  require area.top == cut.bounds.top - 1 and area.bottom == cut.bounds.bottom + 1
  require has_spread(attached, cut, area) and attached.covers(area.left, area.top)
  require area.has(x, y) and not cut.bounds.has(x, y)
  decreases x - area.left + y - area.top
  claim attached.covers(x, y)

  if x > area.left and (y == area.top or y == area.bottom - 1) {
    spreads_round_the_border(attached, cut, area, x - 1, y)
  } else if y > area.top {
    spreads_round_the_border(attached, cut, area, x, y - 1)
  }
}

// A line that leads away from the cut has to leave the hole somewhere, and the cut isn't there.
proof fn stays_in_bounds(cut: Shape, hole: Shape, x: Int, y: Int) {
  require encloses(cut, hole) and not cut.bounds.has(x, y)
  claim not hole.covers(x, y)
  decreases steps_to_leave(hole.bounds, cut.bounds, x, y)

  if not hole.covers(x, y) { return }
  if x < cut.bounds.left {
    stays_in_bounds(cut, hole, x - 1, y)
  } else if x >= cut.bounds.right {
    stays_in_bounds(cut, hole, x + 1, y)
  } else {
    stays_in_bounds(cut, hole, x, if y < cut.bounds.top { y - 1 } else { y + 1 })
  }
}

spec fn steps_to_leave(hole: Rect, cut: Rect, x: Int, y: Int) -> Int {
  if not hole.has(x, y) { return 0 }
  if x < cut.left { return x - hole.left + 1 }
  if x >= cut.right { return hole.right - x }
  if y < cut.top { y - hole.top + 1 } else { hole.bottom - y }
}

// How many columns x is past a square, going in this direction.
spec fn sideways(from: Square, x: Int, direction: Int) -> Int {
  if direction > 0 { x - from.x } else { from.x - x }
}

// Whether `to` faces `from` across some foam, from below it or to the one side.
spec fn sees(cut: Shape, from: Square, to: Square, direction: Int, wall: Int) -> Bool {
  (across, down) = (sideways(from, to.x, direction), to.y - from.y)
  across >= 0 and down >= 0 and across + down > 1 and are_facing(cut, from, to, wall)
}

// If the strip's ends don't face each other, a square of the cut between them ends a narrower one.
proof fn narrow_strip_is_sliver(cut: Shape, a: Square, b: Square, x: Int, y: Int, wall: Int) {
  require is_in_narrow_strip(cut, a, b, x, y, wall)
  claim is_sliver(cut, x, y, wall)
  decreases b.x - a.x + b.y - a.y

  prove every u: Int, v: Int {
    if is_between(a, b, u, v)
        and cut.covers(u, v)
        and (u, v) != (a.x, a.y)
        and (u, v) != (b.x, b.y) {
      is_sliver(cut, x, y, wall)
    }
  } by {
    end = Square { x: u, y: v }
    if u < x or v < y {
      narrow_strip_is_sliver(cut, end, b, x, y, wall)
    } else {
      narrow_strip_is_sliver(cut, a, end, x, y, wall)
    }
  }
}
