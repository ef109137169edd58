// Terms and lemmas that only the proofs in notches.stet use.
part of notches

// Each notch is one of its own seat's places.
spec fn are_from(notches: [Rect?], places: [List<Rect>]) -> Bool {
  notches.size == places.size and every index, found in notches {
    if found is some(notch) { places[index].has(notch) }
  }
}

spec fn are_apart(notches: [Rect?], wall: Int) -> Bool {
  every index, found in notches {
    if found is some(notch) { is_free(notch, notches, index, wall) }
  }
}

spec fn have_squares(places: [Rect]) -> Bool {
  every place in places { place.has_a_square() }
}

proof fn too_close_both_ways(a: Rect, b: Rect, wall: Int) {
  about are_too_close
  claim if are_too_close(a, b, wall) { are_too_close(b, a, wall) }

  prove every x: Int, y: Int, u: Int, v: Int {
    if b.has(x, y) and a.has(u, v) and grid.is_closer(u - x, v - y, wall) {
      are_too_close(b, a, wall)
    }
  } by {
    grid.closer_still(u - x, v - y, x - u, y - v, wall)
    prove b.comes_near(u, v, wall)
  }
}

// The square of `taken` that's nearest to the notch's corner is as near to the notch as any is.
proof fn nearest_decides(notch: Rect, taken: Rect, nearest: grid.Square, wall: Int) {
  require notch.has_a_square()
    and taken.has_a_square()
    and nearest == taken.nearest(notch.left, notch.top)
  claim are_too_close(notch, taken, wall) == notch.comes_near(nearest.x, nearest.y, wall)

  own = notch.nearest(nearest.x, nearest.y)
  prove every x: Int, y: Int, u: Int, v: Int {
    if taken.has(x, y) and notch.has(u, v) and grid.is_closer(u - x, v - y, wall) {
      notch.comes_near(nearest.x, nearest.y, wall)
    }
  } by {
    grid.closer_still(u - x, v - y, own.x - nearest.x, own.y - nearest.y, wall)
  }
}

spec fn is_blocked(place: Rect, notches: [Rect?], wall: Int) -> Bool {
  any found in notches { found is some(taken) and are_too_close(place, taken, wall) }
}
