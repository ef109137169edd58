// Terms and lemmas that only the proofs in notches.stet use.
part of notches

// Each notch is one of its own seat's places.
spec fn are_from(notches: [Rect?], places: [List<Rect>]) -> Bool {
  notches.size == places.size and every index, found in notches {
    if found is some(notch) { places[index].has(notch) }
  }
}

spec fn are_apart(notches: [Rect?], wall: Int) -> Bool {
  every index, found in notches {
    if found is some(notch) { is_free(notch, notches, index, wall) }
  }
}

spec fn have_squares(places: [Rect]) -> Bool {
  every place in places { place.has_a_square() }
}

proof fn too_close_both_ways(a: Rect, b: Rect, wall: Int) {
  about are_too_close
  claim if are_too_close(a, b, wall) { are_too_close(b, a, wall) }
}

spec fn is_blocked(place: Rect, notches: [Rect?], wall: Int) -> Bool {
  any found in notches { found is some(taken) and are_too_close(place, taken, wall) }
}
