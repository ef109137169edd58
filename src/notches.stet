// Looks for places to cut finger notches. A notch is a finger-sized square that lies against the
// tool's side, so part of it is in the pocket's clearance.
import ./foam
import ./grid { Rect, Shape }

pub data Seat { silhouette: Shape, pocket: Shape }

// Whether a finger-sized notch is clear of the tool, and shares a side with one of its squares.
pub spec fn lets_finger_reach(notch: Rect, tool: Shape, finger: Int) -> Bool {
  notch.right - notch.left == finger
    and notch.bottom - notch.top == finger
    and is_beside(notch, tool)
}

spec fn is_beside(notch: Rect, tool: Shape) -> Bool {
  (every x: Int, y: Int { not tool.covers(x, y) or steps_from(notch, x, y) > 0 })
    and any x: Int, y: Int { tool.covers(x, y) and steps_from(notch, x, y) == 1 }
}

spec fn steps_from(area: Rect, x: Int, y: Int) -> Int {
  max(max(area.left - x, x - area.right + 1), 0) + max(max(area.top - y, y - area.bottom + 1), 0)
}

spec fn all_reach(notches: [Rect?], seats: [Seat], finger: Int) -> Bool {
  notches.size == seats.size and every index, seat in seats {
    if notches[index] is some(notch) { lets_finger_reach(notch, seat.silhouette, finger) }
  }
}

// Each notch is one of its own seat's places.
spec fn are_from(notches: [Rect?], places: [List<Rect>]) -> Bool {
  notches.size == places.size and every index, found in notches {
    if found is some(notch) { places[index].has(notch) }
  }
}

// Returns a notch for each seat, or none where no place was found.
pub fn find(seats: [Seat], sheet: Rect, finger: Size, wall: Size) -> List<Rect?> {
  claim all_reach(result, seats, finger)

  places = List.filled_by(seats.size, index => places_for(seats, index, sheet, finger, wall))
  var notches: List<Rect?> = List.filled(seats.size, none)
  for index, seat in seats {
    invariant are_from(notches, places)

    if choose(places[index], seat.pocket, notches, wall) is some(notch) {
      notches[index] = notch
    } else if make_room(seats, places, notches, index, wall) is some(rearranged) {
      notches = rearranged
    }
  }

  // Moving a notch aside may have freed a place for a seat that had already been passed over.
  for index, seat in seats {
    invariant are_from(notches, places)

    if notches[index] is none {
      notches[index] = choose(places[index], seat.pocket, notches, wall)
    }
  }

  notches
}

// Every notch for a seat that keeps clear of the edge and the other pockets. A tool lifts most
// easily where it balances, so those that are nearest to that come first.
fn places_for(seats: [Seat], index: Size, sheet: Rect, finger: Size, wall: Size) -> List<Rect> {
  claim every notch in result { lets_finger_reach(notch, seats[index].silhouette, finger) }

  tool = seats[index].silhouette
  var places = List<Rect>()
  for top in tool.bounds.top - finger..tool.bounds.bottom + 1 {
    for left in tool.bounds.left - finger..tool.bounds.right + 1 {
      notch = Rect.at(left, top, finger, finger)
      if sheet.grown(-wall).holds(notch)
          and lies_against(notch, tool)
          and clears_other_pockets(notch, seats, index, wall) {
        places.push(notch)
      }
    }
  }

  (x, y) = balance_point(tool)
  half = F64(finger) / 2.0
  places.sorted_by(notch => (F64(notch.left) + half - x).hypot(F64(notch.top) + half - y))
}

fn balance_point(tool: Shape) -> (F64, F64) {
  squares = tool.squares()
  count = F64(squares.size)
  (F64(squares.sum(at => at.x)) / count + 0.5, F64(squares.sum(at => at.y)) / count + 0.5)
}

// Touching at a corner isn't enough for a finger to lift by.
fn lies_against(notch: Rect, tool: Shape) -> Bool {
  require notch.left < notch.right and notch.top < notch.bottom
  claim result == is_beside(notch, tool)

  Rect { left, top, right, bottom } = notch
  is_touching = meets(Rect { ..notch, left: left - 1, right: left }, tool)
    or meets(Rect { ..notch, left: right, right: right + 1 }, tool)
    or meets(Rect { ..notch, top: top - 1, bottom: top }, tool)
    or meets(Rect { ..notch, top: bottom, bottom: bottom + 1 }, tool)
  is_touching and not meets(notch, tool)
}

fn meets(area: Rect, tool: Shape) -> Bool {
  claim result == any x: Int, y: Int { area.has(x, y) and tool.covers(x, y) }

  area.overlap(tool.bounds).has_any((x, y) => tool.has(x, y))
}

fn clears_other_pockets(notch: Rect, seats: [Seat], index: Size, wall: Size) -> Bool {
  for other, seat in seats {
    if other != index and is_near_pocket(notch, seat.pocket, wall) { return false }
  }

  true
}

fn is_near_pocket(notch: Rect, pocket: Shape, wall: Size) -> Bool {
  window = notch.grown(wall).overlap(pocket.bounds)
  window.has_any((x, y) => pocket.has(x, y) and notch.is_near(x, y, wall))
}

fn clashes(notch: Rect, other: Rect?, wall: Size) -> Bool {
  taken = other else return false
  nearest = taken.nearest(notch.left, notch.top)
  notch.is_near(nearest.x, nearest.y, wall)
}

// The first place that's clear of the notches so far, preferring one that leaves no sliver.
fn choose(places: [Rect], pocket: Shape, notches: [Rect?], wall: Size) -> Rect? {
  claim if result is some(place) { places.has(place) }

  free = places.filter(place => not notches.any(other => clashes(place, other, wall)))
  free.first_where(place => not adds_sliver(place, pocket, wall)) else free.first()
}

fn adds_sliver(notch: Rect, pocket: Shape, wall: Size) -> Bool {
  window = notch.grown(wall)
  before = foam.slivers(Shape.select(window, (x, y) => pocket.has(x, y)), wall)
  after = foam.slivers(Shape.select(window, (x, y) => pocket.has(x, y) or notch.has(x, y)), wall)
  window.has_any((x, y) => after.has(x, y) and not before.has(x, y))
}

// Finds a seat a notch by moving the ones in its way, if each of those has somewhere else to go.
fn make_room(
  seats: [Seat],
  places: [List<Rect>],
  notches: [Rect?],
  index: Size,
  wall: Size,
) -> List<Rect?>? {
  claim if are_from(notches, places) and result is some(moved) { are_from(moved, places) }

  for place in places[index] {
    var trial = notches.map(other => if clashes(place, other, wall) { none } else { other })
    trial[index] = place
    var is_anyone_left_out = false
    for other, seat in seats {
      if notches[other] is none or trial[other] is not none { continue }
      trial[other] = choose(places[other], seat.pocket, trial, wall)
      if trial[other] is none { is_anyone_left_out = true }
    }

    if not is_anyone_left_out { return trial }
  }

  none
}
