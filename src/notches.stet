// Looks for places to cut finger notches. A notch is a finger-sized square that lies against the
// tool's side, so part of it is in the pocket's clearance.
import ./foam
import ./grid { Rect, Shape }
import ./sizes { Span }

part proofs/notches

pub data Seat { silhouette: Shape, pocket: Shape, clearance: Size }

// Whether a finger-sized notch is clear of the tool, shares a side with one of its squares, and
// lies alongside it and not off a corner.
pub spec fn lets_finger_reach(notch: Rect, tool: Shape, finger: Int) -> Bool {
  notch.right - notch.left == finger
    and notch.bottom - notch.top == finger
    and is_beside(notch, tool)
    and (is_mostly_within(notch.left, notch.right, tool.bounds.left, tool.bounds.right)
      or is_mostly_within(notch.top, notch.bottom, tool.bounds.top, tool.bounds.bottom))
}

// Whether at least half of a notch's columns are among the tool's, or it has all of the tool's. The
// same goes for rows.
spec fn is_mostly_within(from: Int, to: Int, tool_from: Int, tool_to: Int) -> Bool {
  2 * (min(to, tool_to) - max(from, tool_from)) >= to - from
    or (from <= tool_from and tool_to <= to)
}

spec fn is_beside(notch: Rect, tool: Shape) -> Bool {
  (every x: Int, y: Int { not tool.covers(x, y) or steps_from(notch, x, y) > 0 })
    and any x: Int, y: Int { tool.covers(x, y) and steps_from(notch, x, y) == 1 }
}

spec fn steps_from(area: Rect, x: Int, y: Int) -> Int {
  max(max(area.left - x, x - area.right + 1), 0) + max(max(area.top - y, y - area.bottom + 1), 0)
}

// A notch that's all in the pocket cuts nothing, which will only do if the clearance has the room.
pub spec fn gives_room(notch: Rect, seat: Seat, finger: Int) -> Bool {
  finger <= seat.clearance
    or any x: Int, y: Int { notch.has(x, y) and not seat.pocket.covers(x, y) }
}

// Whether the notch leaves a wall's thickness of foam at the sheet's edge.
spec fn keeps_off_edge(notch: Rect, sheet: Rect, wall: Int) -> Bool {
  min(notch.left - sheet.left, sheet.right - notch.right) >= wall
    and min(notch.top - sheet.top, sheet.bottom - notch.bottom) >= wall
}

spec fn keeps_off_pocket(notch: Rect, pocket: Shape, wall: Int) -> Bool {
  every x: Int, y: Int { not (pocket.covers(x, y) and notch.comes_near(x, y, wall)) }
}

spec fn are_too_close(a: Rect, b: Rect, wall: Int) -> Bool {
  any x in b.left..b.right {
    any y in b.top..b.bottom { a.comes_near(x, y, wall) }
  }
}

// Whether a notch reaches a seat's tool, and keeps its distance from the edge and other pockets.
spec fn is_place(
  notch: Rect,
  seats: [Seat],
  index: Int,
  sheet: Rect,
  finger: Int,
  wall: Int,
) -> Bool {
  opaque
  0 <= index < seats.size
    and lets_finger_reach(notch, seats[index].silhouette, finger)
    and gives_room(notch, seats[index], finger)
    and keeps_off_edge(notch, sheet, wall)
    and every other, seat in seats { other == index or keeps_off_pocket(notch, seat.pocket, wall) }
}

// Whether a notch for the seat at `index` keeps its distance from every other seat's.
spec fn is_free(notch: Rect, notches: [Rect?], index: Int, wall: Int) -> Bool {
  every other, found in notches {
    if other != index and found is some(taken) { not are_too_close(notch, taken, wall) }
  }
}

// Each notch is in a free place, and a seat only goes without if it has no free place left.
pub spec fn are_well_placed(
  notches: [Rect?],
  seats: [Seat],
  sheet: Rect,
  finger: Int,
  wall: Int,
) -> Bool {
  notches.size == seats.size and every index, found in notches {
    if found is some(notch) {
      is_place(notch, seats, index, sheet, finger, wall) and is_free(notch, notches, index, wall)
    } else {
      every notch: Rect {
        not (is_place(notch, seats, index, sheet, finger, wall)
          and is_free(notch, notches, index, wall))
      }
    }
  }
}

// Returns a notch for each seat, or none where no place was found.
pub fn find(seats: [Seat], sheet: Rect, finger: Span, wall: Size) -> List<Rect?> {
  claim are_well_placed(result, seats, sheet, finger, wall)

  places = List.filled_by(seats.size, index => places_for(seats, index, sheet, finger, wall))
  var notches: List<Rect?> = List.filled(seats.size, none)
  for index, seat in seats {
    if choose(still_free(places[index], notches, wall), seat.pocket, wall) is some(notch) {
      notches[index] = notch
    } else if make_room(places, notches, index, wall) is some(rearranged) {
      notches = rearranged
    }
  }

  // Moving a notch may free a place for a seat that has none, or a worse one. This ends because
  // each change is for the better.
  while improve(seats, places, edit notches, wall) {}
  notches
}

// Gives each seat its best free place, if it has no notch or that place does less damage. Returns
// whether anything changed.
fn improve(seats: [Seat], places: [List<Rect>], edit notches: List<Rect?>, wall: Size) -> Bool {
  proved require seats.size == places.size and every own in places { have_squares(own) }
  proved require are_from(notches, places) and are_apart(notches, wall)
  claim are_from(notches, places) and are_apart(notches, wall)
  claim result or every index, found in notches {
    if found is none {
      every place in places[index] { is_blocked(place, notches, wall) }
    }
  }

  var has_changed = false
  for index, seat in seats {
    invariant are_from(notches, places) and are_apart(notches, wall)

    var others = copy notches
    others[index] = none
    best = choose(still_free(places[index], others, wall), seat.pocket, wall) else continue
    if notches[index] is some(current)
        and Int(damage(current, seat.pocket, wall)) <= Int(damage(best, seat.pocket, wall)) {
      continue
    }

    notches[index] = best
    has_changed = true
  }

  has_changed
}

// Every notch for a seat that keeps clear of the edge and the other pockets. A tool lifts most
// easily where it balances, so those that are nearest to that come first.
fn places_for(seats: [Seat], index: Size, sheet: Rect, finger: Span, wall: Size) -> List<Rect> {
  claim every notch: Rect {
    result.has(notch) == is_place(notch, seats, index, sheet, finger, wall)
  }

  claim have_squares(result)

  Seat { silhouette: tool, pocket, clearance } = seats[index]
  prove every at: Rect {
    if is_place(at, seats, index, sheet, finger, wall) {
      at.right == at.left + finger
        and at.bottom == at.top + finger
        and tool.bounds.top - finger <= at.top <= tool.bounds.bottom
        and tool.bounds.left - finger <= at.left <= tool.bounds.right
    }
  }

  var places = List<Rect>()
  for top in tool.bounds.top - finger..tool.bounds.bottom + 1 {
    for left in tool.bounds.left - finger..tool.bounds.right + 1 {
      invariant every at: Rect {
        places.has(at)
          == (is_place(at, seats, index, sheet, finger, wall)
            and (at.top < top or (at.top == top and at.left < left)))
      }

      notch = Rect.at(left, top, finger, finger)
      if sheet.grown(-wall).holds(notch)
          and lies_along(notch, tool.bounds)
          and lies_against(notch, tool)
          and (finger <= clearance or notch.has_any((x, y) => not pocket.has(x, y)))
          and clears_other_pockets(notch, seats, index, wall) {
        places.push(notch)
      }
    }
  }

  (x, y) = balance_point(tool)
  half = F64(finger) / 2.0
  places.sorted_by(notch => (F64(notch.left) + half - x).hypot(F64(notch.top) + half - y))
}

fn balance_point(tool: Shape) -> (F64, F64) {
  squares = tool.squares()
  count = F64(squares.size)
  (F64(squares.sum(at => at.x)) / count + 0.5, F64(squares.sum(at => at.y)) / count + 0.5)
}

// Whether it shares half of its columns or rows with the tool, or all that the tool has.
fn lies_along(notch: Rect, extent: Rect) -> Bool {
  (common, half) = (notch.overlap(extent), notch.width().ceil_div(2))
  common.width() >= min(half, extent.width()) or common.height() >= min(half, extent.height())
}

// Touching at a corner isn't enough for a finger to lift by.
fn lies_against(notch: Rect, tool: Shape) -> Bool {
  require notch.left < notch.right and notch.top < notch.bottom
  claim result == is_beside(notch, tool)

  Rect { left, top, right, bottom } = notch
  is_touching = meets(Rect { ..notch, left: left - 1, right: left }, tool)
    or meets(Rect { ..notch, left: right, right: right + 1 }, tool)
    or meets(Rect { ..notch, top: top - 1, bottom: top }, tool)
    or meets(Rect { ..notch, top: bottom, bottom: bottom + 1 }, tool)
  is_touching and not meets(notch, tool)
}

fn meets(area: Rect, tool: Shape) -> Bool {
  claim result == any x: Int, y: Int { area.has(x, y) and tool.covers(x, y) }

  area.overlap(tool.bounds).has_any((x, y) => tool.has(x, y))
}

fn clears_other_pockets(notch: Rect, seats: [Seat], index: Size, wall: Size) -> Bool {
  proved require notch.has_a_square()
  claim result
    == every other, seat in seats { other == index or keeps_off_pocket(notch, seat.pocket, wall) }

  for other, seat in seats {
    if other != index and is_near_pocket(notch, seat.pocket, wall) { return false }
  }

  true
}

fn is_near_pocket(notch: Rect, pocket: Shape, wall: Size) -> Bool {
  proved require notch.has_a_square()
  claim result == not keeps_off_pocket(notch, pocket, wall)

  window = notch.grown(wall).overlap(pocket.bounds)
  window.has_any((x, y) => pocket.has(x, y) and notch.is_near(x, y, wall))
}

fn clashes(notch: Rect, other: Rect?, wall: Size) -> Bool {
  claim if other is some(area) {
    if notch.has_a_square() and area.has_a_square() { result == are_too_close(notch, area, wall) }
  } else {
    not result
  }

  taken = other else return false
  nearest = taken.nearest(notch.left, notch.top)
  notch.is_near(nearest.x, nearest.y, wall)
}

// The places that are clear of the notches so far.
fn still_free(places: [Rect], notches: [Rect?], wall: Size) -> List<Rect> {
  proved require have_squares(places)
  proved require every found in notches {
    if found is some(taken) { taken.has_a_square() }
  }

  claim every place: Rect {
    result.has(place) == (places.has(place) and not is_blocked(place, notches, wall))
  }

  places.filter(place => not notches.any(other => clashes(place, other, wall)))
}

// The first of the places that do the least damage.
fn choose(places: [Rect], pocket: Shape, wall: Size) -> Rect? {
  claim if result is some(place) { places.has(place) } else { places.is_empty() }

  var best = places.first(), least = Damage.sliver
  for place in places {
    done = damage(place, pocket, wall)
    if done is :harmless { return place }
    if Int(done) < Int(least) { (best, least) = (place, done) }
  }

  best
}

// What a notch does to the foam round its own pocket, from best to worst.
type Damage = harmless | loose_foam | sliver

fn damage(notch: Rect, pocket: Shape, wall: Size) -> Damage {
  if adds_sliver(notch, pocket, wall) { return :sliver }
  cut = pocket.joined(notch)
  if foam.without_islands(cut) == cut { :harmless } else { :loose_foam }
}

fn adds_sliver(notch: Rect, pocket: Shape, wall: Size) -> Bool {
  window = notch.grown(wall)
  before = foam.slivers(Shape.select(window, (x, y) => pocket.has(x, y)), wall)
  after = foam.slivers(Shape.select(window, (x, y) => pocket.has(x, y) or notch.has(x, y)), wall)
  window.has_any((x, y) => after.has(x, y) and not before.has(x, y))
}

// Finds a seat a notch by moving the ones in its way, if each of those has somewhere else to go.
// Damage is too slow to weigh in every trial, so that's left to `improve`.
fn make_room(places: [List<Rect>], notches: [Rect?], index: Size, wall: Size) -> List<Rect?>? {
  proved require are_from(notches, places) and are_apart(notches, wall)
  proved require every own in places { have_squares(own) }
  claim if result is some(moved) { are_from(moved, places) and are_apart(moved, wall) }

  for place in places[index] {
    var trial = notches.map(other => if clashes(place, other, wall) { none } else { other })
    trial[index] = place
    var is_anyone_left_out = false
    for other, own in places {
      invariant are_from(trial, places) and are_apart(trial, wall)

      if notches[other] is none or trial[other] is not none { continue }
      trial[other] = still_free(own, trial, wall).first()
      if trial[other] is none { is_anyone_left_out = true }
    }

    if not is_anyone_left_out { return trial }
  }

  none
}
