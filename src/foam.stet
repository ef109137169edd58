// What's cut out of the foam for a tool, and where that leaves the foam too thin.
import ./grid { Rect, Shape, Square, is_within }

// No foam is left under the tool, or less than `clearance` from it.
pub spec fn gives_clearance(cut: Shape, tool: Shape, clearance: Int) -> Bool {
  every x: Int, y: Int {
    if tool.covers(x, y) or tool.comes_near(x, y, clearance) { cut.covers(x, y) }
  }
}

pub fn pocket(silhouette: Shape, clearance: Size) -> Shape {
  claim gives_clearance(result, silhouette, clearance)

  without_islands(silhouette.grown(clearance))
}

// Foam that a cut goes all round, as inside a ring, falls out with it.
pub fn without_islands(cut: Shape) -> Shape {
  claim result.includes(cut)

  attached = attached_foam(cut)
  Shape.select(cut.bounds, (x, y) => cut.has(x, y) or not attached.has(x, y))
}

// The foam in and just around a cut's bounds that's joined to the rest of the sheet.
fn attached_foam(cut: Shape) -> Shape {
  area = cut.bounds.grown(1)
  var reached = List.filled(area.height(), List.filled(area.width(), false))
  var waiting: List<(Int, Int)> = [(area.left, area.top)]
  while waiting.pop() is some((x, y)) {
    if not area.has(x, y) or cut.has(x, y) or reached[y - area.top][x - area.left] { continue }
    reached[y - area.top][x - area.left] = true
    waiting.extend([(x - 1, y), (x + 1, y), (x, y - 1), (x, y + 1)])
  }

  Shape.select(area, (x, y) => reached[y - area.top][x - area.left])
}

// The squares of a cut that are less than a wall's thickness from another cut.
pub fn too_near(cut: Shape, other: Shape, wall: Size) -> Shape {
  claim every x: Int, y: Int {
    result.covers(x, y) == (cut.covers(x, y) and other.comes_near(x, y, wall))
  }

  Shape.select(
    cut.bounds.overlap(other.bounds.grown(wall)),
    (x, y) => cut.has(x, y) and other.is_near(x, y, wall),
  )
}

pub spec fn is_near_edge(sheet: Rect, x: Int, y: Int, wall: Int) -> Bool {
  min(min(x - sheet.left, sheet.right - 1 - x), min(y - sheet.top, sheet.bottom - 1 - y)) < wall
}

// The squares of a cut that are less than a wall's thickness from the sheet's edge, or over it.
pub fn too_near_edge(cut: Shape, sheet: Rect, wall: Size) -> Shape {
  claim every x: Int, y: Int {
    result.covers(x, y) == (cut.covers(x, y) and is_near_edge(sheet, x, y, wall))
  }

  safe = sheet.grown(-wall)
  Shape.select(cut.bounds, (x, y) => cut.has(x, y) and not safe.has(x, y))
}

// The foam that's too thin between two parts of one cut, such as a wrench's jaws. That's any
// rectangle of foam with a square of the cut in two opposite corners, less than a wall's thickness
// apart. An ordinary inside corner has no such rectangle.
pub fn slivers(cut: Shape, wall: Size) -> Shape {
  bounds = cut.bounds
  var is_thin = List.filled(bounds.height(), List.filled(bounds.width(), false))
  for from in cut.squares() {
    for direction in [-1, 1] {
      for to in facing_squares(cut, from, direction, wall) {
        for y in from.y..=to.y {
          for x in min(from.x, to.x)..=max(from.x, to.x) {
            is_thin[y - bounds.top][x - bounds.left] = not cut.has(x, y)
          }
        }
      }
    }
  }

  Shape.select(bounds, (x, y) => is_thin[y - bounds.top][x - bounds.left])
}

// Looks down and to one side for the squares of a cut that are less than `wall` away, and have none
// of its other squares in the rectangle between.
fn facing_squares(cut: Shape, from: Square, direction: Int, wall: Size) -> List<Square> {
  var found = List<Square>(), reach = wall + 1
  for down in 0..=wall {
    for across in (if down == 0 { 1 } else { 0 })..reach {
      to = Square { x: from.x + across * direction, y: from.y + down }
      if not cut.has(to.x, to.y) { continue }
      if across + down > 1 and is_within(across, down, wall) { found.push(to) }
      if across == 0 { return found }
      reach = across
      break
    }
  }

  found
}
