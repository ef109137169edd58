// Shapes and drawers for the other tests to use.
import random { Rng }
import ./drawer { Drawer }
import ./fit { Placement, Pose }
import ./grid { Rect, Shape, Square }
import ./sizes { Sizes }

// A picture whose rows are separated by spaces, as in "#. ##".
pub fn drawn(picture: Str, left: Int = 0, top: Int = 0) -> Shape {
  Shape.from_picture(left, top, picture.words().map(row => "{row}"))
}

pub fn solid(area: Rect) -> Shape { Shape.select(area, (_, _) => true) }

// The squares along a rectangle's four sides.
pub fn hollow(area: Rect) -> Shape { Shape.select(area, (x, y) => not area.grown(-1).has(x, y)) }

// The squares of a box whose centers are less than half its side from its center.
pub fn disc(across: Int, left: Int, top: Int) -> Shape {
  radius = F64(across) / 2.0
  Shape.select(
    Rect.at(left, top, across, across),
    (x, y) => (F64(x - left) + 0.5 - radius).hypot(F64(y - top) + 0.5 - radius) < radius,
  )
}

pub fn erased(shape: Shape, area: Rect) -> Shape {
  Shape.select(shape.bounds, (x, y) => shape.has(x, y) and not area.has(x, y))
}

// The shape, 4 squares wide, that has a square for each of the number's bits. Counting from 0 goes
// through all the shapes of this height.
pub fn numbered_shape(number: Int, height: Int) -> Shape {
  Shape.select(Rect.at(0, 0, 4, height), (x, y) => ((number >> (4 * y + x)) & 1) == 1)
}

pub fn picture_of(shape: Shape) -> Text { shape.picture().join(" ") }

// A drawing's pieces, found the slow way: each square merges all the groups that it touches.
pub fn slow_pieces(drawing: Shape) -> List<List<Square>> {
  var groups = List<List<Square>>()
  for next in drawing.squares() {
    var merged: List<Square> = [next], others = List<List<Square>>()
    for group in take groups {
      if group.any(at => (at.x - next.x).abs() <= 1 and (at.y - next.y).abs() <= 1) {
        merged.append(group)
      } else {
        others.push(group)
      }
    }

    groups = others + [merged]
  }

  groups
}

pub type Small = Int where 0 <= it <= 3

// A generated shape. It has at least one square, and may be in several pieces.
pub data Blot { first: (Small, Small), more: List<(Small, Small)> }

pub fn Blot.shape(self, left: Int = 0, top: Int = 0) -> Shape {
  whole = Shape.select(
    Rect.at(left, top, 4, 4),
    (x, y) => @first == (x - left, y - top) or @more.any(at => at == (x - left, y - top)),
  )
  whole.trimmed() else panic("a blot has a square")
}

pub const small = Sizes { square_mm: 5, width: 20, depth: 12, clearance: 1, wall: 1, finger: 2 }
pub const fine = Sizes { square_mm: 1, width: 90, depth: 90, clearance: 1, wall: 10, finger: 20 }

// The tools are called A, B and so on.
pub fn drawer_of(chosen: Sizes, silhouettes: [Shape]) -> Drawer {
  var made = Drawer.new(chosen)
  for index, silhouette in silhouettes { made.put(index, "{Char(u8(65 + index))}", silhouette) }
  made
}

pub type Across = Int where 0 <= it <= 16
pub type Down = Int where 0 <= it <= 8
pub type Handful = List<(Blot, Across, Down)> where it.size <= 5

// A generated drawer, which is small enough for its tools to get in each other's way.
pub data Jumble { tools: Handful, clearance: Small, extra_wall: Small, extra_finger: Small }

pub fn Jumble.drawer(self) -> Drawer {
  drawer_of(
    Sizes { ..small, clearance: @clearance, wall: @extra_wall + 1, finger: @extra_finger + 1 },
    @tools.map(((blot, left, top)) => blot.shape(left, top)),
  )
}

// A drawer of any size from 70 by 50 squares up, on any grid, with tools of up to 36 squares a
// side. They're all in one of its corners, so that they meet each other and the edge. It's made
// from a seed because generated numbers lean toward small ones.
pub fn large_drawer(seed: u64) -> Drawer {
  var rng = random.new(seed)
  chosen = Sizes {
    square_mm: 1 + rng.below(if rng.below(2) == 0 { 5 } else { 100 }),
    width: 70 + rng.below(931),
    depth: 50 + rng.below(951),
    clearance: rng.below(7),
    wall: 1 + rng.below(8),
    finger: 1 + rng.below(12),
  }

  (left, top) = (rng.below(2) * (chosen.width - 70), rng.below(2) * (chosen.depth - 50))
  var tools = List<Shape>()
  for _ in 0..2 + rng.below(3) {
    longest = [6, 18, 36][rng.below(3)]
    tools.push(
      crossed_bars(edit rng, somewhere_in(edit rng, Rect.at(left, top, 70, 50), longest, longest))
    )
  }

  drawer_of(chosen, tools)
}

// A few bars make handles, hooks, jaws and rings.
fn crossed_bars(edit rng: Rng, area: Rect) -> Shape {
  var bars = List<Rect>()
  for _ in 0..1 + rng.below(6) {
    (width, height) = if rng.below(2) == 0 { (area.width(), 3) } else { (3, area.height()) }
    bars.push(somewhere_in(edit rng, area, width, height))
  }

  Shape.select(area, (x, y) => bars.any(placed => placed.has(x, y)))
}

// A rectangle inside the area, whose sides are from half of these up to all of them, if they fit.
fn somewhere_in(edit rng: Rng, area: Rect, widest: Int, tallest: Int) -> Rect {
  width = min(widest - rng.below(widest / 2 + 1), area.width())
  height = min(tallest - rng.below(tallest / 2 + 1), area.height())
  left = area.left + rng.below(area.width() - width + 1)
  top = area.top + rng.below(area.height() - height + 1)
  Rect.at(left, top, width, height)
}

// A generated drawer of each kind. A test that takes one runs on both.
pub data Sample { jumble: Jumble, seed: u64 }

pub fn Sample.drawer(self) -> Drawer {
  if each(true, false) { @jumble.drawer() } else { large_drawer(@seed) }
}

// A punch that would fit in the chisel's pocket, but for its stray square at 8, 18.
pub fn punch_and_chisel() -> Drawer {
  var made = Drawer.new(Sizes { ..sizes.usual, width: 60, depth: 30 })
  made.put(0, "Punch", solid(Rect.at(8, 8, 10, 2)).joined(Rect.at(8, 18, 1, 1)))
  made.put(1, "Chisel", solid(Rect.at(35, 8, 14, 2)))
  made
}

// Two hooks, of which A fits in B's pocket in this pose and no other.
pub fn pair_of_hooks(pose: Pose) -> Drawer {
  posed = Placement { pose }.apply(drawn("#. #. ##"))
  tools = [drawn("#. #. ##", 4, 4), Shape.from_picture(13, 5, posed.picture())]
  drawer_of(Sizes { ..small, clearance: 0 }, tools)
}

// A solid bar that's 2 squares deep, with its left end in column 8.
pub fn bar(length: Int, top: Int) -> Shape { solid(Rect.at(8, top, length, 2)) }

// They have eight mix-ups. Five can look full, and the other three are in the pocket for File.
pub fn four_bars() -> Drawer {
  var made = Drawer.new(Sizes { ..sizes.usual, width: 40, depth: 70 })
  for index, (name, length) in [("Punch", 10), ("Drift", 12), ("Chisel", 14), ("File", 17)] {
    made.put(index, name, bar(length, 8 + 12 * index))
  }

  made
}

// The four bars, with Punch moved this far.
pub fn punch_moved(dx: Int, dy: Int) -> Drawer {
  var moved = four_bars()
  moved.slide(0, dx, dy)
  moved
}

pub const red_handle = "File has a red handle"

// The four bars, with the three mix-ups in the pocket for File accepted.
pub fn three_accepted() -> Drawer {
  var made = four_bars()
  for tool in 0..3 { made.accept(tool, 3, false, red_handle) }
  made
}
