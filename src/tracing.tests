// Reads SVG pictures back, and follows their lines, for the tests.
import ./grid { Shape }

pub type Loop = List<(Int, Int)>

pub fn between(text: Str, start: Str, end: Str) -> Text {
  (text.cut_text(start).1 else panic("there's no {start}")).cut_text(end).0
}

// The outlines of the paths in one of the page's groups.
pub fn paths_in(page: Str, group: Str) -> List<Text> {
  body = between(page, "id=\"{group}\"", "</g>")
  body.split_text("<path").list()[1..].map(element => outline_of(element))
}

pub fn outline_of(path_element: Str) -> Text { between(path_element, "d=\"", "\"") }

// Its corners are in half millimeters from `origin`.
pub fn loops_of(path: Str, origin: (Int, Int) = (0, 0)) -> List<Loop> {
  path.trim_suffix("Z").split('Z').map(text => text.trim_prefix("M").words().map(point => {
    numbers = point.split(',').map(number => half_mm(number))
    (numbers[0] - origin.0, numbers[1] - origin.1)
  }))
}

fn half_mm(number: Str) -> Int {
  (whole, fraction) = number.cut('.')
  expect fraction is none or fraction == "5"
  2 * (whole.to_int() else panic("it isn't a number")) + if fraction is none { 0 } else { 1 }
}

// The knife's way, a square at a time. Each step is known by its midpoint, in half squares.
fn knife_steps(loops: [Loop], side: Int) -> List<(Int, Int)> {
  var steps = List<(Int, Int)>()
  for points in loops {
    for index, from in points {
      to = points[(index + 1) % points.size]
      (dx, dy) = (to.0 - from.0, to.1 - from.1)
      expect (dx == 0) != (dy == 0) and from.0 % side == 0 and from.1 % side == 0
      for half in 1..2 * (dx + dy).abs() / side by 2 {
        steps.push((2 * from.0 / side + half * dx.sign(), 2 * from.1 / side + half * dy.sign()))
      }
    }
  }

  steps.sorted()
}

// The sides that belong to just one of a shape's squares, known in the same way.
fn sides_on_foam(shape: Shape) -> List<(Int, Int)> {
  var counts = Map<(Int, Int), Int>()
  for at in shape.squares() {
    for (x, y) in [(1, 0), (0, 1), (2, 1), (1, 2)] {
      counts.increment((2 * at.x + x, 2 * at.y + y))
    }
  }

  counts.keys().filter(side => counts.get(side) == 1).sorted()
}

// The knife has to go once along all of each shape's outline, and nowhere else. `origin` is where
// the grid's corner at 0, 0 is on the page, in half millimeters.
pub fn expect_to_trace(
  paths: [Text],
  shapes: [Shape],
  square_mm: Int,
  origin: (Int, Int) = (0, 0),
) {
  expect paths.map(path => knife_steps(loops_of(path, origin), 2 * square_mm))
    == shapes.map(shape => sides_on_foam(shape))
}

pub fn number_in(element: Str, attribute: Str) -> F64 {
  between(element, " {attribute}=\"", "\"").to_float() else panic("it isn't a number")
}
