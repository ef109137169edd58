// Reads SVG pictures back, and follows their lines, for the tests.
import ./grid { Shape }

pub type Loop = List<(Int, Int)>

pub fn between(text: Str, start: Str, end: Str) -> Text {
  (text.cut_text(start).1 else panic("there's no {start}")).cut_text(end).0
}

// The knife's way, a square at a time. Each step is known by its midpoint, in half squares.
fn knife_steps(loops: [Loop], square_mm: Int) -> List<(Int, Int)> {
  var steps = List<(Int, Int)>()
  for points in loops {
    for index, from in points {
      to = points[(index + 1) % points.size]
      (dx, dy) = (to.0 - from.0, to.1 - from.1)
      expect (dx == 0) != (dy == 0) and from.0 % square_mm == 0 and from.1 % square_mm == 0
      for half in 1..2 * (dx + dy).abs() / square_mm by 2 {
        steps.push(
          (2 * from.0 / square_mm + half * dx.sign(), 2 * from.1 / square_mm + half * dy.sign())
        )
      }
    }
  }

  steps.sorted()
}

// The sides that belong to just one of a shape's squares, known in the same way.
fn sides_on_foam(shape: Shape) -> List<(Int, Int)> {
  var counts = Map<(Int, Int), Int>()
  for at in shape.squares() {
    for (x, y) in [(1, 0), (0, 1), (2, 1), (1, 2)] {
      counts.increment((2 * at.x + x, 2 * at.y + y))
    }
  }

  counts.keys().filter(side => counts.get(side) == 1).sorted()
}

// The knife has to go once along all of each shape's outline, and nowhere else.
pub fn expect_to_trace(paths: [List<Loop>], shapes: [Shape], square_mm: Int) {
  expect paths.map(loops => knife_steps(loops, square_mm))
    == shapes.map(shape => sides_on_foam(shape))
}

pub fn number_in(element: Str, attribute: Str) -> F64 {
  between(element, " {attribute}=\"", "\"").to_float() else panic("it isn't a number")
}
