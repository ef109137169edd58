// Tries a silhouette in a hole, in every position and every way round.
import ./grid { Rect, Shape, Square }

// The eight ways that a tool can lie. It's flipped from left to right, and then turned clockwise.
pub table Pose  | words: Str {
  as_drawn      | "as it lies"
  right         | "turned right"
  round         | "turned half round"
  left          | "turned left"
  flipped       | "flipped"
  flipped_right | "flipped and turned right"
  flipped_round | "flipped and turned half round"
  flipped_left  | "flipped and turned left"
}

// Puts a shape in a pose, about the square at 0, 0, and then slides it.
pub data Placement { pose: Pose, dx: Int = 0, dy: Int = 0 }

spec fn turn(at: (Int, Int)) -> (Int, Int) { (-at.1, at.0) }
spec fn flip(at: (Int, Int)) -> (Int, Int) { (-at.0, at.1) }

spec fn posed(pose: Pose, at: (Int, Int)) -> (Int, Int) {
  match pose {
    :as_drawn => at
    :right => turn(at)
    :round => turn(turn(at))
    :left => turn(turn(turn(at)))
    :flipped => flip(at)
    :flipped_right => turn(flip(at))
    :flipped_round => turn(turn(flip(at)))
    :flipped_left => turn(turn(turn(flip(at))))
  }
}

fn Pose.apply(self, square: Square) -> Square {
  claim result.x == posed(self, (square.x, square.y)).0
  claim result.y == posed(self, (square.x, square.y)).1

  Square { x, y } = square
  match self {
    :as_drawn => square
    :right => Square { x: -y, y: x }
    :round => Square { x: -x, y: -y }
    :left => Square { x: y, y: -x }
    :flipped => Square { x: -x, y }
    :flipped_right => Square { x: -y, y: -x }
    :flipped_round => Square { x, y: -y }
    :flipped_left => Square { x: y, y: x }
  }
}

// The pose that undoes this one.
fn Pose.inverse(self) -> Pose {
  if self is :right { :left } else if self is :left { :right } else { self }
}

pub fn Placement.apply(self, shape: Shape) -> Shape {
  first = @pose.apply(Square { x: shape.bounds.left, y: shape.bounds.top })
  last = @pose.apply(Square { x: shape.bounds.right - 1, y: shape.bounds.bottom - 1 })
  bounds = Rect {
    left: min(first.x, last.x) + @dx,
    top: min(first.y, last.y) + @dy,
    right: max(first.x, last.x) + @dx + 1,
    bottom: max(first.y, last.y) + @dy + 1,
  }

  Shape.select(bounds, (x, y) => {
    source = @pose.inverse().apply(Square { x: x - @dx, y: y - @dy })
    shape.has(source.x, source.y)
  })
}

// A silhouette's squares in one pose, ready to be tried in many holes.
type Posed { pose: Pose, squares: List<Square>, bounds: Rect }

fn Posed.new(tool: Shape, pose: Pose) -> Posed {
  squares = tool.squares().map(square => pose.apply(square))
  Posed { pose, bounds: Rect.around(squares) else panic("a silhouette has a square"), squares }
}

fn Posed.slide_into(self, hole: Shape) -> Placement? {
  // The square that stuck out last time usually still does, so it's tried first.
  var suspect = 0
  for dy in hole.bounds.top - @bounds.top..hole.bounds.bottom - @bounds.bottom + 1 {
    for dx in hole.bounds.left - @bounds.left..hole.bounds.right - @bounds.right + 1 {
      if not hole.has(@squares[suspect].x + dx, @squares[suspect].y + dy) { continue }
      suspect = @squares.find_where(square => not hole.has(square.x + dx, square.y + dy))
        else return Placement { pose: @pose, dx, dy }
    }
  }

  none
}

// A silhouette in all eight poses.
pub type Probe { pub readonly tool: Shape, poses: List<Posed> }

// The silhouette has to have a square.
pub fn Probe.new(tool: Shape) -> Probe {
  Probe { tool, poses: Pose.all.map(pose => Posed.new(tool, pose)) }
}

// Finds a way to lay the tool wholly within the hole, and doesn't flip it if turning will do.
pub fn Probe.fit_in(self, hole: Shape) -> Placement? {
  for posed_tool in @poses {
    if posed_tool.slide_into(hole) is some(placement) { return placement }
  }

  none
}
