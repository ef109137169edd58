// Tries a silhouette in a hole, in every position and every way round.
import ./grid { Rect, Shape, Square }

// The eight ways that a tool can lie. It's flipped from left to right, and then turned clockwise.
pub table Pose  | words: Str {
  as_drawn      | "as it lies"
  right         | "turned right"
  round         | "turned half round"
  left          | "turned left"
  flipped       | "flipped"
  flipped_right | "flipped and turned right"
  flipped_round | "flipped and turned half round"
  flipped_left  | "flipped and turned left"
}

// Puts a shape in a pose, about the square at 0, 0, and then slides it.
pub data Placement { pose: Pose, dx: Int = 0, dy: Int = 0 }

spec fn turn(at: (Int, Int)) -> (Int, Int) { (-at.1, at.0) }
spec fn flip(at: (Int, Int)) -> (Int, Int) { (-at.0, at.1) }

spec fn posed(pose: Pose, at: (Int, Int)) -> (Int, Int) {
  match pose {
    :as_drawn => at
    :right => turn(at)
    :round => turn(turn(at))
    :left => turn(turn(turn(at)))
    :flipped => flip(at)
    :flipped_right => turn(flip(at))
    :flipped_round => turn(turn(flip(at)))
    :flipped_left => turn(turn(turn(flip(at))))
  }
}

// Whether the tool is wholly within the hole, once it has been posed and slid.
pub spec fn lies_within(tool: Shape, hole: Shape, pose: Pose, dx: Int, dy: Int) -> Bool {
  every at: Square {
    if tool.covers(at.x, at.y) {
      hole.covers(posed(pose, (at.x, at.y)).0 + dx, posed(pose, (at.x, at.y)).1 + dy)
    }
  }
}

pub spec fn can_fit(tool: Shape, hole: Shape) -> Bool {
  any pose: Pose, dx: Int, dy: Int { lies_within(tool, hole, pose, dx, dy) }
}

pub spec fn Placement.lays(self, tool: Shape, hole: Shape) -> Bool {
  lies_within(tool, hole, @pose, @dx, @dy)
}

spec fn Pose.takes(self, from: Square, to: Square) -> Bool {
  posed(self, (from.x, from.y)) == (to.x, to.y)
}

fn Pose.apply(self, square: Square) -> Square {
  claim @takes(square, result)

  Square { x, y } = square
  match self {
    :as_drawn => square
    :right => Square { x: -y, y: x }
    :round => Square { x: -x, y: -y }
    :left => Square { x: y, y: -x }
    :flipped => Square { x: -x, y }
    :flipped_right => Square { x: -y, y: -x }
    :flipped_round => Square { x, y: -y }
    :flipped_left => Square { x: y, y: x }
  }
}

// The pose that undoes this one.
fn Pose.inverse(self) -> Pose {
  if self is :right { :left } else if self is :left { :right } else { self }
}

// Whether `to` is all of `from` and no more, once that has been posed and slid.
pub spec fn Placement.carries(self, from: Shape, to: Shape) -> Bool {
  @lays(from, to) and every x: Int, y: Int {
    if to.covers(x, y) {
      any at: Square {
        from.covers(at.x, at.y) and posed(@pose, (at.x, at.y)) == (x - @dx, y - @dy)
      }
    }
  }
}

pub fn Placement.apply(self, shape: Shape) -> Shape {
  claim @carries(shape, result)

  first = @pose.apply(Square { x: shape.bounds.left, y: shape.bounds.top })
  last = @pose.apply(Square { x: shape.bounds.right - 1, y: shape.bounds.bottom - 1 })
  bounds = Rect {
    left: min(first.x, last.x) + @dx,
    top: min(first.y, last.y) + @dy,
    right: max(first.x, last.x) + @dx + 1,
    bottom: max(first.y, last.y) + @dy + 1,
  }

  Shape.select(bounds, (x, y) => {
    source = @pose.inverse().apply(Square { x: x - @dx, y: y - @dy })
    shape.has(source.x, source.y)
  })
}

// A silhouette's squares in one pose, ready to be tried in many holes.
type Posed { pose: Pose, squares: List<Square>, bounds: Rect }
  // It touches all four sides of its bounds, so it can only fit where those do.
  claim @squares.any(at => at.x == @bounds.left) and @squares.any(at => at.x == @bounds.right - 1)
  claim @squares.any(at => at.y == @bounds.top) and @squares.any(at => at.y == @bounds.bottom - 1)

spec fn Posed.is_of(self, tool: Shape) -> Bool {
  (every to in @squares {
    any from: Square { tool.covers(from.x, from.y) and @pose.takes(from, to) }
  })
    and every from: Square {
      if tool.covers(from.x, from.y) {
        any to in @squares { @pose.takes(from, to) }
      }
    }
}

spec fn Posed.is_within(self, hole: Shape, dx: Int, dy: Int) -> Bool {
  every at in @squares { hole.covers(at.x + dx, at.y + dy) }
}

fn Posed.new(tool: Shape, pose: Pose) -> Posed {
  claim result.pose == pose and result.is_of(tool)

  squares = tool.squares().map(square => pose.apply(square))
  Posed { pose, bounds: Rect.around(squares) else panic("a silhouette has a square"), squares }
}

fn Posed.slide_into(self, hole: Shape) -> Placement? {
  claim if result is some(found) { found.pose == @pose and @is_within(hole, found.dx, found.dy) }
  claim if result is none {
    every dx: Int, dy: Int { not @is_within(hole, dx, dy) }
  }

  // The square that stuck out last time usually still does, so it's tried first.
  var suspect = 0
  for dy in hole.bounds.top - @bounds.top..hole.bounds.bottom - @bounds.bottom + 1 {
    invariant every x: Int, y: Int { y >= dy or not @is_within(hole, x, y) }

    for dx in hole.bounds.left - @bounds.left..hole.bounds.right - @bounds.right + 1 {
      if not hole.has(@squares[suspect].x + dx, @squares[suspect].y + dy) { continue }
      suspect = @squares.find_where(square => not hole.has(square.x + dx, square.y + dy))
        else return Placement { pose: @pose, dx, dy }
    }
  }

  none
}

// A silhouette in all eight poses.
pub type Probe { pub readonly tool: Shape, poses: List<Posed> }
  claim every posed_tool in @poses { posed_tool.is_of(@tool) }
  claim every pose: Pose {
    any posed_tool in @poses { posed_tool.pose == pose }
  }

// The silhouette has to have a square.
pub fn Probe.new(tool: Shape) -> Probe {
  Probe { tool, poses: Pose.all.map(pose => Posed.new(tool, pose)) }
}

// Finds a way to lay the tool wholly within the hole, and doesn't flip it if turning will do.
pub fn Probe.fit_in(self, hole: Shape) -> Placement? {
  claim if result is some(found) { found.lays(@tool, hole) } else { not can_fit(@tool, hole) }

  for index, posed_tool in @poses {
    invariant every tried in @poses[..index] {
      every dx: Int, dy: Int { not lies_within(@tool, hole, tried.pose, dx, dy) }
    }

    if posed_tool.slide_into(hole) is some(placement) { return placement }
  }

  none
}
