// Squares, rectangles and shapes on the drawing grid. x runs to the right, and y runs down.

pub data Square { x: Int, y: Int }

// `right` and `bottom` are just outside it. It's empty if they aren't past `left` and `top`.
pub data Rect { left: Int, top: Int, right: Int, bottom: Int }

pub fn Rect.at(left: Int, top: Int, width: Int, height: Int) -> Rect {
  Rect { left, top, right: left + width, bottom: top + height }
}

// The smallest rectangle that has all of these squares, or none if there are no squares.
pub fn Rect.around(squares: [Square]) -> Rect? {
  Rect {
    left: (try squares.min_by(square => square.x)).x,
    top: (try squares.min_by(square => square.y)).y,
    right: (try squares.max_by(square => square.x)).x + 1,
    bottom: (try squares.max_by(square => square.y)).y + 1,
  }
}

// The rectangle that has these squares in two opposite corners.
pub fn Rect.between(a: Square, b: Square) -> Rect {
  Rect.at(a.x, a.y, 1, 1).joined(Rect.at(b.x, b.y, 1, 1))
}

pub fn Rect.width(self) -> Int { max(@right - @left, 0) }
pub fn Rect.height(self) -> Int { max(@bottom - @top, 0) }
pub fn Rect.has(self, x: Int, y: Int) -> Bool { @left <= x < @right and @top <= y < @bottom }

pub fn Rect.middle(self) -> Square { Square { x: @left + @width() / 2, y: @top + @height() / 2 } }

// Its nearest square to x, y.
pub fn Rect.nearest(self, x: Int, y: Int) -> Square {
  Square { x: max(min(x, @right - 1), @left), y: max(min(y, @bottom - 1), @top) }
}

pub fn Rect.holds(self, inner: Rect) -> Bool {
  @left <= inner.left and inner.right <= @right and @top <= inner.top and inner.bottom <= @bottom
}

pub fn Rect.grown(self, by: Int) -> Rect {
  Rect { left: @left - by, top: @top - by, right: @right + by, bottom: @bottom + by }
}

// The smallest rectangle that holds both.
pub fn Rect.joined(self, other: Rect) -> Rect {
  Rect {
    left: min(@left, other.left),
    top: min(@top, other.top),
    right: max(@right, other.right),
    bottom: max(@bottom, other.bottom),
  }
}

pub fn Rect.overlap(self, other: Rect) -> Rect {
  Rect {
    left: max(@left, other.left),
    top: max(@top, other.top),
    right: min(@right, other.right),
    bottom: min(@bottom, other.bottom),
  }
}

// Whether any of its squares passes a test.
pub inline fn Rect.has_any(self, passes: fn(Int, Int) -> Bool) -> Bool {
  claim result == any x in @left..@right {
    any y in @top..@bottom { passes(x, y) }
  }

  for y in @top..@bottom {
    invariant every u in @left..@right {
      every v in @top..y { not passes(u, v) }
    }

    for x in @left..@right {
      invariant every u in @left..x { not passes(u, y) }

      if passes(x, y) { return true }
    }
  }

  false
}

// A set of squares, all of them inside `bounds`. Copies share their rows.
pub type Shape { pub readonly bounds: Rect, rows: Frozen<List<List<Bool>>> }
  claim @rows.value.size >= @bounds.bottom - @bounds.top
  claim every row in @rows.value { row.size >= @bounds.right - @bounds.left }

// The squares of `bounds` that pass a test.
pub inline fn Shape.select(bounds: Rect, is_in: fn(Int, Int) -> Bool) -> Shape {
  rows = List.filled_by(bounds.height(), row => {
    List.filled_by(bounds.width(), column => is_in(bounds.left + column, bounds.top + row))
  })

  Shape { bounds, rows: Frozen.of(rows) }
}

pub spec fn Shape.covers(self, x: Int, y: Int) -> Bool {
  @bounds.left <= x < @bounds.right
    and @bounds.top <= y < @bounds.bottom
    and @rows.value[y - @bounds.top][x - @bounds.left]
}

pub fn Shape.has(self, x: Int, y: Int) -> Bool {
  claim result == @covers(x, y)

  @bounds.has(x, y) and @rows.value[y - @bounds.top][x - @bounds.left]
}

pub spec fn Shape.includes(self, inner: Shape) -> Bool {
  every x: Int, y: Int {
    if inner.covers(x, y) { @covers(x, y) }
  }
}

pub spec fn Shape.has_a_square(self) -> Bool {
  any x: Int, y: Int { @covers(x, y) }
}

// Whether its bounds run just from its leftmost square to its rightmost, and likewise down.
pub spec fn Shape.has_no_margin(self) -> Bool {
  (any y: Int { @covers(@bounds.left, y) })
    and (any y: Int { @covers(@bounds.right - 1, y) })
    and (any x: Int { @covers(x, @bounds.top) })
    and any x: Int { @covers(x, @bounds.bottom - 1) }
}

pub spec fn Shape.has_same_squares(self, other: Shape) -> Bool {
  every x: Int, y: Int { @covers(x, y) == other.covers(x, y) }
}

pub fn Shape.is_empty(self) -> Bool {
  claim result == every x: Int, y: Int { not @covers(x, y) }

  not @bounds.has_any((x, y) => @has(x, y))
}

// Lists them in reading order.
pub fn Shape.squares(self) -> List<Square> {
  claim every square: Square { result.has(square) == @covers(square.x, square.y) }

  var squares = List<Square>()
  for y in @bounds.top..@bounds.bottom {
    for x in @bounds.left..@bounds.right {
      invariant every at: Square {
        squares.has(at) == (@covers(at.x, at.y) and (at.y < y or (at.y == y and at.x < x)))
      }

      if @has(x, y) { squares.push(Square { x, y }) }
    }
  }

  squares
}

// How many squares it has.
pub fn Shape.area(self) -> Int { @rows.value.sum(row => row.count(is_in => is_in)) }

// Its nearest square to the middle of its bounds, which may be blank.
pub fn Shape.middle(self) -> Square {
  Square { x, y } = @bounds.middle()
  @squares().min_by(at => (at.x - x).abs() + (at.y - y).abs()) else panic("the shape has a square")
}

// The same squares with no blank margin in its bounds, or none if it has no squares.
pub fn Shape.trimmed(self) -> Shape? {
  claim (result is not none) == @has_a_square()
  claim if result is some(tight) { tight.has_same_squares(self) and tight.has_no_margin() }

  Shape.select(try Rect.around(@squares()), (x, y) => @has(x, y))
}

// The same shape somewhere else. It shares the rows, so this is quick at any size.
pub fn Shape.moved(self, dx: Int, dy: Int) -> Shape {
  claim every x: Int, y: Int { result.covers(x + dx, y + dy) == @covers(x, y) }

  Rect { left, top, right, bottom } = @bounds
  bounds = Rect { left: left + dx, top: top + dy, right: right + dx, bottom: bottom + dy }
  Shape { bounds, rows: @rows }
}

// Whether less than `distance` separates two squares that are dx columns and dy rows apart. It's
// measured as a ruler would, between their nearest points, so it's 0 for squares that touch.
pub spec fn is_closer(dx: Int, dy: Int, distance: Int) -> Bool {
  (across, down) = (max(dx.abs() - 1, 0), max(dy.abs() - 1, 0))
  across < distance and down < distance and across * across + down * down < distance * distance
}

pub fn is_within(dx: Int, dy: Int, distance: Size) -> Bool {
  claim result == is_closer(dx, dy, distance)

  across = if dx == 0 { 0 } else { dx.abs() - 1 }
  down = if dy == 0 { 0 } else { dy.abs() - 1 }
  across * across + down * down < distance * distance
}

pub spec fn Shape.comes_near(self, x: Int, y: Int, distance: Int) -> Bool {
  any u: Int, v: Int { @covers(u, v) and is_closer(u - x, v - y, distance) }
}

// Whether less than `distance` separates the shape from the square at x, y.
pub fn Shape.is_near(self, x: Int, y: Int, distance: Size) -> Bool {
  claim result == @comes_near(x, y, distance)

  window = Rect.at(x, y, 1, 1).grown(distance).overlap(@bounds)
  window.has_any((u, v) => @has(u, v) and is_within(u - x, v - y, distance))
}

pub spec fn Rect.has_a_square(self) -> Bool { @left < @right and @top < @bottom }

pub spec fn Rect.comes_near(self, x: Int, y: Int, distance: Int) -> Bool {
  any u in @left..@right {
    any v in @top..@bottom { is_closer(u - x, v - y, distance) }
  }
}

// Two squares are no further apart for having fewer columns and rows between them.
pub proof fn closer_still(dx: Int, dy: Int, less_x: Int, less_y: Int, distance: Int) {
  require is_closer(dx, dy, distance) and less_x.abs() <= dx.abs() and less_y.abs() <= dy.abs()
  claim is_closer(less_x, less_y, distance)
}

// Whether less than `distance` separates the rectangle from the square at x, y.
pub fn Rect.is_near(self, x: Int, y: Int, distance: Size) -> Bool {
  claim if @has_a_square() { result == @comes_near(x, y, distance) }

  nearest = @nearest(x, y)
  is_within(nearest.x - x, nearest.y - y, distance)
}

// The shape with a margin of `distance` all round it.
pub fn Shape.grown(self, distance: Size) -> Shape {
  claim every x: Int, y: Int {
    result.covers(x, y) == (@covers(x, y) or @comes_near(x, y, distance))
  }

  Shape.select(@bounds.grown(distance), (x, y) => @has(x, y) or @is_near(x, y, distance))
}

// The squares of the shape, and those of the area.
pub fn Shape.joined(self, area: Rect) -> Shape {
  Shape.select(@bounds.joined(area), (x, y) => @has(x, y) or area.has(x, y))
}

// Reads a picture in which # is a square of the shape. Its first character is at `left`, `top`.
pub fn Shape.from_picture(left: Int, top: Int, picture: [Text]) -> Shape {
  width = picture.map(line => line.size).max() else 0
  Shape.select(
    Rect.at(left, top, width, picture.size),
    (x, y) => picture[y - top].get(x - left) == '#',
  )
}

pub fn Shape.picture(self) -> List<Text> {
  @rows.value.map(row => row.map(is_in => if is_in { "#" } else { "." }).join(""))
}
