// Shapes and drawers for the other tests to use.
import ./drawer { Drawer }
import ./grid { Rect, Shape }
import ./sizes { Sizes }

// A picture whose rows are separated by spaces, as in "#. ##".
pub fn drawn(picture: Str, left: Int = 0, top: Int = 0) -> Shape {
  Shape.from_picture(left, top, picture.words().map(row => "{row}"))
}

pub fn picture_of(shape: Shape) -> Text { shape.picture().join(" ") }

pub type Small = Int where 0 <= it <= 3

// A generated shape. It has at least one square, and may be in several pieces.
pub data Blot { first: (Small, Small), more: List<(Small, Small)> }

pub fn Blot.shape(self, left: Int = 0, top: Int = 0) -> Shape {
  whole = Shape.select(
    Rect.at(left, top, 4, 4),
    (x, y) => @first == (x - left, y - top) or @more.any(at => at == (x - left, y - top)),
  )
  whole.trimmed() else panic("a blot has a square")
}

pub const small = Sizes { square_mm: 5, width: 20, depth: 12, clearance: 1, wall: 1, finger: 2 }

// The tools are called A, B and so on.
pub fn drawer_of(chosen: Sizes, silhouettes: [Shape]) -> Drawer {
  var made = Drawer.new(chosen)
  for index, silhouette in silhouettes { made.put(index, "{Char(u8(65 + index))}", silhouette) }
  made
}

pub type Across = Int where 0 <= it <= 16
pub type Down = Int where 0 <= it <= 8
pub type Handful = List<(Blot, Across, Down)> where it.size <= 5

// A generated drawer, which is small enough for its tools to get in each other's way.
pub data Jumble { tools: Handful, clearance: Small, extra_wall: Small, extra_finger: Small }

pub fn Jumble.drawer(self) -> Drawer {
  drawer_of(
    Sizes { ..small, clearance: @clearance, wall: @extra_wall + 1, finger: @extra_finger + 1 },
    @tools.map(((blot, left, top)) => blot.shape(left, top)),
  )
}
