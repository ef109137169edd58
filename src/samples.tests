// Shapes for the other tests to use.
import ./grid { Rect, Shape }

// A picture whose rows are separated by spaces, as in "#. ##".
pub fn drawn(picture: Str, left: Int = 0, top: Int = 0) -> Shape {
  Shape.from_picture(left, top, picture.words().map(row => "{row}"))
}

pub fn picture_of(shape: Shape) -> Text { shape.picture().join(" ") }

pub type Small = Int where 0 <= it <= 3

// A generated shape. It has at least one square, and may be in several pieces.
pub data Blot { first: (Small, Small), more: List<(Small, Small)> }

pub fn Blot.shape(self, left: Int = 0, top: Int = 0) -> Shape {
  whole = Shape.select(
    Rect.at(left, top, 4, 4),
    (x, y) => @first == (x - left, y - top) or @more.any(at => at == (x - left, y - top)),
  )
  whole.trimmed() else panic("a blot has a square")
}
