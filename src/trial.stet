// The trial page: one tool's cut on a sheet of A4, as an SVG picture at true size.
import markup
import ./fit { Placement }
import ./grid { Rect, Shape }
import ./layout { Layout }
import ./names
import ./sizes { SquareMm }
import ./template

const page_width = 297
const page_height = 210
const margin = 10
const room_across = page_width - 2 * margin
const room_down = page_height - 2 * margin

// The words keep a little further in than the margin, since a letter such as J or p overhangs.
const words_left = margin + 1
const last_line = page_height - margin - 2

// This allows for the widest letters, which are as wide as they're tall.
const line_length = (page_width - margin - words_left) / template.caption_letters

// The cut's size in mm, as it would lie on the page.
pub data TooLarge { width: Int, height: Int }

pub TooLarge is Shown {
  fn text(self) -> LogLine {
    "the cut is {@width} x {@height} mm, and A4 has room for {room_across} x {room_down}."
  }
}

// A tool's cut and its thin spots, turned as they lie on the page.
data Trial { cut: Shape, thin_spots: List<Shape>, square_mm: SquareMm }

fn Trial.width(self) -> Int { @cut.bounds.width() * @square_mm }
fn Trial.height(self) -> Int { @cut.bounds.height() * @square_mm }

// A cut that won't fit is refused, since one that was shrunk or cropped would be a false trial.
fn Trial.new(laid_out: Layout, tool: Size) -> Trial {
  opening = laid_out.cuts[tool].opening
  is_deep = opening.bounds.height() > opening.bounds.width()
  turn = Placement { pose: if is_deep { :right } else { :as_drawn } }
  own_spots = laid_out.thin_spots.filter(spot => spot.tool == tool)
  made = Trial {
    cut: turn.apply(opening),
    thin_spots: own_spots.map(spot => turn.apply(spot.marked)),
    square_mm: laid_out.drawer.sizes.square_mm,
  }

  (width, height) = (made.width(), made.height())
  if width > room_across or height > room_down { fail TooLarge { width, height } }
  made
}

// Draws a shape on a grid that's placed so as to center the cut.
fn Trial.path(self, shape: Shape) -> Html {
  Rect { left, top, right, bottom } = @cut.bounds
  origin = (
    F64(page_width - (left + right) * @square_mm) / 2.0,
    F64(page_height - (top + bottom) * @square_mm) / 2.0,
  )

  template.path(shape, @square_mm, origin)
}

// The cut comes last, so that the words can't hide any of a tall one's line.
pub fn svg(laid_out: Layout, tool: Size) -> Text {
  made = Trial.new(laid_out, tool)
  warning = template.notch_warning(laid_out.cuts[tool])
  name = names.shortened(laid_out.drawer.tools[tool].name, line_length - warning.size)
  page: Html = """
    <svg xmlns="http://www.w3.org/2000/svg" width="{page_width}mm" height="{page_height}mm"
      viewBox="0 0 {page_width} {page_height}" font-family="sans-serif">
    <g id="thin-spots" fill="orange">{made.thin_spots.map(marked => made.path(marked))}</g>
    <g id="caption" font-size="{template.caption_letters}">
    <text x="{words_left}" y="{last_line - template.line_height}">{name}{warning}</text>
    <text x="{words_left}" y="{last_line}">Print at 100%. The cut is {made.width()} x {made.height()} mm.</text>
    </g>
    <g id="cuts" fill="none" stroke="red" stroke-width="0.3">{made.path(made.cut)}</g>
    </svg>

    """
  page.xml()
}
