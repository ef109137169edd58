// The trial page: one tool's cut on a sheet of A4, as an SVG picture at true size.
import markup
import ./fit { Placement }
import ./grid { Rect, Shape }
import ./layout { Layout, ThinCause, ThinSpot }
import ./names
import ./sizes { SquareMm }
import ./svg_page

const page_width = 297
const page_height = 210
const margin = 10
const room_across = page_width - 2 * margin
const room_down = page_height - 2 * margin

// The words keep a little further in than the margin, since a letter such as J or p overhangs.
const words_left = margin + 1
const last_line = page_height - margin - 2
const line_columns = svg_page.columns_in(page_width - margin - words_left)

// The cut's size in mm, as it would lie on the page.
pub data TooLarge { width: Int, height: Int }

pub TooLarge is Shown {
  fn text(self) -> LogLine {
    "the cut is {@width} x {@height} mm, and A4 has room for {room_across} x {room_down}."
  }
}

// A tool's cut and its thin spots, turned as they lie on the page.
data Trial { cut: Shape, thin_spots: List<Shape>, square_mm: SquareMm }

fn Trial.width(self) -> Int { @cut.bounds.width() * @square_mm }
fn Trial.height(self) -> Int { @cut.bounds.height() * @square_mm }

spec fn fits_on_a4(area: Rect, square_mm: Int) -> Bool {
  (across, down) = ((area.right - area.left) * square_mm, (area.bottom - area.top) * square_mm)
  (across <= 277 and down <= 190) or (across <= 190 and down <= 277)
}

// Whether a shape on the page has the drawer's square at x, y. A deep cut is turned a quarter
// right.
spec fn shows(on_page: Shape, cut: Rect, x: Int, y: Int) -> Bool {
  is_deep = cut.bottom - cut.top > max(cut.right - cut.left, 0)
  if is_deep { on_page.covers(-y, x) } else { on_page.covers(x, y) }
}

spec fn Trial.has_the_cut(self, laid_out: Layout, tool: Size) -> Bool {
  require tool < laid_out.cuts.size

  opening = laid_out.cuts[tool].opening
  every x: Int, y: Int { shows(@cut, opening.bounds, x, y) == opening.covers(x, y) }
}

spec fn Trial.has_the_thin_spots(self, laid_out: Layout, tool: Size) -> Bool {
  require tool < laid_out.cuts.size

  every x: Int, y: Int {
    (any marked in @thin_spots { shows(marked, laid_out.cuts[tool].opening.bounds, x, y) })
      == any cause: ThinCause {
        layout.is_thin(laid_out.drawer, laid_out.cuts, tool, cause, x, y)
      }
  }
}

// This is in half millimeters, so the page is 594 by 420, and its margins are 20.
spec fn Trial.is_clear_of_the_edges(self) -> Bool {
  (left, top) = @origin()
  side = 2 * @square_mm
  every x: Int, y: Int {
    if @cut.covers(x, y) {
      20 <= left + x * side <= 594 - 20 - side and 20 <= top + y * side <= 420 - 20 - side
    }
  }
}

// A cut that won't fit is refused, since one that was shrunk or cropped would be a false trial.
fn Trial.new(laid_out: Layout, tool: Size) -> Trial {
  require tool < laid_out.cuts.size
  claim fails == not fits_on_a4(laid_out.cuts[tool].opening.bounds, laid_out.drawer.sizes.square_mm)

  // It has this tool's whole cut and all of its thin spots, and nothing else, on the same grid.
  claim if succeeds { result.has_the_cut(laid_out, tool) }
  claim if succeeds { result.has_the_thin_spots(laid_out, tool) }
  claim if succeeds { result.square_mm == laid_out.drawer.sizes.square_mm }

  // None of the cut is lost in the margins, where a printer may not reach.
  claim if succeeds { result.is_clear_of_the_edges() }

  // Each mark in the layout is a real thin spot.
  prove every spot in laid_out.thin_spots {
    every x: Int, y: Int {
      if spot.marked.covers(x, y) {
        layout.is_marked(laid_out.thin_spots, spot.tool, spot.cause, x, y)
          and layout.is_thin(laid_out.drawer, laid_out.cuts, spot.tool, spot.cause, x, y)
      }
    }
  }

  opening = laid_out.cuts[tool].opening
  made = Trial {
    cut: turned(opening, opening.bounds),
    thin_spots: turned_marks(laid_out.thin_spots, tool, opening.bounds),
    square_mm: laid_out.drawer.sizes.square_mm,
  }

  (width, height) = (made.width(), made.height())
  if width > room_across or height > room_down { fail TooLarge { width, height } }
  made
}

// Turns a shape along with the cut that has these bounds.
fn turned(shape: Shape, cut: Rect) -> Shape {
  claim every x: Int, y: Int { shows(result, cut, x, y) == shape.covers(x, y) }

  Placement { pose: if cut.height() > cut.width() { :right } else { :as_drawn } }.apply(shape)
}

fn turned_marks(spots: [ThinSpot], tool: Size, cut: Rect) -> List<Shape> {
  claim every x: Int, y: Int {
    (any marked in result { shows(marked, cut, x, y) })
      == any spot in spots { spot.tool == tool and spot.marked.covers(x, y) }
  }

  var marks = List<Shape>()
  for spot in spots {
    if spot.tool == tool { marks.push(turned(spot.marked, cut)) }
  }

  marks
}

// Where the grid's corner at 0, 0 has to be for the cut to be centered, in half millimeters.
fn Trial.origin(self) -> (Int, Int) {
  Rect { left, top, right, bottom } = @cut.bounds
  (page_width - (left + right) * @square_mm, page_height - (top + bottom) * @square_mm)
}

fn Trial.path(self, shape: Shape) -> Html {
  (left, top) = @origin()
  svg_page.path(shape, @square_mm, (F64(left) / 2.0, F64(top) / 2.0))
}

// The cut comes last, so that the words can't hide any of a tall one's line.
pub fn svg(laid_out: Layout, tool: Size) -> Text {
  made = Trial.new(laid_out, tool)
  warning = svg_page.notch_warning(laid_out.cuts[tool])
  name = names.shortened(laid_out.drawer.tools[tool].name, line_columns - warning.size)
  size = "Print at 100%. The cut is {made.width()} x {made.height()} mm."
  svg_page.document(Rect.at(0, 0, page_width, page_height), [
    svg_page.thin_spots(made.thin_spots.map(marked => made.path(marked))),
    svg_page.caption(
      line_at(last_line - svg_page.line_height, name + warning),
      line_at(last_line, size),
    ),
    svg_page.cuts(made.path(made.cut)),
  ])
}

fn line_at(y: Int, words: Str) -> Html { "<text x=\"{words_left}\" y=\"{y}\">{words}</text>" }
