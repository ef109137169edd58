// The cutting template: an SVG picture at true size, whose unit is a millimeter.
import markup
import unicode
import ./drawer { Tool }
import ./fit { Placement }
import ./grid { Rect, Shape }
import ./layout { Cut, Layout }
import ./outline
import ./problems

const margin = 10
const least_caption_width = 180
const caption_height = 12
pub const caption_letters = 4
pub const line_height = 6
const smallest_letters = 2.5
const largest_letters = 7.0

// Words that are too long for their tool go below the sheet, in `key_line`.
data Lettering { on_tool: Html, key_line: Text? }

pub fn svg(laid_out: Layout) -> Text {
  chosen = laid_out.drawer.sizes
  (width, depth, square_mm) = (chosen.in_mm(:width), chosen.in_mm(:depth), chosen.square_mm)
  labels = List.filled_by(laid_out.cuts.size, index => label(laid_out, index))
  key = labels.filter_map(made => made.key_line)
  key_width = key.map(line => caption_length(line)).max() else 0
  counts = "{problems.summary(problems.list(laid_out))}. Any thin spots are orange."
  page_width = max(max(width, key_width), caption_width(counts)) + 2 * margin
  page_height = depth + caption_height + key.size * line_height + 2 * margin
  cuts = laid_out.cuts.map(cut => path(cut.opening, square_mm))
  thin_spots = laid_out.thin_spots.map(spot => path(spot.marked, square_mm))
  page: Html = """
    <svg xmlns="http://www.w3.org/2000/svg" width="{page_width}mm" height="{page_height}mm"
      viewBox="{-margin} {-margin} {page_width} {page_height}" font-family="sans-serif">
    <g id="thin-spots" fill="orange">{thin_spots}</g>
    <g id="cuts" fill="none" stroke="red" stroke-width="0.3">
    <rect width="{width}" height="{depth}"/>{cuts}
    </g>
    <g id="labels" fill="blue" text-anchor="middle" dominant-baseline="central">
    {labels.map(made => made.on_tool)}
    </g>
    <g id="caption" font-size="{caption_letters}">
    <text y="{depth + 8}">Print at 100%, and check that the sheet is {width} x {depth} mm. Cut on the red lines.</text>
    <text y="{depth + 14}">{counts}</text>{lines_below(depth + 14, key)}
    </g>
    </svg>

    """
  page.xml()
}

// `origin` is where the grid's corner at 0, 0 falls in the picture.
pub fn path(shape: Shape, square_mm: Int, origin: (F64, F64) = (0.0, 0.0)) -> Html {
  steps = outline.loops(shape).map(corners => {
    points = corners.map(corner => {
      "{origin.0 + F64(corner.x * square_mm)},{origin.1 + F64(corner.y * square_mm)}"
    })

    "M{points.join(" ")}Z"
  })

  "<path d=\"{steps.join("")}\"/>"
}

fn lines_below(top: Int, lines: [Text]) -> List<Html> {
  List.filled_by(
    lines.size,
    row => "<text y=\"{top + (row + 1) * line_height}\">{lines[row]}</text>",
  )
}

// How long the words are in letters 1 mm tall. A letter is about 0.6 times as wide as it's tall.
fn length(words: Str) -> F64 { 0.6 * F64(unicode.display_width(words)) }

// The line of counts may run into the margin, but not off the page.
fn caption_width(counts: Str) -> Int {
  needed = (length(counts) * F64(caption_letters)).ceil().to_int() else panic("it's finite")
  max(least_caption_width, needed - margin)
}

// This allows for the widest letters, so that the page never cuts a name short.
fn caption_length(line: Str) -> Int { line.char_count() * caption_letters }

// What follows a tool's name.
pub fn notch_warning(cut: Cut) -> Str {
  if cut.notch is none { " (no notch)" } else { "" }
}

// Writes a tool's name along its longest row or column, or its number if the name won't fit.
fn label(laid_out: Layout, index: Size) -> Lettering {
  Tool { name, silhouette: tool, .. } = laid_out.drawer.tools[index]
  square_mm = F64(laid_out.drawer.sizes.square_mm)
  across = longest_run(tool)

  // A pose turns about the middle of the square at 0, 0, and SVG about its corner, so dx makes up
  // the difference.
  upward = longest_run(Placement { pose: :right, dx: -1 }.apply(tool))
  (run, angle) = if upward.width() > across.width() { (upward, -90) } else { (across, 0) }
  x = F64(run.left + run.right) / 2.0 * square_mm
  y = (F64(run.top) + 0.5) * square_mm

  room = F64(run.width()) * square_mm
  words = name + notch_warning(laid_out.cuts[index])
  number = "[{index + 1}]"
  is_too_long = length(words) * smallest_letters > room
  shown = if is_too_long { number } else { words }
  size = (room / length(shown)).clamp(smallest_letters, largest_letters).to_fixed(1)
  Lettering {
    on_tool: "<text transform=\"rotate({angle})\" x=\"{x}\" y=\"{y}\" font-size=\"{size}\">{shown}</text>",
    key_line: if is_too_long { "{number} {words}" } else { none },
  }
}

// The longest unbroken row of squares. Of several, it's the middle one.
fn longest_run(tool: Shape) -> Rect {
  var runs = List<Rect>()
  for square in tool.squares() {
    if tool.has(square.x - 1, square.y) {
      runs[runs.size - 1].right += 1
    } else {
      runs.push(Rect.at(square.x, square.y, 1, 1))
    }
  }

  longest = runs.map(run => run.width()).max()
  runs.retain(run => run.width() == longest)
  runs[runs.size / 2]
}
