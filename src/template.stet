// The cutting template: an SVG picture at true size, whose unit is a millimeter.
import markup
import ./fit { Placement }
import ./grid { Rect, Shape }
import ./layout { Layout }
import ./outline
import ./problems

const margin = 10
const caption_width = 180
const caption_height = 12
const largest_letters = 7.0

pub fn svg(laid_out: Layout) -> Text {
  chosen = laid_out.drawer.sizes
  (width, depth, square_mm) = (chosen.in_mm(:width), chosen.in_mm(:depth), chosen.square_mm)
  page_width = max(width, caption_width) + 2 * margin
  page_height = depth + caption_height + 2 * margin
  cuts = laid_out.cuts.map(cut => path(cut.opening, square_mm))
  thin_spots = laid_out.thin_spots.map(spot => path(spot.marked, square_mm))
  summary = problems.summary(problems.list(laid_out))
  page: Html = """
    <svg xmlns="http://www.w3.org/2000/svg" width="{page_width}mm" height="{page_height}mm"
      viewBox="{-margin} {-margin} {page_width} {page_height}" font-family="sans-serif">
    <g id="thin-spots" fill="orange">{thin_spots}</g>
    <g id="cuts" fill="none" stroke="red" stroke-width="0.3">
    <rect width="{width}" height="{depth}"/>{cuts}
    </g>
    <g id="labels" fill="blue" text-anchor="middle" dominant-baseline="central">
    {labels(laid_out)}
    </g>
    <g id="caption" font-size="4">
    <text y="{depth + 8}">Print at 100%, and check that the sheet is {width} x {depth} mm. Cut on the red lines.</text>
    <text y="{depth + 14}">{summary}. Any thin spots are orange.</text>
    </g>
    </svg>

    """
  page.xml()
}

fn path(shape: Shape, square_mm: Int) -> Html {
  steps = outline.loops(shape).map(corners => {
    points = corners.map(corner => "{corner.x * square_mm},{corner.y * square_mm}")
    "M{points.join(" ")}Z"
  })

  "<path d=\"{steps.join("")}\"/>"
}

fn labels(laid_out: Layout) -> List<Html> {
  List.filled_by(laid_out.cuts.size, index => {
    tool = laid_out.drawer.tools[index]
    warning = if laid_out.cuts[index].notch is none { " (no notch)" } else { "" }
    label(tool.name + warning, tool.silhouette, F64(laid_out.drawer.sizes.square_mm))
  })
}

// Writes the words along the tool's longest row or column.
fn label(words: Str, tool: Shape, square_mm: F64) -> Html {
  across = longest_run(tool)

  // A pose turns about the middle of the square at 0, 0, and SVG about its corner, so dx makes up
  // the difference.
  upward = longest_run(Placement { pose: :right, dx: -1 }.apply(tool))
  (run, angle) = if upward.width() > across.width() { (upward, -90) } else { (across, 0) }
  x = F64(run.left + run.right) / 2.0 * square_mm
  y = (F64(run.top) + 0.5) * square_mm

  // A letter is about 0.6 times as wide as it's tall.
  size = min(largest_letters, F64(run.width()) * square_mm / (0.6 * F64(words.char_count())))
  "<text transform=\"rotate({angle})\" x=\"{x}\" y=\"{y}\" font-size=\"{size.to_fixed(1)}\">{words}</text>"
}

// The longest unbroken row of squares. Of several, it's the middle one.
fn longest_run(tool: Shape) -> Rect {
  var runs = List<Rect>()
  for square in tool.squares() {
    if tool.has(square.x - 1, square.y) {
      runs[runs.size - 1].right += 1
    } else {
      runs.push(Rect.at(square.x, square.y, 1, 1))
    }
  }

  longest = runs.map(run => run.width()).max()
  runs.retain(run => run.width() == longest)
  runs[runs.size / 2]
}
