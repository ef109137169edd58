// The cutting template: the whole sheet of foam, as an SVG picture at true size.
import markup
import ./drawer { Tool }
import ./fit { Placement }
import ./grid { Rect, Shape }
import ./layout { Layout }
import ./problems
import ./svg_page { caption_letters, greatest_width, likely_width, line_height, path }

const margin = 10
const least_caption_width = 180
const smallest_letters = 2.5
const largest_letters = 7.0

// The caption's lines are set this much lower than the room that's added for them, and so take a
// little of the bottom margin.
const caption_gap = 2

// Words that are too long for their tool go below the sheet, in `key_line`.
data Lettering { on_tool: Html, key_line: Text? }

pub fn svg(laid_out: Layout) -> Text {
  chosen = laid_out.drawer.sizes
  (width, depth, square_mm) = (chosen.in_mm(:width), chosen.in_mm(:depth), chosen.square_mm)
  labels = List.filled_by(laid_out.cuts.size, index => label(laid_out, index))
  key = labels.filter_map(made => made.key_line)
  advice = "Print at 100%, and check that the sheet is {width} x {depth} mm. Cut on the red lines."
  counts = "{problems.summary(problems.list(laid_out))}. Any thin spots are orange."
  caption = lines_below(depth + caption_gap, [advice, counts] + key)
  printed =
    Rect.at(0, 0, max(width, caption_width(counts, key)), depth + caption.size * line_height)
  cuts = laid_out.cuts.map(cut => path(cut.opening, square_mm))
  svg_page.document(printed.grown(margin), [
    svg_page.thin_spots(laid_out.thin_spots.map(spot => path(spot.marked, square_mm))),
    svg_page.cuts("\n<rect width=\"{width}\" height=\"{depth}\"/>{cuts}\n"),
    label_group(labels),
    svg_page.caption(caption[0], caption[1], caption[2..]),
  ])
}

fn lines_below(top: Int, lines: [Text]) -> List<Html> {
  List.filled_by(
    lines.size,
    row => "<text y=\"{top + (row + 1) * line_height}\">{lines[row]}</text>",
  )
}

// The line of counts may run into the margin, but not off the page.
fn caption_width(counts: Str, key: [Text]) -> Int {
  needed = (likely_width(counts) * F64(caption_letters)).ceil().to_int() else panic("it's finite")
  key_width = key.map(line => greatest_width(line)).max() else 0
  max(max(least_caption_width, needed - margin), key_width)
}

fn label_group(labels: [Lettering]) -> Html {
  """
    <g id="labels" fill="blue" text-anchor="middle" dominant-baseline="central">
    {labels.map(made => made.on_tool)}
    </g>
    """
}

// Writes a tool's name along its longest row or column, or its number if the name won't fit.
fn label(laid_out: Layout, index: Size) -> Lettering {
  Tool { name, silhouette: tool, .. } = laid_out.drawer.tools[index]
  square_mm = F64(laid_out.drawer.sizes.square_mm)
  across = longest_run(tool)

  // A pose turns about the middle of the square at 0, 0, and SVG about its corner, so dx makes up
  // the difference.
  upward = longest_run(Placement { pose: :right, dx: -1 }.apply(tool))
  (run, angle) = if upward.width() > across.width() { (upward, -90) } else { (across, 0) }
  x = F64(run.left + run.right) / 2.0 * square_mm
  y = (F64(run.top) + 0.5) * square_mm

  room = F64(run.width()) * square_mm
  words = name + svg_page.notch_warning(laid_out.cuts[index])
  number = "[{index + 1}]"
  is_too_long = likely_width(words) * smallest_letters > room
  on_tool = if is_too_long { number } else { words }
  size = (room / likely_width(on_tool)).clamp(smallest_letters, largest_letters).to_fixed(1)
  Lettering {
    on_tool: "<text transform=\"rotate({angle})\" x=\"{x}\" y=\"{y}\" font-size=\"{size}\">{on_tool}</text>",
    key_line: if is_too_long { "{number} {words}" } else { none },
  }
}

// The longest unbroken row of squares. Of several, it's the middle one.
fn longest_run(tool: Shape) -> Rect {
  var runs = List<Rect>()
  for square in tool.squares() {
    if tool.has(square.x - 1, square.y) {
      runs[runs.size - 1].right += 1
    } else {
      runs.push(Rect.at(square.x, square.y, 1, 1))
    }
  }

  longest = runs.map(run => run.width()).max()
  runs.retain(run => run.width() == longest)
  runs[runs.size / 2]
}
