import ./samples { Sample, disc, drawer_of, drawn, fine, hollow, numbered_shape, small }
import ./sizes { Sizes }
import ./tracing { between, expect_to_trace, number_in, outline_of, paths_in }

fn expect_true_size(laid_out: Layout) {
  (picture, chosen) = (svg(laid_out), laid_out.drawer.sizes)
  (width, depth) = (chosen.width * chosen.square_mm, chosen.depth * chosen.square_mm)
  expect picture.contains("<rect width=\"{width}\" height=\"{depth}\"/>")

  // The page has as many units as millimeters, and holds all of the sheet.
  page = between(picture, `viewBox="`, `"`).words().filter_map(word => word.to_int())
  expect picture.contains("width=\"{page[2]}mm\" height=\"{page[3]}mm\"")
  expect Rect.at(page[0], page[1], page[2], page[3]).holds(Rect.at(0, 0, width, depth))

  expect_to_trace(
    paths_in(picture, "cuts"),
    laid_out.cuts.map(cut => cut.opening),
    chosen.square_mm,
  )
  marks = laid_out.thin_spots.map(spot => spot.marked)
  expect_to_trace(paths_in(picture, "thin-spots"), marks, chosen.square_mm)
  expect picture.contains(">{problems.summary(problems.list(laid_out))}.")
}

test "the template cuts exactly the openings, and marks exactly the thin spots" (sample: Sample) {
  expect_true_size(Layout.new(sample.drawer()))
}

test "the template is at true size on every grid" {
  chosen = Sizes { ..small, square_mm: each(1..=100) }
  expect_true_size(Layout.new(drawer_of(chosen, [drawn("#.. ###", 1, 4), drawn("##", 6, 5)])))
}

test "the template cuts a widened notch" {
  expect_true_size(Layout.new(drawer_of(fine, [disc(20, 35, 35)])))
}

test "every shape of up to 4 by 4 squares is cut exactly" {
  for pattern in 1..1 << 16 {
    shape = numbered_shape(pattern, 4)
    expect_to_trace([outline_of(path(shape, 3).xml())], [shape], 3)
  }
}

test "a unit is a millimeter, and a pocket and its notch are one line" {
  picture = svg(Layout.new(drawer_of(small, [drawn("######", 5, 5)])))
  expect picture.contains(`width="200mm" height="92mm"`) and picture.contains(`"-10 -10 200 92"`)
  expect picture.contains(`<rect width="100" height="60"`)
  expect picture.contains(`"M35,15 45,15 45,20 60,20 60,35 20,35 20,20 35,20Z"`)
}

test "a name can't break the picture" {
  var made = drawer_of(small, [])
  made.put(0, "Nuts & <bolts>", drawn("##", 5, 5))
  expect svg(Layout.new(made)).contains("Nuts &amp; &lt;bolts&gt;")
}

// `middle` is where it falls on the page, in half squares.
data Label { words: Text, middle: (Int, Int), is_upright: Bool }

fn labels_in(picture: Str, square_mm: Int) -> List<Label> {
  between(picture, `id="labels"`, "</g>").split_text("<text").list()[1..].map(element => {
    (x, y) = (half_squares(element, "x", square_mm), half_squares(element, "y", square_mm))
    turn = between(element, `transform="`, `"`)
    expect turn == "rotate(0)" or turn == "rotate(-90)"
    is_upright = turn == "rotate(-90)"
    Label {
      words: spelled_out(between(element, ">", "<"), picture),
      middle: if is_upright { (y, -x) } else { (x, y) },
      is_upright,
    }
  })
}

// Looks a number up in the key, whose line for it has to be on the page.
fn spelled_out(shown: Str, picture: Str) -> Text {
  if not shown.starts_with("[") { return shown }
  caption = between(picture, `id="caption"`, "</g>")
  line = caption.split('<').first_where(element => element.contains(">{shown} "))
    else panic("the key lacks {shown}")
  page = between(picture, `viewBox="`, `"`).words().filter_map(word => word.to_float())
  expect number_in(line, "y") < page[1] + page[3]
  between(line, ">{shown} ", "<")
}

fn half_squares(element: Str, attribute: Str, square_mm: Int) -> Int {
  mm = number_in(element, attribute)
  (2.0 * mm / F64(square_mm)).round().to_int() else panic("it isn't finite")
}

test "a label is in the middle of a tool, whichever way that lies" {
  tools = [drawn("#####", 3, 4), drawn("# # # # #", 14, 3)]
  expect labels_in(svg(Layout.new(drawer_of(small, tools))), small.square_mm) == [
    Label { words: "A", middle: (11, 9), is_upright: false },
    Label { words: "B", middle: (29, 11), is_upright: true },
  ]
}

test "each label lies on its own tool, and says if that has no notch" (sample: Sample) {
  laid_out = Layout.new(sample.drawer())
  found = labels_in(svg(laid_out), laid_out.drawer.sizes.square_mm)
  expect found.size == laid_out.drawer.tools.size
  for index, tool in laid_out.drawer.tools {
    Label { words, middle: (x, y), is_upright } = found[index]
    is_stuck = laid_out.cuts[index].notch is none
    expect words == if is_stuck { "{tool.name} (no notch)" } else { tool.name }

    // As much of the tool lies before the label's middle as after it.
    (dx, dy) = if is_upright { (0, 1) } else { (1, 0) }
    before = run_length(tool.silhouette, (x - 1) / 2, (y - 1) / 2, -dx, -dy)
    expect before > 0 and before == run_length(tool.silhouette, x / 2, y / 2, dx, dy)
  }
}

fn run_length(shape: Shape, x: Int, y: Int, dx: Int, dy: Int) -> Int {
  var length = 0
  while shape.has(x + length * dx, y + length * dy) { length += 1 }
  length
}

// The other tests can't see an attribute that moves, scales or hides a whole group.
test "a whole template, for a tool that's stuck and too near the edge" {
  tight = Sizes { ..small, width: 5, depth: 3, clearance: 0 }
  expect svg(Layout.new(drawer_of(tight, [drawn("####", 0, 1)]))) == """
    <svg xmlns="http://www.w3.org/2000/svg" width="200mm" height="47mm"
      viewBox="-10 -10 200 47" font-family="sans-serif">
    <g id="thin-spots" fill="orange"><path d="M0,5 5,5 5,10 0,10Z"/></g>
    <g id="cuts" fill="none" stroke="red" stroke-width="0.3">
    <rect width="25" height="15"/><path d="M0,5 20,5 20,10 0,10Z"/>
    </g>
    <g id="labels" fill="blue" text-anchor="middle" dominant-baseline="central">
    <text transform="rotate(0)" x="10" y="7.5" font-size="2.8">A (no notch)</text>
    </g>
    <g id="caption" font-size="4">
    <text y="23">Print at 100%, and check that the sheet is 25 x 15 mm. Cut on the red lines.</text>
    <text y="29">1 thin spot, 1 tool without a notch, 0 mix-ups. Any thin spots are orange.</text>
    </g>
    </svg>

    """
}

// 2.5 mm is 7 points.
fn expect_to_be_readable(picture: Str) {
  for element in picture.split('<') {
    if element.contains(" font-size=") { expect number_in(element, "font-size") >= 2.5 }
  }
}

test "the name of a thin tool that lies on a slant can be read" {
  var made = drawer_of(sizes.usual, [])
  scriber = Shape.select(Rect.at(10, 10, 21, 20), (x, y) => 0 <= x - y <= 1)
  made.put(0, "Scriber, carbide tip", scriber)
  expect_to_be_readable(svg(Layout.new(made)))
}

test "every name is on the template, and can be read" (sample: Sample, length: u8) {
  var made = sample.drawer()
  for index, tool in copy made.tools {
    made.put(index, tool.name + "n".repeat(length), tool.silhouette)
  }

  picture = svg(Layout.new(made))
  expect_to_be_readable(picture)
  found = labels_in(picture, made.sizes.square_mm)
  for index, tool in made.tools {
    expect found[index].words.trim_suffix(" (no notch)") == tool.name
  }
}

test "names that are too long for their tools are listed below the sheet, on a larger page" {
  var made = drawer_of(small, [drawn("####", 8, 5)])
  made.put(1, "Bit & holder", drawn("#", 3, 5))
  made.put(2, "W".repeat(96), drawn("#", 16, 5))
  picture = svg(Layout.new(made))
  expect [">A<", ">[2]<", ">[3]<"].all(shown => picture.contains(shown))
  expect picture.contains(`<text y="80">[2] Bit &amp; holder</text><text y="86">[3] WWW`)
  expect picture.contains(`width="420mm" height="104mm"`)
}

test "a wide letter counts once below the sheet, and twice on its tool" {
  var made = drawer_of(samples.four_bars().sizes, [])
  made.put(0, "工".repeat(60), drawn("#", 8, 8))
  listed = svg(Layout.new(made))
  expect listed.contains(">[1]<") and listed.contains("<text y=\"370\">[1] {"工".repeat(60)}<")
  expect listed.contains(`width="276mm" height="388mm"`)

  made.put(0, "工具箱の六角棒", samples.bar(10, 8))
  expect svg(Layout.new(made)).contains(`font-size="6.0">工具箱の六角棒<`)
}

test "an outline with no room for a notch outside it is labeled and counted as having none" {
  var made = drawer_of(Sizes { ..sizes.usual, width: 22, depth: 14 }, [])
  made.put(0, "Meter", hollow(Rect.at(3, 3, 16, 8)))
  picture = svg(Layout.new(made))
  expect picture.contains(">Meter (no notch)<")
  expect picture.contains(">0 thin spots, 1 tool without a notch, 0 mix-ups.")
}

test "a narrow drawer's page grows to hold the count of tools in pieces" {
  picture = svg(Layout.new(drawer_of(small, [drawn("#.#", 5, 5)])))
  expect picture.contains("0 mix-ups, 1 tool in pieces. Any thin spots are orange.<")
  expect picture.contains(`width="236mm"`)
}

test "accepting changes the template's counts, and none of its cuts" {
  (before, after) =
    (svg(Layout.new(samples.four_bars())), svg(Layout.new(samples.three_accepted())))
  expect after.contains(">0 thin spots, 0 tools without a notch, 8 mix-ups (3 accepted).")
  expect paths_in(after, "cuts") == paths_in(before, "cuts")
  expect_true_size(Layout.new(samples.three_accepted()))
}
