import unicode
import ./drawer { Drawer }
import ./samples { Sample, disc, drawer_of, drawn, erased, fine, four_bars, small, solid }
import ./sizes { Sizes }
import ./tracing { between, expect_to_trace, loops_of, paths_in }

const forty_by_seventy = Sizes { ..sizes.usual, width: 40, depth: 70 }

fn page_for(name: Str, silhouette: Shape, chosen: Sizes = forty_by_seventy) -> Text {
  var made = Drawer.new(chosen)
  made.put(0, name, silhouette)
  svg(Layout.new(made), 0)
}

// The left, right, top and bottom of all that a group draws, in mm.
fn extent(page: Str, group: Str) -> List<F64> {
  corners = paths_in(page, group).flat_map(path => loops_of(path).flat_map(points => points))
  (xs, ys) = (corners.map(at => at.0).sorted(), corners.map(at => at.1).sorted())
  [xs[0], xs[xs.size - 1], ys[0], ys[ys.size - 1]].map(halves => F64(halves) / 2.0)
}

fn lines_of(page: Str) -> List<Text> {
  page.split_text("<text").list()[1..].map(element => between(element, ">", "<"))
}

// The other tests can't see an attribute that moves, scales or hides a whole group.
test "the whole page for Punch" {
  expect svg(Layout.new(four_bars()), 0) == """
    <svg xmlns="http://www.w3.org/2000/svg" width="297mm" height="210mm"
      viewBox="0 0 297 210" font-family="sans-serif">
    <g id="thin-spots" fill="orange"></g>
    <g id="caption" font-size="4">
    <text x="11" y="192">Punch</text>
    <text x="11" y="198">Print at 100%. The cut is 60 x 35 mm.</text>
    </g>
    <g id="cuts" fill="none" stroke="red" stroke-width="0.3"><path d="M138.5,87.5 158.5,87.5 158.5,102.5 178.5,102.5 178.5,122.5 118.5,122.5 118.5,102.5 138.5,102.5Z"/></g>
    </svg>

    """
}

test "the page for File has only its cut" {
  page = svg(Layout.new(four_bars()), 3)
  expect extent(page, "cuts") == [101.0, 196.0, 87.5, 122.5]
  expect lines_of(page) == ["File", "Print at 100%. The cut is 95 x 35 mm."]
}

test "a hex key's deep cut is turned a quarter right" {
  page = page_for("Hex key", solid(Rect.at(8, 8, 2, 20)).joined(Rect.at(8, 26, 8, 2)))
  expect paths_in(page, "cuts") == [
    "M93.5,80 203.5,80 203.5,100 148.5,100 148.5,115 128.5,115 128.5,100 113.5,100 113.5,130 93.5,130Z",
  ]
  expect lines_of(page)[1] == "Print at 100%. The cut is 110 x 50 mm."
}

test "the tongue of foam in a fork's jaw is orange" {
  page = page_for("Fork", erased(solid(Rect.at(8, 8, 16, 7)), Rect.at(8, 10, 4, 3)))
  expect extent(page, "cuts") == [103.5, 193.5, 75.0, 135.0]
  expect paths_in(page, "thin-spots") == ["M103.5,110 123.5,110 123.5,115 103.5,115Z"]
}

test "a long ratchet on a finer grid is at true size" {
  chosen = Sizes { ..forty_by_seventy, square_mm: 2, width: 200, finger: 10 }
  page = page_for("Ratchet", solid(Rect.at(8, 8, 120, 10)), chosen)
  expect extent(page, "cuts") == [26.5, 270.5, 84.0, 126.0]
  expect lines_of(page)[1] == "Print at 100%. The cut is 244 x 42 mm."
}

// A slow model of the page, which goes by squares and uses no bounds or poses.
fn expect_true_page(laid_out: Layout, tool: Size) {
  (opening, square_mm) = (laid_out.cuts[tool].opening, laid_out.drawer.sizes.square_mm)
  area = Rect.around(opening.squares()) else panic("a cut has a square")
  (long, short) = (max(area.width(), area.height()), min(area.width(), area.height()))
  (width, height) = (long * square_mm, short * square_mm)
  if width > 277 or height > 190 {
    refusal = { svg(laid_out, tool) } catch e { "{e.width} by {e.height}" }
    expect refusal == "{width} by {height}"
    return
  }

  page = svg(laid_out, tool)
  marks = laid_out.thin_spots.filter(spot => spot.tool == tool).map(spot => spot.marked)
  for (group, shapes) in [("cuts", copy [opening][..]), ("thin-spots", marks)] {
    flat = shapes.map(shape => laid_flat(shape, area))
    expect_to_trace(paths_in(page, group), flat, square_mm, (297 - width, 210 - height))
  }

  name = laid_out.drawer.tools[tool].name
  expect lines_of(page) == [
    if laid_out.cuts[tool].notch is none { "{name} (no notch)" } else { name },
    "Print at 100%. The cut is {width} x {height} mm.",
  ]
}

// Moves the area's corner to 0, 0. If it's deep, its bottom row becomes its leftmost column.
fn laid_flat(shape: Shape, area: Rect) -> Shape {
  expect shape.squares().all(at => area.has(at.x, at.y))
  side = max(area.width(), area.height())
  Shape.select(Rect.at(0, 0, side, side), (x, y) => {
    if area.height() > area.width() {
      shape.has(area.left + y, area.bottom - 1 - x)
    } else {
      shape.has(area.left + x, area.top + y)
    }
  })
}

test "a page has just its tool's cut and thin spots, centered and at true size" (sample: Sample) {
  laid_out = Layout.new(sample.drawer())
  for tool in 0..laid_out.cuts.size { expect_true_page(laid_out, tool) }
}

test "on every grid, the page is at true size or is refused" {
  chosen = Sizes { ..small, square_mm: each(1..=100) }
  laid_out = Layout.new(drawer_of(chosen, [drawn("#. #. ## #. #.", 0, 4), drawn("##", 4, 5)]))
  expect_true_page(laid_out, each(0, 1))
}

test "the page cuts a widened notch" {
  expect_true_page(Layout.new(drawer_of(fine, [disc(20, 35, 35)])), 0)
}

test "a cut that's as deep as it's wide isn't turned" {
  chosen = Sizes { ..small, width: 2, depth: 2, clearance: 0 }
  expect paths_in(page_for("Corner", drawn("#. ##"), chosen), "cuts")
    == ["M143.5,100 148.5,100 148.5,105 153.5,105 153.5,110 143.5,110Z"]
}

// It fills its drawer, so it has no notch, and its cut is just its own size in mm.
fn page_for_block(width: Int, depth: Int) -> Text {
  chosen = Sizes { ..small, square_mm: 1, width, depth, clearance: 0 }
  page_for("Block", solid(Rect.at(0, 0, width, depth)), chosen)
}

test "a cut may reach the margins, whichever way it lies, and one that's larger is refused" {
  page = each(page_for_block(277, 190), page_for_block(190, 277))
  expect extent(page, "cuts") == [10.0, 287.0, 10.0, 200.0]
  expect page_for_block(278, 1) fails TooLarge { width: 278, height: 1 }
  expect page_for_block(1, 278) fails TooLarge { width: 278, height: 1 }
  expect page_for_block(191, 191) fails TooLarge { width: 191, height: 191 }
}

test "a name can't break the page" {
  expect lines_of(page_for("Pin <3> & co", drawn("##", 8, 8)))[0] == "Pin &lt;3&gt; &amp; co"
}

// The letters are the widest, take two columns, or are made of two code points.
test "a name that's too long loses its middle, and keeps its ends and its warning" {
  (letter, length) = (each("W", "工", "e\u{301}"), each(20..=70))
  (finger, warning) = each((2, ""), (11, " (no notch)"))
  end = "{letter.repeat(5)}Z"
  name = "Q{letter.repeat(length)}{end}"
  line = lines_of(page_for(name, drawn("###", 5, 5), Sizes { ..small, finger }))[0]
  if unicode.display_width(name + warning) <= 69 {
    expect line == name + warning
  } else {
    expect line.starts_with("Q{letter}") and line.ends_with(end + warning) and line.count("…") == 1
    expect 67 <= unicode.display_width(line) <= 69
  }
}
