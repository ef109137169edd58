import ./samples { Jumble, drawer_of, drawn, small }

type Loop = List<(Int, Int)>

fn between(text: Str, start: Str, end: Str) -> Text {
  (text.cut_text(start).1 else panic("there's no {start}")).cut_text(end).0
}

fn read_loop(text: Str) -> Loop {
  text.trim_prefix("M").words().map(point => {
    numbers = point.split(',').map(number => number.to_int() else panic("it isn't a number"))
    (numbers[0], numbers[1])
  })
}

// Reads back the paths in one of the picture's groups.
fn paths_in(picture: Str, group: Str) -> List<List<Loop>> {
  body = between(picture, "id=\"{group}\"", "</g>")
  body.split_text("<path").list()[1..].map(element => {
    steps = between(element, "d=\"", "\"")
    steps.trim_suffix("Z").split('Z').map(text => read_loop(text))
  })
}

// A point is inside if a line from it to the left crosses the knife's path an odd number of times.
fn encloses(loops: [Loop], x: Int, y: Int) -> Bool {
  var crossings = 0
  for points in loops {
    for index, from in points {
      to = points[(index + 1) % points.size]
      expect from.0 == to.0 or from.1 == to.1
      if from.0 < x and min(from.1, to.1) < y < max(from.1, to.1) { crossings += 1 }
    }
  }

  crossings % 2 == 1
}

fn expect_to_trace(paths: [List<Loop>], shapes: [Shape]) {
  expect paths.size == shapes.size
  page = Rect.at(0, 0, small.width, small.depth).grown(4)
  for index, shape in shapes {
    expect not page.has_any(
      (x, y) => encloses(paths[index], x * 5 + 2, y * 5 + 2) != shape.has(x, y)
    )
  }
}

test "the template cuts exactly the openings, and marks exactly the thin spots" (jumble: Jumble) {
  laid_out = Layout.new(jumble.drawer())
  picture = svg(laid_out)
  expect_to_trace(paths_in(picture, "cuts"), laid_out.cuts.map(cut => cut.opening))
  expect_to_trace(paths_in(picture, "thin-spots"), laid_out.thin_spots.map(spot => spot.marked))
}

test "a unit is a millimeter, and a pocket and its notch are one line" {
  picture = svg(Layout.new(drawer_of(small, [drawn("######", 5, 5)])))
  expect picture.contains(`width="200mm" height="92mm"`) and picture.contains(`"-10 -10 200 92"`)
  expect picture.contains(`<rect width="100" height="60"`)
  expect picture.contains(`"M35,15 45,15 45,20 60,20 60,35 20,35 20,20 35,20Z"`)
}

test "a name can't break the picture" {
  var made = drawer_of(small, [])
  made.put(0, "Nuts & <bolts>", drawn("##", 5, 5))
  expect svg(Layout.new(made)).contains("Nuts &amp; &lt;bolts&gt;")
}
