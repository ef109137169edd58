import ./samples { drawn }

fn painted(zoom: Zoom, sheet: Rect, tool: Shape) -> List<Text> {
  var camera = Camera { zoom }, frame = Frame.new((6, 2))
  camera.follow(tool.bounds, sheet, 6, 2)
  var picture = Picture.new(camera, sheet, 6, 2)
  picture.fill(Rect.at(2, 0, 1, 1), :thin)
  picture.paint(tool, :chosen_tool)
  picture.put_on(edit frame)
  frame.text().lines().map(line => "{line.trim_end()}").filter(line => not line.is_empty())
}

test "a square is two characters when it's close, and otherwise half of one" {
  expect painted(:close, Rect.at(0, 0, 3, 2), drawn("#. ##")) == ["██· !!", "████·"]
  expect painted(:normal, Rect.at(0, 0, 6, 4), drawn("#. ## #.")) == ["█▄!", "▀"]
}

test "a thin spot still shows when many squares share a dot" {
  expect painted(:whole, Rect.at(0, 0, 60, 40), drawn("#".repeat(20))) == ["!▀"]
}

test "the camera follows to the far corner, and arrows point to the rest" {
  expect painted(:normal, Rect.at(0, 0, 60, 40), drawn("#")) == ["▀ !", "   v >"]
  expect painted(:normal, Rect.at(0, 0, 60, 40), drawn("#", 59, 39)) == ["   ^", "<    ▄"]
}
