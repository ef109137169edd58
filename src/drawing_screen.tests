import ./samples { drawer_of, drawn, four_bars, small }
import ./user { User }

fn User.names(self) -> List<Text> { @state.drawer.tools.map(tool => tool.name) }

test "a new tool is named and drawn, and is kept whether Enter or Esc ends that" {
  var leader = User.new(drawer_of(small, []))
  leader.press("nSquare quux\rdllljd")
  expect leader.screen.contains("20 x 10 mm")
  leader.press(each("\r", "\x1b"))
  expect leader.names() == ["Square quux"] and leader.silhouettes() == [drawn("#### ...#", 4, 4)]
}

test "a new tool with nothing drawn isn't added" {
  var leader = User.new(drawer_of(small, []))
  leader.press("nAwl\r  \r")
  expect leader.names().is_empty() and leader.screen.contains("Awl wasn't added")
}

test "a tool can be redrawn, but not rubbed out" {
  var leader = User.new(drawer_of(small, [drawn("#", 5, 5)]))
  leader.press("d \r")
  expect leader.screen.contains("A needs at least one square.")
  leader.press("bljb\r")
  expect leader.silhouettes() == [drawn("## ##", 5, 5)]
  leader.press("u")
  expect leader.silhouettes() == [drawn("#", 5, 5)]
}

test "a copy needs a name of its own, and can be renamed" {
  var leader = User.new(drawer_of(small, [drawn("##", 5, 3)]))
  leader.press("c\r")
  expect leader.screen.contains("There's already a tool called A.")
  leader.press("2\rN\x7f3\r")
  expect leader.names() == ["A", "A3"]
  expect leader.silhouettes() == [drawn("##", 5, 3), drawn("##", 5, 8)]
}

test "a copy stops at the drawer's edge, and with no room below, a drawing starts in the middle" {
  var leader = User.new(four_bars())
  leader.press("\t\t\tJJJJc2\r")
  expect leader.state.selected_tool()?.name == "File2"
  expect leader.screen.contains("40 mm from the left, 340 mm from the top")
  leader.press("nAwl\r")
  expect leader.screen.contains("Cursor  100, 175 mm")
}
