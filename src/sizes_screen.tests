import ./samples { drawer_of, drawn, small }
import ./user { User }

test "each size can be changed" {
  var leader = User.new(drawer_of(small, []))
  leader.press("sLjhjljlljllljh")
  expect leader.state.drawer.sizes
    == Sizes { width: 25, depth: 11, clearance: 2, wall: 3, finger: 5, square_mm: 4 }
  expect leader.screen.contains("100 mm")
}

test "a size stops at the end of its range, and the drawer stops at a tool" {
  var leader = User.new(drawer_of(small, [drawn("#", 16, 5)]))
  leader.press("sHh")
  expect leader.screen.contains("A would stick out") and leader.state.drawer.sizes.width == 17
  leader.press("jjHh")
  expect leader.screen.contains("Clearance can't go any further.")
  expect leader.state.drawer.sizes.clearance == 0
}

test "asking for thicker foam marks what's now too thin" {
  var leader = User.new(drawer_of(small, [drawn("###", 2, 2)]))
  leader.press("sjjj")
  expect not leader.screen.contains("!")
  leader.press("l")
  expect leader.screen.contains("!!!!!")
}
