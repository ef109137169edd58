import unicode
import ./grid { Shape }
import ./problems
import ./samples { Sample, disc, drawer_of, drawn, fine, slow_pieces, small, solid }
import ./sizes { Sizes }
import ./user { User, with_two_tools }

test "Tab chooses a tool, and the arrows move it, or five times as far with Shift" {
  var leader = with_two_tools()
  leader.press("\t\x1b[B\x1b[1;2Bh\x1b[Z\x1b[A")
  expect leader.silhouettes() == [drawn("#.. ###", 3, 3), drawn("#######", 9, 10)]
}

test "a tool can be turned and flipped" {
  var leader = with_two_tools()
  (key, expected) = each(
    ("r", drawn("## #. #.", 3, 4)),
    ("f", drawn("..# ###", 3, 4)),
    ("v", drawn("### #..", 3, 4)),
  )
  leader.press(key)
  expect leader.silhouettes()[0] == expected
}

test "a thin spot is marked as soon as two pockets come too near, at every zoom" {
  var leader = with_two_tools()
  leader.press(each("l", "zl", "zzl"))
  expect not leader.screen.contains("!")
  leader.press("l")
  expect leader.screen.contains("!!")
}

test "changes can be undone and redone, and a move that went nowhere isn't one" {
  var leader = with_two_tools()
  before = leader.silhouettes()
  leader.press("KKxxx")
  expect leader.silhouettes().is_empty()
  leader.press("uuu")
  expect leader.silhouettes() == before
  leader.press("u")
  expect leader.screen.contains("nothing to undo")
  leader.press("UU")
  expect leader.silhouettes() == [before[1]] and not leader.screen.contains("nothing to")
  leader.press("jU")
  expect leader.screen.contains("nothing to redo")
}

test "the screen shows each cut, tool and thin spot where it is" (sample: Sample) {
  var leader = User.new(sample.drawer())
  for keys in ["", "\t", "z", "\t"] {
    leader.press(keys)
    leader.expect_to_see((x, y) => leader.ink_of_layout(leader.state.selected, x, y))
  }
}

// Generated drawers seldom have one.
test "a widened notch is shown as a notch" {
  chosen = Sizes { ..sizes.usual, wall: 3, finger: 12 }
  leader = User.new(drawer_of(chosen, [disc(10, 20, 16)]))
  expect leader.layout().cuts[0].opening != leader.layout().cuts[0].unwidened
  leader.expect_to_see((x, y) => leader.ink_of_layout(0, x, y))
}

test "the title counts the problems, and each tool is listed with its worst" (sample: Sample) {
  leader = User.new(sample.drawer())
  (laid_out, lines) = (leader.layout(), leader.screen.lines())
  expect lines[0].ends_with(problems.summary(problems.list(laid_out)))
  for index, tool in laid_out.drawer.tools {
    var words: List<Text> = [tool.name]
    if slow_pieces(tool.silhouette).size > 1 { words.push("pieces") }
    if laid_out.thin_spots.any(spot => spot.tool == index) { words.push("thin") }
    if laid_out.cuts[index].notch is none { words.push("stuck") }
    if laid_out.mix_ups.any(mix_up => mix_up.tool == index) { words.push("mix-up") }
    expect leader.listed(index) == words.first_items(2).join(" ")
  }
}

// Generated drawers seldom have a tool that's stuck without a thin spot too.
test "a tool whose only problem is its notch is listed as stuck" {
  leader = User.new(drawer_of(Sizes { ..small, finger: 11 }, [drawn("###", 5, 5)]))
  expect leader.screen.lines()[2].contains("stuck")
}

test "a try square that's larger than the screen is in view when it's chosen or redrawn" {
  square = Shape.select(Rect.at(20, 20, 200, 150), (x, y) => x < 40 or y < 40)
  var leader =
    User.new(drawer_of(Sizes { ..small, square_mm: 1, width: 400, depth: 300 }, [square]))
  leader.press(each("", "d"))
  expect leader.sees(:chosen_tool)
}

// These are all the shapes that a square's sides can make: bars, Ls, Us and a frame.
test "some of the chosen tool is in view at every zoom, whatever its shape and size" {
  (sides, size) = (each(1..16), each(10, 45, 120))
  area = Rect.at(50, 50, size, size)
  tool = Shape.select(area, (x, y) => {
    is_on = [x == area.left, y == area.top, x == area.right - 1, y == area.bottom - 1]
    [0, 1, 2, 3].any(side => is_on[side] and ((sides >> side) & 1) == 1)
  })

  var leader = User.new(drawer_of(Sizes { ..small, width: 300, depth: 300 }, [tool]))
  for keys in ["", "L", "z", "r", "z", "d"] {
    leader.press(keys)
    expect leader.sees(:chosen_tool)
  }
}

test "two long names can be told apart, and a long bar is seen to move" {
  var made = drawer_of(Sizes { ..fine, width: 560, depth: 500, clearance: 2 }, [])
  made.put(0, "Combination wrench, long, 13 mm", solid(Rect.at(100, 100, 250, 20)))
  made.put(1, "Combination wrench, long, 15 mm", solid(Rect.at(100, 200, 250, 20)))
  var leader = User.new(made)
  leader.session.resize(each((80, 24), (120, 40)))
  leader.press("\x1b[C".repeat(8))
  expect leader.listed(0).ends_with("13 mm mix-up") and leader.listed(1).ends_with("15 mm mix-up")
  expect leader.screen.contains("Combination wrench, long, 13 mm")
  expect leader.screen.contains("108 mm from the left, 100 mm from the top")
}

test "the screen says which tool is chosen and where it is, after each key" (sample: Sample) {
  var leader = User.new(sample.drawer())
  for keys in ["", "l", "\t", "K", "z", "r", "u"] {
    leader.press(keys)
    tool = leader.state.selected_tool() else continue
    (squares, square_mm) = (tool.silhouette.squares(), leader.state.drawer.sizes.square_mm)
    left = squares.map(at => at.x * square_mm).sorted()[0]
    top = squares.map(at => at.y * square_mm).sorted()[0]
    lines = leader.screen.lines().map(line => line.trim())
    expect lines.has(tool.name) and lines.has("{left} mm from the left, {top} mm from the top")
  }
}

// The letters are narrow, wide, or made of two code points. With 30 tools, the list scrolls.
test "any name is listed with its start and its last six letters, and shown whole if it fits" {
  (letter, length, count) = (each("n", "工", "e\u{301}"), each(1..=74), each(1, 2, 30))
  end = "{letter.repeat(5)}Z"
  name = "Q{letter.repeat(length)}{end}"
  var made = drawer_of(Sizes { ..small, width: 200 }, [])
  for index in 0..count {
    made.put(index, if index == 0 { name } else { "{index}" }, drawn("#", 5 + 6 * index, 5))
  }

  leader = User.new(made)
  expect leader.listed(0).starts_with("Q{letter}")
  expect leader.listed(0).ends_with(if count == 1 { end } else { "{end} mix-up" })
  expect leader.listed(0).contains(name) or leader.listed(0).count("…") == 1
  expect leader.screen.contains(name) == (unicode.display_width(name) <= 80)
  expect leader.screen.contains("25 mm from the left, 25 mm from the top")
}

test "only an open mix-up flags its tool, and the counts are red until nothing else is left" {
  var made = samples.three_accepted()
  for (tool, host) in [(0, 1), (0, 2), (1, 0), (2, 1)] { made.accept(tool, host, true, "Stamped") }
  warned = User.new(made)
  expect warned.title().ends_with("8 mix-ups (7 accepted)") and warned.is_title_red()
  expect List.filled_by(4, tool => warned.listed(tool))
    == ["Punch", "Drift mix-up", "Chisel", "File"]

  made.accept(1, 2, true, "Stamped")
  var leader = User.new(made)
  expect not leader.is_title_red() and not leader.panel().contains("mix-up")
  leader.press("HH")
  expect leader.title().ends_with("1 thin spot, 0 tools without a notch, 8 mix-ups (8 accepted)")
  expect leader.is_title_red()
}

test "long counts show whole, on a second row if they have to" {
  var made = drawer_of(Sizes { ..small, finger: 11 }, List.filled(13, drawn("#.#", 5, 5)))
  for mix_up in Layout.new(made).mix_ups { made.accept(mix_up.tool, mix_up.host, true, "Alike") }
  start = "78 thin spots, 13 tools without a notch, 156 mix-ups (156 accepted),"
  var leader = User.new(made)
  for columns in 80..100 {
    leader.session.resize((columns, 24))
    leader.press("p")
    gap = if columns < 87 { "\n" } else { " " }
    expect leader.screen.contains("{start}{gap}13 tools in pieces\n")
  }
}

test "the key hints show whole on 80 columns, in a row for the tool and a row for the drawer" {
  lines = with_two_tools().screen.lines().map(line => line.trim())
  expect lines.has("Tab next  Arrows move  r turn  f/v flip  d draw  c copy  N rename  x remove")
  expect lines[22]
    == "n new  s sizes  p problems  t template  T trial  z zoom  u/U undo/redo  q quit"
}
