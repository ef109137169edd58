import ./samples { drawer_of, drawn, small }
import ./sizes { Sizes }
import ./user { User }

test "a mix-up is shown with the tool lying in the wrong pocket" {
  tools = [drawn("####", 3, 3), drawn("# # # # #", 12, 3)]
  var leader = User.new(drawer_of(Sizes { ..small, clearance: 0, finger: 1 }, tools))
  expect leader.screen.contains("0 thin spots, 0 tools without a notch, 1 mix-up")
  leader.press("pz")
  expect leader.screen.contains("A fits in the pocket for B, turned right.")

  // The title takes a row, and a square takes two columns.
  pocket = leader.screen.lines()[4..9].map(line => line.char_list()[24])
  expect pocket == ['█', '█', '█', '█', '░']
  leader.press("\r")
  expect leader.state.selected == 1 and leader.state.mode is :arranging
}

test "thin spots and stuck tools are listed, and a thin wall only once" {
  tools = [drawn("#.# ###", 1, 3), drawn("#####", 5, 3)]
  var leader = User.new(drawer_of(Sizes { ..small, clearance: 0, wall: 2, finger: 9 }, tools))
  laid_out = copy leader.state.layout.value
  expect problems.list(laid_out).map(problem => problem.describe(laid_out)) == [
    "Less than 10 mm of foam is left between A and B.",
    "Less than 10 mm of foam is left between A and the edge.",
    "Less than 10 mm of foam is left between two parts of the cut for A.",
    "A can't be lifted out: no place was found for a notch.",
    "B can't be lifted out: no place was found for a notch.",
  ]
  leader.press("p\x1b[A")
  expect leader.screen.contains("Problem 5 of 5")
    and leader.screen.contains("B can't be lifted out: no")
}

test "a drawer with no problems says so" {
  var leader = User.new(drawer_of(small, [drawn("##", 5, 5)]))
  leader.press("p")
  expect leader.screen.contains("There are no problems.")
}
