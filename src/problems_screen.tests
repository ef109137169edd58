import ./drawer { Drawer }
import ./fit { Pose }
import ./grid { Shape, Square }
import ./samples { Sample, disc, drawer_of, drawn, pair_of_hooks, slow_pieces, small, solid }
import ./sizes { Sizes }
import ./user { User }
import ./foam

test "a mix-up is shown with the tool lying in the wrong pocket" {
  tools = [drawn("####", 3, 3), drawn("# # # # #", 12, 3)]
  var leader = User.new(drawer_of(Sizes { ..small, clearance: 0, finger: 1 }, tools))
  expect leader.screen.contains("0 thin spots, 0 tools without a notch, 1 mix-up")
  leader.press("pz")
  expect leader.screen.contains("A fits in the pocket for B, turned right.")

  // The title takes a row, and a square takes two columns.
  pocket = leader.screen.lines()[4..9].map(line => line.char_list()[24])
  expect pocket == ['█', '█', '█', '█', '░']
  leader.press("\r")
  expect leader.state.selected == 1 and leader.state.mode is :arranging
}

test "thin spots and stuck tools are listed, and a thin wall only once" {
  tools = [drawn("#.# ###", 1, 3), drawn("#####", 5, 3)]
  var leader = User.new(drawer_of(Sizes { ..small, clearance: 0, wall: 2, finger: 9 }, tools))
  laid_out = copy leader.layout()
  expect problems.list(laid_out).map(problem => problem.describe(laid_out)) == [
    "Less than 10 mm of foam is left between A and B.",
    "Less than 10 mm of foam is left between A and the edge.",
    "Less than 10 mm of foam is left between two parts of the cut for A.",
    "A can't be lifted out: no place was found for a notch.",
    "B can't be lifted out: no place was found for a notch.",
  ]
  leader.press("p\x1b[A")
  expect leader.screen.contains("Problem 5 of 5")
    and leader.screen.contains("B can't be lifted out: no")
}

test "a drawer with no problems says so" {
  var leader = User.new(drawer_of(small, [drawn("##", 5, 5)]))
  leader.press("p")
  expect leader.screen.contains("There are no problems.")
}

fn smallest_pieces(drawing: Shape) -> Shape {
  parts = slow_pieces(drawing)
  smallest = parts.filter(piece => parts.all(other => piece.size <= other.size))
  Shape.select(drawing.bounds, (x, y) => smallest.any(piece => piece.has(Square { x, y })))
}

fn expect_to_show_each_problem(made: Drawer) {
  var leader = User.new(made)
  laid_out = copy leader.layout()
  found = problems.list(laid_out)
  for index, problem in found {
    leader.press(if index == 0 { "p" } else { "j" })
    expect leader.screen.contains("Problem {index + 1} of {found.size}")
    expect leader.panel().starts_with(problem.describe(laid_out))
    match problem {
      :in_pieces(broken) => leader.expect_to_see((x, y) => leader.ink_of_layout(broken.tool, x, y))
      :thin(spot) => leader.expect_to_see((x, y) => leader.ink_of_layout(spot.tool, x, y))
      :no_notch(tool) => leader.expect_to_see((x, y) => leader.ink_of_layout(tool, x, y))
      :mix_up(mix_up) => {
        expect leader.panel().contains(problems.danger(mix_up, laid_out))
        fitted = laid_out.fitted_tool(mix_up)
        leader.expect_to_see((x, y) => if fitted.has(x, y) {
          :fitted_tool
        } else {
          leader.ink_of_cuts(mix_up.host, x, y)
        })
      }
    }

    // The sheet is scrolled to it, unless all of it is over the edge.
    subject = match problem {
      :in_pieces(broken) => smallest_pieces(made.tools[broken.tool].silhouette)
      :thin(spot) => spot.marked
      :no_notch(tool) => laid_out.cuts[tool].opening
      :mix_up(mix_up) => laid_out.fitted_tool(mix_up)
    }

    on_sheet = subject.squares().filter(at => made.sheet().has(at.x, at.y))
    visible = Rect.at(leader.state.camera.left, leader.state.camera.top, 54, 34)
    expect on_sheet.is_empty() or on_sheet.any(at => visible.has(at.x, at.y))
  }
}

test "every problem can be reached, and is described and shown" (sample: Sample) {
  expect_to_show_each_problem(sample.drawer())
}

test "a fit is shown in each of the eight poses" {
  expect_to_show_each_problem(pair_of_hooks(each(Pose.all)))
}

test "a fit is in view even if the pocket is longer than the screen" {
  tools = [drawn("#".repeat(200), 10, 4), drawn("###", 10, 9)]
  expect_to_show_each_problem(drawer_of(Sizes { ..small, width: 220 }, tools))
}

test "a thin spot is in view even if its marks are further apart than the screen is wide" {
  expect_to_show_each_problem(drawer_of(Sizes { ..small, width: 202 }, [
    drawn("#".repeat(200), 1, 5),
  ]))
}

test "a stray square is in view however far it is from its tool, and she's told what to do" {
  stray = Rect.at(each(5, 150, 290), each(5, 290), 1, 1)
  tool = solid(Rect.at(100, 150, 100, 3)).joined(stray)
  var leader = User.new(drawer_of(Sizes { ..small, width: 300, depth: 300 }, [tool]))
  leader.press("p")
  expect Rect.at(leader.state.camera.left, leader.state.camera.top, 54, 34).holds(stray)
  expect leader.sees(:chosen_tool) and leader.panel().contains("Erase it, or join it")
}

test "a round socket's notch leaves her no sliver to deal with" {
  fine = Sizes { square_mm: 1, width: 400, depth: 300, clearance: 2, wall: 10, finger: 20 }
  var leader = User.new(drawer_of(fine, [disc(20, 50, 50)]))
  leader.press("p")
  expect leader.screen.contains("There are no problems.")
}

test "she's only told to fill in a gap if the pocket has that sliver without its notch" {
  (round, is_slotted) = (disc(each(6..=16), 50, 50), each(false, true))
  tool = Shape.select(round.bounds, (x, y) => round.has(x, y) and not (is_slotted and x == 53))
  chosen = Sizes {
    ..sizes.usual,
    width: 100,
    depth: 100,
    clearance: each(0, 2),
    finger: each(4, 10, 16),
  }

  var leader = User.new(drawer_of(chosen, [tool]))

  // The slot cuts the disc in two, and that's listed first.
  leader.press(if is_slotted { "pj" } else { "p" })
  own = foam.slivers(leader.layout().cuts[0].pocket, chosen.wall).squares()
  has_gap = leader.layout().thin_spots.any(spot => own.any(at => spot.marked.has(at.x, at.y)))
  expect leader.panel().contains("Fill in") == has_gap
}

test "an accepted mix-up is still listed and shown, with her reason" {
  expect_to_show_each_problem(samples.three_accepted())
  var leader = User.new(samples.three_accepted())
  leader.press("pJ")
  expect leader.panel().contains("It leaves a pocket empty. Accepted: File has a red handle")
  expect leader.screen.contains("\nAccepted: Chisel fits in the pocket for File,")
  expect leader.screen.contains("\nPunch fits in the pocket for Chisel,")
}

// The longest of these bars only gets round to the shortest one's pocket through all the others.
fn on_a_long_round(name: Str, reason: Str) -> User {
  var made = Drawer.new(Sizes { ..sizes.usual, depth: 140 })
  for index in 0..10 {
    made.put(index, "{name} {index}", samples.bar(10 + 2 * index, 8 + 12 * index))
  }

  made.accept(0, 9, true, reason)
  var leader = User.new(made)
  leader.press("pk")
  leader
}

test "a long round is visibly cut short, and leaves room for her reason" {
  panel = on_a_long_round("Punch", samples.red_handle).panel()
  expect panel.starts_with("Punch 0 fits in the pocket for Punch 9, as it lies. Likeness 40%.")
  expect panel.contains("The drawer can look full: Punch 9 goes in the pocket for Punch 8,")
  expect panel.ends_with("… Accepted: File has a red handle")
}

test "no name or reason is so long that it hides the danger or the acceptance" {
  (name, reason) = ("Long punch ".repeat(each(1, 3, 40)), "Red ".repeat(each(1, 20, 200)))
  panel = on_a_long_round(name, reason).panel()
  expect panel.contains("Likeness 40%. The drawer can look full:")
  expect panel.contains("… Accepted: Red")
  expect panel.ends_with(": {reason.trim()}") != panel.ends_with("…")
}
