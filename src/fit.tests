import ./samples { Blot, Small, drawn, picture_of }

fn pose_that_fits(tool: Str, hole: Str) -> Pose? {
  Probe.new(drawn(tool, 3, 9)).fit_in(drawn(hole, 20, -4))?.pose
}

table hook(pose: Pose) -> Str {
  :as_drawn      => "#. #. ##"
  :right         => "### #.."
  :round         => "## .# .#"
  :left          => "..# ###"
  :flipped       => ".# .# ##"
  :flipped_right => "#.. ###"
  :flipped_round => "## #. #."
  :flipped_left  => "### ..#"
}

test "a hook is found in each of its eight poses" {
  pose = each(Pose.all)
  expect pose_that_fits(hook(:as_drawn), hook(pose)) == pose
  expect picture_of(Placement { pose }.apply(drawn(hook(:as_drawn)))) == hook(pose)
}

test "one square sticking out is enough to keep a tool out" {
  expect pose_that_fits("####", "### ### ###") is none
  expect pose_that_fits("## ##", "### #.# ###") is none
}

// The plain search works on pictures, and tries far more positions than it needs to.
fn fits_plainly(tool: Shape, hole: Shape) -> Bool {
  var rows = tool.picture().map(line => line.char_list())
  for step in 0..8 {
    for top in -8..8 {
      for left in -8..8 {
        var is_inside = true
        for y, row in rows {
          for x, char in row {
            if char == '#' and not hole.has(left + x, top + y) { is_inside = false }
          }
        }

        if is_inside { return true }
      }
    }

    // Reversing the rows and transposing them, by turns, goes through all eight poses.
    rows = if step % 2 == 0 {
      rows.reversed()
    } else {
      List.filled_by(rows[0].size, x => rows.map(row => row[x]))
    }
  }

  false
}

test "the search agrees with a plain one, and its fit is real" (
  blot: Blot,
  foam: List<(Small, Small)>,
) {
  tool = blot.shape(7, 2)
  hole = Shape.select(Rect.at(0, 0, 5, 4), (x, y) => not foam.any(at => at == (x, y)))
  found = Probe.new(tool).fit_in(hole)
  expect (found is not none) == fits_plainly(tool, hole)
  if found is some(placement) {
    laid = placement.apply(tool).squares()
    expect laid.size == tool.squares().size and laid.all(square => hole.has(square.x, square.y))
  }
}
