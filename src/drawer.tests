import sim
import ./samples { Blot, Sample, bar, drawer_of, drawn, four_bars, small, solid }

test "a tool needs a square, a place in the drawer and a name of its own" {
  var drawer = drawer_of(small, [drawn("##")])
  expect drawer.put(1, "B", drawn("..")) fails :nothing_drawn("B")
  expect drawer.put(1, "B", drawn("##", 19, 0)) fails :outside("B")
  expect drawer.put(1, " a ", drawn("#")) fails :name_taken("A")
  expect drawer.put(1, each("", "  ", "a\x1b[2J", "a\nb", "a\tb"), drawn("#")) fails :bad_name
  drawer.put(0, " a ", drawn(".#"))
  expect drawer.tools == [Tool.new("a", drawn("#", 1, 0))]
}

test "a tool stops at the drawer's sides" {
  var drawer = drawer_of(small, [drawn("###", 5, 5)])
  drawer.slide(0, 100, -100)
  expect drawer.tools[0].silhouette == drawn("###", 17, 0)
}

test "a tool that's turned by the side is nudged inside, unless it's too long" {
  var drawer = drawer_of(small, [drawn("#####"), drawn("#".repeat(13))])
  drawer.turn(0, :right)
  expect drawer.tools[0].silhouette == drawn("# # # # #", 2, 0)
  expect drawer.turn(1, :right) fails :outside("B")
}

test "four turns leave a tool where it was" (blot: Blot) {
  var drawer = drawer_of(small, [blot.shape(8, 4)])
  for _ in 0..4 { drawer.turn(0, :right) }
  expect drawer.tools[0].silhouette == blot.shape(8, 4)
}

test "the drawer can't shrink past a tool" {
  var drawer = drawer_of(small, [drawn("###", 5, 5)])
  drawer.resize(Sizes { ..small, width: 8 })
  expect drawer.resize(Sizes { ..small, width: 7 }) fails :outside("A")
}

test "sliding or turning a tool keeps all of its drawing" (
  sample: Sample,
  pose: Pose,
  dx: i16,
  dy: i16,
) {
  var drawer = sample.drawer()
  for index, tool in copy drawer.tools {
    drawer.slide(index, dx, dy)
    drawer.turn(index, pose)
    moved = drawer.tools[index]
    expect moved.name == tool.name
    expect moved.silhouette.picture() == Placement { pose }.apply(tool.silhouette).picture()
  }
}

fn with_drift_accepted_in_file() -> Drawer {
  var drawer = four_bars()
  drawer.accept(1, 3, false, "\u{a0} Red ")
  drawer
}

test "an acceptance is one way round, needs a reason, and can be replaced or withdrawn" {
  var drawer = with_drift_accepted_in_file()
  expect drawer.accept(1, 3, false, each("", "   ", "\u{3000}", "a\nb")) fails :bad_reason
  expect drawer.standing(1, 3, false) == :accepted("Red")
  expect drawer.standing(3, 1, false) == :undecided
  expect drawer.standing(1, 3, true) == :changed("Red")
  drawer.accept(1, 3, true, "Stamped")
  expect drawer.standing(1, 3, each(true, false)) == :accepted("Stamped")
  drawer.withdraw(1, 3)
  expect drawer == four_bars()
}

test "an acceptance lapses while either drawing differs, but not for a move, a turn or a name" {
  var drawer = with_drift_accepted_in_file()
  index = each(1, 3)
  original = copy drawer.tools[index].silhouette
  drawer.put(index, "Renamed", bar(9, 20))
  expect drawer.standing(1, 3, false) == :changed("Red")
  drawer.put(index, "Renamed", original)
  drawer.slide(index, 3, 1)
  drawer.turn(index, each(Pose.all))
  expect drawer.standing(1, 3, false) == :accepted("Red")
}

test "of the sizes, only the square and the clearance make an acceptance lapse" {
  var drawer = with_drift_accepted_in_file()
  setting = each(sizes.Setting.all)
  drawer.resize(drawer.sizes.stepped(setting, 1) else panic("it's in range"))
  expect drawer.standing(1, 3, false)
    == if setting is :square | :clearance { :changed("Red") } else { :accepted("Red") }
}

test "removing a tool removes its acceptances, and the others stay with their tools" {
  var drawer = with_drift_accepted_in_file()
  (removed, left) = each((0, "[(0, 2)]"), (1, "[]"), (2, "[(1, 2)]"), (3, "[]"))
  drawer.remove(removed)
  expect "{drawer.acceptances.keys()}" == left
}

test "sliding a large tool doesn't copy its squares, so it can keep up with a held key" {
  var drawer =
    drawer_of(Sizes { ..small, width: 400, depth: 400 }, [solid(Rect.at(0, 0, 300, 300))])
  expect sim.bytes_allocated(() => drawer.slide(0, 1, 2)) < 1000
  expect drawer.tools[0] == Tool.new("A", solid(Rect.at(1, 2, 300, 300)))
}
