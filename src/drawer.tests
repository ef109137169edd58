import ./samples { Blot, Sample, drawer_of, drawn, small }

test "a tool needs a square, a place in the drawer and a name of its own" {
  var drawer = drawer_of(small, [drawn("##")])
  expect drawer.put(1, "B", drawn("..")) fails :nothing_drawn("B")
  expect drawer.put(1, "B", drawn("##", 19, 0)) fails :outside("B")
  expect drawer.put(1, " a ", drawn("#")) fails :name_taken("A")
  expect drawer.put(1, each("", "  ", "a\x1b[2J", "a\nb", "a\tb"), drawn("#")) fails :bad_name
  drawer.put(0, " a ", drawn(".#"))
  expect drawer.tools == [Tool.new("a", drawn("#", 1, 0))]
}

test "a tool stops at the drawer's sides" {
  var drawer = drawer_of(small, [drawn("###", 5, 5)])
  drawer.slide(0, 100, -100)
  expect drawer.tools[0].silhouette == drawn("###", 17, 0)
}

test "a tool that's turned by the side is nudged inside, unless it's too long" {
  var drawer = drawer_of(small, [drawn("#####"), drawn("#".repeat(13))])
  drawer.turn(0, :right)
  expect drawer.tools[0].silhouette == drawn("# # # # #", 2, 0)
  expect drawer.turn(1, :right) fails :outside("B")
}

test "four turns leave a tool where it was" (blot: Blot) {
  var drawer = drawer_of(small, [blot.shape(8, 4)])
  for _ in 0..4 { drawer.turn(0, :right) }
  expect drawer.tools[0].silhouette == blot.shape(8, 4)
}

test "the drawer can't shrink past a tool" {
  var drawer = drawer_of(small, [drawn("###", 5, 5)])
  drawer.resize(Sizes { ..small, width: 8 })
  expect drawer.resize(Sizes { ..small, width: 7 }) fails :outside("A")
}

test "sliding or turning a tool keeps all of its drawing" (
  sample: Sample,
  pose: Pose,
  dx: i16,
  dy: i16,
) {
  var drawer = sample.drawer()
  for index, tool in copy drawer.tools {
    drawer.slide(index, dx, dy)
    drawer.turn(index, pose)
    moved = drawer.tools[index]
    expect moved.name == tool.name
    expect moved.silhouette.picture() == Placement { pose }.apply(tool.silhouette).picture()
  }
}
