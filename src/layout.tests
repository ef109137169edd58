import ./problems
import ./samples { Sample, disc, drawer_of, drawn, erased, fine, hollow, small, solid }
import ./sizes { Sizes }

fn pairs(made: Layout) -> List<(Size, Size, Bool)> {
  made.mix_ups.map(mix_up => (mix_up.tool, mix_up.host, mix_up.fit.needs_notch))
}

test "an empty drawer, and one with two unlike tools well apart, have nothing wrong" {
  expect Layout.new(drawer_of(small, [])).cuts.is_empty()
  made = Layout.new(drawer_of(small, [drawn("#".repeat(9), 2, 2), drawn("#### ".repeat(4), 14, 6)]))
  expect made.thin_spots.is_empty() and made.mix_ups.is_empty()
  expect made.cuts.all(cut => cut.notch is not none)
}

test "clearance lets a slightly longer tool into a shorter one's pocket" {
  made = Layout.new(drawer_of(small, [drawn("######", 3, 3), drawn("########", 3, 8)]))
  expect pairs(made) == [(0, 1, false), (1, 0, false)]
  longer = Layout.new(drawer_of(small, [drawn("######", 3, 3), drawn("#########", 3, 8)]))
  expect pairs(longer) == [(0, 1, false)]
}

test "a tool that only fits with its end in the notch is a mix-up too" {
  tools = [drawn("## ##", 3, 4), drawn("####", 10, 8)]
  expect pairs(Layout.new(drawer_of(Sizes { ..small, clearance: 0, finger: 1 }, tools))) == []
  expect pairs(Layout.new(drawer_of(Sizes { ..small, clearance: 0 }, tools))).has((1, 0, true))
}

test "a tool that lies inside another's ring is marked" {
  ring = drawn("####### #.....# #.....# #.....# #.....# #.....# #######", 3, 3)
  made = Layout.new(drawer_of(Sizes { ..small, clearance: 0 }, [ring, drawn("#", 6, 6)]))
  expect made.thin_spots.map(spot => spot.cause) == [:neighbor(1), :neighbor(0)]
}

test "a notch that closes a jaw cuts away the foam behind it" {
  jaw = drawn("##### #...# #...# #...# ##.##", 1, 1)
  pocket = Cut.new(jaw, none, 1).opening
  closed = Cut.new(jaw, Rect.at(3, 5, 1, 1), 1).opening
  expect pocket == jaw and closed == drawn("##### ".repeat(5), 1, 1)
}

test "a tool that's cut loose by another's notch is marked" {
  jaw = drawn("##### #...# #...# #...# ##.##", 1, 1)
  tight = Sizes { ..small, width: 7, depth: 7, clearance: 0, finger: 1 }
  made = Layout.new(drawer_of(tight, [jaw, drawn("#", 3, 3)]))
  expect made.cuts[0].notch == Rect.at(3, 5, 1, 1)
  expect made.thin_spots.map(spot => spot.cause) == [:neighbor(1), :neighbor(0)]
}

test "a clamp's notch keeps out of its jaw, where it would cut another tool loose" {
  clamp = Shape.select(
    Rect.at(10, 10, 28, 17),
    (x, y) => x == 10 or y == 10 or y == 26 or (x > 22 and (y < 16 or y > 20)),
  )
  made = Layout.new(drawer_of(sizes.usual, [clamp, drawn("##", 15, 15)]))
  expect made.thin_spots.is_empty() and made.cuts.all(cut => cut.notch is not none)
}

fn gap(a: Square, b: Square) -> F64 {
  F64(max((a.x - b.x).abs() - 1, 0)).hypot(F64(max((a.y - b.y).abs() - 1, 0)))
}

fn Layout.gap_to_edge(self, at: Square) -> Int {
  min(min(at.x, @drawer.sizes.width - 1 - at.x), min(at.y, @drawer.sizes.depth - 1 - at.y))
}

fn Layout.has_mark(self, tool: Size, cause: ThinCause, at: Square) -> Bool {
  @thin_spots.any(spot => spot.tool == tool and spot.cause == cause and spot.marked.has(at.x, at.y))
}

test "a square of a cut is marked exactly when a ruler finds too little foam" (sample: Sample) {
  made = Layout.new(sample.drawer())
  wall = made.drawer.sizes.wall
  openings = made.cuts.map(cut => cut.opening.squares())
  for tool, opening in openings {
    for at in opening {
      expect made.has_mark(tool, :edge, at) == (made.gap_to_edge(at) < wall)
      for other, squares in openings {
        is_thin = other != tool and squares.any(square => gap(at, square) < F64(wall))
        expect made.has_mark(tool, :neighbor(other), at) == is_thin
      }
    }
  }
}

// Whether half of the notch's columns, rounded up, are within the tool's, or all of the tool's are
// shared if it has fewer. It's given the column, or else the row, of each of their squares.
fn shares_enough(notch: [Int], tool: [Int]) -> Bool {
  (own, sorted) = (Set.of(notch), tool.sorted())
  (first, last) = (sorted[0], sorted[sorted.size - 1])
  own.count(at => first <= at <= last) >= min((own.size + 1) / 2, last - first + 1)
}

// Whether a finger there would have room, touch the tool and lie along it, and leave enough foam.
fn Layout.is_good_notch(self, tool: Size, notch: Rect) -> Bool {
  wall = @drawer.sizes.wall
  if not @drawer.tools[tool].silhouette.bounds.grown(notch.width()).holds(notch) { return false }
  finger = Shape.select(notch, (_, _) => true).squares()
  if finger.any(at => @gap_to_edge(at) < wall) { return false }
  is_hidden = finger.all(at => @cuts[tool].pocket.has(at.x, at.y))
  if is_hidden and @drawer.sizes.finger > @drawer.sizes.clearance { return false }
  body = @drawer.tools[tool].silhouette.squares()
  steps = finger.flat_map(a => body.map(b => (a.x - b.x).abs() + (a.y - b.y).abs()))
  if steps.min() != 1 { return false }
  is_alongside = shares_enough(finger.map(at => at.x), body.map(at => at.x))
    or shares_enough(finger.map(at => at.y), body.map(at => at.y))
  if not is_alongside { return false }
  for other, cut in @cuts {
    if other == tool { continue }
    for at in cut.opening.squares() {
      is_cut = cut.pocket.has(at.x, at.y) or (cut.notch is some(area) and area.has(at.x, at.y))
      if is_cut and finger.any(square => gap(at, square) < F64(wall)) { return false }
    }
  }

  true
}

test "each notch is a good one, and a tool only goes without if none is left" (sample: Sample) {
  made = Layout.new(sample.drawer())
  finger = made.drawer.sizes.finger
  for tool, cut in made.cuts {
    if cut.notch is some(notch) {
      expect notch.width() == finger and notch.height() == finger
      expect made.is_good_notch(tool, notch)
      expect not notch.has_any((x, y) => not cut.opening.has(x, y))
    } else {
      sheet = made.drawer.sheet()
      expect not sheet.has_any((x, y) => made.is_good_notch(tool, Rect.at(x, y, finger, finger)))
    }
  }
}

fn Cut.loses_foam(self) -> Bool {
  area = @notch else return false
  @opening.squares().any(at => not @pocket.has(at.x, at.y) and not area.has(at.x, at.y))
}

fn Layout.has_a_harmless_place(self, tool: Size) -> Bool {
  (pocket, finger) = (@cuts[tool].pocket, @drawer.sizes.finger)
  pocket.bounds.grown(finger).has_any((x, y) => {
    place = Rect.at(x, y, finger, finger)
    if not @is_good_notch(tool, place) { return false }
    cut = Cut.new(pocket, place, @drawer.sizes.wall)
    not cut.loses_foam() and foam.slivers(cut.unwidened, @drawer.sizes.wall).is_empty()
  })
}

// A notch only cuts foam loose, or leaves a sliver, if each of its places would do one or the
// other.
fn expect_no_needless_damage(made: Layout) {
  wall = made.drawer.sizes.wall
  for tool, cut in made.cuts {
    (before, after) = (foam.slivers(cut.pocket, wall), foam.slivers(cut.unwidened, wall))
    is_damaged = cut.loses_foam() or after.squares().any(at => not before.has(at.x, at.y))
    expect not (is_damaged and made.has_a_harmless_place(tool))
  }
}

test "no notch does needless damage" (sample: Sample) {
  expect_no_needless_damage(Layout.new(sample.drawer()))
}

// Generated drawers seldom have a jaw.
test "no notch does needless damage to a clamp, whatever the size of its jaw" {
  (length, mouth) = (each(1..=8), each(1..=6))
  clamp = Shape.select(
    Rect.at(6, 6, 7 + length, 10),
    (x, y) => x == 6 or y == 6 or y == 15 or (x >= 13 and (y < 8 or y >= 8 + mouth)),
  )
  chosen = Sizes { ..sizes.usual, clearance: each(0, 1), wall: each(1, 2), finger: each(1..=4) }
  expect_no_needless_damage(Layout.new(drawer_of(chosen, [clamp])))
}

// Nor do they often have a notch that's moved aside.
test "no notch does needless damage, wherever two tools lie in a tight drawer" {
  tight = Sizes { ..small, width: 11, depth: 11, clearance: 0, wall: 2, finger: each(2, 3) }
  (first, second) = (each("###", "#. ##"), each("#. ##", "#..... ######"))
  for a in everywhere_in(Rect.at(2, 2, 7, 7), first) {
    for b in everywhere_in(Rect.at(2, 2, 7, 7), second) {
      expect_no_needless_damage(Layout.new(drawer_of(tight, [a, b])))
    }
  }
}

fn everywhere_in(area: Rect, picture: Str) -> List<Shape> {
  corners = Shape.select(area, (_, _) => true).squares()
  corners.map(at => drawn(picture, at.x, at.y)).filter(shape => area.holds(shape.bounds))
}

test "a meter that's drawn as an outline, even with a gap, gets its notch outside" {
  whole = hollow(Rect.at(10, 7, 16, 8))

  // The gap is above the middle, so it tips the balance toward the bottom.
  (meter, top) = each((whole, 3), (erased(whole, Rect.at(10, 10, 1, 1)), 16))
  made = Layout.new(drawer_of(Sizes { ..sizes.usual, width: 40, depth: 22 }, [meter]))
  expect problems.list(made).is_empty()
  expect made.cuts[0].opening.squares().size == 192
  expect made.cuts[0].opening == solid(Rect.at(9, 6, 18, 10)).joined(Rect.at(16, top, 4, 3))
}

test "a clearance that's as wide as a finger needs nothing more cut" {
  roomy = Sizes { ..sizes.usual, width: 40, depth: 30, clearance: 4 }
  made = Layout.new(drawer_of(roomy, [solid(Rect.at(12, 12, 10, 2))]))
  expect problems.list(made).is_empty() and made.cuts[0].opening == made.cuts[0].pocket
}

// The real tool may be solid wherever its drawing is hollow.
fn expect_room_for_a_finger(made: Layout) {
  chosen = made.drawer.sizes
  if chosen.clearance >= chosen.finger { return }
  for index, tool in made.drawer.tools {
    notch = made.cuts[index].notch else continue
    filled = foam.without_islands(tool.silhouette)
    expect not notch.has_any((x, y) => filled.has(x, y))
    expect notch.has_any((x, y) => not filled.is_near(x, y, chosen.clearance))
    expect made.cuts[index].opening.squares().size > made.cuts[index].pocket.squares().size
  }
}

test "each notch gives a finger room outside its tool" (sample: Sample) {
  expect_room_for_a_finger(Layout.new(sample.drawer()))
}

// Generated drawers seldom have a ring.
test "a ring's notch gives a finger room outside it, whatever the sizes" {
  ring = erased(hollow(Rect.at(10, 10, 14, each(3..=12))), Rect.at(12, 10, each(0..=3), 1))
  chosen = Sizes { ..sizes.usual, clearance: each(0..=2), finger: each(1..=5) }
  made = Layout.new(drawer_of(chosen, [ring]))
  expect made.cuts[0].notch is not none
  expect_room_for_a_finger(made)
}

test "a round socket's notch takes the slivers at its foot with it" {
  made = Layout.new(drawer_of(fine, [disc(20, 35, 35)]))
  expect problems.list(made).is_empty()
  cut = made.cuts[0]
  notch = cut.notch else panic("there's room for a notch")
  plain = cut.pocket.joined(notch)
  extra = cut.opening.squares().filter(at => not plain.has(at.x, at.y))
  expect extra == foam.slivers(plain, fine.wall).squares()
  expect extra.size == 16 and extra.count(at => at.x < 45) == 8
}

test "the sliver in a fork's jaw stays uncut, and is marked" {
  fork = erased(solid(Rect.at(10, 10, 20, 7)), Rect.at(10, 12, 6, 3))
  made = Layout.new(drawer_of(Sizes { ..sizes.usual, width: 40, depth: 30 }, [fork]))
  jaw = Rect.at(9, 13, 6, 1)
  expect made.thin_spots.map(spot => spot.marked.squares()) == [solid(jaw).squares()]
  expect not jaw.has_any((x, y) => made.cuts[0].opening.has(x, y))
}

test "no round socket has a problem when it's alone in a roomy drawer" {
  roomy = Sizes { ..fine, width: 140, depth: 140, clearance: each(0..=3) }
  expect problems.list(Layout.new(drawer_of(roomy, [disc(each(12..=40), 50, 50)]))).is_empty()
}

test "foam that a widened notch encloses is cut away, even in a narrow jaw" {
  jaw = drawn("###. #... ####")
  expect Cut.new(jaw, Rect.at(4, 0, 3, 3), 2).opening == solid(Rect.at(0, 0, 7, 3))
}

test "a sliver that the widening leaves is cut away too" {
  cut = Cut.new(drawn("#### ##.. ##.."), Rect.at(4, 1, 1, 1), 2)
  expect not foam.slivers(cut.unwidened, 2).has(2, 1)
  expect cut.opening == drawn("##### ##### ##...")
}

test "a widened notch that comes too near another cut is marked, on both sides" {
  tools = [drawn(".### ###. #.## ####", 8, 5), drawn(".##. .#.# #.## #...", 4, 0)]
  made = Layout.new(drawer_of(Sizes { ..small, clearance: 0, wall: 2, finger: 4 }, tools))
  expect foam.too_near(made.cuts[1].unwidened, made.cuts[0].opening, 2).is_empty()
  expect made.has_mark(1, :neighbor(0), Square { x: 6, y: 4 })
  expect made.has_mark(0, :neighbor(1), Square { x: 8, y: 6 })
}

test "a tool that only fits because a notch was widened is a mix-up" {
  (socket, roomy) = (disc(20, 35, 35), Sizes { ..fine, width: 200 })
  cut = Layout.new(drawer_of(roomy, [socket])).cuts[0]
  plug = Placement { pose: :as_drawn, dx: 100 }.apply(cut.opening)
  expect Probe.new(plug).fit_in(cut.unwidened) is none
  expect pairs(Layout.new(drawer_of(roomy, [socket, plug]))).has((1, 0, true))
}

// How many hosts have to move for one to fill the tool's own pocket, found the slow way.
fn fewest_moves(made: Layout, mix_up: MixUp) -> Int? {
  var hosts = Set.of([mix_up.host])
  for moves in 1..made.cuts.size {
    hosts = Set.of(made.mix_ups.filter(next => hosts.has(next.tool)).map(next => next.host))
    if hosts.has(mix_up.tool) { return moves }
  }

  none
}

test "each mix-up has its pockets' likeness, and a shortest round if there's any" (sample: Sample) {
  made = Layout.new(sample.drawer())
  for mix_up in made.mix_ups {
    areas = [mix_up.tool, mix_up.host].map(tool => made.cuts[tool].pocket.squares().size).sorted()
    expect mix_up.likeness * areas[1] <= 100 * areas[0] < (mix_up.likeness + 1) * areas[1]
    expect mix_up.round.map(round => round.size - 1) == fewest_moves(made, mix_up)
  }
}

// A tool at the foot of a drawer, with a block that leaves room for a notch only at its right end.
fn below_a_block(tool: Rect, block_length: Int) -> Layout {
  chosen = Sizes { ..fine, width: 141, depth: 86, clearance: 2 }
  Layout.new(drawer_of(chosen, [solid(tool), solid(Rect.at(12, 34, block_length, 16))]))
}

test "a bar can't be lifted out by a notch that's mostly off its corner" {
  made = below_a_block(Rect.at(12, 64, 100, 10), each(87, 79))
  expect problems.list(made) == [:no_notch(0)]
}

test "a notch will do if half of it is alongside its tool, or all of a small tool is" {
  made = below_a_block(Rect.at(12, 64, 100, 10), 78)
  expect made.cuts[0].notch == Rect.at(102, 44, 20, 20) and problems.list(made).is_empty()
  expect below_a_block(Rect.at(120, 64, 1, 1), 87).cuts[0].notch is not none
}
