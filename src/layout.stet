// The cuts that a drawer needs, and everything that's wrong with them.
import ./chains
import ./drawer { Drawer, Standing }
import ./fit { Placement, Probe }
import ./foam
import ./grid { Rect, Shape, Square }
import ./notches { Seat }
import ./pieces

part proofs/layout

// `opening` is all that's cut away for one tool. `unwidened` is its pocket, its notch and any foam
// they enclose, and the rest is where the notch was widened so as to leave no sliver.
pub data Cut { pocket: Shape, notch: Rect?, unwidened: Shape, opening: Shape }

// A drawing that's in `count` pieces. `smallest` has the squares of the smallest one.
pub data BrokenDrawing { tool: Size, count: Size, smallest: List<Square> }

pub type ThinCause = neighbor(Size) | edge | sliver

// `marked` is the squares of the tool's cut that come too near, or for a sliver, the foam itself.
pub data ThinSpot { tool: Size, cause: ThinCause, marked: Shape }

// `placement` lays the silhouette of `tool` in the cut that's meant for `host`.
pub data MixUp {
  tool: Size,
  host: Size,
  placement: Placement,
  needs_notch: Bool,
  // The smaller of their pockets, as a percentage of the larger.
  likeness: Int,
  // If the drawer can look full, tools from `host` to `tool` that each go in the next one's cut.
  round: List<Size>?,
  standing: Standing,
}

pub fn MixUp.can_look_full(self) -> Bool { @round is not none }
pub fn MixUp.is_accepted(self) -> Bool { @standing is :accepted(_) }

// Mix-ups are listed in this order, so that the most dangerous of the open ones come first.
fn MixUp.rank(self) -> (Bool, Bool, Int, Size, Size) {
  (@is_accepted(), not @can_look_full(), -@likeness, @tool, @host)
}

// Tools are known by their positions in the drawer's list, and `cuts` is in the same order.
pub type Layout {
  pub readonly drawer: Drawer,
  pub readonly cuts: List<Cut>,
  pub readonly broken_drawings: List<BrokenDrawing>,
  pub readonly thin_spots: List<ThinSpot>,
  pub readonly mix_ups: List<MixUp>,
}
  // Each pocket has just its clearance and what that encloses, and each notch reaches its tool. The
  // opening has all of both, and nothing else but the notch's slivers and what those all enclose.
  claim has_a_cut_for_each_tool(@drawer, @cuts)
  // Each notch keeps the chosen thickness from the edge, and from other pockets and notches. A tool
  // only goes without if there's no such place left.
  claim has_good_notches(@drawer, @cuts)
  // A notch takes away foam that would be there without it, unless the clearance is wide enough.
  claim every cut in @cuts { cut.notch is none or cut.has_room_for_a_finger(@drawer) }
  // No notch leaves a sliver in its own cut: any that's there would be there without the notch.
  claim every cut in @cuts {
    foam.has_no_new_sliver(cut.opening, cut.pocket, @drawer.sizes.wall)
  }
  // Every drawing that's in pieces is reported, and no other.
  claim names_just_what_is_in_pieces(@broken_drawings, @drawer)
  // A square is marked exactly if the foam is too thin there: between two cuts, inside one or at
  // the edge. Each mark names the right tool and cause.
  claim marks_just_what_is_thin(@thin_spots, @drawer, @cuts)
  claim every spot in @thin_spots { spot.marked.has_a_square() }
  // A tool that fits in another's opening, in any pose and position, is reported.
  claim every tool in 0..@cuts.size {
    every host in 0..@cuts.size {
      is_safe_or_reported(@mix_ups, tool, @drawer.tools[tool].silhouette, host, @cuts[host])
    }
  }
  // Each mix-up's placement really puts the tool wholly inside another's pocket, or its opening.
  claim every mix_up in @mix_ups { mix_up.is_real(@drawer, @cuts) }
  // A mix-up has a round exactly if the drawer can look full, and no round is shorter.
  claim every mix_up in @mix_ups { mix_up.has_the_right_round(@drawer, @cuts) }
  // A mix-up is accepted exactly if her acceptance covers it as it is now.
  claim every mix_up in @mix_ups { mix_up.is_accepted_if_covered(@drawer) }
  // No open mix-up is buried below an accepted one, or a less dangerous one.
  claim are_ranked(@mix_ups)

spec fn has_a_cut_for_each_tool(drawn: Drawer, cuts: [Cut]) -> Bool {
  cuts.size == drawn.tools.size and every tool, cut in cuts {
    foam.gives_clearance(cut.pocket, drawn.tools[tool].silhouette, drawn.sizes.clearance)
      and foam.is_snug(cut.pocket, drawn.tools[tool].silhouette, drawn.sizes.clearance)
      and foam.has_no_islands(cut.pocket, drawn.tools[tool].silhouette, drawn.sizes.clearance)
      and cut.is_all_open()
      and cut.opens_no_more(drawn.sizes.wall)
      and if cut.notch is some(notch) {
        notches.lets_finger_reach(notch, drawn.tools[tool].silhouette, drawn.sizes.finger)
      }
  }
}

spec fn has_good_notches(drawn: Drawer, cuts: [Cut]) -> Bool {
  cuts.size == drawn.tools.size
    and notches.are_well_placed(
      cuts.map(cut => cut.notch),
      seats_of(drawn, cuts),
      drawn.sheet(),
      drawn.sizes.finger,
      drawn.sizes.wall,
    )
}

spec fn seats_of(drawn: Drawer, cuts: [Cut]) -> [Seat] {
  require cuts.size == drawn.tools.size

  range_list(0, cuts.size).map(tool => Seat {
    silhouette: drawn.tools[tool].silhouette,
    pocket: cuts[tool].pocket,
    clearance: drawn.sizes.clearance,
  })
}

spec fn Cut.is_all_open(self) -> Bool {
  @opening.includes(@pocket)
    and if @notch is some(notch) {
      every x in notch.left..notch.right {
        every y in notch.top..notch.bottom { @opening.covers(x, y) }
      }
    }
}

spec fn Cut.has_room_for_a_finger(self, drawn: Drawer) -> Bool {
  drawn.sizes.clearance >= drawn.sizes.finger or any x: Int, y: Int {
    @notch is some(notch) and notch.has(x, y) and @opening.covers(x, y) and not @pocket.covers(x, y)
  }
}

// Until it's widened, the cut only meets foam at the pocket and the notch.
spec fn Cut.opens_no_more(self, wall: Int) -> Bool {
  foam.is_widened_from(@opening, @unwidened, @pocket, wall) and every x: Int, y: Int {
    if foam.is_on_rim(@unwidened, x, y) {
      @pocket.covers(x, y) or (@notch is some(notch) and notch.has(x, y))
    }
  }
}

spec fn names_just_what_is_in_pieces(found: [BrokenDrawing], drawn: Drawer) -> Bool {
  (every broken in found { broken.tool < drawn.tools.size }) and every index, tool in drawn.tools {
    pieces.is_in_pieces(tool.silhouette) == any broken in found { broken.tool == index }
  }
}

pub spec fn is_marked(spots: [ThinSpot], tool: Int, cause: ThinCause, x: Int, y: Int) -> Bool {
  any spot in spots {
    spot.tool == tool and spot.cause == cause and spot.marked.covers(x, y)
  }
}

// Whether this tool's cut leaves less than the chosen thickness at x, y, for this cause.
pub spec fn is_thin(
  drawn: Drawer,
  cuts: [Cut],
  tool: Int,
  cause: ThinCause,
  x: Int,
  y: Int,
) -> Bool {
  if tool < 0 or tool >= cuts.size { return false }
  (opening, wall) = (cuts[tool].opening, drawn.sizes.wall)
  match cause {
    :neighbor(other) => other != tool
      and other < cuts.size
      and opening.covers(x, y)
      and cuts[other].opening.comes_near(x, y, wall)
    :edge => opening.covers(x, y) and foam.is_near_edge(drawn.sheet(), x, y, wall)
    :sliver => foam.is_sliver(opening, x, y, wall)
  }
}

spec fn marks_just_what_is_thin(spots: [ThinSpot], drawn: Drawer, cuts: [Cut]) -> Bool {
  every tool: Size, cause: ThinCause, x: Int, y: Int {
    is_marked(spots, tool, cause, x, y) == is_thin(drawn, cuts, tool, cause, x, y)
  }
}

spec fn is_safe_or_reported(
  mix_ups: [MixUp],
  tool: Int,
  shape: Shape,
  host: Int,
  cut: Cut,
) -> Bool {
  if tool != host and fit.can_fit(shape, cut.opening) {
    any mix_up in mix_ups { mix_up.tool == tool and mix_up.host == host }
  }
}

spec fn MixUp.is_real(self, drawn: Drawer, cuts: [Cut]) -> Bool {
  if @tool == @host or @tool >= drawn.tools.size or @host >= cuts.size { return false }
  (shape, cut) = (drawn.tools[@tool].silhouette, cuts[@host])
  if @needs_notch {
    @placement.lays(shape, cut.opening) and not fit.can_fit(shape, cut.pocket)
  } else {
    @placement.lays(shape, cut.pocket)
  }
}

spec fn goes_in(tool: Size, host: Size, drawn: Drawer, cuts: [Cut]) -> Bool {
  tool != host
    and tool < drawn.tools.size
    and host < cuts.size
    and fit.can_fit(drawn.tools[tool].silhouette, cuts[host].opening)
}

// Whether the displaced tool goes in another's cut, and so on, until one fills the stray tool's.
spec fn is_round(round: [Size], displaced: Size, stray: Size, drawn: Drawer, cuts: [Cut]) -> Bool {
  round.size > 0
    and round[0] == displaced
    and round[round.size - 1] == stray
    and every at in 1..round.size { goes_in(round[at - 1], round[at], drawn, cuts) }
}

spec fn is_shortest_round(
  found: List<Size>?,
  displaced: Size,
  stray: Size,
  drawn: Drawer,
  cuts: [Cut],
) -> Bool {
  (if found is some(round) { is_round(round, displaced, stray, drawn, cuts) })
    and every other: List<Size> {
      if is_round(other, displaced, stray, drawn, cuts) {
        found is some(round) and round.size <= other.size
      }
    }
}

spec fn MixUp.has_the_right_round(self, drawn: Drawer, cuts: [Cut]) -> Bool {
  is_shortest_round(@round, @host, @tool, drawn, cuts)
}

spec fn MixUp.is_accepted_if_covered(self, drawn: Drawer) -> Bool {
  (@standing is :accepted(_)) == drawn.covers(@tool, @host, @round is not none)
}

spec fn are_ranked(mix_ups: [MixUp]) -> Bool {
  every at in 1..mix_ups.size { mix_ups[at - 1].may_come_before(mix_ups[at]) }
}

spec fn MixUp.may_come_before(self, next: MixUp) -> Bool {
  if (@standing is :accepted(_)) != (next.standing is :accepted(_)) {
    return next.standing is :accepted(_)
  }

  if (@round is none) != (next.round is none) { return next.round is none }
  if @likeness != next.likeness { return @likeness > next.likeness }
  if @tool != next.tool { @tool < next.tool } else { @host <= next.host }
}

pub fn Layout.new(drawn: Drawer) -> Layout {
  claim result.drawer == drawn

  cuts = plan_cuts(drawn)
  prove every tool, cut in cuts { cut.notch is none or cut.has_room_for_a_finger(drawn) } by {
    good_notch_has_room(drawn, cuts, tool)
  }

  Layout {
    drawer: drawn,
    broken_drawings: find_broken_drawings(drawn),
    thin_spots: find_thin_spots(drawn, cuts),
    mix_ups: find_mix_ups(drawn, cuts),
    cuts,
  }
}

// The tool as it lies in the wrong pocket, for one of this layout's mix-ups.
pub fn Layout.stray_tool(self, mix_up: MixUp) -> Shape {
  // It's the whole tool, and none of it lies on foam.
  claim if @mix_ups.has(mix_up) {
    mix_up.placement.carries(@drawer.tools[mix_up.tool].silhouette, result)
      and @cuts[mix_up.host].opening.includes(result)
      and (mix_up.needs_notch or @cuts[mix_up.host].pocket.includes(result))
  }

  mix_up.placement.apply(@drawer.tools[mix_up.tool].silhouette)
}

// The open mix-ups, from this one on.
pub fn Layout.open_from(self, first: MixUp) -> List<MixUp> {
  // None that can look full is swept up with an open one that can't.
  claim if not first.is_accepted() and first.round is none {
    every mix_up in result { mix_up.round is none }
  }

  @mix_ups.filter(mix_up => not mix_up.is_accepted() and mix_up.rank() >= first.rank())
}

fn plan_cuts(drawn: Drawer) -> List<Cut> {
  claim has_a_cut_for_each_tool(drawn, result)
  claim has_good_notches(drawn, result)
  claim every cut in result {
    foam.has_no_new_sliver(cut.opening, cut.pocket, drawn.sizes.wall)
  }

  seats = drawn.tools.map(tool => Seat {
    silhouette: tool.silhouette,
    pocket: foam.pocket(tool.silhouette, drawn.sizes.clearance),
    clearance: drawn.sizes.clearance,
  })

  found = notches.find(seats, drawn.sheet(), drawn.sizes.finger, drawn.sizes.wall)
  cuts = List.filled_by(
    seats.size,
    index => Cut.new(seats[index].pocket, found[index], drawn.sizes.wall),
  )
  cuts
}

fn Cut.new(pocket: Shape, notch: Rect?, wall: Size) -> Cut {
  claim result.pocket == pocket and result.notch == notch
  claim result.is_all_open() and result.opens_no_more(wall)
  claim foam.has_no_new_sliver(result.opening, pocket, wall)

  unwidened = if notch is some(area) { foam.without_islands(pocket.joined(area)) } else { pocket }
  Cut { pocket, notch, unwidened, opening: foam.widened(unwidened, pocket, wall) }
}

pub fn Cut.is_widened_at(self, x: Int, y: Int) -> Bool {
  @opening.has(x, y) and not @unwidened.has(x, y)
}

fn find_broken_drawings(drawn: Drawer) -> List<BrokenDrawing> {
  claim names_just_what_is_in_pieces(result, drawn)

  var found = List<BrokenDrawing>()
  for index, tool in drawn.tools {
    parts = pieces.find(tool.silhouette)
    if parts.size < 2 { continue }
    smallest = parts.min_by(piece => piece.size) else panic("there are pieces")
    found.push(BrokenDrawing { tool: index, count: parts.size, smallest })
  }

  found
}

// A thin wall between two cuts is marked on both of its sides.
fn find_thin_spots(drawn: Drawer, cuts: [Cut]) -> List<ThinSpot> {
  claim marks_just_what_is_thin(result, drawn, cuts)
  claim every spot in result { spot.marked.has_a_square() }

  wall = drawn.sizes.wall
  var spots = List<ThinSpot>()
  for tool, cut in cuts {
    for other, neighbor in cuts {
      invariant every spot in spots { spot.marked.has_a_square() }
      invariant every done: Size, cause: ThinCause, x: Int, y: Int {
        is_marked(spots, done, cause, x, y)
          == (is_thin(drawn, cuts, done, cause, x, y)
            and (done < tool or (done == tool and cause is :neighbor(next) and next < other)))
      }

      if other == tool { continue }
      mark(edit spots, tool, :neighbor(other), foam.too_near(cut.opening, neighbor.opening, wall))
    }

    mark(edit spots, tool, :edge, foam.too_near_edge(cut.opening, drawn.sheet(), wall))
    mark(edit spots, tool, :sliver, foam.slivers(cut.opening, wall))
  }

  spots
}

fn mark(edit spots: List<ThinSpot>, tool: Size, cause: ThinCause, marked: Shape) {
  claim every whose: Size, why: ThinCause, x: Int, y: Int {
    is_marked(spots, whose, why, x, y)
      == (is_marked(old spots, whose, why, x, y)
        or (whose == tool and why == cause and marked.covers(x, y)))
  }

  claim every spot in spots { spot.marked.has_a_square() or (old spots).has(spot) }

  if not marked.is_empty() { spots.push(ThinSpot { tool, cause, marked }) }
}

fn find_mix_ups(drawn: Drawer, cuts: [Cut]) -> List<MixUp> {
  require cuts.size == drawn.tools.size
  claim every tool, guest in drawn.tools {
    every host, cut in cuts {
      is_safe_or_reported(result, tool, guest.silhouette, host, cut)
    }
  }

  claim every mix_up in result { mix_up.is_real(drawn, cuts) }
  claim every mix_up in result { mix_up.has_the_right_round(drawn, cuts) }
  claim every mix_up in result { mix_up.is_accepted_if_covered(drawn) }
  claim are_ranked(result)

  fits = List.filled_by(cuts.size, tool => find_fits(tool, drawn, cuts))
  hosts = fits.map(own => own.map(found => found.host))
  rounds = List.filled_by(cuts.size, displaced => chains.shortest_from(hosts, displaced))
  prove are_the_hosts(hosts, drawn, cuts)
  prove every displaced in 0..cuts.size {
    every stray in 0..cuts.size {
      is_shortest_round(rounds[displaced][stray], displaced, stray, drawn, cuts)
    }
  }

  areas = cuts.map(cut => cut.pocket.area())
  var mix_ups = List<MixUp>()
  for tool, own in fits {
    invariant every done in 0..tool {
      every host, cut in cuts {
        is_safe_or_reported(mix_ups, done, drawn.tools[done].silhouette, host, cut)
      }
    }

    mix_ups.append(own.map(found => MixUp {
      tool,
      host: found.host,
      placement: found.placement,
      needs_notch: found.needs_notch,
      likeness: likeness(areas[tool], areas[found.host]),
      round: rounds[found.host][tool],
      standing: drawn.standing(tool, found.host, rounds[found.host][tool] is not none),
    }))
  }

  mix_ups.sort_by(mix_up => mix_up.rank())
  mix_ups
}

fn likeness(area: Int, other: Int) -> Int { 100 * min(area, other) / max(area, other) }

// How a tool lies in another's cut.
data Fit { host: Size, placement: Placement, needs_notch: Bool }

fn find_fits(tool: Size, drawn: Drawer, cuts: [Cut]) -> List<Fit> {
  claim are_the_fits(result, tool, drawn, cuts)

  probe = Probe.new(drawn.tools[tool].silhouette)
  var fits = List<Fit>()
  for host, cut in cuts {
    if host == tool { continue }
    in_opening = probe.fit_in(cut.opening) else continue
    in_pocket = probe.fit_in(cut.pocket)
    placement = in_pocket else in_opening
    fits.push(Fit { host, placement, needs_notch: in_pocket is none })
  }

  fits
}
