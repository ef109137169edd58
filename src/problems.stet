// A layout's problems as one list, in words.
import ./fit
import ./grid
import ./layout { BrokenDrawing, Layout, MixUp, ThinCause, ThinSpot }
import ./pieces

pub type Problem = in_pieces(BrokenDrawing) | thin(ThinSpot) | no_notch(tool: Size) | mix_up(MixUp)

pub fn list(laid_out: Layout) -> List<Problem> {
  // Nothing is made up.
  claim every problem in result { problem.is_in(laid_out) }

  // Nothing is left out: no thin foam, no tool without a notch, and no fit in any pose.
  claim lists_all_thin_foam(result, laid_out)
  claim every tool, cut in laid_out.cuts {
    if cut.notch is none {
      any problem in result { problem is :no_notch(stuck) and stuck == tool }
    }
  }

  claim every tool in 0..laid_out.drawer.tools.size {
    every host, cut in laid_out.cuts {
      if tool != host and fit.can_fit(laid_out.drawer.tools[tool].silhouette, cut.opening) {
        any problem in result {
          problem is :mix_up(listed) and listed.tool == tool and listed.host == host
        }
      }
    }
  }

  // A drawing is listed exactly if it's in pieces.
  claim every index, tool in laid_out.drawer.tools {
    pieces.is_in_pieces(tool.silhouette) == lists_pieces(result, index)
  }

  var found = laid_out.broken_drawings.map(broken => Problem.in_pieces(broken))
  found.append(thin_places(laid_out))
  for tool, cut in laid_out.cuts {
    if cut.notch is none { found.push(:no_notch(tool)) }
  }

  for mix_up in laid_out.mix_ups { found.push(:mix_up(mix_up)) }
  found
}

// A thin wall between two tools is listed once.
fn thin_places(laid_out: Layout) -> List<Problem> {
  claim every problem in result { problem.is_in(laid_out) }
  claim lists_all_thin_foam(result, laid_out)

  prove every tool: Size, other: Size, x: Int, y: Int {
    if layout.is_thin(laid_out.drawer, laid_out.cuts, tool, :neighbor(other), x, y) {
      any spot in laid_out.thin_spots { spot.tool == other and spot.cause == :neighbor(tool) }
    }
  } by {
    wall_is_marked_from_the_other_side(laid_out, tool, other, x, y)
  }

  var found = List<Problem>()
  for index, spot in laid_out.thin_spots {
    invariant every done in laid_out.thin_spots[..index] {
      lists_thin(found, done.tool, done.cause)
        or (done.cause is :neighbor(other) and other < done.tool)
    }

    if not (spot.cause is :neighbor(other) and other < spot.tool) { found.push(:thin(spot)) }
  }

  found
}

spec fn lists_all_thin_foam(found: [Problem], laid_out: Layout) -> Bool {
  every tool: Size, cause: ThinCause, x: Int, y: Int {
    if layout.is_thin(laid_out.drawer, laid_out.cuts, tool, cause, x, y) {
      lists_thin(found, tool, cause)
        or (cause is :neighbor(other) and lists_thin(found, other, :neighbor(tool)))
    }
  }
}

spec fn Problem.is_in(self, laid_out: Layout) -> Bool {
  match self {
    :in_pieces(broken) => laid_out.broken_drawings.has(broken)
    :thin(spot) => laid_out.thin_spots.has(spot)
    :no_notch(tool) => tool < laid_out.cuts.size and laid_out.cuts[tool].notch is none
    :mix_up(mix_up) => laid_out.mix_ups.has(mix_up)
  }
}

spec fn lists_pieces(found: [Problem], tool: Int) -> Bool {
  any problem in found { problem is :in_pieces(broken) and broken.tool == tool }
}

spec fn lists_thin(found: [Problem], tool: Int, cause: ThinCause) -> Bool {
  any problem in found {
    problem is :thin(spot) and spot.tool == tool and spot.cause == cause
  }
}

proof fn wall_is_marked_from_the_other_side(
  laid_out: Layout,
  tool: Size,
  other: Size,
  x: Int,
  y: Int,
) {
  require layout.is_thin(laid_out.drawer, laid_out.cuts, tool, :neighbor(other), x, y)
  claim any spot in laid_out.thin_spots { spot.tool == other and spot.cause == :neighbor(tool) }

  wall = laid_out.drawer.sizes.wall
  prove every u: Int, v: Int {
    if laid_out.cuts[other].opening.covers(u, v) and grid.is_closer(u - x, v - y, wall) {
      layout.is_marked(laid_out.thin_spots, other, :neighbor(tool), u, v)
    }
  } by {
    grid.closer_still(u - x, v - y, x - u, y - v, wall)
  }
}

pub fn Problem.describe(self, laid_out: Layout) -> Text {
  tools = laid_out.drawer.tools
  match self {
    :in_pieces(broken) =>
      "{tools[broken.tool].name} is drawn in {broken.count} pieces, so a mix-up may be missed."
    :thin(spot) => {
      name = tools[spot.tool].name
      place = match spot.cause {
        :neighbor(other) => "between {name} and {tools[other].name}"
        :edge => "between {name} and the edge"
        :sliver => "between two parts of the cut for {name}"
      }

      "Less than {laid_out.drawer.sizes.in_mm(:wall)} mm of foam is left {place}."
    }
    :no_notch(tool) => "{tools[tool].name} can't be lifted out: no place was found for a notch."
    :mix_up(mix_up) => {
      (tool, host) = (tools[mix_up.tool].name, tools[mix_up.host].name)
      notch = if mix_up.fit.needs_notch { ", using the notch" } else { "" }
      "{tool} fits in the pocket for {host}, {mix_up.fit.placement.pose.words}{notch}."
    }
  }
}

// The line below a mix-up's sentence, which says how easily it could be missed.
pub fn danger(mix_up: MixUp, laid_out: Layout) -> Text {
  likeness = "Likeness {mix_up.likeness}%."
  round = mix_up.round else return "{likeness} It leaves a pocket empty."
  names = round.map(tool => laid_out.drawer.tools[tool].name)
  moves = List.filled_by(names.size - 1, at => "{names[at]} goes in the pocket for {names[at + 1]}")
  "{likeness} The drawer can look full: {moves.join(", ")}."
}

// The further line of a mix-up that has an acceptance.
pub fn decision(mix_up: MixUp) -> Text? {
  match mix_up.standing {
    :undecided => none
    :accepted(reason) => "Accepted: {reason}"
    :changed(reason) => "Changed since it was accepted: {reason}"
  }
}

pub fn Problem.is_accepted(self) -> Bool { self is :mix_up(mix_up) and mix_up.is_accepted() }

pub fn summary(found: [Problem]) -> Text {
  thin = found.count(problem => problem is :thin(_)).with_noun("thin spot", "thin spots")
  stuck = found.count(problem => problem is :no_notch(_)).with_noun("tool", "tools")
  mix_ups = found.count(problem => problem is :mix_up(_)).with_noun("mix-up", "mix-ups")
  var counts = "{thin}, {stuck} without a notch, {mix_ups}"
  accepted = found.count(problem => problem.is_accepted())
  if accepted > 0 { counts.add(" ({accepted.with_commas()} accepted)") }
  broken = found.count(problem => problem is :in_pieces(_))
  if broken == 0 { counts } else { "{counts}, {broken.with_noun("tool", "tools")} in pieces" }
}
