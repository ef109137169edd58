// What the team leader has drawn and chosen. Pockets, notches and warnings are worked out from it.
import unicode
import ./fingerprint
import ./fit { Placement, Pose }
import ./grid { Rect, Shape }
import ./sizes { Clearance, Sizes, SquareMm }

// The silhouette is where it lies in the drawer, whose top left square is 0, 0.
pub type Tool {
  pub readonly name: Text,
  pub readonly silhouette: Shape,
  pub readonly fingerprint: Text,
}
  claim @fingerprint == fingerprint.of(@silhouette)

fn Tool.new(name: Str, silhouette: Shape) -> Tool {
  Tool { name, silhouette, fingerprint: fingerprint.of(silhouette) }
}

// What she judged a mix-up by: the two drawings' fingerprints, and the sizes that make their
// pockets.
pub data Basis { tool_drawing: Text, host_drawing: Text, square_mm: SquareMm, clearance: Clearance }

pub data Acceptance { reason: Text, basis: Basis, could_look_full: Bool }

// A mix-up is `changed` if it has an acceptance that doesn't cover it now, and then it's open too.
pub type Standing = undecided | accepted(reason: Text) | changed(reason: Text)

pub type Refusal = bad_name | name_taken(Text) | nothing_drawn(Text) | outside(Text) | bad_reason

pub fn Refusal.message(self) -> Text {
  match self {
    :bad_name => "A tool needs a name that can be printed."
    :name_taken(name) => "There's already a tool called {name}."
    :nothing_drawn(name) => "{name} needs at least one square."
    :outside(name) => "{name} would stick out of the drawer."
    :bad_reason => "An acceptance needs a reason that isn't blank, and can be printed."
  }
}

pub type Drawer {
  pub readonly sizes: Sizes,
  pub readonly tools: List<Tool>,
  // A key is the positions in `tools` of a mix-up's tool, and of the host whose pocket it's in.
  pub readonly acceptances: Map<(Size, Size), Acceptance>,
}
  // No tool sticks out of the drawer.
  claim every tool in @tools { sheet_of(@sizes).holds(tool.silhouette.bounds) }
  // No drawing is blank.
  claim every tool in @tools { tool.silhouette.has_a_square() }
  // A silhouette's bounds are the tool's own columns and rows, which its notch has to lie along.
  claim every tool in @tools { tool.silhouette.has_no_margin() }
  // No acceptance is left waiting for a tool that's added later.
  claim every pair, _ in @acceptances { pair.0 < @tools.size and pair.1 < @tools.size }

// Whether the sizes, the acceptances and all the tools but this one are as they were.
spec fn Drawer.differs_only_at(self, before: Drawer, index: Int) -> Bool {
  @sizes == before.sizes
    and identical(@acceptances, before.acceptances)
    and @tools.size == max(before.tools.size, index + 1)
    and every other, tool in before.tools { other == index or @tools[other] == tool }
}

// Whether the sizes, the tools and all the acceptances but this one are as they were.
spec fn Drawer.differs_only_in(self, before: Drawer, pair: (Size, Size)) -> Bool {
  @sizes == before.sizes and @tools == before.tools and every other: (Size, Size) {
    other == pair or @acceptances.get(other) == before.acceptances.get(other)
  }
}

fn sheet_of(chosen: Sizes) -> Rect { Rect.at(0, 0, chosen.width, chosen.depth) }

pub fn Drawer.new(chosen: Sizes) -> Drawer {
  Drawer { sizes: chosen, tools: [], acceptances: Map() }
}

// The sheet of foam, which fills the drawer.
pub fn Drawer.sheet(self) -> Rect {
  claim result == Rect { left: 0, top: 0, right: @sizes.width, bottom: @sizes.depth }

  sheet_of(@sizes)
}

// Trims a name or a reason. Returns none if it's blank, or can't be printed.
fn tidied(typed: Str) -> Str? {
  words = unicode.trim(typed)
  if words.is_empty() or words.chars.any(char => char.is_unsafe_to_print()) { none } else { words }
}

// Tidies a name for the tool at `index`, which may be one past the last. Warnings go by name, so no
// two tools may share one.
pub fn Drawer.checked_name(self, index: Size, typed: Str) -> Text {
  name = tidied(typed) else fail Refusal.bad_name
  key = unicode.name_key(name)
  for other, tool in @tools {
    if other != index and unicode.name_key(tool.name) == key { fail Refusal.name_taken(tool.name) }
  }

  name
}

// Replaces the tool at `index`, or adds one if that's one past the last.
pub fn Drawer.put(edit self, index: Size, typed_name: Str, drawing: Shape) {
  require index <= @tools.size
  claim if fails { identical(self, old self) }
  claim if succeeds {
    @differs_only_at(old self, index) and @tools[index].silhouette.has_same_squares(drawing)
  }

  name = @checked_name(index, typed_name)
  silhouette = drawing.trimmed() else fail Refusal.nothing_drawn(name)
  if not @sheet().holds(silhouette.bounds) { fail Refusal.outside(name) }
  tool = Tool.new(name, silhouette)
  if index == @tools.size { @tools.push(tool) } else { @tools[index] = tool }
}

pub fn Drawer.remove(edit self, index: Size) {
  claim @sizes == old @sizes and @tools == (old @tools).without(index)

  // The tools that are left have just the acceptances that they had with each other.
  claim every tool in 0..@tools.size {
    every host in 0..@tools.size {
      @acceptances.get((tool, host)) == (old @acceptances).get(before_removal(tool, host, index))
    }
  }

  _ = @tools.remove(index)
  var kept = Map<(Size, Size), Acceptance>()
  for (tool, host), acceptance in @acceptances {
    invariant every a: Size, b: Size {
      if a < @tools.size and b < @tools.size {
        kept.get((a, b))
          == if _rest.has(before_removal(a, b, index)) {
            none
          } else {
            @acceptances.get(before_removal(a, b, index))
          }
      }
    }

    if tool == index or host == index { continue }
    kept[(renumbered(tool, index), renumbered(host, index))] = acceptance
  }

  @acceptances = kept
}

// Where two tools were in the list before another was removed.
spec fn before_removal(tool: Int, host: Int, removed: Int) -> (Int, Int) {
  (if tool < removed { tool } else { tool + 1 }, if host < removed { host } else { host + 1 })
}

// A tool's position once another has been removed.
fn renumbered(tool: Size, removed: Size) -> Size {
  if tool > removed { tool - 1 } else { tool }
}

// Slides a shape, and stops it at the drawer's sides.
pub fn Drawer.slid(self, shape: Shape, dx: Int, dy: Int) -> Shape {
  shape.moved(
    max(min(dx, @sizes.width - shape.bounds.right), -shape.bounds.left),
    max(min(dy, @sizes.depth - shape.bounds.bottom), -shape.bounds.top),
  )
}

// This has to keep up with a held key, so it does no work for each of the tool's squares.
pub fn Drawer.slide(edit self, index: Size, dx: Int, dy: Int) {
  claim @differs_only_at(old self, index)

  tool = @tools[index]
  @tools[index] = Tool { ..tool, silhouette: @slid(tool.silhouette, dx, dy) }
}

// Turns or flips a tool about its middle, and then nudges it back inside the drawer.
pub fn Drawer.turn(edit self, index: Size, pose: Pose) {
  claim if fails { identical(self, old self) } else { @differs_only_at(old self, index) }

  tool = @tools[index]
  turned = Placement { pose }.apply(tool.silhouette)
  (from, to) = (turned.bounds.middle(), tool.silhouette.bounds.middle())
  @put(index, tool.name, @slid(turned, to.x - from.x, to.y - from.y))
}

pub fn Drawer.resize(edit self, chosen: Sizes) {
  claim if fails { identical(self, old self) } else { @sizes == chosen and @tools == old @tools }
  claim identical(@acceptances, old @acceptances)

  for tool in @tools {
    if not sheet_of(chosen).holds(tool.silhouette.bounds) { fail Refusal.outside(tool.name) }
  }

  @sizes = chosen
}

fn Drawer.basis(self, tool: Size, host: Size) -> Basis {
  Basis {
    tool_drawing: @tools[tool].fingerprint,
    host_drawing: @tools[host].fingerprint,
    square_mm: @sizes.square_mm,
    clearance: @sizes.clearance,
  }
}

// Accepts `tool` in the pocket for `host`, as things are now.
pub fn Drawer.accept(edit self, tool: Size, host: Size, can_look_full: Bool, reason: Str) {
  claim if fails { identical(self, old self) } else { @differs_only_in(old self, (tool, host)) }

  // It covers the danger that she saw, and no more.
  claim if succeeds {
    @covers(tool, host, false) and @covers(tool, host, true) == can_look_full
  }

  basis = @basis(tool, host)
  @put_acceptance(tool, host, Acceptance { reason, basis, could_look_full: can_look_full })
}

// Keeps an acceptance, with its reason tidied, in place of any earlier one.
pub fn Drawer.put_acceptance(edit self, tool: Size, host: Size, acceptance: Acceptance) {
  require tool < @tools.size and host < @tools.size

  reason = tidied(acceptance.reason) else fail Refusal.bad_reason
  @acceptances[(tool, host)] = Acceptance { ..acceptance, reason }
}

pub fn Drawer.withdraw(edit self, tool: Size, host: Size) {
  claim @differs_only_in(old self, (tool, host)) and not @acceptances.has((tool, host))

  @acceptances.retain((pair, _) => pair != (tool, host))
}

// Whether she accepted this tool in this pocket, with the same drawings, square and clearance, and
// it's no more dangerous now.
pub spec fn Drawer.covers(self, tool: Size, host: Size, can_look_full: Bool) -> Bool {
  tool < @tools.size
    and host < @tools.size
    and @acceptances.get((tool, host)) is some(given)
    and given.basis.tool_drawing == @tools[tool].fingerprint
    and given.basis.host_drawing == @tools[host].fingerprint
    and given.basis.square_mm == @sizes.square_mm
    and given.basis.clearance == @sizes.clearance
    and if can_look_full { given.could_look_full }
}

pub fn Drawer.standing(self, tool: Size, host: Size, can_look_full: Bool) -> Standing {
  claim (result is :accepted(_)) == @covers(tool, host, can_look_full)

  given = @acceptances.get((tool, host)) else return :undecided
  if given.basis == @basis(tool, host) and (given.could_look_full or not can_look_full) {
    :accepted(given.reason)
  } else {
    :changed(given.reason)
  }
}
