// What the team leader has drawn and chosen. Pockets, notches and warnings are worked out from it.
import unicode
import ./fingerprint
import ./fit { Placement, Pose }
import ./grid { Rect, Shape }
import ./sizes { Sizes }

// The silhouette is where it lies in the drawer, whose top left square is 0, 0.
pub type Tool {
  pub readonly name: Text,
  pub readonly silhouette: Shape,
  pub readonly fingerprint: Text,
}

fn Tool.new(name: Str, silhouette: Shape) -> Tool {
  Tool { name, silhouette, fingerprint: fingerprint.of(silhouette) }
}

pub type Refusal = bad_name | name_taken(Text) | nothing_drawn(Text) | outside(Text)

pub fn Refusal.message(self) -> Text {
  match self {
    :bad_name => "A tool needs a name that can be printed."
    :name_taken(name) => "There's already a tool called {name}."
    :nothing_drawn(name) => "{name} needs at least one square."
    :outside(name) => "{name} would stick out of the drawer."
  }
}

pub type Drawer { pub readonly sizes: Sizes, pub readonly tools: List<Tool> }
  // No tool sticks out of the drawer.
  claim every tool in @tools { sheet_of(@sizes).holds(tool.silhouette.bounds) }
  // No drawing is blank.
  claim every tool in @tools { tool.silhouette.has_a_square() }

// Whether the sizes, and all the tools but this one, are as they were.
spec fn Drawer.differs_only_at(self, before: Drawer, index: Int) -> Bool {
  @sizes == before.sizes
    and @tools.size == max(before.tools.size, index + 1)
    and every other, tool in before.tools { other == index or @tools[other] == tool }
}

fn sheet_of(chosen: Sizes) -> Rect { Rect.at(0, 0, chosen.width, chosen.depth) }

pub fn Drawer.new(chosen: Sizes) -> Drawer { Drawer { sizes: chosen, tools: [] } }

// The sheet of foam, which fills the drawer.
pub fn Drawer.sheet(self) -> Rect {
  claim result == Rect { left: 0, top: 0, right: @sizes.width, bottom: @sizes.depth }

  sheet_of(@sizes)
}

// Tidies a name for the tool at `index`, which may be one past the last. Warnings go by name, so no
// two tools may share one.
pub fn Drawer.checked_name(self, index: Size, typed: Str) -> Text {
  name = unicode.trim(typed)
  if name.is_empty() or name.chars.any(char => char.is_unsafe_to_print()) { fail Refusal.bad_name }
  key = unicode.name_key(name)
  for other, tool in @tools {
    if other != index and unicode.name_key(tool.name) == key { fail Refusal.name_taken(tool.name) }
  }

  name
}

// Replaces the tool at `index`, or adds one if that's one past the last.
pub fn Drawer.put(edit self, index: Size, typed_name: Str, drawing: Shape) {
  require index <= @tools.size
  claim if fails { identical(self, old self) }
  claim if succeeds {
    @differs_only_at(old self, index) and @tools[index].silhouette.has_same_squares(drawing)
  }

  name = @checked_name(index, typed_name)
  silhouette = drawing.trimmed() else fail Refusal.nothing_drawn(name)
  if not @sheet().holds(silhouette.bounds) { fail Refusal.outside(name) }
  tool = Tool.new(name, silhouette)
  if index == @tools.size { @tools.push(tool) } else { @tools[index] = tool }
}

pub fn Drawer.remove(edit self, index: Size) {
  claim @sizes == old @sizes and @tools == (old @tools).without(index)

  _ = @tools.remove(index)
}

// Slides a shape, and stops it at the drawer's sides.
pub fn Drawer.slid(self, shape: Shape, dx: Int, dy: Int) -> Shape {
  Placement {
    pose: :as_drawn,
    dx: max(min(dx, @sizes.width - shape.bounds.right), -shape.bounds.left),
    dy: max(min(dy, @sizes.depth - shape.bounds.bottom), -shape.bounds.top),
  }.apply(shape)
}

pub fn Drawer.slide(edit self, index: Size, dx: Int, dy: Int) {
  claim if fails { identical(self, old self) } else { @differs_only_at(old self, index) }

  tool = @tools[index]
  @put(index, tool.name, @slid(tool.silhouette, dx, dy))
}

// Turns or flips a tool about its middle, and then nudges it back inside the drawer.
pub fn Drawer.turn(edit self, index: Size, pose: Pose) {
  claim if fails { identical(self, old self) } else { @differs_only_at(old self, index) }

  tool = @tools[index]
  turned = Placement { pose }.apply(tool.silhouette)
  (from, to) = (turned.bounds.middle(), tool.silhouette.bounds.middle())
  @put(index, tool.name, @slid(turned, to.x - from.x, to.y - from.y))
}

pub fn Drawer.resize(edit self, chosen: Sizes) {
  claim if fails { identical(self, old self) } else { @sizes == chosen and @tools == old @tools }

  for tool in @tools {
    if not sheet_of(chosen).holds(tool.silhouette.bounds) { fail Refusal.outside(tool.name) }
  }

  @sizes = chosen
}
