// The state of the interface, and what the user can do to it.
import ./drawer { Drawer, Refusal, Tool }
import ./fit { Pose }
import ./layout { Layout }
import ./picture { Camera }

pub type App {
  // This is frozen because the App is copied for each key.
  pub readonly layout: Frozen<Layout>,
  // It's 0 if there are no tools.
  pub readonly selected: Size = 0,
  pub camera: Camera = Camera { zoom: :normal },
  pub notice: Text = "",
  past: List<Frozen<Drawer>> = [],
  undone: List<Frozen<Drawer>> = [],
}

pub fn App.new(drawn: Drawer) -> App { App { layout: Frozen.of(Layout.new(drawn)) } }

pub fn App.selected_tool(self) -> Tool? { @layout.drawer.tools.get(@selected) }

pub fn App.select_next(edit self, step: Int) {
  count = @layout.drawer.tools.size
  if count > 0 { @selected = (@selected + step).floor_mod(count) }
}

// This is the only way to a new drawer, so the warnings are never out of date.
fn App.switch_to(edit self, drawn: Drawer) {
  @layout = Frozen.of(Layout.new(drawn))
  @selected = min(@selected, max(drawn.tools.size - 1, 0))
}

// Makes a change that can be undone. If it's refused, this says why and returns false.
fn App.change(edit self, apply: fn(edit Drawer) fails Refusal) -> Bool {
  var changed = copy @layout.drawer
  apply(edit changed) catch refusal {
    @notice = refusal.message()
    return false
  }

  if changed != @layout.drawer {
    @past.push(Frozen.of(@layout.drawer))
    @undone.clear()
    @switch_to(changed)
  }

  true
}

pub fn App.undo(edit self) {
  earlier = @past.pop() else return @notice.add("There's nothing to undo.")
  @undone.push(Frozen.of(@layout.drawer))
  @switch_to(earlier.value)
}

pub fn App.redo(edit self) {
  later = @undone.pop() else return @notice.add("There's nothing to redo.")
  @past.push(Frozen.of(@layout.drawer))
  @switch_to(later.value)
}

pub fn App.slide(edit self, dx: Int, dy: Int) {
  index = @selected
  _ = @change((edit drawn) => drawn.slide(index, dx, dy))
}

pub fn App.turn(edit self, pose: Pose) {
  index = @selected
  _ = @change((edit drawn) => drawn.turn(index, pose))
}

pub fn App.remove(edit self) {
  index = @selected
  @notice = "Removed {@layout.drawer.tools[index].name}. Press u to undo."
  _ = @change((edit drawn) => drawn.remove(index))
}
