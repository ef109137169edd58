// The state of the interface, and what the user can do to it.
import cores
import unicode
import extra/term_ui as ui
import ./drawer { Drawer, Refusal, Tool }
import ./fit { Pose }
import ./folder { Output }
import ./grid { Shape, Square }
import ./keyboard { Keys }
import ./layout { Layout, MixUp }
import ./picture { Camera }
import ./problems
import ./sizes { Setting }
import ./sketch { Sketch }

part checking

pub table Purpose | title: Str {
  new_tool        | "Name the new tool"
  copied_tool     | "Name the copy"
  new_name        | "Rename the tool"
}

// `tool` is one past the last if it's a new one.
pub data Easel { tool: Size, name: Text, sketch: Sketch, camera: Camera = Camera { zoom: :close } }

pub data Naming { purpose: Purpose, typed: Text }

// She's giving a reason for accepting these mix-ups. `problem` is the row of the first.
pub data Accepting { problem: Size, mix_ups: List<MixUp>, typed: Text }

pub type Mode =
  | arranging
  | naming(Naming)
  | drawing(Easel)
  | sizing(Setting)
  | reviewing(problem: Size)
  | accepting(Accepting)

pub type App {
  // These are frozen because the App is copied for each key.
  pub readonly drawer: Frozen<Drawer>,
  // It's none from each change until it's been worked out again, as src/checking.stet describes.
  pub readonly layout_if_ready: Frozen<Layout>?,
  // It's 0 if there are no tools.
  pub readonly selected: Size = 0,
  pub mode: Mode = :arranging,
  pub camera: Camera = Camera { zoom: :normal },
  pub notice: Text = "",
  // The screens touch no files, so this is how a key asks main to write one.
  pub requested: Output? = none,
  last_reason: Text = "",
  past: List<Frozen<Drawer>> = [],
  undone: List<Frozen<Drawer>> = [],
}
  // There are never any cuts or warnings to show but those of the drawer as it is now.
  claim if @layout_if_ready is some(laid_out) { laid_out.drawer == @drawer.value }

pub fn App.new(drawn: Drawer) -> App {
  App { drawer: Frozen.of(drawn), layout_if_ready: Frozen.of(Layout.new(drawn)) }
}

// What to save: the drawer, with any drawing that isn't finished yet.
pub fn App.work(self) -> Drawer {
  var drawn = copy @drawer.value
  if @mode is :drawing(easel) and not easel.sketch.drawing.is_empty() {
    drawn.put(easel.tool, easel.name, easel.sketch.drawing) catch _ {
      panic("a sketch has a checked name, and stays on the sheet")
    }
  }

  drawn
}

pub fn App.selected_tool(self) -> Tool? { @drawer.tools.get(@selected) }

pub fn App.select_next(edit self, step: Int) {
  count = @drawer.tools.size
  if count > 0 { @selected = (@selected + step).floor_mod(count) }
}

pub fn App.go_to_tool(edit self, index: Size) { (@selected, @mode) = (index, :arranging) }

pub fn App.review_problems(edit self) {
  if problems.list(@wait_for_layout().value).is_empty() {
    return @notice.add("There are no problems.")
  }

  @mode = :reviewing(0)
}

// The mix-up in this row of the problems. If it's another kind of problem, this says so.
fn App.mix_up_in_row(edit self, problem: Size) -> MixUp? {
  if problems.list(@wait_for_layout().value)[problem] is :mix_up(mix_up) { return mix_up }
  @notice = "Only a mix-up can be accepted."
  none
}

pub fn App.accept_or_withdraw(edit self, problem: Size) {
  chosen = @mix_up_in_row(problem) else return
  if not chosen.is_accepted() { return @ask_for_reason(problem, [chosen]) }
  _ = @change((edit drawn) => drawn.withdraw(chosen.tool, chosen.host))
}

pub fn App.accept_the_rest(edit self, problem: Size) {
  chosen = @mix_up_in_row(problem) else return
  if chosen.is_accepted() {
    @notice = "This mix-up is already accepted. Press a to withdraw that."
  } else if chosen.can_look_full() {
    @notice = "The drawer can look full, so this mix-up needs its own decision. Press a."
  } else {
    @ask_for_reason(problem, @wait_for_layout().open_from(chosen))
  }
}

fn App.ask_for_reason(edit self, problem: Size, take mix_ups: List<MixUp>) {
  @mode = :accepting(Accepting { problem, mix_ups, typed: @last_reason })
}

pub fn App.finish_accepting(edit self) {
  :accepting(Accepting { problem, mix_ups, typed }) = copy @mode else return
  is_done = @change(
    (edit drawn) => for mix_up in mix_ups {
      drawn.accept(mix_up.tool, mix_up.host, mix_up.can_look_full(), typed)
    }
  )

  if is_done {
    (@last_reason, @mode) = (unicode.trim(typed), :reviewing(problem))
  }
}

fn App.switch_to(edit self, drawn: Frozen<Drawer>) {
  (@drawer, @layout_if_ready) = (drawn, none)
  @selected = min(@selected, max(drawn.tools.size - 1, 0))
}

// Makes a change that can be undone. If it's refused, this says why and returns false.
fn App.change(edit self, apply: fn(edit Drawer) fails Refusal) -> Bool {
  var changed = copy @drawer.value
  apply(edit changed) catch refusal {
    @notice = refusal.message()
    return false
  }

  if changed != @drawer.value {
    @past.push(@drawer)
    @undone.clear()
    @switch_to(Frozen.of(changed))
  }

  true
}

pub fn App.undo(edit self) {
  earlier = @past.pop() else return @notice.add("There's nothing to undo.")
  @undone.push(@drawer)
  @switch_to(earlier)
}

pub fn App.redo(edit self) {
  later = @undone.pop() else return @notice.add("There's nothing to redo.")
  @past.push(@drawer)
  @switch_to(later)
}

pub fn App.slide(edit self, dx: Int, dy: Int) {
  index = @selected
  _ = @change((edit drawn) => drawn.slide(index, dx, dy))
}

pub fn App.turn(edit self, pose: Pose) {
  index = @selected
  _ = @change((edit drawn) => drawn.turn(index, pose))
}

pub fn App.remove(edit self) {
  index = @selected
  @notice = "Removed {@drawer.tools[index].name}. Press u to undo."
  _ = @change((edit drawn) => drawn.remove(index))
}

// Steps a setting by `steps` squares, or as far that way as it can go.
pub fn App.adjust(edit self, setting: Setting, steps: Int) {
  @notice = "{setting.title} can't go any further."
  for distance in reverse 1..steps.abs() + 1 {
    chosen = @drawer.sizes.stepped(setting, distance * steps.sign()) else continue
    if @change((edit drawn) => drawn.resize(chosen)) { return @notice.clear() }
  }
}

pub fn App.ask_for_name(edit self, purpose: Purpose) {
  typed = if purpose is :new_tool { "" } else { @drawer.tools[@selected].name }
  @mode = :naming(Naming { purpose, typed })
}

pub fn App.finish_naming(edit self) {
  :naming(Naming { purpose, typed }) = @mode else return
  index = if purpose is :new_name { @selected } else { @drawer.tools.size }
  name = @drawer.checked_name(index, typed) catch refusal { return @notice.add(refusal.message()) }
  match purpose {
    :new_tool => @start_drawing(index, name)
    :copied_tool => @place_copy(index, name)
    :new_name => @put_tool(index, name, @drawer.tools[index].silhouette)
  }
}

fn App.start_drawing(edit self, index: Size, name: Str) {
  blank = Sketch.blank(@drawer.sheet(), starting_square(@drawer.value))
  @mode = :drawing(Easel { tool: index, name, sketch: blank })
}

// The copy goes below the chosen tool, or as far that way as it can.
fn App.place_copy(edit self, index: Size, name: Str) {
  original = @drawer.tools[@selected].silhouette
  drop = original.bounds.height() + spacing(@drawer.value)
  @put_tool(index, name, @drawer.slid(original, 0, drop))
}

// Adds or replaces a tool, and chooses it, unless that's refused.
fn App.put_tool(edit self, index: Size, name: Str, silhouette: Shape) {
  if @change((edit drawn) => drawn.put(index, name, silhouette)) { @go_to_tool(index) }
}

// Tools that are this far apart have room for a notch between them.
fn spacing(drawn: Drawer) -> Int {
  max(drawn.sizes.finger, drawn.sizes.clearance) + drawn.sizes.wall + drawn.sizes.clearance
}

// Where a new drawing starts: below the tools so far, or in the middle if there's no room there.
fn starting_square(drawn: Drawer) -> Square {
  lowest = drawn.tools.map(tool => tool.silhouette.bounds.bottom).max() else 0
  gap = spacing(drawn)
  if lowest + 2 * gap < drawn.sizes.depth {
    Square { x: gap, y: lowest + gap }
  } else {
    drawn.sheet().middle()
  }
}

pub fn App.start_redrawing(edit self) {
  tool = @drawer.tools[@selected]
  started = Sketch.of(@drawer.sheet(), tool.silhouette)
  @mode = :drawing(Easel { tool: @selected, name: tool.name, sketch: started })
}

// A drawing is always kept, since that can be undone and throwing it away couldn't.
pub fn App.finish_drawing(edit self) {
  :drawing(easel) = copy @mode else return
  if easel.tool == @drawer.tools.size and easel.sketch.drawing.is_empty() {
    (@notice, @mode) = ("Nothing was drawn, so {easel.name} wasn't added.", :arranging)
  } else {
    @put_tool(easel.tool, easel.name, easel.sketch.drawing)
  }
}
