// The main screen, on which the pockets are arranged.
import extra/term_ui as ui
import extra/tui { Style }
import ./app { App }
import ./drawer { Drawer, Tool }
import ./grid { Rect }
import ./layout { Layout }
import ./names { shortened }
import ./title_bar
import ./widgets

pub fn show(edit state: App) {
  title_bar.show(state)

  // These come before the list of tools, which would otherwise take the arrow keys.
  if state.selected_tool() is not none { tool_keys(edit state) }
  drawer_keys(edit state)

  (drawn, layout_if_ready, selected) = (state.drawer, state.layout_if_ready, state.selected)
  widgets.sheet_with_panel(
    edit state.camera,
    drawn.sheet(),
    areas_to_show(drawn.value, selected),
    (edit picture) => widgets.paint_drawer(edit picture, drawn.value, layout_if_ready, selected),
    "Tools",
    () => tool_list(drawn.tools, layout_if_ready, selected),
  )

  if state.selected_tool() is some(tool) {
    name_and_position(tool, drawn.sizes.square_mm)
    widgets.key_hints(tool_hints)
  }

  widgets.key_hints(drawer_hints)
}

fn name_and_position(tool: Tool, square_mm: Int) {
  bounds = tool.silhouette.bounds
  name_label(tool.name, widgets.heading)
  ui.text("{bounds.left * square_mm} mm from the left, {bounds.top * square_mm} mm from the top")
}

fn name_label(name: Str, style: Style = Style {}) {
  ui.with_size(height: :fixed(1), (columns, _) => ui.label(shortened(name, columns), style: style))
}

// The pocket with room for its notch, and a part of the tool, since the first may not fit on the
// screen.
fn areas_to_show(drawn: Drawer, selected: Size) -> List<Rect> {
  tool = drawn.tools.get(selected) else return [Rect.at(0, 0, 1, 1)]
  middle = tool.silhouette.middle()
  room = drawn.sizes.clearance + drawn.sizes.finger + drawn.sizes.wall
  [tool.silhouette.bounds.grown(room), Rect.at(middle.x, middle.y, 1, 1).grown(5)]
}

fn tool_list(tools: [Tool], layout_if_ready: Frozen<Layout>?, selected: Size) {
  if tools.is_empty() {
    return ui.text("The drawer is empty. Press n to draw the first tool.")
  }

  _ = ui.list("tools", tools.size, selected, takes_focus: false, index => {
    ui.row(gap: 1, () => {
      name_label(tools[index].name)
      if layout_if_ready is some(laid_out) {
        ui.label(worst_problem(laid_out.value, index), style: widgets.bad)
      }
    })
  })
}

fn worst_problem(laid_out: Layout, tool: Size) -> Str {
  if laid_out.broken_drawings.any(broken => broken.tool == tool) { return "pieces" }
  if laid_out.thin_spots.any(spot => spot.tool == tool) { return "thin" }
  if laid_out.cuts[tool].notch is none { return "stuck" }
  has_open_mix_up = laid_out.mix_ups.any(mix_up => mix_up.tool == tool and not mix_up.is_accepted())
  if has_open_mix_up { "mix-up" } else { "" }
}

const tool_hints = "Tab next, Arrows move, r turn, f/v flip, d draw, c copy, N rename, x remove"

fn tool_keys(edit state: App) {
  if widgets.pressed_move() is some((dx, dy)) { state.slide(dx, dy) }
  if ui.is_pressed(:tab) { state.select_next(1) }
  if ui.is_pressed(:tab, mods: :shift) { state.select_next(-1) }
  if ui.is_pressed(:char('r')) { state.turn(:right) }
  if ui.is_pressed(:char('f')) { state.turn(:flipped) }
  if ui.is_pressed(:char('v')) { state.turn(:flipped_round) }
  if ui.is_pressed(:char('d')) { state.start_redrawing() }
  if ui.is_pressed(:char('c')) { state.ask_for_name(:copied_tool) }
  if ui.is_pressed(:char('N')) { state.ask_for_name(:new_name) }
  if ui.is_pressed(:char('x')) { state.remove() }
}

const drawer_hints =
  "n new, s sizes, p problems, t template, T trial, z zoom, u/U undo/redo, q quit"

fn drawer_keys(edit state: App) {
  if ui.is_pressed(:char('n')) { state.ask_for_name(:new_tool) }
  if ui.is_pressed(:char('s')) { state.mode = :sizing(:width) }
  if ui.is_pressed(:char('p')) { state.review_problems() }
  if ui.is_pressed(:char('t')) { state.requested = :template }
  if state.selected_tool() is not none and ui.is_pressed(:char('T')) {
    state.requested = :trial(state.selected)
  }

  if ui.is_pressed(:char('z')) { state.camera.next_zoom() }
  if ui.is_pressed(:char('u')) { state.undo() }
  if ui.is_pressed(:char('U')) { state.redo() }
  if ui.is_pressed(:char('q')) { ui.quit() }
}
