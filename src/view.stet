// The main screen, on which the pockets are arranged.
import extra/term_ui as ui
import extra/tui { Style }
import ./app { App }
import ./drawing_screen
import ./grid { Rect }
import ./layout { Layout }
import ./sizes_screen
import ./widgets

pub fn show(edit state: App) {
  // A notice stays until the next key.
  ui.intercept_keys(_ => {
    state.notice.clear()
    false
  })

  match state.mode {
    :arranging => arranging_screen(edit state)
    :naming(_) => {
      arranging_screen(edit state)
      name_dialog(edit state)
    }
    :drawing(_) => drawing_screen.show(edit state)
    :sizing(setting) => sizes_screen.show(edit state, setting)
  }

  ui.text(if state.notice.is_empty() { " " } else { state.notice }, style: Style { color: :yellow })
}

fn arranging_screen(edit state: App) {
  // These come before the list of tools, which would otherwise take the arrow keys.
  if state.selected_tool() is not none { tool_keys(edit state) }
  drawer_keys(edit state)

  (laid_out, selected) = (state.layout, state.selected)
  focus = if laid_out.cuts.get(selected) is some(cut) {
    cut.pocket.bounds.grown(laid_out.drawer.sizes.finger + laid_out.drawer.sizes.wall)
  } else {
    Rect.at(0, 0, 1, 1)
  }

  widgets.sheet_with_panel(
    edit state.camera,
    laid_out.drawer.sheet(),
    focus,
    (edit shown) => widgets.paint_layout(edit shown, laid_out.value, selected),
    "Tools",
    () => tool_list(laid_out.value, selected),
  )

  if not laid_out.cuts.is_empty() { widgets.key_hints(tool_hints) }
  widgets.key_hints(drawer_hints)
}

fn tool_list(laid_out: Layout, selected: Size) {
  tools = laid_out.drawer.tools
  if tools.is_empty() {
    return ui.text("The drawer is empty. Press n to draw the first tool.")
  }

  _ = ui.list("tools", tools.size, selected, takes_focus: false, index => {
    ui.label(tools[index].name)
  })
}

const tool_hints = "Tab next, Arrows move, r turn, f/v flip, d draw, c copy, N rename, x remove"

fn tool_keys(edit state: App) {
  if widgets.pressed_move() is some((dx, dy)) { state.slide(dx, dy) }
  if ui.is_pressed(:tab) { state.select_next(1) }
  if ui.is_pressed(:tab, mods: :shift) { state.select_next(-1) }
  if ui.is_pressed(:char('r')) { state.turn(:right) }
  if ui.is_pressed(:char('f')) { state.turn(:flipped) }
  if ui.is_pressed(:char('v')) { state.turn(:flipped_round) }
  if ui.is_pressed(:char('d')) { state.start_redrawing() }
  if ui.is_pressed(:char('c')) { state.ask_for_name(:copied_tool) }
  if ui.is_pressed(:char('N')) { state.ask_for_name(:new_name) }
  if ui.is_pressed(:char('x')) { state.remove() }
}

const drawer_hints = "n new, s sizes, z zoom, u/U undo/redo, q quit"

fn drawer_keys(edit state: App) {
  if ui.is_pressed(:char('n')) { state.ask_for_name(:new_tool) }
  if ui.is_pressed(:char('s')) { state.mode = :sizing(:width) }
  if ui.is_pressed(:char('z')) { state.camera.next_zoom() }
  if ui.is_pressed(:char('u')) { state.undo() }
  if ui.is_pressed(:char('U')) { state.redo() }
  if ui.is_pressed(:char('q')) { ui.quit() }
}

fn name_dialog(edit state: App) {
  :naming(naming) = state.mode else return
  ui.dialog("name", naming.purpose.title, () => {
    if edit state.mode is :naming(current) and ui.text_input("typed", edit current.typed) {
      state.accept_name()
    }

    if ui.is_pressed(:escape) { state.mode = :arranging }
    widgets.key_hints("Enter accept, Esc cancel")
  })
}
