// The screen on which the sizes are chosen. It shows the whole drawer as they change.
import extra/term_ui as ui
import extra/tui { Style }
import ./app { App }
import ./picture { Camera }
import ./sizes { Setting, Sizes }
import ./title_bar
import ./widgets

pub fn show(edit state: App, chosen: Setting) {
  title_bar.show(state)
  var camera = Camera { zoom: :whole }
  sheet = state.drawer.sheet()
  widgets.sheet_with_panel(
    edit camera,
    sheet,
    [sheet],
    (edit picture) => widgets.paint_drawer(
      edit picture,
      state.drawer.value,
      state.layout_if_ready,
      none,
    ),
    "Sizes",
    () => setting_list(state.drawer.sizes, chosen),
  )

  if widgets.pressed_move() is some((dx, dy)) {
    if dx != 0 { state.adjust(chosen, dx) }
    state.mode = :sizing(Setting.all[(Int(chosen) + dy.sign()).floor_mod(Setting.all.size)])
  }

  if ui.is_pressed(:enter) or ui.is_pressed(:escape) { state.mode = :arranging }
  widgets.key_hints("Up/Down choose, Left/Right change, Shift by 5, Enter done")
}

fn setting_list(current: Sizes, chosen: Setting) {
  for setting in Setting.all {
    ui.row(style: Style { reverse: setting == chosen }, () => {
      ui.label(setting.title, width: :fill)
      ui.label("{current.in_mm(setting)} mm")
    })
  }

  ui.separator()
  ui.text(advice(chosen))
}

table advice(setting: Setting) -> Str {
  :width     => "The sheet of foam, from left to right."
  :depth     => "The sheet of foam, from back to front."
  :clearance => "The gap all round a tool. More of it lets more tools into the wrong pockets."
  :wall      => "The least foam to leave between cuts, and at the edge."
  :finger    => "The side of the square that a finger needs beside a tool."
  :square    => "The grid's scale. Careful: this resizes everything, even tools that are drawn."
}
