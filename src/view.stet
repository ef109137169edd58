// Chooses the screen for the App's mode, and shows any notice below it.
import extra/term_ui as ui
import extra/tui { Style }
import ./app { App }
import ./arranging_screen
import ./boxes
import ./drawing_screen
import ./problems_screen
import ./sizes_screen

pub fn show(edit state: App) {
  // A notice stays until the next key, which then goes on to the screen as usual.
  ui.intercept_keys(_ => {
    state.notice.clear()
    false
  })

  match state.mode {
    :arranging => arranging_screen.show(edit state)
    :naming(_) => {
      arranging_screen.show(edit state)
      boxes.name_box(edit state)
    }
    :drawing(_) => drawing_screen.show(edit state)
    :sizing(setting) => sizes_screen.show(edit state, setting)
    :reviewing(problem) => problems_screen.show(edit state, problem)
    :accepting(accepting) => {
      problems_screen.show(edit state, accepting.problem)
      boxes.reason_box(edit state)
    }
  }

  ui.text(if state.notice.is_empty() { " " } else { state.notice }, style: Style { color: :yellow })
}
