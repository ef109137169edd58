// Chooses the screen for the App's mode, and shows any notice below it.
import extra/term_ui as ui
import extra/tui { Style }
import ./app { App }
import ./arranging_screen
import ./drawing_screen
import ./problems_screen
import ./sizes_screen
import ./title_bar
import ./widgets

pub fn show(edit state: App) {
  ui.intercept_keys(event => {
    // A notice stays until the next key.
    state.notice.clear()

    // A box has Alt-B and Alt-F to move by a word, and no other letter does anything with Alt.
    event is :key(:char(letter), :alt) and letter is not 'b' | 'f'
  })

  // The problems can't be listed without the layout, and the title has to agree with them.
  if state.mode is :reviewing(_) | :accepting(_) { state.check() }
  title_bar.show(state)
  match state.mode {
    :arranging => arranging_screen.show(edit state)
    :naming(_) => {
      arranging_screen.show(edit state)
      name_dialog(edit state)
    }
    :drawing(_) => drawing_screen.show(edit state)
    :sizing(setting) => sizes_screen.show(edit state, setting)
    :reviewing(problem) => problems_screen.show(edit state, problem)
    :accepting(accepting) => {
      problems_screen.show(edit state, accepting.problem)
      problems_screen.reason_dialog(edit state)
    }
  }

  ui.text(if state.notice.is_empty() { " " } else { state.notice }, style: Style { color: :yellow })
}

fn name_dialog(edit state: App) {
  :naming(naming) = state.mode else return
  ui.dialog("name", naming.purpose.title, () => {
    if edit state.mode is :naming(current) and ui.text_input("typed", edit current.typed) {
      state.accept_name()
    }

    if ui.is_pressed(:escape) { state.mode = :arranging }
    widgets.key_hints("Enter accept, Esc cancel")
  })
}
