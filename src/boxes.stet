// The boxes in which she types a name or a reason.
import extra/term_ui as ui
import ./app { App }
import ./widgets

pub fn name_box(edit state: App) {
  :naming(naming) = edit state.mode else return
  title = naming.purpose.title
  match text_box("name", title, "Enter accept, Esc cancel", edit naming.typed) {
    :typing => {}
    :entered => state.finish_naming()
    :canceled => state.mode = :arranging
  }
}

pub fn reason_box(edit state: App) {
  :accepting(accepting) = edit state.mode else return
  title = "Reason for accepting {accepting.mix_ups.size.with_noun("mix-up", "mix-ups")}"
  match text_box("reason", title, "Enter accept, Ctrl-U clear, Esc cancel", edit accepting.typed) {
    :typing => {}
    :entered => state.finish_accepting()
    :canceled => state.mode = :reviewing(accepting.problem)
  }
}

type Outcome = typing | entered | canceled

fn text_box(name: Str, title: Str, hints: Str, edit typed: Text) -> Outcome {
  // Alt-B and Alt-F move by a word. No other letter does anything with Alt, not even Alt-D, with
  // which the input would delete a word.
  ui.intercept_keys(event => event is :key(:char(letter), :alt) and letter is not 'b' | 'f')

  var outcome = Outcome.typing
  ui.dialog(name, title, () => {
    if ui.text_input("typed", edit typed) { outcome = :entered }
    if ui.is_pressed(:escape) { outcome = :canceled }
    widgets.key_hints(hints)
  })

  outcome
}
