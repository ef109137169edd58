// foam FOLDER
//
// Lays out pockets for tools in a drawer's foam.
import cli
import io
import screen_io { ScreenIo }
import terminal
import extra/term_ui as ui
import ./app { App }
import ./drawer { Drawer }
import ./drawer_file
import ./folder { Output, Saver }
import ./keyboard { Keys }
import ./layout { Layout }
import ./view
import ./widgets

// Lays out pockets for tools in a drawer's foam. FOLDER keeps one drawer.
data Options { folder: cli.File }

Options is cli.Cli { folder as "FOLDER" }

// Nothing else writes, so every write makes their checks of what drawer.json holds.
claim never uses files except [
  files.read,
  Saver.watch_and_save,
  folder.write_template,
  folder.write_trial,
]

// How long the program has to finish after a signal such as SIGTERM.
const time_to_stop = 5s
const save_interval = 500ms

type State { app: App, saver: Saver, save_failure: Text? = none }

// Work goes on after a failure, and the save is tried again. This is also how she hears that
// someone else has changed the file.
fn autosave(path: Path, edit state: State) {
  if ui.every("save", save_interval) {
    state.save_failure = none
    state.saver.watch_and_save(path, state.app.work()) catch e {
      state.save_failure = "Not saved: {e}"
    }
  }

  if state.save_failure is some(message) { ui.text(message, style: widgets.bad) }
}

// Answers `t` or `T`, and returns what to tell her. It only reads the layout, so it can't change
// the drawer or what undo does.
fn save_and_write(path: Path, output: Output, laid_out: Layout, edit saver: Saver) -> Text {
  {
    saver.watch_and_save(path, laid_out.drawer)
    folder.write(path, output, laid_out)
  } catch e {
    return "Can't write {output.title()}: {e}"
  }

  match output {
    :template => "Wrote template.svg and mix-ups.txt in {path.display()}."
    :trial(tool) => "Wrote trial.svg for {laid_out.drawer.tools[tool].name}."
  }
}

// Leaves the drawer and its outputs in the folder. If it can't be sure of that, it returns why not.
// Unlike `t`, it saves before it works out the layout, since a signal leaves it little time.
fn finish(path: Path, drawn: Drawer, edit saver: Saver) -> LogLine? {
  saver.watch_and_save(path, drawn) catch e { return unwritten("can't save the drawer: {e}") }
  if not saver.has_file() { return none }
  folder.write(path, :template, Layout.new(drawn)) catch e {
    return unwritten("can't write the template: {e}")
  }

  // The file may have been changed while they were written.
  saver.watch(path, drawn) catch e {
    return "{e}, so template.svg and mix-ups.txt may be out of date."
  }

  none
}

fn unwritten(reason: LogLine) -> LogLine {
  "{reason}. template.svg and mix-ups.txt weren't written, and may be out of date."
}

fn show(path: Path, edit state: State) {
  had_layout = state.app.layout_if_ready is not none
  view.show(edit state.app)
  if state.app.requested.take() is some(output) {
    laid_out = state.app.wait_for_layout()
    state.app.notice = save_and_write(path, output, laid_out.value, edit state.saver)
  }

  autosave(path, edit state)
  state.app.lay_out_between_keys(had_layout)
}

// Takes over the terminal, runs the view until it ends, and then puts the terminal back.
fn run_on_screen(path: Path, edit state: State) -> ui.Ending {
  options = ui.Options { uses_mouse: false }
  (ending, received) = terminal.full_screen(time_to_stop, screen => with ScreenIo = screen.io() {
    with Keys = keyboard.Backlog.new() {
      keyboard.reading_ahead(() => with ScreenIo = keyboard.ReadAhead {} {
        ui.run(edit state, options, (edit draft, edit provider) => with ui.View = edit provider {
          show(path, edit draft)
        })
      })
    }
  })

  // If a signal stopped the program, it exits by that signal once main has returned.
  if received is some(signal) { Signals.exit_with_signal(signal) }
  ending
}

pub fn main() -> u8 {
  options = cli.read<Options>("foam") catch e { return cli.report(e) }
  path = options.folder.path()
  saver = Saver.open(path) catch e { return io.report(1, "foam: {e}") }
  var state = State { app: App.new(saver.saved), saver }
  ending = run_on_screen(path, edit state) catch e {
    return io.report(1, "foam: can't use the terminal: {e}")
  }

  drawn = state.app.work()
  if finish(path, drawn, edit state.saver) is some(trouble) {
    Console.print(drawer_file.encode(drawn))
    return io.report(1, "foam: {trouble} Your drawer is printed above.")
  }

  match ending {
    :quit => 0
    :interrupted => 130  // as a shell reports Ctrl-C
  }
}
