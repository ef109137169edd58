// Starts runs of the real main on a simulated machine, types at them and looks at what they leave,
// for the tests. Time is simulated, so waiting takes no time.
import io
import extra/tui
import server/scenarios { HostProcess, becomes_true, main_host, start_command }
import server/scenarios { read_file, write_file }
import ./drawer { Drawer }
import ./drawer_file
import ./layout { Layout }
import ./main as program
import ./report
import ./template

pub fn on_a_machine(scene: fn()) { scenarios.run(program.main, autostart: false, scene) }

// Opens the folder called top.
pub fn start_run() -> HostProcess {
  run = start_command("top", has_terminal: true)
  expect shows(run, "Tools")
  run
}

pub fn start_with(saved: Drawer) -> HostProcess {
  write_file("top/drawer.json", drawer_file.encode(saved))
  start_run()
}

// Types each key, and leaves a second after it.
pub fn press(run: HostProcess, keys: [Str]) {
  for key in keys {
    run.type_text(key)
    scenarios.wait(1s)
  }
}

pub fn screen(run: HostProcess) -> Text {
  var pane = tui.Pane.new(80, 24, 0)
  _ = pane.push(run.terminal_output().bytes)
  pane.frame(0).text()
}

pub fn shows(run: HostProcess, text: Str) -> Bool {
  becomes_true(2s, () => screen(run).contains(text))
}

// Replays all of its output, and looks at the screen after every few bytes.
pub fn was_shown(run: HostProcess, text: Str) -> Bool {
  var pane = tui.Pane.new(80, 24, 0)
  for piece in run.terminal_output().bytes.chunks(8) {
    _ = pane.push(piece)
    if pane.frame(0).text().contains(text) { return true }
  }

  false
}

// What it printed once it had left the full screen.
pub fn last_words(run: HostProcess) -> Text {
  output = run.terminal_output().split_text("\x1b[?1049l").last() else panic("there's a last part")
  output.replace("\r\n", "\n")
}

pub fn saved_drawer() -> Drawer {
  drawer_file.decode(read_file("top/drawer.json") else panic("nothing was saved"))
}

pub fn files() -> List<Text?> {
  ["drawer.json", "template.svg", "mix-ups.txt"].map(name => read_file("top/{name}"))
}

// Everything that's in the folder, or none if there's no folder.
pub fn file_names() -> List<Text>? {
  main_host().run_function(() => if io.exists("top") { io.list_names("top") } else { none })
}

pub fn expect_outputs_for(drawn: Drawer) {
  laid_out = Layout.new(drawn)
  expect read_file("top/template.svg") == template.svg(laid_out)
  expect read_file("top/mix-ups.txt") == report.text(laid_out)
}

// Quits with q or Ctrl-C, which has to leave this drawer and its outputs in the folder.
pub fn expect_to_save(run: HostProcess, drawn: Drawer, key: Str = "q") {
  run.type_text(key)
  expect run.wait_for_exit(2s) == (if key == "q" { 0 } else { 130 }) and last_words(run) == ""
  expect saved_drawer() == drawn
  expect_outputs_for(drawn)
}

// Quits with q or Ctrl-C, which has to print this drawer and leave the files alone.
pub fn expect_to_hand_back(run: HostProcess, drawn: Drawer, key: Str = "q") {
  before = files()
  run.type_text(key)
  expect run.wait_for_exit(2s) == 1 and files() == before
  expect last_words(run).starts_with(drawer_file.encode(drawn))
  expect last_words(run)
    .contains("template.svg and mix-ups.txt weren't written, and may be out of date")
}
