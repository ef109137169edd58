// These tests run the real main on a fake terminal. Time is simulated, so waiting takes no time.
import sockets { FakeSignals }
import system { FakeDisk, FakeEnv, FakeLog, FakeStdin, FakeStdout }
import unix { FakeTerminal }
import extra/tui
import ./drawer { Drawer }
import ./grid { Rect }
import ./layout { Layout }
import ./report
import ./samples { four_bars, three_accepted }
import ./template
import ./trial

with Env = FakeEnv { vars: Map(), arguments: ["top"] },
  Fs, Disk, FileInfo, FileControl = FakeDisk.new(),
  Log = FakeLog.new(),
  Signals = FakeSignals.new(),
  Stdin = FakeStdin { input: [], stays_open: true },
  Stdout, Console = FakeStdout.new(),
  Terminal = FakeTerminal.new()

// Replays the output on a terminal, and looks at the screen after every few bytes.
fn was_shown(text: Str) -> Bool {
  var pane = tui.Pane.new(80, 24, 0)
  for piece in Stdout.out.chunks(8) {
    _ = pane.push(piece)
    if pane.frame(0).text().contains(text) { return true }
  }

  false
}

test "q quits, and the terminal is put back" {
  // If the q were lost, the program would rightly keep running.
  run_as_written()
  Stdin.after(2s, "q")
  expect main() == 0 and Terminal.mode is :normal
  expect Stdout.out.contains("Tools")
}

test "Ctrl-C isn't a success" {
  run_as_written()
  Stdin.after(1s, "\x03")
  expect main() == 130
}

test "the terminal is put back after SIGTERM" {
  run_as_written()  // If the signal were lost, the program would rightly keep running.
  Signals.after(1s, :term)
  _ = main()
  expect Terminal.mode is :normal and Signals.exit_signal == :term
}

test "it says so if there's no terminal" {
  Terminal.attached = false
  expect main() == 1 and Log.lines.any(line => line.contains("can't use the terminal"))
}

test "a file that isn't a drawer is left alone" {
  run_as_written()
  io.make_folders("top")
  io.save("top/drawer.json", "shopping list")
  Stdin.after(1s, "q")
  expect main() == 1 and io.read_text("top/drawer.json") == "shopping list"
  expect Log.lines.any(line => line.contains("doesn't hold a valid drawer"))
}

test "a drawing is saved however the program ends, even if it isn't finished" {
  run_as_written()
  Stdin.after(1100ms, "nAwl\rdll")
  ending = each("\rq", "\x03", "")
  if ending.is_empty() { Signals.after(1200ms, :term) } else { Stdin.after(1200ms, ending) }
  _ = main()
  expect folder.load("top").tools.map(tool => tool.silhouette.picture()) == [["###"]]
}

test "a drawer that can't be saved is printed at the end" {
  run_as_written()
  Fs.free_bytes = 0
  Stdin.after(1s, "nAwl\rdll\r")
  Stdin.after(3s, "q")
  expect main() == 1
  expect was_shown("Not saved") and Stdout.out.contains(`"name": "Awl"`)
}

test "t writes the template and the mix-ups, and they're brought up to date at the end" {
  run_as_written()
  Stdin.after(1s, "nAwl\rdll\rt")
  Stdin.after(2s, "c too\rq")
  expect main() == 0 and was_shown("Wrote template.svg")
  expect io.read_text("top/template.svg").contains(">Awl too<")
  expect io.read_text("top/mix-ups.txt").contains("Awl too fits in the pocket for Awl,")
}

test "a template that can't be written is reported" {
  run_as_written()
  io.make_folders("top/template.svg")
  Stdin.after(1s, "nAwl\rdll\rt")
  Stdin.after(2s, "q")
  expect main() == 1 and was_shown("Can't write the template")
  expect Stdout.out.contains(`"name": "Awl"`)
  expect Log.lines.any(line => line.contains("may be out of date"))
  expect folder.load("top").tools.size == 1
}

test "opening a new folder and quitting leaves nothing behind" {
  run_as_written()
  Stdin.after(2s, "q")
  expect main() == 0 and not io.exists("top")
}

fn start_with(saved: Drawer) {
  run_as_written()
  io.make_folders("top")
  io.save("top/drawer.json", drawer_file.encode(saved))
}

fn has_trial_for(drawn: Drawer, tool: Size) -> Bool {
  io.read_text("top/trial.svg") == trial.svg(Layout.new(drawn), tool)
}

fn expect_the_usual_files(drawn: Drawer) {
  expect io.list_names("top") == ["drawer.json", "mix-ups.txt", "template.svg", "trial.svg"]
  expect folder.load("top") == drawn
  expect io.read_text("top/template.svg") == template.svg(Layout.new(drawn))
  expect io.read_text("top/mix-ups.txt") == report.text(Layout.new(drawn))
}

test "T writes the trial page, and changes no tool, size or acceptance" {
  start_with(three_accepted())
  Stdin.after(1s, "T")
  Stdin.after(2s, "u")
  Stdin.after(3s, "q")
  expect main() == 0 and was_shown("Wrote trial.svg for Punch.") and was_shown("nothing to undo")
  expect has_trial_for(three_accepted(), 0)
  expect_the_usual_files(three_accepted())
}

test "a later T replaces the trial page, and t and quitting leave it alone" {
  start_with(four_bars())
  Stdin.after(1s, "T\t\t\tT\t\ttq")
  expect main() == 0 and has_trial_for(four_bars(), 3)
  expect_the_usual_files(four_bars())
}

test "the trial page has a name that was just typed, and undo takes back only the name" {
  start_with(four_bars())
  Stdin.after(1100ms, "N{"\x7f".repeat(5)}Pin <3> & co\rTuq")
  expect main() == 0 and io.read_text("top/trial.svg").contains(">Pin &lt;3&gt; &amp; co<")
  expect_the_usual_files(four_bars())
}

test "the trial page has the tool as it was just moved, and T leaves redo alone" {
  start_with(four_bars())
  Stdin.after(1100ms, "HHjuTUq")
  var moved = four_bars()
  moved.slide(0, -8, 0)
  expect main() == 0 and has_trial_for(moved, 0)
  moved.slide(0, 0, 1)
  expect_the_usual_files(moved)
}

test "a trial page that can't be written is reported, and work goes on" {
  start_with(four_bars())
  io.make_folders("top/trial.svg")
  Stdin.after(1s, "T")
  Stdin.after(2s, "lq")
  expect main() == 0 and not was_shown("Wrote")
  expect was_shown(`Can't write trial.svg: "top/trial.svg": it's a folder`)
  var moved = four_bars()
  moved.slide(0, 1, 0)
  expect_the_usual_files(moved)
}

test "a cut that's too large for A4 is refused with its size, and the last page stays" {
  var made = four_bars()
  made.put(1, "Rule", samples.solid(Rect.at(32, 8, 2, 54)))
  start_with(made)
  Stdin.after(1s, "T\tT")
  Stdin.after(2s, "q")
  expect main() == 0 and has_trial_for(made, 0) and not was_shown("Wrote trial.svg for Rule")
  expect was_shown("Can't write trial.svg: the cut is 280 x 35 mm, and A4 has room for 277 x 190.")
}

test "with no tools, T does nothing" {
  run_as_written()
  Stdin.after(1s, "T")
  Stdin.after(2s, "q")
  expect main() == 0 and not io.exists("top") and not was_shown("trial.svg")
}

test "T writes nothing from a dialog or another screen" {
  start_with(four_bars())
  Stdin.after(1s, "{each("n", "N", "d", "s", "p", "pa")}T")
  Stdin.after(2s, "\x03")
  expect main() == 130 and not io.exists("top/trial.svg")
}

// Types each key, and leaves a second between them.
fn type_slowly(keys: [Str]) {
  for index, key in keys { Stdin.after(1s * (index + 1), key) }
}

test "Alt-B goes back a word in a name, and Alt-X removes nothing" {
  start_with(four_bars())
  (before, after) = each(("", ""), ("s", "\x1b"), ("n", "\x1b"))
  type_slowly(["N", "\x1bb", "Hex ", "\r", before, "\x1bx", after, "q", "\x03"])
  var renamed = four_bars()
  renamed.put(0, "Hex Punch", renamed.tools[0].silhouette)
  expect main() == 0 and folder.load("top") == renamed
}

test "Alt-F goes forward a word in a name, and doesn't flip the tool" {
  var made = Drawer.new(four_bars().sizes)
  hex_key = samples.drawn("#..... #..... ######", 8, 8)
  made.put(0, "Hex key", hex_key)
  start_with(made)
  typed = each("", "agon")
  type_slowly(["N", "\x1b[H", "\x1bf", typed, "\r", "q"])
  made.put(0, "Hex{typed} key", hex_key)
  expect main() == 0 and folder.load("top") == made
}

test "Alt-B and Alt-F move by a word in a reason" {
  start_with(four_bars())
  type_slowly(["pjjjjjAFile has handle", "\x1bb\x1bb\x1bf", " a red\r", "pq", "\x03"])
  expect main() == 0 and folder.load("top") == three_accepted()
}

test "Esc on its own closes the name box" {
  start_with(four_bars())
  Stdin.after(1s, "N too\x1b")
  Stdin.after(1060ms, "q")
  Stdin.after(2s, "\x03")
  expect main() == 0 and folder.load("top") == four_bars()
}

test "keys that come just before the input ends still count" {
  start_with(four_bars())
  Stdin.stays_open = false
  Stdin.after(1s, "j".repeat(5))
  var moved = four_bars()
  moved.slide(0, 0, 5)
  expect main() == 130 and folder.load("top") == moved
}
