// Runs the built program, PROGRAM, on a terminal of its own, for the scripts here.
import exec
import io
import settings
import tasks
import extra/tui
import ./drawers { Sizes, Tool, disc, save_drawer }

// `screen` is a terminal emulator, which plays the program's output.
pub type Run { child: exec.Child, screen: tui.Pane }

pub fn Run.start() -> Run {
  program = settings.program("PROGRAM") else panic("PROGRAM isn't set")
  options = exec.Start {
    input: :terminal,
    output: :terminal,
    rows: 24,
    columns: 80,
    input_permit: exec.any_input(),
  }

  :started(child) = exec.start("{program} top", options) else panic("it didn't start")
  var run = Run { child, screen: tui.Pane.new(80, 24, 0) }
  run.wait_for("Tools")
  run
}

pub fn Run.send(self, keys: Str) {
  terminal = Exec.stream(@child, :input) else panic("it has no terminal")
  terminal.add(keys.bytes)
}

fn Run.next_output(self) -> List<u8>? {
  terminal = Exec.stream(@child, :input) else panic("it has no terminal")
  terminal.next()
}

fn Run.text(self) -> Text { @screen.frame(0).text() }

// Plays the next output, and returns false if there's none in this time.
pub fn Run.play(edit self, time: Duration) -> Bool {
  output = tasks.limit_waits(time, () => @next_output()) catch _ { none }
  _ = @screen.push(output else return false)
  true
}

pub fn Run.wait_for(edit self, text: Str) {
  while not @text().contains(text) {
    if not @play(10s) { panic("it didn't show {text}, but {@text()}") }
  }
}

pub fn Run.end(take self, key: Str = "q", code: Int = 0) {
  @send(key)
  @expect_to_end(:exited(code))
}

const sigterm = 15

pub fn Run.terminate(take self) {
  if Exec.signal(@child, :term, false) is not :done { panic("it couldn't be signaled") }
  @expect_to_end(:killed(sigterm))
}

// It also has to leave nothing printed on the terminal.
fn Run.expect_to_end(edit self, expected: exec.StopResult) {
  // Read to the end, since it can't end while the terminal's buffer is full.
  while tasks.limit_waits(10s, () => @next_output()) is some(output) { _ = @screen.push(output) }
  if exec.wait_for_end(@child) != expected { panic("it didn't end cleanly") }
  if not @text().is_blank() { panic("it printed {@text()}") }
}

pub fn check_file(path: Path, expected: Str) {
  if not io.read_text(path).contains(expected) { panic("a file lacks {expected}") }
}

// Forty round sockets on the finest grid, for which a move is slow. The last one is chosen.
pub fn start_with_sockets() -> Run {
  sockets = List.filled_by(40, index => Tool {
    name: "Socket {index}",
    left: 30 + 70 * (index % 10),
    top: 30 + 70 * (index / 10),
    picture: disc(16 + index / 2),
  })

  save_drawer(Sizes { depth: 700, clearance: 1 }, sockets)
  var run = Run.start()
  run.send("\x1b[Z")
  run.wait_for("660 mm from the left, 240 mm from the top")
  run
}

// Types the keys, and returns how long it takes to show the text with the counts of problems.
pub fn Run.time(edit self, keys: Str, text: Str) -> Duration {
  start = Clock.monotonic()
  @send(keys)
  @wait_for(text)
  @wait_for("without a notch")
  Clock.monotonic() - start
}

// The time of five single moves, which leave the socket where it was.
pub fn Run.time_five_moves(edit self) -> Duration {
  (@time("k", "239 mm from the top") + @time("j", "240 mm from the top")) * 5 / 2
}

pub fn check_time(what: Str, taken: Duration, limit: Duration) {
  if taken > limit { panic("{what} took {taken}, and five moves take {limit}") }
}
