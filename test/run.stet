// Types into the built program, PROGRAM, on a terminal of its own, and checks what it draws.
import exec
import io
import settings
import tasks
import extra/tui

// `screen` is a terminal emulator, which plays the program's output.
type Run { child: exec.Child, screen: tui.Pane }

fn Run.start() -> Run {
  program = settings.program("PROGRAM") else panic("PROGRAM isn't set")
  options = exec.Start {
    input: :terminal,
    output: :terminal,
    rows: 24,
    columns: 80,
    input_permit: exec.any_input(),
  }

  :started(child) = exec.start("{program} top", options) else panic("it didn't start")
  var run = Run { child, screen: tui.Pane.new(80, 24, 0) }
  run.wait_for("Tools")
  run
}

fn Run.send(self, keys: Str) {
  terminal = Exec.stream(@child, :input) else panic("it has no terminal")
  terminal.add(keys.bytes)
}

fn Run.next_output(self) -> List<u8>? {
  terminal = Exec.stream(@child, :input) else panic("it has no terminal")
  terminal.next()
}

fn Run.text(self) -> Text { @screen.frame(0).text() }

// Plays the next output, and returns false if there's none in this time.
fn Run.play(edit self, time: Duration) -> Bool {
  output = tasks.limit_waits(time, () => @next_output()) catch _ { none }
  _ = @screen.push(output else return false)
  true
}

fn Run.wait_for(edit self, text: Str) {
  while not @text().contains(text) {
    if not @play(10s) { panic("it didn't show {text}, but {@text()}") }
  }
}

fn Run.end(take self, key: Str = "q", code: Int = 0) {
  @send(key)

  // Read to the end, since it can't end while the terminal's buffer is full.
  while tasks.limit_waits(10s, () => @next_output()) is not none {}
  if exec.wait_for_end(@child) != :exited(code) { panic("it didn't end cleanly") }
}

// Runs the program once. Each step is some keys, and a text that the screen then has to show.
fn run_session(steps: [(Str, Str)]) {
  var run = Run.start()
  for (keys, expected) in steps {
    run.send(keys)
    run.wait_for(expected)
  }

  run.end()
}

fn check_file(path: Path, expected: Str) {
  if not io.read_text(path).contains(expected) { panic("a file lacks {expected}") }
}

fn check_two_sessions() {
  run_session([("nRule\rdLLL\r", "Rule"), ("nPunch\rdJ\r", "1 mix-up")])

  // The second run starts from what the first one saved.
  mix_up = "Punch fits in the pocket for Rule, turned right."
  run_session([("p", mix_up), ("pt", "Wrote template.svg")])
  check_file("top/mix-ups.txt", mix_up)
  check_file("top/template.svg", ">Punch<")
}

// Two rules, nearly a meter long, in the far corner of the largest drawer, on the finest grid.
fn check_largest_drawer() {
  sizes = `{"square_mm": 1, "width": 1000, "depth": 1000, "clearance": 2, "wall": 10, "finger": 20}`
  across = "\"{"#".repeat(900)}\""
  upright = List.filled(950, `"#"`).join(",")
  io.save(
    "top/drawer.json",
    """
      \{"sizes": {sizes}, "tools": [
        \{"name": "Short", "left": 40, "top": 980, "picture": [{across}]},
        \{"name": "Long", "left": 980, "top": 30, "picture": [{upright}]}]}
      """,
  )

  mix_up = "Short fits in the pocket for Long, turned right."
  run_session([("p", mix_up), ("pt", "Wrote template.svg")])
  check_file("top/mix-ups.txt", "0 thin spots, 0 tools without a notch, 1 mix-up.")
  check_file("top/template.svg", `<rect width="1000" height="1000"/>`)
  check_file("top/template.svg", "M480,960 500,960 500,978 942,978 942,983 38,983 38,978 480,978Z")
}

// No drawing can be in more pieces than this one.
fn check_most_pieces() {
  sizes = `{"square_mm": 1, "width": 1000, "depth": 1000, "clearance": 1, "wall": 10, "finger": 20}`
  rows = List.filled(500, "\"{"#.".repeat(500)}\", \"\"").join(",")
  dots = "\{\"name\": \"Dots\", \"left\": 0, \"top\": 0, \"picture\": [{rows}]}"
  io.save("top/drawer.json", "\{\"sizes\": {sizes}, \"tools\": [{dots}]}")
  run_session([
    ("l", "1 mm from the left, 0 mm from the top"),
    ("p", "Dots is drawn in 250000 pieces, so a mix-up may be missed."),
    ("pt", "Wrote template.svg"),
    ("T", "Can't write trial.svg: the cut is 1001 x 1001 mm"),
  ])
  check_file("top/mix-ups.txt", "0 mix-ups, 1 tool in pieces.")
}

// A comb with as many teeth as A4 has room for, on the finest grid. Each gap is a thin spot.
fn check_largest_trial() {
  sizes = `{"square_mm": 1, "width": 190, "depth": 277, "clearance": 0, "wall": 2, "finger": 20}`
  (tooth, gap) = ("\"{"#".repeat(190)}\"", `"#"`)
  rows = List.filled_by(277, row => if row % 2 == 0 { tooth } else { gap }).join(",")
  comb = "\{\"name\": \"Comb\", \"left\": 0, \"top\": 0, \"picture\": [{rows}]}"
  io.save("top/drawer.json", "\{\"sizes\": {sizes}, \"tools\": [{comb}]}")
  run_session([("T", "Wrote trial.svg for Comb.")])
  check_file("top/trial.svg", ">Comb (no notch)<")
  check_file("top/trial.svg", "The cut is 277 x 190 mm.")
  check_file("top/trial.svg", "M10,10 287,10 287,200 286,200 286,11 285,11 285,200 ")
}

// Each of forty bars fits in the pocket of every longer one, on the finest grid.
fn check_many_acceptances() {
  sizes = `{"square_mm": 1, "width": 1000, "depth": 1000, "clearance": 2, "wall": 10, "finger": 20}`
  tools = List.filled_by(40, index => {
    place = "\"left\": {30 + 320 * (index % 3)}, \"top\": {40 + 68 * (index / 3)}"
    rows = List.filled(20, "\"{"#".repeat(60 + 5 * index)}\"").join(",")
    "\{\"name\": \"Bar {index}\", {place}, \"picture\": [{rows}]}"
  })

  io.save("top/drawer.json", "\{\"sizes\": {sizes}, \"tools\": [{tools.join(",")}]}")
  run_session([("pAPainted\r", "780 mix-ups (780 accepted)"), ("p", "Tools")])
  run_session([("l", "31 mm from the left"), ("pa", "(779 accepted)"), ("p", "Tools")])
  check_file("top/mix-ups.txt", "It leaves a pocket empty.\nAccepted: Painted\n")
  check_file("top/template.svg", "780 mix-ups (779 accepted).")
}

// Forty round sockets on the finest grid, for which a move is slow. The last one is chosen.
fn start_with_sockets() -> Run {
  sizes = `{"square_mm": 1, "width": 1000, "depth": 700, "clearance": 1, "wall": 10, "finger": 20}`
  tools = List.filled_by(40, index => {
    place = "\"left\": {30 + 70 * (index % 10)}, \"top\": {30 + 70 * (index / 10)}"
    "\{\"name\": \"Socket {index}\", {place}, \"picture\": [{disc(16 + index / 2)}]}"
  })

  io.save("top/drawer.json", "\{\"sizes\": {sizes}, \"tools\": [{tools.join(",")}]}")
  var run = Run.start()
  run.send("\x1b[Z")
  run.wait_for("660 mm from the left, 240 mm from the top")
  run
}

fn disc(across: Int) -> Text {
  rows = List.filled_by(across, y => List.filled_by(across, x => {
    is_in = (2 * x + 1 - across).pow(2) + (2 * y + 1 - across).pow(2) < across.pow(2)
    if is_in { "#" } else { "." }
  }))

  rows.map(row => "\"{row.join("")}\"").join(",")
}

// Types the keys, and returns how long it takes to show the text with the counts of problems.
fn Run.time(edit self, keys: Str, text: Str) -> Duration {
  start = Clock.monotonic()
  @send(keys)
  @wait_for(text)
  @wait_for("without a notch")
  Clock.monotonic() - start
}

// The time of five single moves, which leave the socket where it was.
fn Run.time_five_moves(edit self) -> Duration {
  (@time("k", "239 mm from the top") + @time("j", "240 mm from the top")) * 5 / 2
}

// Presses a key 30 times a second, and returns the longest time that the screen stood still.
fn Run.hold(edit self, key: Str, count: Int) -> Duration {
  start = Clock.monotonic()
  var changed_at = start, longest = 0s
  for pressed in 1..=count {
    @send(key)
    next_key_at = start + 1s * pressed / 30
    while Clock.monotonic() < next_key_at {
      has_changed = @play(next_key_at - Clock.monotonic())
      longest = max(longest, Clock.monotonic() - changed_at)
      if has_changed { changed_at = Clock.monotonic() }
    }
  }

  longest
}

fn check_time(what: Str, taken: Duration, limit: Duration) {
  if taken > limit { panic("{what} took {taken}, and five moves take {limit}") }
}

fn check_held_arrow() {
  var run = start_with_sockets()
  limit = run.time_five_moves()
  check_time("a still screen", run.hold("\x1b[B", 300), limit)
  check_time("arriving", run.time("", "660 mm from the left, 540 mm from the top"), limit)
  _ = run.time("u", "539 mm from the top")

  // The template is read before quitting, which would write it again.
  _ = run.time("{"k".repeat(9)}{"j".repeat(10)}t", "Wrote template.svg")
  written = io.read_text("top/template.svg")
  run.end()
  check_file("top/drawer.json", `"top": 540`)
  if io.read_text("top/template.svg") != written { panic("t wrote the socket in an old place") }
}

// However the drawer is changed, a run of keys costs about as much as one.
fn check_runs_of_changes() {
  var run = start_with_sockets()
  limit = run.time_five_moves()
  for (keys, text) in [
    ("J".repeat(30), "390 mm from the top"),
    ("u".repeat(29), "245 mm from the top"),
    ("U".repeat(28), "385 mm from the top"),
    ("rfv".repeat(10) + "l", "661 mm from the left"),
    ("s" + "h".repeat(30), "Drawer 970 x 700 mm"),
    ("\r" + "x".repeat(10), "Removed Socket 30."),
  ] {
    check_time("showing {text}", run.time(keys, text), limit)
  }

  start = Clock.monotonic()
  run.send("j".repeat(30))
  run.end("\x03", 130)
  check_time("Ctrl-C", Clock.monotonic() - start, limit)
}

// Keys that wait for a slow layout mustn't run together, and so be read as Alt.
fn check_escape_while_busy() {
  var run = start_with_sockets()
  for key in ["jp", "\x1b", "l"] {
    run.send(key)
    _ = tasks.sleep(200ms)
  }

  run.wait_for("661 mm from the left, 241 mm from the top")
  run.end()
}

fn main() {
  check_two_sessions()
  check_largest_drawer()
  check_most_pieces()
  check_largest_trial()
  check_many_acceptances()
  check_runs_of_changes()
  check_escape_while_busy()
  check_held_arrow()
}
