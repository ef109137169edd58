// Types faster than the built program can check a drawer, with every key that changes one.
import io
import tasks
import ./driver { Run, check_file, check_time, start_with_sockets }

// However the drawer is changed, a run of keys costs about as much as one.
fn check_runs_of_changes() {
  var run = start_with_sockets()
  limit = run.time_five_moves()
  for (keys, text) in [
    ("J".repeat(30), "390 mm from the top"),
    ("u".repeat(29), "245 mm from the top"),
    ("U".repeat(28), "385 mm from the top"),
    ("rfv".repeat(10) + "l", "661 mm from the left"),
    ("s" + "h".repeat(30), "Drawer 970 x 700 mm"),
    ("\r" + "x".repeat(10), "Removed Socket 30."),
  ] {
    check_time("showing {text}", run.time(keys, text), limit)
  }

  start = Clock.monotonic()
  run.send("j".repeat(30))
  run.end("\x03", 130)
  check_time("Ctrl-C", Clock.monotonic() - start, limit)
}

// Keys that wait for a slow layout mustn't run together, and so be read as Alt.
fn check_escape_while_busy() {
  var run = start_with_sockets()
  for key in ["jp", "\x1b", "l"] {
    run.send(key)
    _ = tasks.sleep(200ms)
  }

  run.wait_for("661 mm from the left, 241 mm from the top")
  run.end()
}

fn read_outputs() -> (Text, Text) {
  (io.read_text("top/template.svg"), io.read_text("top/mix-ups.txt"))
}

// The socket arrives before its layout does, so the signal comes while that's being worked out.
fn check_signal_while_busy() {
  var run = start_with_sockets()
  run.send("j".repeat(50))
  run.wait_for("290 mm from the top")
  run.terminate()
  check_file("top/drawer.json", `"top": 290`)

  // An ordinary run on that drawer writes the same outputs.
  written = read_outputs()
  Run.start().end()
  if read_outputs() != written { panic("the outputs were for another drawer") }
}

fn main() {
  check_runs_of_changes()
  check_escape_while_busy()
  check_signal_while_busy()
}
