// Holds Down for 10 s in a drawer where a move is slow, and times the built program.
import io
import ./driver { Run, check_file, check_time, start_with_sockets }

// Presses a key 30 times a second, and returns the longest time that the screen stood still.
fn hold(edit run: Run, key: Str, count: Int) -> Duration {
  start = Clock.monotonic()
  var changed_at = start, longest = 0s
  for pressed in 1..=count {
    run.send(key)
    next_key_at = start + 1s * pressed / 30
    while Clock.monotonic() < next_key_at {
      has_changed = run.play(next_key_at - Clock.monotonic())
      longest = max(longest, Clock.monotonic() - changed_at)
      if has_changed { changed_at = Clock.monotonic() }
    }
  }

  longest
}

fn main() {
  var run = start_with_sockets()
  limit = run.time_five_moves()
  check_time("a still screen", hold(edit run, "\x1b[B", 300), limit)
  check_time("arriving", run.time("", "660 mm from the left, 540 mm from the top"), limit)
  _ = run.time("u", "539 mm from the top")

  // The template is read before quitting, which would write it again.
  _ = run.time("{"k".repeat(9)}{"j".repeat(10)}t", "Wrote template.svg")
  written = io.read_text("top/template.svg")
  run.end()
  check_file("top/drawer.json", `"top": 540`)
  if io.read_text("top/template.svg") != written { panic("t wrote the socket in an old place") }
}
