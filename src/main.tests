// These tests run the real main on a fake terminal. Time is simulated, so waiting takes no time.
import sockets { FakeSignals }
import system { FakeDisk, FakeEnv, FakeLog, FakeStdin, FakeStdout }
import unix { FakeTerminal }

with Env = FakeEnv { vars: Map(), arguments: ["top"] },
  Fs, Disk, FileInfo, FileControl = FakeDisk.new(),
  Log = FakeLog.new(),
  Signals = FakeSignals.new(),
  Stdin = FakeStdin { input: [], stays_open: true },
  Stdout, Console = FakeStdout.new(),
  Terminal = FakeTerminal.new()

test "q quits, and the terminal is put back" {
  // If the q were lost, the program would rightly keep running.
  run_as_written()
  Stdin.after(2s, "q")
  expect main() == 0 and Terminal.mode is :normal
  expect Stdout.out.contains("Tools")
}

test "Ctrl-C isn't a success" {
  run_as_written()
  Stdin.after(1s, "\x03")
  expect main() == 130
}

test "the terminal is put back after SIGTERM" {
  run_as_written()  // If the signal were lost, the program would rightly keep running.
  Signals.after(1s, :term)
  _ = main()
  expect Terminal.mode is :normal and Signals.exit_signal == :term
}

test "it says so if there's no terminal" {
  Terminal.attached = false
  expect main() == 1 and Log.lines.any(line => line.contains("can't use the terminal"))
}

test "a file that isn't a drawer is left alone" {
  run_as_written()
  io.make_folders("top")
  io.save("top/drawer.json", "shopping list")
  Stdin.after(1s, "q")
  expect main() == 1 and io.read_text("top/drawer.json") == "shopping list"
  expect Log.lines.any(line => line.contains("doesn't hold a valid drawer"))
}

test "a drawing is saved however the program ends, even if it isn't finished" {
  run_as_written()
  Stdin.after(1100ms, "nAwl\rdll")
  ending = each("\rq", "\x03", "")
  if ending.is_empty() { Signals.after(1200ms, :term) } else { Stdin.after(1200ms, ending) }
  _ = main()
  expect folder.load("top").tools.map(tool => tool.silhouette.picture()) == [["###"]]
}

test "a drawer that can't be saved is printed at the end" {
  run_as_written()
  Fs.free_bytes = 0
  Stdin.after(1s, "nAwl\rdll\r")
  Stdin.after(3s, "q")
  expect main() == 1
  expect Stdout.out.contains("Not saved") and Stdout.out.contains(`"name": "Awl"`)
}
