import sim
import system { FakeDisk }
import tasks
import ./samples { drawer_of, drawn, small }

with Fs, Disk, FileInfo, FileControl = FakeDisk.new()

fn version(length: Int) -> Drawer { drawer_of(small, [drawn("#".repeat(length))]) }

test "whatever fails, the file holds the last drawer that was saved, or a later one" {
  var saver = Saver.open("top"), last_saved = 1
  saver.watch_and_save("top", version(1))
  simulate(
    () => for length in 2..=3 {
      saver.watch_and_save("top", version(length)) catch _ { continue }
      last_saved = length
    }
  )

  is_power_cut = each(true, false)
  if is_power_cut { Disk.restart(Sim.below(9)) }
  expect [1, 2, 3][last_saved - 1..].map(length => version(length)).has(load("top"))

  // A power cut ends the run. Otherwise, it doesn't take one of its own saves for someone else's.
  if is_power_cut { saver = Saver.open("top") }
  saver.watch_and_save("top", version(4))
  expect load("top") == version(4)
}

test "of two runs that save at once, one wins and the other is told" {
  start = Saver.open("top")
  won = tasks.map([1, 2], length => {
    var saver = copy start
    saver.watch_and_save("top", version(length)) catch :changed_elsewhere { return false }
    true
  })

  expect won[0] != won[1] and load("top") == version(if won[0] { 1 } else { 2 })
}

test "a file that's damaged while the program runs is left alone" {
  var saver = Saver.open("top")
  saver.watch_and_save("top", version(1))
  io.save("top/drawer.json", "oops")
  expect saver.watch_and_save("top", version(2)) fails :unreadable(_)
  expect io.read_text("top/drawer.json") == "oops"
}

test "a file whose tools are refused is left alone too" {
  var saver = Saver.open("top")
  blank = drawer_file.encode(version(2)).replace("##", "..")
  io.make_folders("top")
  io.save("top/drawer.json", blank)
  expect load("top") fails :unreadable(_)
  expect saver.watch_and_save("top", version(1)) fails :unreadable(_)
  expect write_template("top", Layout.new(version(1))) fails :unreadable(_)
  expect io.read_text("top/drawer.json") == blank
}

test "a run doesn't write over another's drawer because it once failed to save the same one" {
  var first = Saver.open("top"), second = Saver.open("top")
  Fs.free_bytes = 0
  expect first.watch_and_save("top", version(1)) fails io.Error { reason: :full, .. }
  Fs.free_bytes = 1_000_000
  second.watch_and_save("top", version(1))
  expect first.watch_and_save("top", version(2)) fails :changed_elsewhere
  expect load("top") == version(1)
}

// There are few drawers, so that the runs often come to the same one.
type Length = Int where 1 <= it <= 3
type Window = Int where 0 <= it <= 2
type Change = Int where 0 <= it <= 7

// A run saves a drawer. `failing_change` is how many changes the disk takes before it fails one.
data Turn { window: Window, length: Length, failing_change: Change? }
type Turns = List<Turn> where it.size <= 30

test "a run saves over the drawer that it last opened or saved, and over no other" (turns: Turns) {
  var creator = Saver.open("top")
  creator.watch_and_save("top", version(1))
  var savers = List.filled(3, Saver.open("top")), last_own = List.filled(3, version(1))
  for Turn { window, length, failing_change } in turns {
    (before, shown) = (load("top"), version(length))
    Fs.failing_changes = if failing_change is some(count) { [count] } else { [] }
    var is_saved = true
    savers[window].watch_and_save("top", shown) catch _ { is_saved = false }
    Fs.failing_changes = []

    may_save = before == last_own[window] or before == shown
    after = load("top")
    expect after == before or (may_save and after == shown)
    if is_saved { expect after == shown }
    if failing_change is none { expect is_saved == may_save }
    if after == shown { last_own[window] = shown }
  }
}

test "once a save has succeeded, it survives a power cut, even if an earlier try failed" {
  var saver = Saver.open("top")
  saver.watch_and_save("top", version(1))
  Fs.failing_changes = [each(0..=7)]
  saver.watch_and_save("top", version(2)) catch _ { saver.watch_and_save("top", version(2)) }
  Disk.restart(each(0..9))
  expect load("top") == version(2)
}
