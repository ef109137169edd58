// These tests check that the real main keeps her drawer, or else tells her and hands it back.
import sim
import server/scenarios { main_host, read_file, remove_file, start_command, write_file }
import ./drawer { Drawer }
import ./drawer_file
import ./layout { Layout }
import ./runs { expect_outputs_for, expect_to_hand_back, expect_to_save, file_names, files }
import ./runs { last_words, on_a_machine, press, saved_drawer, screen, shows }
import ./runs { start_run, start_with }
import ./samples { four_bars, punch_moved }
import ./sizes { Sizes }
import ./template

with scenarios

test "opening a new folder and quitting leaves nothing behind" {
  on_a_machine(() => {
    run = start_run()
    scenarios.wait(2s)
    run.type_text("q")
    expect run.wait_for_exit(2s) == 0 and file_names() is none
  })
}

test "a folder with an old template and no drawer.json opens as new, and is left as it is" {
  on_a_machine(() => {
    expect_to_save(start_with(four_bars()), four_bars())
    remove_file("top/drawer.json")
    run = start_run()
    expect shows(run, "The drawer is empty.") and not shows(run, "Not saved")
    press(run, ["q"])
    expect run.exit_code() == 0 and last_words(run) == ""
    expect file_names() == ["mix-ups.txt", "template.svg"]
    expect_outputs_for(four_bars())
  })
}

test "a file that isn't a drawer is left alone" {
  on_a_machine(() => {
    write_file("top/drawer.json", "shopping list")
    run = start_command("top", has_terminal: true)
    expect run.wait_for_exit(2s) == 1 and read_file("top/drawer.json") == "shopping list"
    expect last_words(run).contains("doesn't hold a valid drawer")
  })
}

test "a drawing is saved however the program ends, even if it isn't finished" {
  on_a_machine(() => {
    run = start_run()
    run.type_text("nAwl\rdll")
    scenarios.wait(100ms)
    expect file_names() is none  // So it's the ending that saves it.
    ending = each("\rq", "\x03", "")
    if ending.is_empty() { run.signal(:term) } else { run.type_text(ending) }
    expect run.wait_for_exit(2s) is not none
    expect saved_drawer().tools.map(tool => tool.silhouette.picture()) == [["###"]]
  })
}

test "a drawer that can't be saved is printed at the end" {
  on_a_machine(() => {
    main_host().edit_disk((edit disk) => disk.free_bytes = 0)
    run = start_run()
    press(run, ["nAwl\rdll\r"])
    expect shows(run, "Not saved")
    run.type_text("q")
    expect run.wait_for_exit(2s) == 1 and last_words(run).contains(`"name": "Awl"`)
  })
}

test "a drawing is saved within a second, so a kill doesn't lose it" {
  on_a_machine(() => {
    run = start_run()
    run.type_text("nAwl\rdll{each("", "\r", "\rn", "\rs")}")
    scenarios.wait(1s)
    run.signal(:kill)
    expect saved_drawer().tools.map(tool => tool.silhouette.picture()) == [["###"]]
  })
}

test "with three runs on one drawer, no drawing is lost and the outputs match what's saved" {
  on_a_machine(() => {
    (first, second, idle) = (start_run(), start_run(), start_run())
    first.type_text("nAwl\rdll\rc too\rq")
    expect first.wait_for_exit(2s) == 0

    second.type_text("nFile\rdjj\rt")
    expect shows(second, "Can't write the template: someone else has changed drawer.json")
    second.type_text("q")
    expect second.wait_for_exit(2s) == 1 and second.terminal_output().contains(`"name": "File"`)

    idle.type_text("tq")
    expect idle.wait_for_exit(2s) == 1 and idle.terminal_output().contains(`"tools": []`)

    expect saved_drawer().tools.map(tool => tool.name) == ["Awl", "Awl too"]
    expect_outputs_for(saved_drawer())
  })
}

test "an edit to drawer.json is flagged, and quitting prints her drawer" {
  on_a_machine(() => {
    run = start_with(four_bars())
    press(run, ["t", "L", "L"])
    write_file("top/drawer.json", drawer_file.encode(punch_moved(10, 0)).replace("Drift", "Awl"))
    expect shows(run, "someone else has changed drawer.json")
    expect_to_hand_back(run, punch_moved(10, 0), each("q", "\x03"))
    expect read_file("top/template.svg") == template.svg(Layout.new(four_bars()))
  })
}

test "a new drawing isn't lost if drawer.json is replaced or deleted" {
  on_a_machine(() => {
    run = start_with(four_bars())
    press(run, ["nAwl\rdll\r"])
    with_awl = saved_drawer()
    expect with_awl.tools.size == 5
    if each(true, false) {
      write_file("top/drawer.json", drawer_file.encode(four_bars()))
    } else {
      remove_file("top/drawer.json")
    }

    expect_to_hand_back(run, with_awl)
  })
}

test "once drawer.json is deleted, t, T and q each say so, and write nothing" {
  on_a_machine(() => {
    run = start_with(four_bars())
    remove_file("top/drawer.json")
    reason = "someone else has deleted drawer.json"
    expect shows(run, "Not saved: {reason}")
    for (key, output) in [("t", "the template"), ("T", "trial.svg")] {
      press(run, [key])
      expect screen(run).lines()[22..] == ["Can't write {output}: {reason}", "Not saved: {reason}"]
    }

    press(run, ["q"])
    expect run.exit_code() == 1 and file_names() == []
    expect last_words(run)
      == drawer_file.encode(four_bars())
        + "\nfoam: can't save the drawer: {reason}. template.svg and mix-ups.txt weren't written, "
        + "and may be out of date. Your drawer is printed above.\n"
  })
}

test "different spacing in drawer.json is no change" {
  on_a_machine(() => {
    run = start_with(four_bars())
    press(run, ["L"])
    write_file("top/drawer.json", drawer_file.encode(punch_moved(5, 0)).replace("\n", ""))
    expect not shows(run, "Not saved")
    expect_to_save(run, punch_moved(5, 0))
  })
}

type Act = widen | write_template | replace | put_back | copy_hers | respace | damage | delete
type Acts = List<Act> where it.size <= 6

// The drawer that the file holds, or none if it's missing or damaged.
fn drawer_in_file() -> Drawer? {
  drawer_file.decode(try read_file("top/drawer.json")) catch _ { none }
}

test "whatever happens to drawer.json, her drawer and its template are saved or she's told" (
  acts: Acts,
  is_interrupted: Bool,
) {
  on_a_machine(() => {
    opened: Drawer? = each(four_bars(), Drawer.new(sizes.usual), none)
    if opened is some(drawn) { write_file("top/drawer.json", drawer_file.encode(drawn)) }
    first_file = read_file("top/drawer.json")
    run = start_run()
    var hers = opened else Drawer.new(sizes.usual), has_had_file = opened is not none
    for act in acts {
      match act {
        :widen => {
          run.type_text("sl\r")
          hers.resize(Sizes { ..hers.sizes, width: hers.sizes.width + 1 })
        }
        :write_template => run.type_text("t")
        :replace => write_file("top/drawer.json", drawer_file.encode(punch_moved(0, 1)))
        :put_back => if first_file is some(text) { write_file("top/drawer.json", text) }
        :copy_hers => write_file("top/drawer.json", drawer_file.encode(hers))
        :respace => if read_file("top/drawer.json") is some(text) {
          write_file("top/drawer.json", text.replace("\n", " "))
        }
        :damage => write_file("top/drawer.json", "")
        :delete => if read_file("top/drawer.json") is not none { remove_file("top/drawer.json") }
      }

      scenarios.wait(2s)
      if drawer_in_file() == hers { has_had_file = true }
      is_new = not has_had_file and read_file("top/drawer.json") is none
      expect screen(run).contains("Not saved") == (drawer_in_file() != hers and not is_new)
    }

    key = if is_interrupted { "\x03" } else { "q" }
    if drawer_in_file() == hers { return expect_to_save(run, hers, key) }
    if screen(run).contains("Not saved") { return expect_to_hand_back(run, hers, key) }

    // She has only looked at a new drawer.
    expect hers == Drawer.new(sizes.usual)
    run.type_text("q")
    expect run.wait_for_exit(2s) == 0 and last_words(run) == "" and drawer_in_file() is none
  })
}

test "if drawer.json is replaced at any point as she quits, she's told or it's replaced too late" {
  on_a_machine(() => {
    run = start_with(four_bars())
    press(run, ["L"])
    operation = each(1..=60)
    (code, had_outputs) = sim.pause_at_file_operation(
      operation,
      1m,
      () => {
        run.type_text("q")
        run.wait_for_exit(2s)
      },
      _ => {
        write_file("top/drawer.json", drawer_file.encode(four_bars()))
        files().all(file => file is not none)
      },
    )

    if operation == 60 { expect had_outputs is none }  // So no operation was left out.
    if code == 0 {
      expect had_outputs != false
      expect read_file("top/template.svg") == template.svg(Layout.new(punch_moved(5, 0)))
    } else {
      expect code == 1 and last_words(run).starts_with(drawer_file.encode(punch_moved(5, 0)))
      expect last_words(run).contains("may be out of date") and saved_drawer() == four_bars()
    }
  })
}

test "a window that says Not saved doesn't write over moves that she repeats in another" {
  on_a_machine(() => {
    (a, b) = (start_with(four_bars()), start_run())
    press(b, ["L"])
    press(a, ["J", "L", "\t", "x"])
    press(b, ["J"])
    scenarios.wait(3s)
    expect saved_drawer() == punch_moved(5, 5) and screen(a).contains("Not saved")
    expect_to_save(b, punch_moved(5, 5))

    var without_drift = punch_moved(5, 5)
    without_drift.remove(1)
    expect_to_hand_back(a, without_drift)
  })
}

test "a window counts as saved once the file holds what it shows" {
  on_a_machine(() => {
    (a, b) = (start_with(four_bars()), start_run())
    press(b, ["L"])
    expect screen(a).contains("Not saved")
    press(a, ["L"])
    expect not screen(a).contains("Not saved")
    press(a, ["J"])
    expect_to_save(a, punch_moved(5, 5))
    expect_to_hand_back(b, punch_moved(5, 0))
  })
}
