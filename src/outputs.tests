// These tests have the real main write the template, the list of mix-ups and the trial page.
import io
import server/scenarios { HostProcess, main_host, read_file }
import ./drawer { Drawer }
import ./grid { Rect }
import ./layout { Layout }
import ./runs { expect_to_save, file_names, last_words, on_a_machine, press, saved_drawer }
import ./runs { shows, start_run, start_with, was_shown }
import ./samples { four_bars, punch_moved, solid, three_accepted }
import ./trial

with scenarios

fn has_text(name: Str, text: Str) -> Bool {
  read_file("top/{name}") is some(contents) and contents.contains(text)
}

fn has_trial_for(drawn: Drawer, tool: Size) -> Bool {
  read_file("top/trial.svg") == trial.svg(Layout.new(drawn), tool)
}

fn put_a_folder_at(path: Path) { main_host().run_function(() => io.make_folders(path)) }

fn expect_to_leave_the_usual_files(run: HostProcess, drawn: Drawer) {
  expect_to_save(run, drawn)
  expect file_names() == ["drawer.json", "mix-ups.txt", "template.svg", "trial.svg"]
}

test "the README's first drawer ends with a template and a mix-up" {
  on_a_machine(() => {
    run = start_run()
    press(run, ["nChisel\r", "bLLLjb"])
    expect shows(run, "80 x 10 mm")
    press(run, ["\r", "nPunch\r", "bLLjb"])
    expect shows(run, "55 x 10 mm")
    press(run, ["\r", "p"])
    expect shows(run, "1 mix-up") and shows(run, "It's shown lying there.")
    press(run, ["p", "q"])
    expect run.exit_code() == 0 and file_names() == ["drawer.json", "mix-ups.txt", "template.svg"]
    expect has_text(
      "mix-ups.txt",
      "Punch fits in the pocket for Chisel, as it lies.\nLikeness 72%. It leaves a pocket empty.",
    )
  })
}

test "t writes the template and the mix-ups, and they're brought up to date at the end" {
  on_a_machine(() => {
    run = start_run()
    press(run, ["nAwl\rdll\rt", "c too\rq"])
    expect run.exit_code() == 0 and was_shown(run, "Wrote template.svg")
    expect has_text("template.svg", ">Awl too<")
    expect has_text("mix-ups.txt", "Awl too fits in the pocket for Awl,")
  })
}

test "t writes the outputs of a new drawer, which still needs no drawer.json" {
  on_a_machine(() => {
    run = start_run()
    press(run, ["t"])
    expect shows(run, "Wrote template.svg and mix-ups.txt in top.")
    press(run, ["q"])
    expect run.exit_code() == 0 and last_words(run) == ""
    expect file_names() == ["mix-ups.txt", "template.svg"]
    expect has_text("template.svg", `<rect width="400" height="300"/>`)
    expect read_file("top/mix-ups.txt") == "0 thin spots, 0 tools without a notch, 0 mix-ups.\n"
  })
}

test "a template that can't be written is reported" {
  on_a_machine(() => {
    put_a_folder_at("top/template.svg")
    run = start_run()
    press(run, ["nAwl\rdll\rt", "q"])
    expect run.exit_code() == 1 and was_shown(run, "Can't write the template")
    expect last_words(run).contains(`"name": "Awl"`)
    expect last_words(run).contains("may be out of date")
    expect saved_drawer().tools.size == 1
  })
}

test "T writes the trial page, and changes no tool, size or acceptance" {
  on_a_machine(() => {
    run = start_with(three_accepted())
    press(run, ["T", "u"])
    expect was_shown(run, "Wrote trial.svg for Punch.") and was_shown(run, "nothing to undo")
    expect_to_leave_the_usual_files(run, three_accepted())
    expect has_trial_for(three_accepted(), 0)
  })
}

test "a later T replaces the trial page, and t and quitting leave it alone" {
  on_a_machine(() => {
    run = start_with(four_bars())
    run.type_text("T\t\t\tT\t\tt")
    expect_to_leave_the_usual_files(run, four_bars())
    expect has_trial_for(four_bars(), 3)
  })
}

test "the trial page has a name that was just typed, and undo takes back only the name" {
  on_a_machine(() => {
    run = start_with(four_bars())
    run.type_text("N{"\x7f".repeat(5)}Pin <3> & co\rTu")
    expect_to_leave_the_usual_files(run, four_bars())
    expect has_text("trial.svg", ">Pin &lt;3&gt; &amp; co<")
  })
}

test "the trial page has the tool as it was just moved, and T leaves redo alone" {
  on_a_machine(() => {
    run = start_with(four_bars())
    run.type_text("HHjuTU")
    expect_to_leave_the_usual_files(run, punch_moved(-8, 1))
    expect has_trial_for(punch_moved(-8, 0), 0)
  })
}

test "a trial page that can't be written is reported, and work goes on" {
  on_a_machine(() => {
    put_a_folder_at("top/trial.svg")
    run = start_with(four_bars())
    press(run, ["T", "l"])
    expect_to_leave_the_usual_files(run, punch_moved(1, 0))
    expect was_shown(run, `Can't write trial.svg: "top/trial.svg": it's a folder`)
    expect not was_shown(run, "Wrote")
  })
}

test "a cut that's too large for A4 is refused with its size, and the last page stays" {
  on_a_machine(() => {
    var made = four_bars()
    made.put(1, "Rule", solid(Rect.at(32, 8, 2, 54)))
    run = start_with(made)
    press(run, ["T\tT"])
    expect shows(
      run,
      "Can't write trial.svg: the cut is 280 x 35 mm, and A4 has room for 277 x 190.",
    )
    expect_to_save(run, made)
    expect has_trial_for(made, 0) and not was_shown(run, "Wrote trial.svg for Rule")
  })
}

test "with no tools, T does nothing" {
  on_a_machine(() => {
    run = start_run()
    press(run, ["T", "q"])
    expect run.exit_code() == 0 and file_names() is none and not was_shown(run, "trial.svg")
  })
}

test "T writes nothing from a dialog or another screen" {
  on_a_machine(() => {
    run = start_with(four_bars())
    press(run, ["{each("n", "N", "d", "s", "p", "pa")}T", "\x03"])
    expect run.exit_code() == 130 and read_file("top/trial.svg") is none
  })
}

test "a run whose drawer is out of date doesn't replace another's trial page" {
  on_a_machine(() => {
    first = start_run()
    first.type_text("nAwl\rdll\rT")
    expect shows(first, "Wrote trial.svg for Awl.")

    second = start_run()
    second.type_text("N too\rT")
    expect shows(second, "Wrote trial.svg for Awl too.")
    first.type_text(each("T", "lT"))
    expect shows(first, "Can't write trial.svg: someone else has changed drawer.json")
    expect saved_drawer().tools[0].name == "Awl too"
    expect has_trial_for(saved_drawer(), 0)
  })
}
