// These tests type at the real main, whose keys come through a terminal and src/keyboard.stet.
import server/scenarios { read_file }
import ./drawer { Drawer }
import ./runs {
  expect_to_save, files, on_a_machine, press, saved_drawer, screen, shows, start_with,
}
import ./samples { drawn, four_bars, punch_moved, three_accepted }
import ./user { User }

with scenarios

test "Alt-B goes back a word in a name, and Alt-X removes nothing" {
  on_a_machine(() => {
    run = start_with(four_bars())
    (before, after) = each(("", ""), ("s", "\x1b"), ("n", "\x1b"))
    press(run, ["N", "\x1bb", "Hex ", "\r", before, "\x1bx", after])
    var renamed = four_bars()
    renamed.put(0, "Hex Punch", renamed.tools[0].silhouette)
    expect_to_save(run, renamed)
  })
}

test "Alt-F goes forward a word in a name, and doesn't flip the tool" {
  on_a_machine(() => {
    var made = Drawer.new(four_bars().sizes)
    hex_key = drawn("#..... #..... ######", 8, 8)
    made.put(0, "Hex key", hex_key)
    run = start_with(made)
    typed = each("", "agon")
    press(run, ["N", "\x1b[H", "\x1bf", typed, "\r"])
    made.put(0, "Hex{typed} key", hex_key)
    expect_to_save(run, made)
  })
}

test "Alt-B and Alt-F move by a word in a reason" {
  on_a_machine(() => {
    run = start_with(four_bars())
    press(run, ["pjjjjjAFile has handle", "\x1bb\x1bb\x1bf", " a red\r", "p"])
    expect_to_save(run, three_accepted())
  })
}

test "in either box, a pasted line break is a space, and Alt-Backspace works but Alt-Enter doesn't" {
  on_a_machine(() => {
    var renamed = four_bars(), accepted = four_bars()
    renamed.put(0, "Long pin", renamed.tools[0].silhouette)
    accepted.accept(1, 2, true, "Long pin")
    (opening, hints, expected) = each(
      ("N", "Enter accept  Esc cancel", renamed),
      ("pa", "Enter accept  Ctrl-U clear  Esc cancel", accepted),
    )

    run = start_with(four_bars())
    press(run, [opening, "\x15", "\x1b[200~Long\npin punch\x1b[201~", "\x1b\x7f", "\x1b\r"])
    expect shows(run, hints) and saved_drawer() == four_bars()
    press(run, ["\r"])
    expect saved_drawer() == expected
  })
}

test "Esc on its own closes the name box" {
  on_a_machine(() => {
    run = start_with(four_bars())
    run.type_text("N too\x1b")
    scenarios.wait(60ms)
    expect_to_save(run, four_bars())
  })
}

test "Alt with any letter leaves every screen and the drawer as they were" {
  on_a_machine(() => {
    run = start_with(four_bars())
    press(run, ["L", each("", "nAwl", "N", "c", "d", "db", "s", "p", "paPainted")])
    (shown, saved) = (screen(run), files())
    for letter in "abcdefghijklmnopqrstuvwxyzABCDEFGHIJKLMNOPQRSTUVWXYZé".chars {
      run.type_text("\x1b{letter}")
      scenarios.wait(100ms)
      expect screen(run) == shown
    }

    scenarios.wait(1s)
    expect files() == saved and read_file("top/trial.svg") is none and run.exit_code() is none
  })
}

const bursts: List<Text> = [
  "\x1b[B",
  "\x1b[1;2C",
  "r",
  "\t",
  "u",
  "U",
  "c工\r",
  "N\x1bb\x1b[200~Big \x1b[201~\r",
  "sh\r",
  "paW\rp",
]

type Bursts = List<u8> where it.size <= 12

test "keys that come all at once do what they would one at a time" (choices: Bursts) {
  on_a_machine(() => {
    keys = choices.map(choice => bursts[choice % bursts.size]) + ["\t"]
    var patient = User.new(four_bars())
    for key in keys { patient.press(key) }

    run = start_with(four_bars())
    press(run, [keys.join("")])
    expect screen(run).lines()[0] == patient.title()
    expect screen(run).lines()[19..23] == patient.screen.lines()[19..23]
    expect saved_drawer() == patient.state.work()
  })
}

test "a long paste arrives whole" {
  on_a_machine(() => {
    run = start_with(four_bars())
    press(run, ["N\x1b[200~{"工x".repeat(1000)}\x1b[201~\r"])
    expect saved_drawer().tools.map(tool => tool.name)
      == ["Punch{"工x".repeat(1000)}", "Drift", "Chisel", "File"]
  })
}

test "keys that come just before the input ends still count" {
  on_a_machine(() => {
    run = start_with(four_bars())
    run.type_text("j".repeat(5))
    run.close_input()
    expect run.wait_for_exit(2s) == 130 and saved_drawer() == punch_moved(0, 5)
  })
}
