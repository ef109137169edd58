// These tests type at the real main, whose keys come through a terminal and src/keyboard.stet.
import server/scenarios { read_file }
import ./runs { files, on_a_machine, press, saved_drawer, screen, start_with }
import ./samples { four_bars }
import ./user { User }

with scenarios

test "Alt with any letter leaves every screen and the drawer as they were" {
  on_a_machine(() => {
    run = start_with(four_bars())
    press(run, ["L", each("", "nAwl", "N", "c", "d", "db", "s", "p", "paPainted")])
    (shown, saved) = (screen(run), files())
    for letter in "abcdefghijklmnopqrstuvwxyzABCDEFGHIJKLMNOPQRSTUVWXYZé".chars {
      run.type_text("\x1b{letter}")
      scenarios.wait(100ms)
      expect screen(run) == shown
    }

    scenarios.wait(1s)
    expect files() == saved and read_file("top/trial.svg") is none and run.exit_code() is none
  })
}

const bursts: List<Text> = [
  "\x1b[B",
  "\x1b[1;2C",
  "r",
  "\t",
  "u",
  "U",
  "c工\r",
  "N\x1bb\x1b[200~Big \x1b[201~\r",
  "sh\r",
  "paW\rp",
]

type Bursts = List<u8> where it.size <= 12

test "keys that come all at once do what they would one at a time" (choices: Bursts) {
  on_a_machine(() => {
    keys = choices.map(choice => bursts[choice % bursts.size]) + ["\t"]
    var patient = User.new(four_bars())
    for key in keys { patient.press(key) }

    run = start_with(four_bars())
    press(run, [keys.join("")])
    expect screen(run).lines()[0] == patient.title()
    expect screen(run).lines()[19..23] == patient.screen.lines()[19..23]
    expect saved_drawer() == patient.state.work()
  })
}

test "a long paste arrives whole" {
  on_a_machine(() => {
    run = start_with(four_bars())
    press(run, ["N\x1b[200~{"工x".repeat(1000)}\x1b[201~\r"])
    expect saved_drawer().tools.map(tool => tool.name)
      == ["Punch{"工x".repeat(1000)}", "Drift", "Chisel", "File"]
  })
}
