// These tests sign mix-ups off at the screens.
import ./drawer { Drawer }
import ./drawer_file
import ./problems
import ./report
import ./samples { four_bars, punch_and_chisel, red_handle, three_accepted }
import ./sizes { Sizes }
import ./user { User }

const clear = "\x15"
const escape = "\x1b"

fn User.drawer(self) -> Drawer { @state.drawer.value }

fn User.restarted(self) -> User {
  User.new(drawer_file.decode(drawer_file.encode(@state.work())))
}

// Each mix-up in order, as in "Drift in Chisel 87", with any further line.
fn User.rows(self) -> List<Text> {
  tools = @state.drawer.tools
  @layout().mix_ups.map(mix_up => {
    pair = "{tools[mix_up.tool].name} in {tools[mix_up.host].name} {mix_up.likeness}"
    if problems.decision(mix_up) is some(line) { "{pair}. {line}" } else { pair }
  })
}

test "A accepts the rest with one reason, unless the drawer can look full" {
  var leader = User.new(four_bars())
  leader.press("pjjjjA")
  expect leader.screen.contains("needs its own decision") and leader.state.mode == :reviewing(4)
  leader.press("jA   \r")
  expect leader.screen.contains("needs a reason") and leader.drawer() == four_bars()
  expect leader.screen.contains("Reason for accepting 3 mix-ups")
  leader.press(" File has a red handle \r")
  expect leader.title().ends_with("8 mix-ups (3 accepted)") and leader.state.mode == :reviewing(5)
  expect leader.drawer() == three_accepted()

  written = report.text(leader.layout())
  expect written.count("\nAccepted: File has a red handle\n") == 3
  expect written.split_text("\n\n").filter(entry => entry.contains(" # #")).size == 8
  expect leader.restarted().layout() == leader.layout()

  leader.press("pu")
  expect leader.drawer() == four_bars()
}

test "A leaves alone the mix-ups before the chosen one, and those that are accepted" {
  var leader = User.new(four_bars())
  leader.press("pkaShort\rkA{clear}Thin\r")
  expect leader.rows()[5..] == [
    "Chisel in File 84",
    "Drift in File 73. Accepted: Thin",
    "Punch in File 63. Accepted: Short",
  ]
  leader.press("A")
  expect leader.screen.contains("already accepted") and leader.state.mode == :reviewing(6)
}

test "a accepts one mix-up, and she can work down the list with the same reason" {
  var leader = User.new(three_accepted())
  leader.press("paStamped\r")
  expect leader.panel().starts_with("Chisel fits in the pocket for Drift")
  expect leader.rows()[0] == "Chisel in Drift 87"
  expect leader.rows()[3..5] == ["Punch in Chisel 75", "Drift in Chisel 87. Accepted: Stamped"]
  leader.press("a\r".repeat(4))
  expect leader.title().ends_with("8 mix-ups (8 accepted)") and not leader.is_title_red()
  leader.press(escape)
  expect leader.panel().trim() == "Punch Drift Chisel File"
  leader.press("u")
  expect leader.title().ends_with("(7 accepted)") and leader.rows()[0] == "Punch in Chisel 75"
}

test "a withdraws an acceptance, and that can be undone" {
  var leader = User.new(three_accepted())
  leader.press("pka")
  expect leader.rows()[5] == "Punch in File 63" and leader.title().ends_with("(2 accepted)")
  expect leader.state.mode == :reviewing(7)
  leader.press("pu")
  expect leader.drawer() == three_accepted()
}

test "Esc cancels, no key reaches the list meanwhile, and the last reason used is offered" {
  var leader = User.new(four_bars())
  leader.press("pja Stamped \r")
  before = leader.drawer()
  leader.press("apjaAqz\x1b[B\t{escape}")
  expect leader.drawer() == before and leader.state.mode == :reviewing(1)
  leader.press("a too\r")
  expect leader.rows().has("Punch in Drift 85. Accepted: Stamped too")
}

test "no other problem can be accepted" {
  var made = punch_and_chisel()
  made.resize(Sizes { ..made.sizes, wall: 9, finger: 40 })
  var leader = User.new(made)
  for row in 0..problems.list(leader.layout()).size {
    leader.press("{if row == 0 { "p" } else { "j" }}a")
    expect leader.screen.contains("Only a mix-up can be accepted.")
    leader.press("A")
    expect leader.screen.contains("Only a mix-up can be accepted.")
    expect leader.drawer() == made and leader.state.mode == :reviewing(row)
  }
}

const changed = "Changed since it was accepted: {red_handle}"

// Redraws the chosen tool, and inks or erases its top left corner.
fn User.toggle_corner(edit self) {
  @press("d")
  :drawing(easel) = @state.mode else panic("she's drawing")
  (cursor, area) = (easel.sketch.cursor, easel.sketch.drawing.bounds)
  @press("{"h".repeat(cursor.x - area.left)}{"k".repeat(cursor.y - area.top)} \r")
}

test "acceptances outlast a move, a flip and a new name, and lapse while a square is erased" {
  var leader = User.new(three_accepted())
  leader.press("\t\t\tlfN{clear}Flat file\r")
  expect leader.title().ends_with("8 mix-ups (3 accepted)")
  leader.toggle_corner()
  expect leader.title().ends_with("8 mix-ups")
  expect leader.rows()[5..] == [
    "Chisel in Flat file 85. {changed}",
    "Drift in Flat file 74. {changed}",
    "Punch in Flat file 64. {changed}",
  ]

  var later = leader.restarted()
  later.press("\t\t\t")
  later.toggle_corner()
  expect later.title().ends_with("8 mix-ups (3 accepted)")

  // Accepting afresh replaces them, so then it's the first drawing that differs.
  leader.press("pJAChipped\rp")
  expect leader.title().ends_with("8 mix-ups (3 accepted)")
  leader.toggle_corner()
  expect leader.rows()[5] == "Chisel in Flat file 84. Changed since it was accepted: Chipped"
}

test "acceptances lapse while the clearance differs" {
  var leader = User.new(three_accepted())
  leader.press("sjjl")
  expect leader.title().ends_with("10 mix-ups")
  leader.press("h")
  expect leader.title().ends_with("8 mix-ups (3 accepted)")
}

test "an acceptance counts again when its fit goes away and returns" {
  var leader = User.new(four_bars())
  leader.press("pjaStamped\rpsjjh")
  expect not leader.rows().any(row => row.starts_with("Chisel in Drift"))
  leader = leader.restarted()
  leader.press("sjjl")
  expect leader.rows()[7] == "Chisel in Drift 87. Accepted: Stamped"
}

test "acceptances lapse while a new tool lets the drawer look full" {
  var leader = User.new(three_accepted())

  // The drawing starts in column 7 and row 53.
  leader.press("nRasp\rljjjbLLLhjb\r")
  expect leader.silhouettes()[4] == samples.bar(15, 56)
  expect leader.title().ends_with("14 mix-ups")
  expect leader.layout().mix_ups.all(mix_up => mix_up.can_look_full())
  leader.press("pJjjj")
  expect leader.panel().starts_with(
    "Chisel fits in the pocket for File, as it lies. Likeness 84%. The drawer can look full: "
      + "File goes in the pocket for Rasp, Rasp goes in the pocket for Chisel. {changed}"
  )
  leader.press("px")
  expect leader.title().ends_with("8 mix-ups (3 accepted)")
}

test "a copy has no acceptances, even once it takes the original's name" {
  var leader = User.new(three_accepted())
  leader.press("\t\t\tc{clear}Spare\r")
  expect leader.title().ends_with("13 mix-ups (3 accepted)")
  leader.press("\x1b[ZxN{clear}File\r")
  expect leader.title().ends_with("8 mix-ups") and leader.rows() == User.new(four_bars()).rows()
  expect leader.restarted().rows() == leader.rows()
  leader.press("uu")
  expect leader.title().ends_with("13 mix-ups (3 accepted)")
}
