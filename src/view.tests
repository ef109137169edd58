// These tests wander over all the screens.
import ./drawer_file
import ./layout { Layout }
import ./picture { Ink }
import ./user { with_two_tools }

// Some are several keys, since single ones would seldom get past the dialog that asks for a name.
const key_groups: List<Text> = [
  "nX\r", "cY\r", "dLJ", "bHK", "sjH", "sjjL", "\r", "\x1b", "\t", " ", "h", "j", "k", "l", "L",
  "J", "b", "d", "e", "f", "N", "p", "r", "u", "U", "v", "x", "z", "a", "A", "paW\r",
]

// Each key works out the layout twice, so thousands of them would take too long.
type Choices = List<u8> where it.size <= 100

test "after any keys, on a screen of any size, the warnings are fresh and the work can be saved" (
  choices: Choices,
  columns: u8,
  rows: u8,
) {
  var leader = with_two_tools()
  leader.session.resize((Int(columns) / 3, Int(rows) / 8))
  for choice in choices {
    leader.press(key_groups[choice % key_groups.size])
    expect leader.layout() == Layout.new(leader.state.drawer.value)
    expect drawer_file.decode(drawer_file.encode(leader.state.work())) == leader.state.work()
  }
}

test "until a change has been checked, the screen shows the tools and no old cut or warning" {
  var leader = with_two_tools()
  leader.press("ll")
  expect leader.sees(:thin) and leader.listed(0) == "A thin"
  leader.press_and_glance(each("h", "r", "u", "x", "sl", "N too\r"))
  expect leader.title().ends_with("Checking...")
    and (leader.sees(:chosen_tool) or leader.sees(:tool))
  expect not [Ink.thin, :notch, :pocket, :chosen_pocket].any(ink => leader.sees(ink))
  expect not leader.panel().contains("thin ")
}

test "keys do the same whether or not she waits for each change to be checked" (
  choices: Choices,
  columns: u8,
) {
  var patient = with_two_tools(), hasty = with_two_tools()
  hasty.session.resize((Int(columns) / 3, 24))
  for choice in choices {
    patient.press(key_groups[choice % key_groups.size])
    hasty.press_and_glance(key_groups[choice % key_groups.size])
    expect hasty.state.work() == patient.state.work() and hasty.state.notice == patient.state.notice
    expect hasty.state.layout_if_ready is none or hasty.layout() == patient.layout()
  }
}
