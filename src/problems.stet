// A layout's problems as one list, in words.
import ./layout { Layout, MixUp, ThinSpot }

pub type Problem = thin(ThinSpot) | no_notch(tool: Size) | mix_up(MixUp)

// A thin wall between two tools is listed once.
pub fn list(laid_out: Layout) -> List<Problem> {
  var found = List<Problem>()
  for spot in laid_out.thin_spots {
    if not (spot.cause is :neighbor(other) and other < spot.tool) { found.push(:thin(spot)) }
  }

  for tool, cut in laid_out.cuts {
    if cut.notch is none { found.push(:no_notch(tool)) }
  }

  for mix_up in laid_out.mix_ups { found.push(:mix_up(mix_up)) }
  found
}

pub fn Problem.describe(self, laid_out: Layout) -> Text {
  tools = laid_out.drawer.tools
  match self {
    :thin(spot) => {
      name = tools[spot.tool].name
      place = match spot.cause {
        :neighbor(other) => "between {name} and {tools[other].name}"
        :edge => "between {name} and the edge"
        :sliver => "between two parts of the cut for {name}"
      }

      "Less than {laid_out.drawer.sizes.in_mm(:wall)} mm of foam is left {place}."
    }
    :no_notch(tool) => "{tools[tool].name} can't be lifted out: no place was found for a notch."
    :mix_up(mix_up) => {
      (guest, host) = (tools[mix_up.tool].name, tools[mix_up.host].name)
      notch = if mix_up.needs_notch { ", using the notch" } else { "" }
      "{guest} fits in the pocket for {host}, {mix_up.placement.pose.words}{notch}."
    }
  }
}

pub fn summary(found: [Problem]) -> Text {
  thin = found.count(problem => problem is :thin(_)).with_noun("thin spot", "thin spots")
  stuck = found.count(problem => problem is :no_notch(_)).with_noun("tool", "tools")
  mix_ups = found.count(problem => problem is :mix_up(_)).with_noun("mix-up", "mix-ups")
  "{thin}, {stuck} without a notch, {mix_ups}"
}
