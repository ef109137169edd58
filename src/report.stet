// The list of mix-ups and other problems, as plain text with a picture of each fit.
import ./layout { Layout, MixUp }
import ./problems

const legend =
  "In the pictures, # is the tool that's in the wrong place, . is the pocket and o is its notch."

pub fn text(laid_out: Layout) -> Text {
  found = problems.list(laid_out)
  var written = "{problems.summary(found)}.\n"
  if not laid_out.mix_ups.is_empty() { written.add("{legend}\n") }
  for problem in found {
    written.add("\n{problem.describe(laid_out)}\n")
    :mix_up(mix_up) = problem else continue
    written.add("{problems.danger(mix_up, laid_out)}\n")
    if problems.decision(mix_up) is some(line) { written.add("{line}\n") }
    written.add(picture(mix_up, laid_out))
  }

  written
}

fn picture(mix_up: MixUp, laid_out: Layout) -> Text {
  cut = laid_out.cuts[mix_up.host]
  fitted = laid_out.fitted_tool(mix_up)
  area = cut.opening.bounds
  var written = ""
  for y in area.top..area.bottom {
    var line = "   "
    for x in area.left..area.right {
      line.add(symbol(fitted.has(x, y), cut.pocket.has(x, y), cut.opening.has(x, y)))
    }

    written.add("{line.trim_end()}\n")
  }

  written
}

table symbol(is_tool: Bool, is_pocket: Bool, is_cut: Bool) -> Str {
  true | _    | _    => " #"
  _    | true | _    => " ."
  _    | _    | true => " o"
  _    | _    | _    => "  "
}
