// A drawer as JSON, in which each silhouette is a picture that a person can read.
import json { Json }
import ./drawer { Acceptance, Basis, Drawer }
import ./grid { Shape }
import ./sizes { Sizes, max_side }

type Position = Int where 0 <= it < max_side

type Picture = List<Text>
  where it.size <= max_side and it.all(row => is_row(row)),
    "must be rows of # and . that fit in a drawer"

fn is_row(row: Str) -> Bool {
  row.size <= max_side and row.bytes.all(byte => byte is '#' | '.')
}

data SavedTool { name: Text, left: Position, top: Position, picture: Picture }

// It goes by the tools' names, so that rearranging them in the file can't pass it to other tools.
data SavedAcceptance { tool: Text, host: Text, reason: Text, basis: Basis, could_look_full: Bool }

data SavedDrawer { sizes: Sizes, tools: List<SavedTool>, acceptances: List<SavedAcceptance> = [] }

SavedDrawer is Json { is_saved = true }

pub fn encode(drawn: Drawer) -> Text {
  tools = drawn.tools.map(tool => SavedTool {
    name: tool.name,
    left: tool.silhouette.bounds.left,
    top: tool.silhouette.bounds.top,
    // allow(slow-guard): checking the picture costs no more than making it.
    picture: tool.silhouette.picture(),
  })

  acceptances = drawn.acceptances.map(((tool, host), given) => SavedAcceptance {
    tool: drawn.tools[tool].name,
    host: drawn.tools[host].name,
    reason: given.reason,
    basis: given.basis,
    could_look_full: given.could_look_full,
  })

  json.pretty(json.encode(SavedDrawer { sizes: drawn.sizes, tools, acceptances })) + "\n"
}

// Each tool and acceptance has to pass the same checks as one that's made on the screen.
pub fn decode(contents: [u8]) -> Drawer {
  saved = json.decode_saved<SavedDrawer>(contents)
  var drawn = Drawer.new(saved.sizes)
  for index, tool in saved.tools {
    drawn.put(index, tool.name, Shape.from_picture(tool.left, tool.top, tool.picture))
  }

  var positions = Map<Text, Size>()
  for index, tool in drawn.tools { positions[tool.name] = index }
  for given in saved.acceptances {
    // A tool that was removed from the file by hand takes its acceptances with it.
    (some(tool), some(host)) = (positions.get(given.tool), positions.get(given.host)) else continue
    SavedAcceptance { reason, basis, could_look_full, .. } = given
    drawn.put_acceptance(tool, host, Acceptance { reason, basis, could_look_full })
  }

  drawn
}
