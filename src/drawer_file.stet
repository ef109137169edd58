// A drawer as JSON, in which each silhouette is a picture that a person can read.
import json { Json }
import ./drawer { Drawer }
import ./grid { Shape }
import ./sizes { Sizes, max_side }

type Position = Int where 0 <= it < max_side

type Picture = List<Text>
  where it.size <= max_side and it.all(row => is_row(row)),
    "must be rows of # and . that fit in a drawer"

fn is_row(row: Str) -> Bool {
  row.size <= max_side and row.bytes.all(byte => byte is '#' | '.')
}

data SavedTool { name: Text, left: Position, top: Position, picture: Picture }
data SavedDrawer { sizes: Sizes, tools: List<SavedTool> }

SavedDrawer is Json { is_saved = true }

pub fn encode(drawn: Drawer) -> Text {
  tools = drawn.tools.map(tool => SavedTool {
    name: tool.name,
    left: tool.silhouette.bounds.left,
    top: tool.silhouette.bounds.top,
    // allow(slow-guard): checking the picture costs no more than making it.
    picture: tool.silhouette.picture(),
  })

  json.pretty(json.encode(SavedDrawer { sizes: drawn.sizes, tools })) + "\n"
}

// Each tool has to pass the same checks as one that's drawn on the screen.
pub fn decode(contents: [u8]) -> Drawer {
  saved = json.decode_saved<SavedDrawer>(contents)
  var drawn = Drawer.new(saved.sizes)
  for index, tool in saved.tools {
    drawn.put(index, tool.name, Shape.from_picture(tool.left, tool.top, tool.picture))
  }

  drawn
}
