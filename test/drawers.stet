// Writes drawer.json for the scripts here. Its types are its own, and not the program's.
import io
import json { Json }

// The defaults are for the largest drawer, on the finest grid.
pub data Sizes {
  square_mm: Int = 1,
  width: Int = 1000,
  depth: Int = 1000,
  clearance: Int,
  wall: Int = 10,
  finger: Int = 20,
}

pub data Tool { name: Text, left: Int, top: Int, picture: List<Text> }

data Drawer { sizes: Sizes, tools: List<Tool> }

Drawer is Json

pub fn save_drawer(sizes: Sizes, take tools: List<Tool>) {
  io.make_folders("top")
  io.save("top/drawer.json", json.encode(Drawer { sizes, tools }))
}

pub fn block(width: Int, depth: Int) -> List<Text> { List.filled(depth, "#".repeat(width)) }

pub fn disc(across: Int) -> List<Text> {
  rows = List.filled_by(across, y => List.filled_by(across, x => {
    is_in = (2 * x + 1 - across).pow(2) + (2 * y + 1 - across).pow(2) < across.pow(2)
    if is_in { "#" } else { "." }
  }))

  rows.map(row => row.join(""))
}
