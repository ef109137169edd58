// The drawings that are in more than one piece.
part of layout

// A drawing that's in `count` pieces. `smallest` has the squares of the smallest one.
pub data BrokenDrawing { tool: Size, count: Size, smallest: List<Square> }

fn find_broken_drawings(drawn: Drawer) -> List<BrokenDrawing> {
  claim names_just_what_is_in_pieces(result, drawn)

  var found = List<BrokenDrawing>()
  for index, tool in drawn.tools {
    parts = pieces.find(tool.silhouette)
    if parts.size < 2 { continue }
    smallest = parts.min_by(piece => piece.size) else panic("there are pieces")
    found.push(BrokenDrawing { tool: index, count: parts.size, smallest })
  }

  found
}

spec fn names_just_what_is_in_pieces(found: [BrokenDrawing], drawn: Drawer) -> Bool {
  (every broken in found { broken.tool < drawn.tools.size }) and every index, tool in drawn.tools {
    pieces.is_in_pieces(tool.silhouette) == any broken in found { broken.tool == index }
  }
}
