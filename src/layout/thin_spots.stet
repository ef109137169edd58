// Where the cuts leave less foam than the chosen thickness.
part of layout

pub type ThinCause = neighbor(Size) | edge | sliver

// `marked` is the squares of the tool's cut that come too near, or for a sliver, the foam itself.
pub data ThinSpot { tool: Size, cause: ThinCause, marked: Shape }

// Whether this tool's cut leaves less than the chosen thickness at x, y, for this cause.
pub spec fn is_thin(
  drawn: Drawer,
  cuts: [Cut],
  tool: Int,
  cause: ThinCause,
  x: Int,
  y: Int,
) -> Bool {
  if tool < 0 or tool >= cuts.size { return false }
  (opening, wall) = (cuts[tool].opening, drawn.sizes.wall)
  match cause {
    :neighbor(other) => other != tool
      and other < cuts.size
      and opening.covers(x, y)
      and cuts[other].opening.comes_near(x, y, wall)
    :edge => opening.covers(x, y) and foam.is_near_edge(drawn.sheet(), x, y, wall)
    :sliver => foam.is_sliver(opening, x, y, wall)
  }
}

pub spec fn is_marked(spots: [ThinSpot], tool: Int, cause: ThinCause, x: Int, y: Int) -> Bool {
  any spot in spots {
    spot.tool == tool and spot.cause == cause and spot.marked.covers(x, y)
  }
}

spec fn marks_just_what_is_thin(spots: [ThinSpot], drawn: Drawer, cuts: [Cut]) -> Bool {
  every tool: Size, cause: ThinCause, x: Int, y: Int {
    is_marked(spots, tool, cause, x, y) == is_thin(drawn, cuts, tool, cause, x, y)
  }
}

// A thin wall between two cuts is marked on both of its sides.
fn find_thin_spots(drawn: Drawer, cuts: [Cut]) -> List<ThinSpot> {
  claim marks_just_what_is_thin(result, drawn, cuts)
  claim every spot in result { spot.marked.has_a_square() }

  wall = drawn.sizes.wall
  var spots = List<ThinSpot>()
  for tool, cut in cuts {
    for other, neighbor in cuts {
      invariant every spot in spots { spot.marked.has_a_square() }
      invariant every done: Size, cause: ThinCause, x: Int, y: Int {
        is_marked(spots, done, cause, x, y)
          == (is_thin(drawn, cuts, done, cause, x, y)
            and (done < tool or (done == tool and cause is :neighbor(next) and next < other)))
      }

      if other == tool { continue }
      mark(edit spots, tool, :neighbor(other), foam.too_near(cut.opening, neighbor.opening, wall))
    }

    mark(edit spots, tool, :edge, foam.too_near_edge(cut.opening, drawn.sheet(), wall))
    mark(edit spots, tool, :sliver, foam.slivers(cut.opening, wall))
  }

  spots
}

fn mark(edit spots: List<ThinSpot>, tool: Size, cause: ThinCause, marked: Shape) {
  claim every whose: Size, why: ThinCause, x: Int, y: Int {
    is_marked(spots, whose, why, x, y)
      == (is_marked(old spots, whose, why, x, y)
        or (whose == tool and why == cause and marked.covers(x, y)))
  }

  claim every spot in spots { spot.marked.has_a_square() or (old spots).has(spot) }

  if not marked.is_empty() { spots.push(ThinSpot { tool, cause, marked }) }
}
