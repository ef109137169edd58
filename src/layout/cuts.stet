// What's cut away for each tool: its pocket and its notch.
part of layout

// `opening` is all that's cut away for one tool. `unwidened` is its pocket, its notch and any foam
// they enclose, and the rest is where the notch was widened so as to leave no sliver.
pub data Cut { pocket: Shape, notch: Rect?, unwidened: Shape, opening: Shape }

fn Cut.new(pocket: Shape, notch: Rect?, wall: Size) -> Cut {
  claim result.pocket == pocket and result.notch == notch
  claim result.is_all_open() and result.opens_no_more(wall)
  claim foam.has_no_new_sliver(result.opening, pocket, wall)

  unwidened = if notch is some(area) { foam.without_islands(pocket.joined(area)) } else { pocket }
  Cut { pocket, notch, unwidened, opening: foam.widened(unwidened, pocket, wall) }
}

pub fn Cut.is_widened_at(self, x: Int, y: Int) -> Bool {
  @opening.has(x, y) and not @unwidened.has(x, y)
}

spec fn Cut.is_all_open(self) -> Bool {
  @opening.includes(@pocket)
    and if @notch is some(notch) {
      every x in notch.left..notch.right {
        every y in notch.top..notch.bottom { @opening.covers(x, y) }
      }
    }
}

// Until it's widened, the cut only meets foam at the pocket and the notch.
spec fn Cut.opens_no_more(self, wall: Int) -> Bool {
  foam.is_widened_from(@opening, @unwidened, @pocket, wall) and every x: Int, y: Int {
    if foam.is_on_rim(@unwidened, x, y) {
      @pocket.covers(x, y) or (@notch is some(notch) and notch.has(x, y))
    }
  }
}

spec fn Cut.has_room_for_a_finger(self, drawn: Drawer) -> Bool {
  drawn.sizes.clearance >= drawn.sizes.finger or any x: Int, y: Int {
    @notch is some(notch) and notch.has(x, y) and @opening.covers(x, y) and not @pocket.covers(x, y)
  }
}

fn plan_cuts(drawn: Drawer) -> List<Cut> {
  claim has_a_cut_for_each_tool(drawn, result)
  claim has_good_notches(drawn, result)
  claim every cut in result {
    foam.has_no_new_sliver(cut.opening, cut.pocket, drawn.sizes.wall)
  }

  seats = drawn.tools.map(tool => Seat {
    silhouette: tool.silhouette,
    pocket: foam.pocket(tool.silhouette, drawn.sizes.clearance),
    clearance: drawn.sizes.clearance,
  })

  found = notches.find(seats, drawn.sheet(), drawn.sizes.finger, drawn.sizes.wall)
  cuts = List.filled_by(
    seats.size,
    index => Cut.new(seats[index].pocket, found[index], drawn.sizes.wall),
  )
  cuts
}

spec fn has_a_cut_for_each_tool(drawn: Drawer, cuts: [Cut]) -> Bool {
  cuts.size == drawn.tools.size and every tool, cut in cuts {
    foam.gives_clearance(cut.pocket, drawn.tools[tool].silhouette, drawn.sizes.clearance)
      and foam.is_snug(cut.pocket, drawn.tools[tool].silhouette, drawn.sizes.clearance)
      and foam.has_no_islands(cut.pocket, drawn.tools[tool].silhouette, drawn.sizes.clearance)
      and cut.is_all_open()
      and cut.opens_no_more(drawn.sizes.wall)
      and if cut.notch is some(notch) {
        notches.lets_finger_reach(notch, drawn.tools[tool].silhouette, drawn.sizes.finger)
      }
  }
}

spec fn has_good_notches(drawn: Drawer, cuts: [Cut]) -> Bool {
  cuts.size == drawn.tools.size
    and notches.are_well_placed(
      cuts.map(cut => cut.notch),
      seats_of(drawn, cuts),
      drawn.sheet(),
      drawn.sizes.finger,
      drawn.sizes.wall,
    )
}

spec fn seats_of(drawn: Drawer, cuts: [Cut]) -> [Seat] {
  require cuts.size == drawn.tools.size

  range_list(0, cuts.size).map(tool => Seat {
    silhouette: drawn.tools[tool].silhouette,
    pocket: cuts[tool].pocket,
    clearance: drawn.sizes.clearance,
  })
}

proof fn good_notch_has_room(drawn: Drawer, cuts: [Cut], tool: Int) {
  require has_a_cut_for_each_tool(drawn, cuts) and has_good_notches(drawn, cuts)
  require 0 <= tool < cuts.size
  claim cuts[tool].notch is none or cuts[tool].has_room_for_a_finger(drawn)

  notch = cuts[tool].notch else return
  prove notches.gives_room(notch, seats_of(drawn, cuts)[tool], drawn.sizes.finger)
}
