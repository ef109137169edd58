// The cuts that a drawer needs, and everything that's wrong with them. This file has the main
// claims, and each part has one subject's code, with the terms that those claims use for it.
import ./chains
import ./drawer { Drawer, Standing }
import ./fit { Placement, Probe }
import ./foam
import ./grid { Rect, Shape, Square }
import ./notches { Seat }
import ./pieces

part layout/cuts, layout/broken_drawings, layout/thin_spots
part layout/fits, layout/rounds, layout/mix_ups, layout/ranking

// Tools are known by their positions in the drawer's list, and `cuts` is in the same order.
pub type Layout {
  pub readonly drawer: Drawer,
  pub readonly cuts: List<Cut>,
  pub readonly broken_drawings: List<BrokenDrawing>,
  pub readonly thin_spots: List<ThinSpot>,
  pub readonly mix_ups: List<MixUp>,
}
  // Each pocket has just its clearance and what that encloses, and each notch reaches its tool. The
  // opening has all of both, and nothing else but the notch's slivers and what those all enclose.
  claim has_a_cut_for_each_tool(@drawer, @cuts)
  // Each notch keeps the chosen thickness from the edge, and from other pockets and notches. A tool
  // only goes without if there's no such place left.
  claim has_good_notches(@drawer, @cuts)
  // A notch takes away foam that would be there without it, unless the clearance is wide enough.
  claim every cut in @cuts { cut.notch is none or cut.has_room_for_a_finger(@drawer) }
  // No notch leaves a sliver in its own cut: any that's there would be there without the notch.
  claim every cut in @cuts {
    foam.has_no_new_sliver(cut.opening, cut.pocket, @drawer.sizes.wall)
  }
  // Every drawing that's in pieces is reported, and no other.
  claim names_just_what_is_in_pieces(@broken_drawings, @drawer)
  // A square is marked exactly if the foam is too thin there: between two cuts, inside one or at
  // the edge. Each mark names the right tool and cause.
  claim marks_just_what_is_thin(@thin_spots, @drawer, @cuts)
  claim every spot in @thin_spots { spot.marked.has_a_square() }
  // A tool that fits in another's opening, in any pose and position, is reported.
  claim every tool in 0..@cuts.size {
    every host in 0..@cuts.size {
      is_safe_or_reported(@mix_ups, tool, @drawer.tools[tool].silhouette, host, @cuts[host])
    }
  }
  // Each mix-up's placement really puts the tool wholly inside another's pocket, or its opening.
  claim every mix_up in @mix_ups { mix_up.is_real(@drawer, @cuts) }
  // A mix-up has a round exactly if the drawer can look full, and no round is shorter.
  claim every mix_up in @mix_ups { mix_up.has_the_right_round(@drawer, @cuts) }
  // A mix-up is accepted exactly if her acceptance covers it as it is now.
  claim every mix_up in @mix_ups { mix_up.is_accepted_if_covered(@drawer) }
  // No open mix-up is buried below an accepted one, or a less dangerous one.
  claim are_ranked(@mix_ups)

pub fn Layout.new(drawn: Drawer) -> Layout {
  claim result.drawer == drawn

  cuts = plan_cuts(drawn)
  prove every tool, cut in cuts { cut.notch is none or cut.has_room_for_a_finger(drawn) } by {
    good_notch_has_room(drawn, cuts, tool)
  }

  Layout {
    drawer: drawn,
    broken_drawings: find_broken_drawings(drawn),
    thin_spots: find_thin_spots(drawn, cuts),
    mix_ups: find_mix_ups(drawn, cuts),
    cuts,
  }
}
