// Lemmas that only the proofs in layout.stet use.
part of layout

proof fn good_notch_has_room(drawn: Drawer, cuts: [Cut], tool: Int) {
  require has_a_cut_for_each_tool(drawn, cuts) and has_good_notches(drawn, cuts)
  require 0 <= tool < cuts.size
  claim cuts[tool].notch is none or cuts[tool].has_room_for_a_finger(drawn)

  notch = cuts[tool].notch else return
  prove notches.gives_room(notch, seats_of(drawn, cuts)[tool], drawn.sizes.finger)
}
