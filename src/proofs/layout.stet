// Terms and lemmas that only the proofs in layout.stet use.
part of layout

proof fn good_notch_has_room(drawn: Drawer, cuts: [Cut], tool: Int) {
  require has_a_cut_for_each_tool(drawn, cuts) and has_good_notches(drawn, cuts)
  require 0 <= tool < cuts.size
  claim cuts[tool].notch is none or cuts[tool].has_room_for_a_finger(drawn)

  notch = cuts[tool].notch else return
  prove notches.gives_room(notch, seats_of(drawn, cuts)[tool], drawn.sizes.finger)
}

spec fn are_the_fits(fits: [Fit], tool: Size, drawn: Drawer, cuts: [Cut]) -> Bool {
  (every found in fits { found.is_real(tool, drawn, cuts) }) and every host: Size {
    goes_in(tool, host, drawn, cuts) == any found in fits { found.host == host }
  }
}

spec fn Fit.is_real(self, tool: Size, drawn: Drawer, cuts: [Cut]) -> Bool {
  Fit { host, placement, needs_notch } = self
  unranked = MixUp {
    tool,
    host,
    placement,
    needs_notch,
    likeness: 0,
    round: none,
    standing: :undecided,
  }

  unranked.is_real(drawn, cuts)
}

spec fn are_the_hosts(hosts: [List<Size>], drawn: Drawer, cuts: [Cut]) -> Bool {
  hosts.size == cuts.size and every tool: Size, host: Size {
    goes_in(tool, host, drawn, cuts) == (tool < hosts.size and hosts[tool].has(host))
  }
}
