// Which tools go in which other tools' cuts, and how.
part of layout

// How a tool's silhouette lies in its host's cut.
pub data Fit { placement: Placement, needs_notch: Bool }

spec fn Fit.is_real(self, tool: Size, host: Size, drawn: Drawer, cuts: [Cut]) -> Bool {
  if tool == host or tool >= drawn.tools.size or host >= cuts.size { return false }
  (shape, cut) = (drawn.tools[tool].silhouette, cuts[host])
  if @needs_notch {
    @placement.lays(shape, cut.opening) and not fit.can_fit(shape, cut.pocket)
  } else {
    @placement.lays(shape, cut.pocket)
  }
}

spec fn goes_in(tool: Size, host: Size, drawn: Drawer, cuts: [Cut]) -> Bool {
  tool != host
    and tool < drawn.tools.size
    and host < cuts.size
    and fit.can_fit(drawn.tools[tool].silhouette, cuts[host].opening)
}

// Each of a tool's hosts, with its fit there.
fn find_fits(tool: Size, drawn: Drawer, cuts: [Cut]) -> List<(Size, Fit)> {
  claim are_the_fits(result, tool, drawn, cuts)

  probe = Probe.new(drawn.tools[tool].silhouette)
  var fits = List<(Size, Fit)>()
  for host, cut in cuts {
    if host == tool { continue }
    in_opening = probe.fit_in(cut.opening) else continue
    in_pocket = probe.fit_in(cut.pocket)
    placement = in_pocket else in_opening
    fits.push((host, Fit { placement, needs_notch: in_pocket is none }))
  }

  fits
}

spec fn are_the_fits(fits: [(Size, Fit)], tool: Size, drawn: Drawer, cuts: [Cut]) -> Bool {
  (every (host, found) in fits { found.is_real(tool, host, drawn, cuts) }) and every host: Size {
    goes_in(tool, host, drawn, cuts) == any (listed, _) in fits { listed == host }
  }
}
