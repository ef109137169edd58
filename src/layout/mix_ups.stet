// Makes a mix-up of each fit, with its danger and whether she has accepted it.
part of layout

// `tool` can be put back in the wrong place, which is the cut that's meant for `host`.
pub data MixUp {
  tool: Size,
  host: Size,
  fit: Fit,
  // The smaller of their pockets, as a percentage of the larger.
  likeness: Int,
  // If the drawer can look full, tools from `host` to `tool` that each go in the next one's cut.
  round: List<Size>?,
  standing: Standing,
}

pub fn MixUp.can_look_full(self) -> Bool { @round is not none }
pub fn MixUp.is_accepted(self) -> Bool { @standing is :accepted(_) }

spec fn MixUp.is_real(self, drawn: Drawer, cuts: [Cut]) -> Bool {
  @fit.is_real(@tool, @host, drawn, cuts)
}

spec fn MixUp.has_the_right_round(self, drawn: Drawer, cuts: [Cut]) -> Bool {
  is_shortest_round(@round, @host, @tool, drawn, cuts)
}

spec fn MixUp.is_accepted_if_covered(self, drawn: Drawer) -> Bool {
  (@standing is :accepted(_)) == drawn.covers(@tool, @host, @round is not none)
}

spec fn is_safe_or_reported(
  mix_ups: [MixUp],
  tool: Int,
  shape: Shape,
  host: Int,
  cut: Cut,
) -> Bool {
  if tool != host and fit.can_fit(shape, cut.opening) {
    any mix_up in mix_ups { mix_up.tool == tool and mix_up.host == host }
  }
}

fn find_mix_ups(drawn: Drawer, cuts: [Cut]) -> List<MixUp> {
  require cuts.size == drawn.tools.size
  claim every tool in 0..drawn.tools.size {
    every host, cut in cuts {
      is_safe_or_reported(result, tool, drawn.tools[tool].silhouette, host, cut)
    }
  }

  claim every mix_up in result { mix_up.is_real(drawn, cuts) }
  claim every mix_up in result { mix_up.has_the_right_round(drawn, cuts) }
  claim every mix_up in result { mix_up.is_accepted_if_covered(drawn) }
  claim are_ranked(result)

  fits = List.filled_by(cuts.size, tool => find_fits(tool, drawn, cuts))
  rounds = find_rounds(fits, drawn, cuts)
  areas = cuts.map(cut => cut.pocket.area())
  var mix_ups = List<MixUp>()
  for tool, own in fits {
    invariant every done in 0..tool {
      every host, cut in cuts {
        is_safe_or_reported(mix_ups, done, drawn.tools[done].silhouette, host, cut)
      }
    }

    mix_ups.append(own.map(((host, found)) => MixUp {
      tool,
      host,
      fit: found,
      likeness: likeness(areas[tool], areas[host]),
      round: rounds[host][tool],
      standing: drawn.standing(tool, host, rounds[host][tool] is not none),
    }))
  }

  mix_ups.sort_by(mix_up => mix_up.rank())
  mix_ups
}

// The tool as it lies in the wrong pocket, for one of this layout's mix-ups.
pub fn Layout.fitted_tool(self, mix_up: MixUp) -> Shape {
  // It's the whole tool, and none of it lies on foam.
  claim if @mix_ups.has(mix_up) {
    mix_up.fit.placement.carries(@drawer.tools[mix_up.tool].silhouette, result)
      and @cuts[mix_up.host].opening.includes(result)
      and (mix_up.fit.needs_notch or @cuts[mix_up.host].pocket.includes(result))
  }

  mix_up.fit.placement.apply(@drawer.tools[mix_up.tool].silhouette)
}
