// The order in which mix-ups are listed.
part of layout

// The most dangerous of the open ones come first.
fn MixUp.rank(self) -> (Bool, Bool, Int, Size, Size) {
  (@is_accepted(), not @can_look_full(), -@likeness, @tool, @host)
}

fn likeness(area: Int, other: Int) -> Int { 100 * min(area, other) / max(area, other) }

spec fn are_ranked(mix_ups: [MixUp]) -> Bool {
  every at in 1..mix_ups.size { mix_ups[at - 1].may_come_before(mix_ups[at]) }
}

spec fn MixUp.may_come_before(self, next: MixUp) -> Bool {
  if (@standing is :accepted(_)) != (next.standing is :accepted(_)) {
    return next.standing is :accepted(_)
  }

  if (@round is none) != (next.round is none) { return next.round is none }
  if @likeness != next.likeness { return @likeness > next.likeness }
  if @tool != next.tool { @tool < next.tool } else { @host <= next.host }
}

// The open mix-ups, from this one on.
pub fn Layout.open_from(self, first: MixUp) -> List<MixUp> {
  // None that can look full is swept up with an open one that can't.
  claim if not first.is_accepted() and first.round is none {
    every mix_up in result { mix_up.round is none }
  }

  @mix_ups.filter(mix_up => not mix_up.is_accepted() and mix_up.rank() >= first.rank())
}
