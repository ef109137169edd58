// Rounds of wrong places, which leave the drawer looking full.
part of layout

// Whether the displaced tool goes in another's cut, and so on, until one fills the stray tool's.
spec fn is_round(round: [Size], displaced: Size, stray: Size, drawn: Drawer, cuts: [Cut]) -> Bool {
  round.size > 0
    and round[0] == displaced
    and round[round.size - 1] == stray
    and every at in 1..round.size { goes_in(round[at - 1], round[at], drawn, cuts) }
}

spec fn is_shortest_round(
  found: List<Size>?,
  displaced: Size,
  stray: Size,
  drawn: Drawer,
  cuts: [Cut],
) -> Bool {
  (if found is some(round) { is_round(round, displaced, stray, drawn, cuts) })
    and every other: List<Size> {
      if is_round(other, displaced, stray, drawn, cuts) {
        found is some(round) and round.size <= other.size
      }
    }
}

spec fn are_the_hosts(hosts: [List<Size>], drawn: Drawer, cuts: [Cut]) -> Bool {
  hosts.size == cuts.size and every tool: Size, host: Size {
    goes_in(tool, host, drawn, cuts) == (tool < hosts.size and hosts[tool].has(host))
  }
}
