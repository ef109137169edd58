// Rounds of wrong places, which leave the drawer looking full.
part of layout

// With `tool` in the cut for `host`, whether the host goes in another's cut, and so on, until one
// fills the cut that `tool` has left.
spec fn is_round(round: [Size], host: Size, tool: Size, drawn: Drawer, cuts: [Cut]) -> Bool {
  round.size > 0
    and round[0] == host
    and round[round.size - 1] == tool
    and every at in 1..round.size { goes_in(round[at - 1], round[at], drawn, cuts) }
}

spec fn is_shortest_round(
  found: List<Size>?,
  host: Size,
  tool: Size,
  drawn: Drawer,
  cuts: [Cut],
) -> Bool {
  (if found is some(round) { is_round(round, host, tool, drawn, cuts) })
    and every other: List<Size> {
      if is_round(other, host, tool, drawn, cuts) {
        found is some(round) and round.size <= other.size
      }
    }
}

// For each host, and then for each tool, a shortest round if there's any.
fn find_rounds(fits: [List<(Size, Fit)>], drawn: Drawer, cuts: [Cut]) -> List<List<List<Size>?>> {
  proved require fits.size == cuts.size == drawn.tools.size
  proved require every tool, own in fits { are_the_fits(own, tool, drawn, cuts) }
  claim result.size == cuts.size and every own in result { own.size == cuts.size }
  claim every host in 0..cuts.size {
    every tool in 0..cuts.size {
      is_shortest_round(result[host][tool], host, tool, drawn, cuts)
    }
  }

  hosts = fits.map(own => own.map(((host, _)) => host))
  prove are_the_hosts(hosts, drawn, cuts)
  List.filled_by(cuts.size, host => chains.shortest_from(hosts, host))
}

spec fn are_the_hosts(hosts: [List<Size>], drawn: Drawer, cuts: [Cut]) -> Bool {
  hosts.size == cuts.size and every tool: Size, host: Size {
    goes_in(tool, host, drawn, cuts) == (tool < hosts.size and hosts[tool].has(host))
  }
}
