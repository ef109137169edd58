// Chains of tools, each of which fits in the next one's pocket. `hosts` lists, for each tool, the
// others whose pockets it fits.

// For each tool, a shortest chain from `start` to it, with both ends, or none if there's no chain.
pub fn shortest_from(hosts: [List<Size>], start: Size) -> List<List<Size>?> {
  var found: List<List<Size>?> = List.filled(hosts.size, none)
  found[start] = [start]
  var reached: List<Size> = [start], next = 0
  while next < reached.size {
    tool = reached[next]
    chain = found[tool] else panic("a tool that was reached has a chain")
    for host in hosts[tool] {
      if found[host] is some(known) and known.size <= chain.size + 1 { continue }
      found[host] = chain + [host]
      reached.push(host)
    }

    next += 1
  }

  found
}
