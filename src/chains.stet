// Chains of tools, each of which fits in the next one's pocket. `hosts` lists, for each tool, the
// others whose pockets it fits.

pub spec fn is_chain(chain: [Size], hosts: [List<Size>], from: Int, to: Int) -> Bool {
  chain.size > 0
    and chain[0] == from
    and chain[chain.size - 1] == to
    and every at in 1..chain.size {
      chain[at - 1] < hosts.size and hosts[chain[at - 1]].has(chain[at])
    }
}

// Whether a chain of at most this many tools has been found for `tool`.
spec fn is_within(found: [List<Size>?], tool: Int, length: Int) -> Bool {
  0 <= tool < found.size and found[tool] is some(chain) and chain.size <= length
}

pub spec fn are_chains(found: [List<Size>?], hosts: [List<Size>], start: Int) -> Bool {
  found.size == hosts.size and every tool in 0..found.size {
    if found[tool] is some(chain) { is_chain(chain, hosts, start, tool) }
  }
}

// Whether every chain from `start` ends at a tool that has one which is no longer.
pub spec fn are_shortest(found: [List<Size>?], hosts: [List<Size>], start: Int) -> Bool {
  every other: List<Size>, end: Int {
    if is_chain(other, hosts, start, end) { is_within(found, end, other.size) }
  }
}

// For each tool, a shortest chain from `start` to it, with both ends, or none if there's no chain.
pub fn shortest_from(hosts: [List<Size>], start: Size) -> List<List<Size>?> {
  claim are_chains(result, hosts, start)
  claim are_shortest(result, hosts, start)

  var found: List<List<Size>?> = List.filled(hosts.size, none)
  found[start] = [start]
  var reached: List<Size> = [start], next = 0
  while next < reached.size {
    // Every chain so far has been carried on to its last tool's hosts, or is waiting for that.
    invariant every other in 0..hosts.size {
      is_followed(found, hosts, other) or any at in next..reached.size { reached[at] == other }
    }

    tool = reached[next]
    chain = found[tool] else panic("a tool that was reached has a chain")
    for index, host in hosts[tool] {
      invariant found[tool] is some(same) and same.size == chain.size
      invariant every done in hosts[tool][..index] { is_within(found, done, chain.size + 1) }

      // No other tool is forgotten: it needs no more following, or is still in the queue.
      invariant every other in 0..hosts.size {
        other == tool
          or is_followed(found, hosts, other)
          or any at in next + 1..reached.size { reached[at] == other }
      }

      if found[host] is some(known) and known.size <= chain.size + 1 { continue }
      found[host] = chain + [host]
      reached.push(host)
    }

    next += 1
  }

  prove every other: List<Size>, end: Int {
    if is_chain(other, hosts, start, end) { is_within(found, end, other.size) }
  } by {
    none_is_shorter(found, hosts, start, other, end)
  }

  found
}

// Whether any chain that's been found for this tool has been carried on to all its hosts.
spec fn is_followed(found: [List<Size>?], hosts: [List<Size>], tool: Int) -> Bool {
  require 0 <= tool < found.size and found.size == hosts.size

  if found[tool] is some(chain) {
    every host in hosts[tool] { is_within(found, host, chain.size + 1) }
  }
}

proof fn none_is_shorter(
  found: [List<Size>?],
  hosts: [List<Size>],
  start: Int,
  other: [Size],
  end: Int,
) {
  require found.size == hosts.size and is_within(found, start, 1)
  require every tool in 0..hosts.size { is_followed(found, hosts, tool) }
  claim if is_chain(other, hosts, start, end) { is_within(found, end, other.size) }

  if other.size > 1 {
    none_is_shorter(found, hosts, start, other[..other.size - 1], other[other.size - 2])
  }
}
