test "a chain takes the short way, and only goes the way that the tools fit" {
  hosts: List<List<Size>> = [[1, 3], [2], [0, 4], [4], [], [0]]
  found = shortest_from(hosts, 0).map(chain => chain else [])
  expect "{found}" == "[[0], [0, 1], [0, 1, 2], [0, 3], [0, 3, 4], []]"
}
