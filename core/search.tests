test "a node comes just after its last child, and one that isn't reached is left out" {
  children: List<List<Size>> = [[2, 1], [3], [3], [], [0]]
  expect postorder(children, [0]) == [3, 2, 1, 0]
  expect postorder(children, [1, 4, 1]) == [3, 1, 2, 0, 4]
  expect postorder(children, []).is_empty()
}

test "a circle leaves out the path that led to it" {
  children: List<List<Size>> = [[1], [2], [3, 1], []]
  expect postorder(children, [0]) fails Circle { nodes: [1, 2] }
  expect postorder(children, [3]) == [3]
}
