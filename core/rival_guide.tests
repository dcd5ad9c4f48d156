// Of the nodes 0 to 39, node n is below 40 to 79 - n. So each one rules out the answer so far.
test "a node is found above as many as it can be, however many searches that takes" {
  parents = List.filled_by(80, n => List.filled_by(max(40 - n, 0), offset => Size(40 + offset)))
  order = Order(parents)
  nodes = NumberSet.range(0, 40).list()
  for count in 1..=40 {
    expect above_most(order, nodes[..count], order.everything()) == 80 - count
  }

  expect above_most(order, nodes, NumberSet.range(70, 80)) == 70
  expect above_most(order, [], order.everything()) is none
}
