import routes { Network, SelfLink }

test "a link goes both ways, and brings its nodes with it" {
  network = Network<Text>.of([("b", "a"), ("a", "c")])
  expect network.nodes == ["b", "a", "c"]
  expect network.has_link("a", "b") and network.has_link("b", "a")
  expect not network.has_link("b", "c") and not network.has_link("a", "nowhere")
}

test "a node is only added once, and needs no links" {
  var network = Network<Int>.of([(1, 2), (2, 1)])
  network.add_node(2)
  network.add_node(7)
  expect network.nodes == [1, 2, 7]
}

test "a link from a node to itself is refused, and adds nothing" {
  var network = Network<Int>.new()
  expect network.add_link(4, 4) fails SelfLink { node: 4 }
  expect network.nodes.is_empty()
}
