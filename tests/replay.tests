import routes { Change, InvalidRoute, Network, NotALink, Scenario }
import ./policies {
  all_equal, disagree, disagree_links, held, line_links, lollipop_links, share_all, shortest,
}

test "a node sees what those before it in the order chose" {
  outward = Scenario.new(Network.of(line_links), 0, :one_by_one([1, 2]))
    .replay(shortest, share_all, Map(), 1)
  expect outward.end == held([[0], [1, 0], [2, 1, 0]])

  inward = Scenario.new(Network.of(line_links), 0, :one_by_one([2, 1]))
    .replay(shortest, share_all, Map(), 2)
  expect inward.changes == [
    Change<Int> { round: 0, turn: 1, node: 1, before: none, after: [1, 0] },
    Change<Int> { round: 1, turn: 0, node: 2, before: none, after: [2, 1, 0] },
  ]
}

test "the nodes of a group choose from the same state, and only once" {
  scenario = Scenario.new(Network.of(disagree_links), 0, :in_groups([[1, 2, 1]]))
  replay = scenario.replay(disagree, share_all, held([[1, 0], [2, 0]]), 1)
  expect replay.end == held([[0], [1, 2, 0], [2, 1, 0]])
  expect replay.changes.size == 2
}

test "a node loses a route that's no longer offered" {
  scenario = Scenario.new(Network.of(line_links), 0, :all_at_once)
  replay = scenario.replay(shortest, (_, to) => to != 2, held([[1, 0], [2, 1, 0]]), 1)
  expect replay.changes
    == [Change<Int> { round: 0, turn: 0, node: 2, before: [2, 1, 0], after: none }]
}

test "equal ranks go to the shorter path, and then to the earlier link" {
  network = Network<Int>.of([(0, 1), (0, 2), (1, 4), (3, 4), (3, 2), (3, 1)])
  replay = Scenario.new(network, 0, :all_at_once).replay(_ => some(0), share_all, Map(), 5)
  expect replay.end[3] == [3, 2, 0]
}

test "a starting route has to be a path from its node to the destination" {
  scenario = Scenario.new(Network.of(line_links), 0, :all_at_once)
  bad: List<(Int, List<Int>)> = [
    (9, [9, 0]),
    (1, []),
    (2, [1, 0]),
    (2, [2, 1]),
    (2, [2, 0]),
    (1, [1, 2, 1, 0]),
    (0, [0, 1, 0]),
  ]
  for (node, route) in bad {
    start = Map.of_pairs([(node, route)])
    expect scenario.replay(shortest, share_all, start, 1) fails InvalidRoute { node }
  }
}

test "old routes linger after their link goes down" {
  scenario = Scenario.new(Network.of(lollipop_links), 0, :all_at_once)
  start = held([[0], [1, 0], [2, 1, 0], [3, 1, 0]])
  link = each((0, 1), (1, 0))
  replay = scenario.replay_with_links_down(all_equal, share_all, start, 4, [link])
  expect replay.end == held([[0]])
  expect replay.changes == [
    Change<Int> { round: 0, turn: 0, node: 1, before: [1, 0], after: none },
    Change<Int> { round: 1, turn: 0, node: 2, before: [2, 1, 0], after: [2, 3, 1, 0] },
    Change<Int> { round: 1, turn: 0, node: 3, before: [3, 1, 0], after: [3, 2, 1, 0] },
    Change<Int> { round: 2, turn: 0, node: 2, before: [2, 3, 1, 0], after: none },
    Change<Int> { round: 2, turn: 0, node: 3, before: [3, 2, 1, 0], after: none },
  ]
}

test "only a link can be down" {
  scenario = Scenario.new(Network.of(lollipop_links), 0, :all_at_once)
  bad = each((0, 2), (0, 9), (1, 1))
  expect scenario.replay_with_links_down(all_equal, share_all, Map(), 1, [
    (0, 1),
    bad,
  ]) fails NotALink { pair } and pair == bad
}

test "a starting route still has to follow links when some are down" {
  scenario = Scenario.new(Network.of(lollipop_links), 0, :all_at_once)
  expect scenario.replay_with_links_down(all_equal, share_all, held([[2, 0]]), 1, [
    (0, 1),
  ]) fails InvalidRoute { node: 2 }
}
