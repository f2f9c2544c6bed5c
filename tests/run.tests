import routes { Network, Order, OutOfRounds, Scenario }
import ./policies {
  bad_gadget, disagree, disagree_links, held, ring_links, ring_rank, share_all, shortest,
}
import ./results { oscillating, run, settled }

test "a node that's cut off settles with no route" {
  settlement = settled(run([(0, 1), (1, 2), (8, 9)], :all_at_once, shortest))
  expect settlement.routes == held([[0], [1, 0], [2, 1, 0]]) and settlement.rounds == 3
}

test "a destination by itself settles at once" {
  var network = Network<Text>.new()
  network.add_node("home")
  outcome = Scenario.new(network, "home", :in_groups([])).run(_ => some(0), (_, _) => true)
  expect outcome is :settled(settlement) and settlement.routes["home"] == ["home"]
}

test "the order decides who wins a disagreement" {
  expect settled(run(disagree_links, :one_by_one([1, 2]), disagree)).routes
    == held([[0], [1, 0], [2, 1, 0]])
  expect settled(run(disagree_links, :one_by_one([2, 1]), disagree)).routes
    == held([[0], [1, 2, 0], [2, 0]])
}

test "a disagreement never ends if both sides act at once" {
  found = oscillating(run(disagree_links, :all_at_once, disagree))
  expect found.rounds == 3 and found.period == 2 and found.start == held([[0], [1, 0], [2, 0]])
  expect found.changes.size == 4
}

test "three nodes that each prefer the next never settle" {
  order: Order<Int> = each(:all_at_once, :one_by_one([1, 2, 3]), :one_by_one([3, 2, 1]))
  _ = oscillating(run(ring_links(1, 3), order, bad_gadget))
}

test "a round that undoes its own changes is an oscillation" {
  found = oscillating(run(disagree_links, :in_groups([[1, 2], [1, 2]]), disagree))
  expect found.period == 1 and found.changes.size == 4
}

test "routes that come back partway through a round aren't a repeat" {
  settlement =
    settled(run(disagree_links, :in_groups([[1, 2], [1, 2], [1, 2], [1], [2]]), disagree))
  expect settlement.routes == held([[0], [1, 2, 0], [2, 0]])
}

test "the periods of separate disputes multiply" {
  found = oscillating(
    run(
      ring_links(1, 5) + ring_links(11, 7),
      :one_by_one([1, 2, 3, 4, 5, 11, 12, 13, 14, 15, 16, 17]),
      path => if path[0] < 11 { ring_rank(1, 5, path) } else { ring_rank(11, 7, path) },
    )
  )
  expect found.period == 24
}

test "max_rounds counts the round that gives the verdict" {
  line = Scenario.new(Network<Int>.of([(0, 1), (1, 2)]), 0, :all_at_once)
  expect line.run(shortest, share_all, max_rounds: 0) fails OutOfRounds { max_rounds: 0 }
  expect line.run(shortest, share_all, max_rounds: 2) fails OutOfRounds { max_rounds: 2 }
  expect line.run(shortest, share_all, max_rounds: 3) is :settled(_)

  pair = Scenario.new(Network.of(disagree_links), 0, :all_at_once)
  expect pair.run(disagree, share_all, max_rounds: 2) fails OutOfRounds { max_rounds: 2 }
  expect pair.run(disagree, share_all, max_rounds: 3) is :oscillating(_)
}

test "a state that only has an earlier one's fingerprint isn't a repeat" {
  // With these nodes on their direct routes, the second round ends with the starting fingerprint.
  takers = [
    4, 7, 9, 10, 11, 14, 17, 21, 22, 23, 25, 26, 29, 30, 31, 32, 35, 36, 37, 39, 40, 41, 42, 44, 45,
    46, 48, 49, 52, 53, 55, 56, 57, 59, 61, 64, 65, 67,
  ]
  links = List.filled_by(67, i => (0, i + 1)) + [(1, 2)]
  found = oscillating(run(links, :all_at_once, path => if takers.has(path[0]) {
    some(0)
  } else {
    disagree(path)
  }))

  expect found.rounds == 3 and found.period == 2
  expect found.start[1] == [1, 0]
}
