// Nodes that stay put on a tie.

import routes { Change, Finding, Impact, Loser, Move, Network, Order, Scenario, Step }
import ./policies { all_equal, held, listed, ring_links, ring_rank, share_all }
import ./results { oscillating, played, settled, tried }

const square_links: List<(Int, Int)> = [(0, 1), (0, 2), (1, 3), (2, 3)]

fn square(order: Order<Int>, steady: [Int], more_links: [(Int, Int)] = []) -> Scenario<Int> {
  Scenario.new(Network.of(square_links + more_links), 0, order, steady)
}

// Accepts every path, and likes this one best.
fn favoring(favorite: [Int], path: [Int]) -> Int? {
  if path == favorite { -1 } else { 0 }
}

test "a steady node keeps its older route when a tie comes" {
  marked = settled(square(:one_by_one([2, 3, 1]), [3]).run(all_equal, share_all))
  expect marked.rounds == 2 and marked.routes[3] == [3, 2, 0]
  expect marked.losers[3] == [Loser<Int> { neighbor: 1, reason: :kept_route }]

  plain = settled(square(:one_by_one([2, 3, 1]), []).run(all_equal, share_all))
  expect plain.rounds == 3 and plain.routes[3] == [3, 1, 0]
}

test "a steady node's tie between two new offers goes to the earlier link" {
  found = settled(square(:all_at_once, [3]).run(all_equal, share_all))
  expect found.rounds == 3 and found.routes[3] == [3, 1, 0]
  expect found.losers[3] == [Loser<Int> { neighbor: 2, reason: :later_link }]
}

test "only a tie on an earlier link loses to the route that was kept" {
  // Node 3 hears from node 2 first. Its earlier links are to 1, 4 and 5, and its later one to 6.
  links = [(0, 1), (0, 2), (0, 4), (0, 6), (5, 6), (1, 3), (4, 3), (5, 3), (2, 3), (6, 3)]
  scenario = Scenario.new(Network.of(links), 0, :one_by_one([2, 3, 1, 4, 6, 5]), steady: [3])
  found = settled(scenario.run(path => some(if path[1] == 4 { 1 } else { 0 }), share_all))
  expect found.routes[3] == [3, 2, 0]
  expect found.losers[3].map(loser => loser.reason)
    == [:kept_route, :ranked_worse, :longer, :later_link]
}

test "a steady node leaves its route for a better offer" {
  scenario = square(:one_by_one([2, 3, 1]), [3])
  found = settled(scenario.run(path => favoring([3, 1, 0], path), share_all))
  expect found.rounds == 3 and found.routes[3] == [3, 1, 0]
}

test "a replay's starting routes count as held by steady nodes" {
  start = held([[0], [1, 0], [2, 0], [3, 2, 0]])
  marked = square(:all_at_once, [3]).replay(all_equal, share_all, start, 1)
  expect marked.changes.is_empty() and marked.end == start

  expect square(:all_at_once, []).replay(all_equal, share_all, start, 1).changes
    == [Change<Int> { round: 0, turn: 0, node: 3, before: [3, 2, 0], after: [3, 1, 0] }]
  expect square(:all_at_once, [3], [(0, 3)]).replay(all_equal, share_all, start, 1).changes
    == [Change<Int> { round: 0, turn: 0, node: 3, before: [3, 2, 0], after: [3, 0] }]
}

test "a steady node doesn't go back to a tie after a repair" {
  steps = [
    Step<Int> { down: [(1, 3), (2, 3)] },
    Step<Int> { up: [(2, 3)] },
    Step<Int> { up: [(1, 3)] },
  ]
  (_, results) = played(square(:all_at_once, [3]).outage(all_equal, share_all, steps))
  expect results[0].disconnected == [3]
  expect results[1].outcome is :settled(found)
    and found.rounds == 2
    and found.routes[3] == [3, 2, 0]
  expect settled(results[2].outcome).rounds == 1 and results[2].is_wedged
  expect results[2].moved == [Move<Int> { node: 3, baseline: [3, 1, 0], route: [3, 2, 0] }]

  plain = played(square(:all_at_once, []).outage(all_equal, share_all, steps)).1[2]
  expect settled(plain.outcome).rounds == 2 and plain.moved.is_empty() and not plain.is_wedged
}

test "a survey doesn't move a steady node for a tie" {
  (steady, moved): (List<Int>, List<Int>) = each(([3], [1]), ([], [1, 3]))
  scenario = square(:one_by_one([4, 1, 2, 3]), steady, [(0, 4), (1, 4)])
  baseline = settled(scenario.run(path => favoring([1, 4, 0], path), share_all))
  expect baseline.routes == held([[0], [1, 4, 0], [2, 0], [3, 2, 0], [4, 0]])

  trials = tried(scenario.survey(path => favoring([1, 4, 0], path), share_all))
  expect trials[5].link == (1, 4) and trials[5].down == :settled(Impact { moved })
  expect trials[5].up == some(Finding<Int>.settled(Impact {}))
}

const tied_ring_links: List<(Int, Int)> = [(0, 1), (0, 2), (0, 4), (1, 2), (2, 3), (1, 3), (3, 4)]

fn tied_ring(path: [Int]) -> Int? {
  if path == [3, 1, 0] or path == [3, 4, 0] { return 0 }
  listed([[1, 2, 0], [1, 0], [2, 3, 4, 0], [2, 0], [4, 0]], path)
}

test "staying put ends a dispute that a tie kept going" {
  network = Network.of(tied_ring_links)
  order: Order<Int> = :one_by_one([4, 3, 2, 1])
  marked = settled(Scenario.new(network, 0, order, steady: [3]).run(tied_ring, share_all))
  expect marked.rounds == 2
  expect marked.routes == held([[0], [1, 0], [2, 3, 4, 0], [3, 4, 0], [4, 0]])

  plain = Scenario.new(network, 0, order).run(tied_ring, share_all)
  found = oscillating(plain)
  expect found.rounds == 3 and found.period == 2 and found.drivers() == [1, 2, 3]
}

test "a mark has to be for a node in the network" {
  expect square(:all_at_once, [9]) fails :unknown_node(9)
  expect square(:all_at_once, [3, 9, 8]) fails :unknown_node(9)
}

test "marking a node twice, or marking the destination, changes nothing" {
  expect square(:one_by_one([2, 3, 1]), [3, 3, 0]).run(all_equal, share_all)
    == square(:one_by_one([2, 3, 1]), [3]).run(all_equal, share_all)
}

test "a steady node leaves a route whose link is down, here or further on" {
  link = each((1, 3), (0, 1))
  (_, results) =
    played(square(:all_at_once, [3]).outage(all_equal, share_all, [Step<Int> { down: [link] }]))
  expect settled(results[0].outcome).routes[3] == [3, 2, 0]
}

test "a steady node leaves a route that's withheld, or that its own policy rejects" {
  scenario = square(:all_at_once, [3])
  start = held([[1, 0], [2, 0], [3, 2, 0]])
  expect scenario.replay(all_equal, (route, _) => route[0] != 2, start, 1).end[3] == [3, 1, 0]

  replay = scenario.replay(path => if path[1] == 2 { none } else { some(0) }, share_all, start, 1)
  expect replay.end[3] == [3, 1, 0]
}

test "another path through a steady node's next hop is a new offer" {
  network = Network<Int>.of([(0, 4), (0, 5), (1, 4), (2, 4), (2, 5), (1, 3), (2, 3)])
  start = held([[4, 0], [5, 0], [1, 4, 0], [2, 4, 0], [3, 2, 5, 0]])
  replay = Scenario.new(network, 0, :all_at_once, [3]).replay(all_equal, share_all, start, 1)
  expect replay.end[3] == [3, 1, 4, 0]
}

test "a steady node that only follows other disputes isn't blamed, whichever tie it's seen on" {
  // Nodes 1 and 2 disagree, and so do 5 and 6. Node 3 ties between going through 1 and through 4,
  // and node 7 only looks while both are on offer. In between, node 3 is knocked off each of them.
  links = ring_links(1, 2) + ring_links(5, 2) + [(0, 4), (3, 1), (3, 4), (3, 5), (3, 7)]
  to_first: List<List<Int>> = [[4], [1, 2], [5, 6], [3], [5, 6], [3], [7]]
  to_second: List<List<Int>> = [[1, 2], [3], [1, 2], [3], [7], [1, 2]]
  scenario = Scenario.new(Network.of(links), 0, :in_groups(to_first + to_second), steady: [3])
  outcome = scenario.run(
    path => match path[0] {
      1 | 2 => ring_rank(1, 2, path)
      5 | 6 => ring_rank(5, 2, path)
      3 => if path.size == 3 { favoring([3, 5, 0], path) } else { none }
      else => all_equal(path)
    },
    share_all,
  )

  found = oscillating(outcome)
  expect found.changes.filter(change => change.node == 7).filter_map(change => change.after)
    == [[7, 3, 1, 0], [7, 3, 4, 0]]
  expect found.drivers().sorted() == [1, 2, 5, 6]
}

test "a tie keeps its dispute going if another keeps knocking the steady node off its route" {
  // Nodes 5 and 6 disagree, and node 3 follows them for one turn of each round.
  links = tied_ring_links + ring_links(5, 2) + [(3, 5)]
  order: Order<Int> = :in_groups([[4], [5, 6], [3], [5, 6], [3], [2], [1]])
  outcome = Scenario.new(Network.of(links), 0, order, steady: [3]).run(path => {
    if path == [3, 5, 0] { return some(-1) }
    if path[0] >= 5 { ring_rank(5, 2, path) } else { tied_ring(path) }
  }, share_all)

  found = oscillating(outcome)
  expect found.drivers().sorted() == [1, 2, 3, 5, 6]
}

fn tie_at_withdrawal(path: [Int]) -> Int? {
  if path == [3, 4, 0] or path == [3, 2, 0] or path == [4, 2, 0] or path == [4, 3, 0] { return -1 }
  listed([[1, 4, 3, 0], [1, 0], [2, 3, 4, 0], [2, 1, 0], [2, 0], [3, 0], [4, 0]], path)
}

test "a tie that comes just as a steady node's route is withdrawn isn't blamed for the switch" {
  links = [(0, 1), (1, 2), (0, 3), (2, 3), (0, 2), (0, 4), (1, 4), (3, 4), (2, 4)]
  scenario = Scenario.new(Network<Int>.of(links), 0, :all_at_once, steady: [3])
  found = oscillating(scenario.run(tie_at_withdrawal, share_all))
  expect found.rounds == 6 and found.period == 5 and found.changes.size == 18
  expect found.changes.has(Change<Int> {
    round: 3,
    turn: 0,
    node: 3,
    before: [3, 4, 0],
    after: [3, 2, 0],
  })

  expect found.disputes.all(
    dispute => dispute.drivers.all(driver => driver.reason is :ranked_worse)
  )
  expect "{found}".ends_with("""
    These preferences chase each other:
      1 prefers 1 > 4 > 3 > 0 to 1 > 0
      3 prefers 3 > 2 > 0 to 3 > 0
      2 prefers 2 > 1 > 0 to 2 > 0
    These preferences chase each other:
      3 prefers 3 > 4 > 0 to 3 > 0
      4 prefers 4 > 3 > 0 to 4 > 0
    These preferences chase each other:
      2 prefers 2 > 3 > 4 > 0 to 2 > 0
      4 prefers 4 > 3 > 0 to 4 > 0
      3 prefers 3 > 2 > 0 to 3 > 0
    """)
  expect found.disputes.size == 3
}
