// What a report says of a driver whose two paths tie.

import routes { Network, Scenario }
import ./policies { listed, share_all }
import ./results { oscillating }

fn both_ways(path: [Int]) -> Int? {
  if path == [2, 4, 0] or path == [2, 5, 0] { return 0 }
  listed(
    [
      [1, 2, 5, 0],
      [1, 5, 0],
      [3, 2, 4, 0],
      [3, 1, 5, 0],
      [3, 4, 0],
      [4, 1, 5, 0],
      [4, 0],
      [5, 3, 4, 0],
      [5, 0],
    ],
    path,
  )
}

test "a node that prefers two paths both ways round is said to tie, and why each wins" {
  links = [(2, 3), (2, 4), (1, 5), (1, 4), (0, 4), (1, 3), (1, 2), (0, 5), (3, 4), (2, 5), (3, 5)]
  scenario = Scenario.new(Network<Int>.of(links), 0, :one_by_one([5, 4, 1, 3, 2]), steady: [2])
  found = oscillating(scenario.run(both_ways, share_all))
  expect found.rounds == 8 and found.period == 6
  expect "{found}".ends_with("""
    These preferences chase each other:
      2 prefers 2 > 4 > 0 to 2 > 5 > 0 (they tie in rank and length, but its link was added first)
      4 prefers 4 > 1 > 5 > 0 to 4 > 0
      1 prefers 1 > 2 > 5 > 0 to 1 > 5 > 0
    These preferences chase each other:
      4 prefers 4 > 1 > 5 > 0 to 4 > 0
      5 prefers 5 > 3 > 4 > 0 to 5 > 0
    These preferences chase each other:
      2 prefers 2 > 5 > 0 to 2 > 4 > 0 (they tie in rank and length, but it's the route that the node had)
      5 prefers 5 > 3 > 4 > 0 to 5 > 0
      3 prefers 3 > 2 > 4 > 0 to 3 > 4 > 0
    """)
}

fn long_way_round(path: [Int]) -> Int? {
  if path == [1, 2, 0] or path == [1, 4, 5, 0] { return 0 }
  listed([[2, 3, 0], [2, 0], [3, 1, 4, 5, 0], [3, 0], [4, 5, 0], [5, 0]], path)
}

test "so is one that only prefers a path for being shorter" {
  links = [(0, 2), (0, 3), (0, 5), (5, 4), (4, 1), (1, 2), (2, 3), (3, 1)]
  scenario = Scenario.new(Network<Int>.of(links), 0, :one_by_one([5, 4, 1, 2, 3]))
  found = oscillating(scenario.run(long_way_round, share_all))
  expect found.rounds == 5 and found.period == 4 and found.drivers() == [2, 3, 1]
  expect "{found}".ends_with("""
    These preferences chase each other:
      2 prefers 2 > 3 > 0 to 2 > 0
      3 prefers 3 > 1 > 4 > 5 > 0 to 3 > 0
      1 prefers 1 > 2 > 0 to 1 > 4 > 5 > 0 (they tie in rank, but it's shorter)
    """)
}
