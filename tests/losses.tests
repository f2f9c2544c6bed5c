// Who's cut off in a step that oscillates.

import routes { Network, Scenario, Step }
import ./policies { dormant, dormant_links, listed, share_all }
import ./results { oscillating, played }

// The dormant dispute, with nodes around it that each accept one path at most.
fn with_bystanders(path: [Int]) -> Int? {
  dormant(path) else listed([[5, 4, 0], [6, 3, 0], [7, 1, 4, 0]], path)
}

fn with_a_stub() -> Scenario<Int> {
  Scenario.new(Network.of(dormant_links + [(4, 5)]), 0, :one_by_one([4, 1, 2, 3, 5]))
}

test "a step that oscillates says who's disconnected or stranded" {
  steps = [
    Step<Int> { down: [(0, 4), (1, 4)] },
    Step<Int> { up: [(1, 4)] },
    Step<Int> { up: [(0, 4)] },
  ]
  (_, results) = played(with_a_stub().outage(with_bystanders, share_all, steps))

  found = oscillating(results[0].outcome)
  expect found.rounds == 5 and found.period == 4 and found.drivers() == [1, 2, 3]
  expect results[1].outcome is :oscillating(again) and again.rounds == 4
  expect results[2].outcome is :settled(last) and last.rounds == 3
  expect results.all(result => result.moved.is_empty() and not result.is_wedged)

  expect results.map(result => result.disconnected) == [[4, 5], [], []]
  expect results.map(result => result.stranded) == [[], [4, 5], []]
  expect "{results[0]}".starts_with("Links down: 0 - 4, 1 - 4\nDisconnected: 4, 5\nAfter 5 rounds")
  expect "{results[1]}".starts_with("Links down: 0 - 4\nStranded by policy: 4, 5\nAfter 4 rounds")
}

test "so does a survey, beside the drivers" {
  report = "{with_a_stub().survey(with_bystanders, share_all)}"
  expect report.contains("\n0 - 4\n  down: oscillates; driven by 1, 2, 3; stranded: 4, 5\n")
  expect report.contains("\n1 - 4\n  down: oscillates; driven by 1, 2, 3\n")
}

test "a node that has a route for part of the repeat isn't listed, nor one that never had one" {
  network = Network.of(dormant_links + [(4, 5), (3, 6), (1, 7), (5, 8)])
  scenario = Scenario.new(network, 0, :one_by_one([4, 1, 2, 3, 5, 6, 7, 8]))
  result = played(scenario.outage(with_bystanders, share_all, [Step<Int> { down: [(1, 4)] }])).1[0]

  found = oscillating(result.outcome)
  expect found.rounds == 5 and not found.start.has(6) and not found.start.has(8)
  expect found.changes.any(change => change.after == [6, 3, 0])
  expect result.stranded == [7] and result.disconnected.is_empty()
}

test "one step that oscillates can have both disconnected and stranded nodes" {
  network = Network.of(dormant_links + [(4, 5), (3, 6), (1, 7), (5, 8)])
  scenario = Scenario.new(network, 0, :one_by_one([4, 1, 2, 3, 5, 6, 7, 8]))
  steps = [Step<Int> { down: [(1, 4), (4, 5)] }]
  (_, results) = played(scenario.outage(with_bystanders, share_all, steps))
  expect "{results[0]}".starts_with("""
    Links down: 1 - 4, 4 - 5
    Disconnected: 5
    Stranded by policy: 7
    After 5 rounds, this repeats forever:
    """)
}
