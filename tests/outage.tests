import routes {
  InvalidStep, Loser, Move, Network, OutageOutOfRounds, Scenario, Settlement, Step, StepResult,
}
import ./policies {
  all_equal, backup, backup_links, disagree, disagree_links, dormant, dormant_links, held,
  lollipop_links, share_all, with_bystanders,
}
import ./results { oscillating, played, settled }

fn down(a: Int, b: Int) -> Step<Int> { Step { down: [(a, b)] } }

fn up(a: Int, b: Int) -> Step<Int> { Step { up: [(a, b)] } }

fn moved(result: StepResult<Int>) -> List<Int> { result.moved.map(move => move.node) }

fn lollipop() -> Scenario<Int> { Scenario.new(Network.of(lollipop_links), 0, :all_at_once) }

test "a backup route stays in use after a repair, which leaves the step wedged" {
  scenario = Scenario.new(Network.of(backup_links), 0, :one_by_one([1, 2, 3]))
  steps = [down(0, 1), up(0, 1), down(0, 3), up(0, 3)]
  (baseline, results) = played(scenario.outage(backup, share_all, steps))

  expect baseline.routes == held([[0], [1, 0], [2, 1, 0], [3, 2, 1, 0]])
  expect results.map(result => result.down) == [[(0, 1)], [], [(0, 3)], []]
  expect results.map(result => settled(result.outcome).rounds) == [4, 2, 3, 1]
  expect results.map(result => settled(result.outcome).routes) == [
    held([[0], [1, 2, 3, 0], [2, 3, 0], [3, 0]]),
    held([[0], [1, 0], [2, 3, 0], [3, 0]]),
    baseline.routes,
    baseline.routes,
  ]

  expect results.map(moved) == [[1, 3, 2], [3, 2], [], []]
  expect results.map(result => result.is_wedged) == [false, true, false, false]
  expect results[1].moved == [
    Move<Int> { node: 3, baseline: [3, 2, 1, 0], route: [3, 0] },
    Move<Int> { node: 2, baseline: [2, 1, 0], route: [2, 3, 0] },
  ]
}

test "a link that comes back has its old place in ties" {
  scenario = Scenario.new(Network<Int>.of([(0, 1), (0, 2), (1, 3), (2, 3)]), 0, :all_at_once)
  (baseline, results) = played(scenario.outage(all_equal, share_all, [down(3, 1), up(1, 3)]))
  expect baseline.routes[3] == [3, 1, 0]

  failed = settled(results[0].outcome)
  expect results[0].down == [(1, 3)] and failed.rounds == 2 and failed.routes[3] == [3, 2, 0]
  expect failed.losers[1] == [Loser<Int> { neighbor: 3, reason: :link_down }]
  expect failed.losers[3] == [Loser<Int> { neighbor: 1, reason: :link_down }]

  repaired = settled(results[1].outcome)
  expect repaired.rounds == 2 and repaired.routes == baseline.routes
  expect results[1].moved.is_empty()
  expect repaired.losers[3] == [Loser<Int> { neighbor: 2, reason: :later_link }]
}

test "nodes are cut off, by policy or by having no link" {
  scenario = Scenario.new(Network<Int>.of([(0, 1), (0, 2), (1, 2), (1, 3)]), 0, :all_at_once)
  steps = [down(0, 1), down(1, 3), Step<Int> { up: [(0, 1), (1, 3)] }]
  (_, results) = played(scenario.outage(all_equal, (route, _) => route[0] != 2, steps))

  expect results.map(result => settled(result.outcome).rounds) == [3, 1, 3]
  expect results.map(moved) == [[1, 3], [1, 3], []]
  expect results.map(result => result.stranded) == [[1, 3], [1], []]
  expect results.map(result => result.disconnected) == [[], [3], []]
  expect results[1].down == [(0, 1), (1, 3)]
  expect settled(results[1].outcome).losers[3] == [Loser<Int> { neighbor: 1, reason: :link_down }]
}

test "gaining a route is a move, and a node that never had one isn't cut off" {
  // Node 3 only accepts the backup route of node 1, and nodes 8 and 9 are an island.
  network = Network<Int>.of([(0, 1), (0, 2), (1, 2), (1, 3), (8, 9)])
  (_, results) = played(
    Scenario.new(network, 0, :all_at_once)
      .outage(path => if path == [3, 1, 0] { none } else { some(0) }, share_all, [
        down(0, 1),
        down(1, 3),
      ])
  )

  expect results[0].moved[1] == Move<Int> { node: 3, baseline: none, route: [3, 1, 2, 0] }
  expect results.map(moved) == [[1, 3], [1]]
  expect results.all(result => result.disconnected.is_empty() and result.stranded.is_empty())
}

test "a failure wakes a dispute" {
  scenario = Scenario.new(Network.of(dormant_links), 0, :one_by_one([4, 1, 2, 3]))
  (baseline, results) = played(scenario.outage(dormant, share_all, [down(1, 4), up(1, 4)]))
  expect baseline.routes == held([[0], [1, 4, 0], [2, 3, 0], [3, 0], [4, 0]])

  found = oscillating(results[0].outcome)
  expect found.rounds == 5 and found.period == 4 and found.changes.size == 6
  expect found.drivers() == [1, 2, 3]
  expect found.start == held([[0], [1, 0], [2, 3, 0], [3, 1, 0], [4, 0]])

  replay = scenario.replay_with_links_down(dormant, share_all, found.start, 4, results[0].down)
  expect replay.changes == found.changes and replay.end == found.start

  expect settled(results[1].outcome).rounds == 3
    and settled(results[1].outcome).routes == baseline.routes
}

test "a step that oscillates says who's disconnected or stranded" {
  scenario = Scenario.new(Network.of(dormant_links + [(4, 5)]), 0, :one_by_one([4, 1, 2, 3, 5]))
  steps = [
    Step<Int> { down: [(0, 4), (1, 4)] },
    Step<Int> { up: [(1, 4)] },
    Step<Int> { up: [(0, 4)] },
  ]
  (_, results) = played(scenario.outage(with_bystanders, share_all, steps))

  found = oscillating(results[0].outcome)
  expect found.rounds == 5 and found.period == 4 and found.drivers() == [1, 2, 3]
  expect results[1].outcome is :oscillating(again) and again.rounds == 4
  expect results[2].outcome is :settled(last) and last.rounds == 3
  expect results.all(result => result.moved.is_empty() and not result.is_wedged)

  expect results.map(result => result.disconnected) == [[4, 5], [], []]
  expect results.map(result => result.stranded) == [[], [4, 5], []]
  expect "{results[0]}".starts_with("Links down: 0 - 4, 1 - 4\nDisconnected: 4, 5\nAfter 5 rounds")
  expect "{results[1]}".starts_with("Links down: 0 - 4\nStranded by policy: 4, 5\nAfter 4 rounds")
}

fn among_bystanders() -> Scenario<Int> {
  network = Network.of(dormant_links + [(4, 5), (3, 6), (1, 7), (5, 8)])
  Scenario.new(network, 0, :one_by_one([4, 1, 2, 3, 5, 6, 7, 8]))
}

test "a node that has a route for part of the repeat isn't listed, nor one that never had one" {
  result = played(among_bystanders().outage(with_bystanders, share_all, [down(1, 4)])).1[0]

  found = oscillating(result.outcome)
  expect found.rounds == 5 and not found.start.has(6) and not found.start.has(8)
  expect found.changes.any(change => change.after == [6, 3, 0])
  expect result.stranded == [7] and result.disconnected.is_empty()
}

test "one step that oscillates can have both disconnected and stranded nodes" {
  steps = [Step<Int> { down: [(1, 4), (4, 5)] }]
  (_, results) = played(among_bystanders().outage(with_bystanders, share_all, steps))
  expect "{results[0]}".starts_with("""
    Links down: 1 - 4, 4 - 5
    Disconnected: 5
    Stranded by policy: 7
    After 5 rounds, this repeats forever:
    """)
}

test "a step takes more rounds than the baseline if old routes linger" {
  (baseline, results) = played(lollipop().outage(all_equal, share_all, [down(0, 1)]))
  expect baseline.rounds == 3 and settled(results[0].outcome).rounds == 4
  expect results[0].disconnected == [1, 2, 3] and results[0].stranded.is_empty()
}

test "max_rounds applies to the baseline and to each step, and the failure says which ran out" {
  steps = [down(2, 3), up(2, 3), down(0, 1)]
  expect lollipop().outage(all_equal, share_all, steps, max_rounds: 2) fails OutageOutOfRounds {
    step: none,
    max_rounds: 2,
  }

  expect lollipop().outage(all_equal, share_all, steps, max_rounds: 3) fails OutageOutOfRounds {
    step: some(2),
    max_rounds: 3,
  }

  expect lollipop()
    .outage(all_equal, share_all, steps[2..], max_rounds: 3) fails OutageOutOfRounds {
      step: some(0),
      max_rounds: 3,
    }

  expect lollipop().outage(all_equal, share_all, steps, max_rounds: 4) is :played(_, _)
}

test "no step is played if the baseline oscillates" {
  scenario = Scenario.new(Network.of(disagree_links), 0, :all_at_once)
  found = oscillating(scenario.run(disagree, share_all))
  expect scenario.outage(disagree, share_all, [down(1, 2)]) == :oscillating(found)
}

fn never_asked(_path: [Int]) -> Int? { panic("nothing should be played") }

test "a pair that isn't a link is refused before anything is played" {
  (a, b) = each((0, 2), (0, 9), (1, 1))
  steps = [down(0, 1), each(down(a, b), up(a, b)), down(8, 9)]
  expect lollipop().outage(never_asked, share_all, steps) fails InvalidStep {
    step: 1,
    pair,
    flaw: :not_a_link,
  } and pair == (a, b)
}

test "a link that one step takes both down and up is refused before anything is played" {
  steps = [Step<Int> { down: [(0, 1), (1, 2)], up: [(2, 3), (2, 1)] }]
  expect lollipop().outage(never_asked, share_all, steps) fails InvalidStep {
    step: 0,
    pair: (2, 1),
    flaw: :both_down_and_up,
  }
}

test "a step with both flaws is refused for the pair that isn't a link" {
  steps = [Step<Int> { down: [(1, 2)], up: [(2, 1), (0, 2)] }]
  var message = ""
  _ = lollipop().outage(never_asked, share_all, steps) catch e { message = "{e}" }
  expect message == "step 0 names 0 - 2, which isn't a link"
}

test "no steps give just the baseline" {
  (baseline, results) = played(lollipop().outage(all_equal, share_all, []))
  expect lollipop().run(all_equal, share_all) == :settled(baseline) and results.is_empty()
}

test "a step that changes no link settles at once" {
  step = each(Step<Int> {}, up(1, 2))
  (baseline, results) = played(lollipop().outage(all_equal, share_all, [step]))
  expect settled(results[0].outcome) == Settlement { ..baseline, rounds: 1 }
  expect results[0].moved.is_empty() and not results[0].is_wedged
}

test "a link that's taken down twice only has to be brought up once" {
  steps = [Step<Int> { down: [(1, 2), (2, 1)] }, down(1, 2), up(2, 1)]
  (_, results) = played(lollipop().outage(all_equal, share_all, steps))
  expect results.map(result => result.down) == [[(1, 2)], [(1, 2)], []]
  expect settled(results[1].outcome).rounds == 1
}
