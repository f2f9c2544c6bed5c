test "a state is found only in the rounds that had it, and is left as it was" {
  // The routes stop changing after two rounds.
  (rounds, expected): (Size, Size?) = each((0, none), (1, none), (2, none), (3, 2), (5, 2))
  scenario = Scenario.new(Network<Int>.of([(0, 1), (1, 2)]), 0, :all_at_once)
  var state = scenario.state_of(scenario.first_routes())
  start = state.snapshot()
  _ = scenario.play(edit state, rounds, _ => some(0), (_, _) => true)

  routes = copy state.routes
  expect scenario.find_state(edit state, start, rounds, _ => some(0), (_, _) => true) == expected
  expect state.routes == routes
}

test "a run can begin from any routes, and those count as a repeat" {
  scenario = Scenario.new(Network<Int>.of([(0, 1), (0, 2), (1, 2)]), 0, :all_at_once)
  first: List<List<Int>?> = [[0], [1, 2, 0], [2, 1, 0]]
  outcome = scenario.run_from(first, path => some(-path.size), (_, _) => true, none)
  :oscillating(found) = outcome else panic("each would rather go through the other")
  expect found.rounds == 2 and found.period == 2 and found.start[1] == [1, 2, 0]
}

test "a node doesn't choose again until a neighbor has switched" {
  scenario = Scenario.new(Network<Int>.of([(0, 1), (0, 2), (2, 3), (3, 4)]), 0, :all_at_once)
  var state = scenario.state_of(scenario.first_routes())
  _ = scenario.play(edit state, 1, _ => some(0), (_, _) => true)

  // The route is still on its way to node 4, but nothing more happens next to node 1.
  changes = scenario.play(
    edit state,
    5,
    _ => some(0),
    (_, to) => {
      if to == 1 { panic("node 1 chose again") }
      true
    },
  )
  expect changes.map(change => change.node) == [3, 4]
}
