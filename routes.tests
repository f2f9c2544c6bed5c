// Real fingerprints almost never collide, so these try the two halves of handling one.

test "every earlier state with the same fingerprint is suggested" {
  var history = History.new()
  expect history.add_round(5).is_empty()
  expect history.add_round(5) == [2]
  expect history.add_round(0) == [1, 3]
}

test "a suggested period that doesn't repeat is turned down" {
  scenario = Scenario.new(Network<Int>.of([(0, 1)]), 0, :all_at_once)
  unsettled = State.of(scenario.first_routes())
  expect scenario.confirm_repeat(unsettled, 2, _ => some(0), (_, _) => true) is none

  // This one comes back, but only because nothing changes.
  expect scenario.confirm_repeat(unsettled, 2, _ => some(0), (_, _) => false) is none
}

test "a node doesn't choose again until a neighbor has switched" {
  scenario = Scenario.new(Network<Int>.of([(0, 1), (0, 2), (2, 3), (3, 4)]), 0, :all_at_once)
  var state = State.of(scenario.first_routes())
  _ = scenario.play(edit state, 1, _ => some(0), (_, _) => true)

  // The route is still on its way to node 4, but nothing more happens next to node 1.
  changes = scenario.play(
    edit state,
    5,
    _ => some(0),
    (_, to) => {
      if to == 1 { panic("node 1 chose again") }
      true
    },
  )
  expect changes.map(change => change.node) == [3, 4]
}
