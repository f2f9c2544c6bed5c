// Real fingerprints almost never collide, so these try the two halves of handling one.

test "every earlier state with the same fingerprint is suggested" {
  var history = History.new()
  expect history.add_round(5).is_empty()
  expect history.add_round(5) == [2]
  expect history.add_round(0) == [1, 3]
}

test "a suggested period that doesn't repeat is turned down" {
  scenario = Scenario.new(Network<Int>.of([(0, 1)]), 0, :all_at_once)
  unsettled = State.of(scenario.first_routes())
  expect scenario.confirm_repeat(unsettled, 2, _ => some(0), (_, _) => true) is none

  // This one comes back, but only because nothing changes.
  expect scenario.confirm_repeat(unsettled, 2, _ => some(0), (_, _) => false) is none
}
