import routes { Network, Scenario }
import ./policies { disagree, disagree_links, share_all }

test "a settlement shows each node's route and losers" {
  scenario = Scenario.new(Network<Int>.of([(0, 1), (0, 2)]), 0, :all_at_once)
  expect "{scenario.run(_ => some(0), (_, to) => to != 2)}" == """
    Settled after 2 rounds.
    0: 0
      not via 1: its route would loop
      not via 2: it has no route
    1: 1 > 0
    2: no route
      not via 0: it doesn't share its route
    """
}

test "an oscillation shows its changes and its disputes" {
  scenario = Scenario.new(Network.of(disagree_links), 0, :all_at_once)
  expect "{scenario.run(disagree, share_all)}" == """
    After 3 rounds, this repeats forever:
      round 0, turn 0: 1 goes from 1 > 0 to 1 > 2 > 0
      round 0, turn 0: 2 goes from 2 > 0 to 2 > 1 > 0
      round 1, turn 0: 1 goes from 1 > 2 > 0 to 1 > 0
      round 1, turn 0: 2 goes from 2 > 1 > 0 to 2 > 0
    These preferences chase each other:
      1 prefers 1 > 2 > 0 to 1 > 0
      2 prefers 2 > 1 > 0 to 2 > 0
    """
}

test "a refusal names the node" {
  var message = ""
  _ = Scenario.new(Network.of(disagree_links), 0, :one_by_one([1])) catch e { message = "{e}" }
  expect message == "the order never activates 2"
}
