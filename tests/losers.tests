import routes { Loser, Network, Scenario }
import sim
import tasks
import ./policies { share_all, shortest }
import ./results { settled }

// The hub has a neighbor for each reason, which is named after it.
const star: List<(Text, Text)> = [
  ("hub", "longer"),
  ("hub", "winner"),
  ("hub", "later_link"),
  ("hub", "ranked_worse"),
  ("hub", "filtered"),
  ("hub", "loops"),
  ("hub", "withheld"),
  ("hub", "no_route"),
  ("longer", "relay"),
  ("relay", "goal"),
  ("winner", "goal"),
  ("later_link", "goal"),
  ("ranked_worse", "goal"),
  ("filtered", "goal"),
  ("withheld", "goal"),
]

fn star_rank(path: [Text]) -> Int? {
  if path[0] == "no_route" { return none }
  if path[0] != "hub" { return path.size }
  if path[1] == "filtered" { none } else if path[1] == "ranked_worse" { 1 } else { 0 }
}

test "each neighbor but the next hop gets its reason" {
  scenario = Scenario.new(Network.of(star), "goal", :all_at_once)
  outcome = scenario.run(star_rank, (route, _) => route[0] != "withheld")
  settlement = settled(outcome)

  expect settlement.routes["hub"] == ["hub", "winner", "goal"]
  expect settlement.losers["hub"].size == 7
  for loser in settlement.losers["hub"] { expect loser.reason.name == loser.neighbor }

  expect settlement.losers["no_route"] == [Loser<Text> { neighbor: "hub", reason: :filtered }]
  expect settlement.losers["goal"].map(loser => loser.reason)
    == [:loops, :loops, :loops, :loops, :loops, :withheld]
}

test "a link that's added again doesn't list its neighbor again" {
  again = each((0, 1), (1, 0))
  scenario = Scenario.new(Network<Int>.of([(0, 1), (0, 2), again]), 0, :all_at_once)
  settlement = settled(scenario.run(shortest, share_all))
  expect settlement.losers[0].map(loser => loser.neighbor) == [1, 2]
}

test "a policy is never asked to rank the destination's own route" {
  scenario = Scenario.new(Network<Int>.of([(0, 1)]), 0, :all_at_once)
  expect scenario.run(path => some(path[1]), share_all) is :settled(_)
}

test "a rank may be a tuple or a float" {
  scenario = Scenario.new(Network<Int>.of([(0, 1), (0, 2), (1, 2)]), 0, :all_at_once)
  expected = scenario.run(shortest, share_all)
  expect scenario.run(path => some((false, path.size)), share_all) == expected
  expect scenario.run(path => some(F64(path.size) / 3.0), share_all) == expected
}

test "a rank of NaN panics, since no offer could be the favorite" {
  sim.allow_panics(1)
  scenario = Scenario.new(Network<Int>.of([(0, 1)]), 0, :all_at_once)
  expect tasks.isolated(
    () => scenario.run(_ => some(0.0 / 0.0), share_all)
  ) fails tasks.StopReport { .. }
}

test "so does a NaN inside a tuple" {
  sim.allow_panics(1)
  scenario = Scenario.new(Network<Int>.of([(0, 1)]), 0, :all_at_once)
  expect tasks.isolated(
    () => scenario.run(_ => some((1, 0.0 / 0.0)), share_all)
  ) fails tasks.StopReport { .. }
}
