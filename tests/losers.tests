import routes { Loser, Network, Scenario }
import ./policies { share_all, shortest }
import ./results { settled }

// The hub has a neighbor for each reason, which is named after it.
const star: List<(Text, Text)> = [
  ("hub", "longer"),
  ("hub", "winner"),
  ("hub", "later_link"),
  ("hub", "ranked_worse"),
  ("hub", "filtered"),
  ("hub", "loops"),
  ("hub", "withheld"),
  ("hub", "no_route"),
  ("longer", "relay"),
  ("relay", "goal"),
  ("winner", "goal"),
  ("later_link", "goal"),
  ("ranked_worse", "goal"),
  ("filtered", "goal"),
  ("withheld", "goal"),
]

fn star_rank(path: [Text]) -> Int? {
  if path[0] == "no_route" { return none }
  if path[0] != "hub" { return path.size }
  if path[1] == "filtered" { none } else if path[1] == "ranked_worse" { 1 } else { 0 }
}

test "each neighbor but the next hop gets its reason" {
  scenario = Scenario.new(Network.of(star), "goal", :all_at_once)
  outcome = scenario.run(star_rank, (route, _) => route[0] != "withheld")
  settlement = settled(outcome)

  expect settlement.routes["hub"] == ["hub", "winner", "goal"]
  expect settlement.losers["hub"].size == 7
  for loser in settlement.losers["hub"] { expect loser.reason.name == loser.neighbor }

  expect settlement.losers["no_route"] == [Loser<Text> { neighbor: "hub", reason: :filtered }]
  expect settlement.losers["goal"].map(loser => loser.reason)
    == [:loops, :loops, :loops, :loops, :loops, :withheld]
}

test "a link that's added again doesn't list its neighbor again" {
  again = each((0, 1), (1, 0))
  scenario = Scenario.new(Network<Int>.of([(0, 1), (0, 2), again]), 0, :all_at_once)
  settlement = settled(scenario.run(shortest, share_all))
  expect settlement.losers[0].map(loser => loser.neighbor) == [1, 2]
}
