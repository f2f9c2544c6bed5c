import routes { Network, Reason, Scenario, Step }
import ./policies {
  all_equal, backup, backup_links, disagree, disagree_links, dormant, dormant_links, held, listed,
  lollipop_links, share_all, shortest,
}
import ./results { oscillating }

test "a settlement shows each node's route and losers" {
  scenario = Scenario.new(Network<Int>.of([(0, 1), (0, 2)]), 0, :all_at_once)
  expect "{scenario.run(_ => some(0), (_, to) => to != 2)}" == """
    Settled after 2 rounds.
    0: 0
      not via 1: its route would loop
      not via 2: it has no route
    1: 1 > 0
    2: no route
      not via 0: it doesn't share its route
    """
}

test "each reason has its own words" {
  expect Reason.all.map(reason => "{reason.name}: {reason}").join("\n") == """
    link_down: the link is down
    no_route: it has no route
    withheld: it doesn't share its route
    loops: its route would loop
    filtered: the path is filtered out
    ranked_worse: the path is ranked worse
    longer: the path ties in rank, but is longer
    later_link: the path ties in rank and length, but the link was added later
    kept_route: the path ties in rank and length, but the node keeps the route it had
    """
}

test "an oscillation shows its changes and its disputes" {
  scenario = Scenario.new(Network.of(disagree_links), 0, :all_at_once)
  expect "{scenario.run(disagree, share_all)}" == """
    After 3 rounds, this repeats forever:
      round 0, turn 0: 1 goes from 1 > 0 to 1 > 2 > 0
      round 0, turn 0: 2 goes from 2 > 0 to 2 > 1 > 0
      round 1, turn 0: 1 goes from 1 > 2 > 0 to 1 > 0
      round 1, turn 0: 2 goes from 2 > 1 > 0 to 2 > 0
    These preferences chase each other:
      1 prefers 1 > 2 > 0 to 1 > 0
      2 prefers 2 > 1 > 0 to 2 > 0
    """
}

test "an oscillation shows each turn, a lost route and every dispute" {
  // Nodes 3 and 4 disagree as 1 and 2 do, and node 5 only accepts the direct route of node 1.
  network = Network.of(disagree_links + [(3, 0), (4, 0), (3, 4), (5, 1)])
  scenario = Scenario.new(network, 0, :in_groups([[1, 2], [3, 4], [5]]))
  outcome = scenario.run(
    path => if path[0] <= 2 {
      disagree(path)
    } else {
      listed([[3, 4, 0], [3, 0], [4, 3, 0], [4, 0], [5, 1, 0]], path)
    },
    share_all,
  )

  expect "{outcome}" == """
    After 3 rounds, this repeats forever:
      round 0, turn 0: 1 goes from 1 > 0 to 1 > 2 > 0
      round 0, turn 0: 2 goes from 2 > 0 to 2 > 1 > 0
      round 0, turn 1: 3 goes from 3 > 0 to 3 > 4 > 0
      round 0, turn 1: 4 goes from 4 > 0 to 4 > 3 > 0
      round 0, turn 2: 5 goes from 5 > 1 > 0 to no route
      round 1, turn 0: 1 goes from 1 > 2 > 0 to 1 > 0
      round 1, turn 0: 2 goes from 2 > 1 > 0 to 2 > 0
      round 1, turn 1: 3 goes from 3 > 4 > 0 to 3 > 0
      round 1, turn 1: 4 goes from 4 > 3 > 0 to 4 > 0
      round 1, turn 2: 5 goes from no route to 5 > 1 > 0
    These preferences chase each other:
      1 prefers 1 > 2 > 0 to 1 > 0
      2 prefers 2 > 1 > 0 to 2 > 0
    These preferences chase each other:
      3 prefers 3 > 4 > 0 to 3 > 0
      4 prefers 4 > 3 > 0 to 4 > 0
    """
}

fn both_ways(path: [Int]) -> Int? {
  if path == [2, 4, 0] or path == [2, 5, 0] { return 0 }
  listed(
    [
      [1, 2, 5, 0],
      [1, 5, 0],
      [3, 2, 4, 0],
      [3, 1, 5, 0],
      [3, 4, 0],
      [4, 1, 5, 0],
      [4, 0],
      [5, 3, 4, 0],
      [5, 0],
    ],
    path,
  )
}

test "a node that prefers two paths both ways round is said to tie, and why each wins" {
  links = [(2, 3), (2, 4), (1, 5), (1, 4), (0, 4), (1, 3), (1, 2), (0, 5), (3, 4), (2, 5), (3, 5)]
  scenario = Scenario.new(Network<Int>.of(links), 0, :one_by_one([5, 4, 1, 3, 2]), steady: [2])
  found = oscillating(scenario.run(both_ways, share_all))
  expect found.rounds == 8 and found.period == 6
  expect "{found}".ends_with("""
    These preferences chase each other:
      2 prefers 2 > 4 > 0 to 2 > 5 > 0 (they tie in rank and length, but its link was added first)
      4 prefers 4 > 1 > 5 > 0 to 4 > 0
      1 prefers 1 > 2 > 5 > 0 to 1 > 5 > 0
    These preferences chase each other:
      4 prefers 4 > 1 > 5 > 0 to 4 > 0
      5 prefers 5 > 3 > 4 > 0 to 5 > 0
    These preferences chase each other:
      2 prefers 2 > 5 > 0 to 2 > 4 > 0 (they tie in rank and length, but it's the route that the node had)
      5 prefers 5 > 3 > 4 > 0 to 5 > 0
      3 prefers 3 > 2 > 4 > 0 to 3 > 4 > 0
    """)
}

fn long_way_round(path: [Int]) -> Int? {
  if path == [1, 2, 0] or path == [1, 4, 5, 0] { return 0 }
  listed([[2, 3, 0], [2, 0], [3, 1, 4, 5, 0], [3, 0], [4, 5, 0], [5, 0]], path)
}

test "a node that only prefers a path for being shorter is said to tie in rank" {
  links = [(0, 2), (0, 3), (0, 5), (5, 4), (4, 1), (1, 2), (2, 3), (3, 1)]
  scenario = Scenario.new(Network<Int>.of(links), 0, :one_by_one([5, 4, 1, 2, 3]))
  found = oscillating(scenario.run(long_way_round, share_all))
  expect found.rounds == 5 and found.period == 4 and found.drivers() == [2, 3, 1]
  expect "{found}".ends_with("""
    These preferences chase each other:
      2 prefers 2 > 3 > 0 to 2 > 0
      3 prefers 3 > 1 > 4 > 5 > 0 to 3 > 0
      1 prefers 1 > 2 > 0 to 1 > 4 > 5 > 0 (they tie in rank, but it's shorter)
    """)
}

test "an order's refusal names the node that it leaves out" {
  var message = ""
  _ = Scenario.new(Network.of(disagree_links), 0, :one_by_one([1])) catch e { message = "{e}" }
  expect message == "the order never activates 2"
}

test "a failure of a network, a scenario, a replay or a run says what went wrong" {
  network = Network.of(disagree_links)
  scenario = Scenario.new(network, 0, :all_at_once)
  var messages = List<Text>()
  _ = Network<Int>.of([(4, 4)]) catch e { messages.push("{e}") }
  _ = Scenario.new(network, 9, :all_at_once) catch e { messages.push("{e}") }
  _ = scenario.replay(shortest, share_all, held([[1, 2]]), 1) catch e { messages.push("{e}") }
  _ = scenario.replay_with_links_down(shortest, share_all, Map(), 1, [(2, 9)]) catch e {
    messages.push("{e}")
  }

  _ = scenario.run(shortest, share_all, max_rounds: 1) catch e { messages.push("{e}") }

  expect messages == [
    "4 can't be linked to itself",
    "9 isn't in the network",
    "the route of 1 isn't a loop-free path along links from it to the destination",
    "2 - 9 isn't a link",
    "the routes neither settled nor repeated in max_rounds (1)",
  ]
}

test "an outage's failure names the step" {
  scenario = Scenario.new(Network.of(lollipop_links), 0, :all_at_once)
  var messages = List<Text>()
  for (step, max_rounds) in [
    (Step<Int> { down: [(0, 2)] }, 3),
    (Step<Int> { down: [(1, 2)], up: [(2, 1)] }, 3),
    (Step<Int> { down: [(0, 1)] }, 3),
    (Step<Int> {}, 2),
  ] {
    _ = scenario.outage(shortest, share_all, [Step<Int> {}, step], Size(max_rounds)) catch e {
      messages.push("{e}")
    }
  }

  expect messages == [
    "step 1 names 0 - 2, which isn't a link",
    "step 1 takes 2 - 1 both down and up",
    "in step 1, the routes neither settled nor repeated in max_rounds (3)",
    "in the baseline, the routes neither settled nor repeated in max_rounds (2)",
  ]
}

test "an outage shows its baseline, and for each step who moved and all that a run would" {
  scenario = Scenario.new(Network<Int>.of([(0, 1), (1, 2)]), 0, :all_at_once)
  steps = [Step<Int> { down: [(1, 0)] }, Step<Int> { up: [(1, 0)] }]
  expect "{scenario.outage(all_equal, share_all, steps)}" == """
    Baseline:
    Settled after 3 rounds.
    0: 0
      not via 1: its route would loop
    1: 1 > 0
      not via 2: its route would loop
    2: 2 > 1 > 0

    Step 0:
    Links down: 0 - 1
    Moved from the baseline:
      1 from 1 > 0 to no route
      2 from 2 > 1 > 0 to no route
    Disconnected: 1, 2
    Settled after 3 rounds.
    0: 0
      not via 1: the link is down
    1: no route
      not via 0: the link is down
      not via 2: it has no route
    2: no route
      not via 1: it has no route

    Step 1:
    Every link is up.
    Nobody moved.
    Settled after 3 rounds.
    0: 0
      not via 1: its route would loop
    1: 1 > 0
      not via 2: its route would loop
    2: 2 > 1 > 0
    """
}

test "a step says who's stranded" {
  scenario = Scenario.new(Network<Int>.of([(0, 1), (0, 2), (1, 2), (1, 3)]), 0, :all_at_once)
  steps = [Step<Int> { down: [(0, 1), (1, 3)] }]
  expect "{scenario.outage(all_equal, (route, _) => route[0] != 2, steps)}".contains("""
    Links down: 0 - 1, 1 - 3
    Moved from the baseline:
      1 from 1 > 0 to no route
      3 from 3 > 1 > 0 to no route
    Disconnected: 3
    Stranded by policy: 1
    Settled after 2 rounds.
    """)
}

test "a step says that it's wedged" {
  scenario = Scenario.new(Network.of(backup_links), 0, :one_by_one([1, 2, 3]))
  steps = [Step<Int> { down: [(0, 1)] }, Step<Int> { up: [(0, 1)] }]
  expect "{scenario.outage(backup, share_all, steps)}".contains("""
    Step 1:
    Every link is up.
    Moved from the baseline:
      3 from 3 > 2 > 1 > 0 to 3 > 0
      2 from 2 > 1 > 0 to 2 > 3 > 0
    Wedged: the baseline's routes haven't come back.
    Settled after 2 rounds.
    """)
}

test "a step that oscillates shows its repeat, and doesn't say that nobody moved" {
  scenario = Scenario.new(Network.of(dormant_links), 0, :one_by_one([4, 1, 2, 3]))
  expect "{scenario.outage(dormant, share_all, [Step<Int> { down: [(1, 4)] }])}".contains(
    "Step 0:\nLinks down: 1 - 4\nAfter 5 rounds, this repeats forever:"
  )
}

test "a baseline that oscillates is all that's shown" {
  scenario = Scenario.new(Network.of(disagree_links), 0, :all_at_once)
  baseline = scenario.run(disagree, share_all)
  expect "{scenario.outage(disagree, share_all, [Step<Int> {}])}"
    == "The baseline oscillates, so no step was played.\n{baseline}"
  expect "{scenario.survey(disagree, share_all)}"
    == "The baseline oscillates, so no link was tried.\n{baseline}"
}

test "a survey leaves out the links that moved nobody, and counts them" {
  scenario = Scenario.new(Network.of(backup_links), 0, :one_by_one([1, 2, 3]))
  expect "{scenario.survey(backup, share_all)}" == """
    Tried 4 links.
    0 - 1
      down: settled; moved: 1, 3, 2
      up: settled; moved: 3, 2; wedged
    1 - 2
      down: settled; moved: 3, 2
      up: settled; moved: 3, 2; wedged
    2 - 3
      down: settled; moved: 3
      up: settled; moved: 3, 2; wedged
    Left out 1 link where both steps settled with nobody moved.
    """
}

test "a survey shows who's cut off" {
  scenario = Scenario.new(Network<Int>.of([(0, 1), (0, 2), (1, 2), (1, 3)]), 0, :all_at_once)
  expect "{scenario.survey(all_equal, (route, _) => route[0] != 2)}" == """
    Tried 4 links.
    0 - 1
      down: settled; moved: 1, 3; stranded: 1, 3
      up: settled; nobody moved
    0 - 2
      down: settled; moved: 2
      up: settled; nobody moved
    1 - 3
      down: settled; moved: 3; disconnected: 3
      up: settled; nobody moved
    Left out 1 link where both steps settled with nobody moved.
    """
}

test "a survey shows a step that oscillates or is undecided" {
  woken = Scenario.new(Network.of(dormant_links), 0, :one_by_one([4, 1, 2, 3]))
  expect "{woken.survey(dormant, share_all)}".contains(
    "1 - 4\n  down: oscillates; driven by 1, 2, 3\n  up: settled; nobody moved\n"
  )

  slow = Scenario.new(Network.of(lollipop_links), 0, :all_at_once)
  expect "{slow.survey(all_equal, share_all, max_rounds: 3)}".contains(
    "0 - 1\n  down: undecided; it ran out of rounds\n1 - 2\n"
  )
}

test "a survey shows a repair that starts an oscillation" {
  scenario = Scenario.new(Network<Int>.of([(0, 1), (0, 2), (1, 3), (2, 3)]), 0, :all_at_once)
  wishes: List<List<Int>> = [[1, 0], [2, 3, 1, 0], [2, 0], [3, 2, 0], [3, 1, 0]]
  expect "{scenario.survey(path => listed(wishes, path), share_all)}".contains(
    "\n2 - 3\n  down: settled; moved: 3\n  up: oscillates; driven by 2, 3\n"
  )
}

test "a survey shows a repair that runs out of rounds" {
  network = Network<Int>.of([(0, 1), (0, 3), (1, 4), (2, 3), (2, 4), (3, 4)])
  wishes: List<List<Int>> = [
    [1, 4, 3, 0],
    [1, 0],
    [1, 4, 2, 3, 0],
    [2, 4, 1, 0],
    [2, 3, 0],
    [3, 2, 4, 1, 0],
    [3, 0],
    [3, 4, 1, 0],
    [4, 1, 0],
    [4, 3, 0],
  ]
  scenario = Scenario.new(network, 0, :all_at_once)
  expect "{scenario.survey(path => listed(wishes, path), share_all, max_rounds: 5)}".contains(
    "\n1 - 4\n  down: settled; moved: 3, 4, 2\n  up: undecided; it ran out of rounds\n"
  )
}

test "a survey shows a cut that settles with just enough rounds" {
  scenario = Scenario.new(Network.of(lollipop_links), 0, :all_at_once)
  expect "{scenario.survey(all_equal, share_all, max_rounds: 4)}".contains(
    "\n0 - 1\n  down: settled; moved: 1, 2, 3; disconnected: 1, 2, 3\n  up: settled; nobody moved\n"
  )
}

test "a run and a survey of the destination alone each have a report" {
  var network = Network<Int>.new()
  network.add_node(0)
  scenario = Scenario.new(network, 0, :all_at_once)
  expect "{scenario.run(all_equal, share_all)}" == "Settled after 1 round.\n0: 0"
  expect "{scenario.survey(all_equal, share_all)}"
    == "Tried 0 links.\nLeft out 0 links where both steps settled with nobody moved."
}
