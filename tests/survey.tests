import routes { Finding, Impact, Network, OutageOutOfRounds, Scenario, Step, Trial, Unrest }
import ./policies {
  all_equal, backup, backup_links, disagree, disagree_links, dormant, dormant_links, lollipop_links,
  share_all, with_bystanders,
}
import ./real
import ./results { oscillating, played, tried }
import ./worlds { World }

fn moves(moved: [Int], is_wedged: Bool = false) -> Finding<Int> {
  :settled(Impact { moved, is_wedged })
}

test "a survey finds each link that leaves a backup stuck" {
  scenario = Scenario.new(Network.of(backup_links), 0, :one_by_one([1, 2, 3]))
  wedged = moves([3, 2], is_wedged: true)
  expect tried(scenario.survey(backup, share_all)) == [
    Trial<Int> { link: (0, 1), down: moves([1, 3, 2]), up: wedged },
    Trial<Int> { link: (0, 3), down: moves([]), up: moves([]) },
    Trial<Int> { link: (1, 2), down: moves([3, 2]), up: wedged },
    Trial<Int> { link: (2, 3), down: moves([3]), up: wedged },
  ]
}

test "each link is tried once, as it was first added" {
  network = Network<Int>.of([(2, 1), (0, 3), (1, 2), (0, 1), (0, 3)])
  trials = tried(Scenario.new(network, 0, :all_at_once).survey(all_equal, share_all))
  expect trials.map(trial => trial.link) == [(2, 1), (0, 3), (0, 1)]
}

test "a step that oscillates names its drivers, and the link still comes back" {
  scenario = Scenario.new(Network.of(dormant_links), 0, :one_by_one([4, 1, 2, 3]))
  expect tried(scenario.survey(dormant, share_all)).last()
    == Trial<Int> { link: (1, 4), down: :oscillating(Unrest { drivers: [1, 2, 3] }), up: moves([]) }
}

test "a survey says who's stranded in a step that oscillates, beside the drivers" {
  scenario = Scenario.new(Network.of(dormant_links + [(4, 5)]), 0, :one_by_one([4, 1, 2, 3, 5]))
  report = "{scenario.survey(with_bystanders, share_all)}"
  expect report.contains("\n0 - 4\n  down: oscillates; driven by 1, 2, 3; stranded: 4, 5\n")
  expect report.contains("\n1 - 4\n  down: oscillates; driven by 1, 2, 3\n")
}

test "a step that runs out of rounds is undecided, and the survey goes on" {
  scenario = Scenario.new(Network.of(lollipop_links), 0, :all_at_once)
  expect tried(scenario.survey(all_equal, share_all, max_rounds: 3)) == [
    Trial<Int> { link: (0, 1), down: :undecided, up: none },
    Trial<Int> { link: (1, 2), down: moves([2]), up: moves([]) },
    Trial<Int> { link: (1, 3), down: moves([3]), up: moves([]) },
    Trial<Int> { link: (2, 3), down: moves([]), up: moves([]) },
  ]

  expect scenario.survey(all_equal, share_all, max_rounds: 2) fails OutageOutOfRounds {
    step: none,
    max_rounds: 2,
  }
}

test "no link is tried if the baseline oscillates" {
  scenario = Scenario.new(Network.of(disagree_links), 0, :all_at_once)
  found = oscillating(scenario.run(disagree, share_all))
  expect scenario.survey(disagree, share_all) == :oscillating(found)
}

// What an outage finds in the last of these steps. It plays each afresh, with no shortcuts.
fn last_finding(world: World, steps: [Step<Int>], max_rounds: Size?) -> Finding<Int> {
  outage = real.outage(world, steps, max_rounds) catch OutageOutOfRounds(e) {
    expect e.step == steps.size - 1
    return :undecided
  }

  (_, results) = played(outage)
  last = results[steps.size - 1]
  match last.outcome {
    :oscillating(found) => :oscillating(Unrest {
      drivers: found.drivers(),
      disconnected: last.disconnected,
      stranded: last.stranded,
    })
    :settled(_) => :settled(Impact {
      moved: last.moved.map(move => move.node),
      disconnected: last.disconnected,
      stranded: last.stranded,
      is_wedged: last.is_wedged,
    })
  }
}

fn check_survey(world: World, max_rounds: Size?) -> List<Trial<Int>> {
  trials = tried(real.survey(world, max_rounds))
  expect trials == world.distinct_links().map(link => {
    steps = [Step<Int> { down: [link] }, Step<Int> { up: [link] }]
    down = last_finding(world, steps[..1], max_rounds)
    up = if down is :undecided { none } else { some(last_finding(world, steps, max_rounds)) }
    Trial { link, down, up }
  })

  trials
}

test "a survey of a random world finds what an outage of each link does, with or without a limit" {
  set_time_limit(120s)
  var trials = List<Trial<Int>>()
  for seed in 0..4_000 {
    world = World.random(u32(seed))
    :settled(baseline) = real.run(world) else continue
    trials.append(check_survey(world, none))
    trials.append(check_survey(world, baseline.rounds))
  }

  expect trials.count(trial => trial.down is :undecided) > 50
  expect trials.count(trial => trial.up is some(:undecided)) > 50
  expect trials.count(trial => trial.down is :oscillating(_)) > 50
  expect trials.count(trial => trial.up is some(:oscillating(_))) > 50
  expect trials.count(trial => trial.up is some(:settled(impact)) and impact.is_wedged) > 50
}

test "a survey with steady nodes finds what an outage of each link does" {
  set_time_limit(120s)
  var trials = List<Trial<Int>>()
  for seed in 0..1_000 {
    world = World.random_with_ties(u32(seed))
    if real.run(world) is :settled(_) { trials.append(check_survey(world, none)) }
  }

  expect trials.count(trial => trial.down is :oscillating(_)) > 50
  expect trials.count(trial => trial.up is some(:settled(impact)) and impact.is_wedged) > 500
}

test "a survey with nodes that are easily cut off finds what an outage of each link does" {
  set_time_limit(120s)
  var trials = List<Trial<Int>>()
  for seed in 0..2_000 {
    world = World.random(u32(seed)).with_stubs()
    if real.run(world) is :settled(_) { trials.append(check_survey(world, none)) }
  }

  expect trials.count(trial => trial.down is :oscillating(found) and found.stranded.size > 0) > 5
}

test "a step that cuts nodes off is undecided just when an outage runs out, whatever the limit" {
  set_time_limit(120s)
  var trials = List<Trial<Int>>()
  for seed in 0..600 {
    world = World.random(u32(seed)).with_marks().with_stubs()
    :settled(baseline) = real.run(world) else continue
    for limit in baseline.rounds..baseline.rounds + 4 { trials.append(check_survey(world, limit)) }
  }

  expect trials.count(trial => trial.down is :undecided) > 50
  expect trials.count(trial => trial.down is :settled(impact) and impact.disconnected.size > 2) > 50
}
