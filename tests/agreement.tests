// Compares the package's runs, replays and outages with the plain model's, on random worlds.

import routes {
  Change, Dispute, Driver, Impact, Network, Order, Oscillation, OutOfRounds, Outcome, Replay,
  Scenario, Reason, Settlement, StepResult,
}
import ./model
import ./real
import ./results { oscillating }
import ./worlds { Routes, World, joins }

// Checks the package's run against the model's, and returns whether it oscillates.
fn check_run(world: World) -> Bool {
  outcome = real.run(world)
  var routes = Routes()
  routes[0] = [0]
  check_outcome(world, edit routes, outcome)
  outcome is :oscillating(_)
}

// Runs the model from these routes, and leaves them where it stops.
fn check_outcome(world: World, edit routes: Routes, outcome: Outcome<Int>) {
  var states = List<Routes>()
  while not states.has(routes) {
    states.push(routes)
    if model.play_round(world, edit routes, 0).is_empty() {
      losers = Map.of(
        List.filled_by(world.size, n => Int(n)),
        node => (node, model.losers(world, routes, node)),
      )
      expect outcome == :settled(Settlement { rounds: states.size, routes, losers })
      return
    }
  }

  found = oscillating(outcome)
  expect found.rounds == states.size and found.start == routes
  expect states.find(routes) == states.size - found.period

  var changes = List<Change<Int>>()
  for round in 0..found.period { changes.append(model.play_round(world, edit routes, round)) }
  expect found.changes == changes

  replay = if world.down.is_empty() {
    real.replay(world, found.start, found.period)
  } else {
    real.replay_with_links_down(world, found.start, found.period)
  }

  expect replay.changes == changes and replay.end == found.start

  expect not found.disputes.is_empty()
  for dispute in found.disputes { check_dispute(world, dispute, found) }
}

fn check_dispute(world: World, dispute: Dispute<Int>, found: Oscillation<Int>) {
  drivers = dispute.drivers
  expect drivers.size >= 2 and Set.of(drivers.map(driver => driver.fallback)).size == drivers.size
  for i, driver in drivers {
    next = drivers[(i + 1) % drivers.size]
    expect driver.preferred.last_items(next.fallback.size) == next.fallback
    for path in [driver.preferred, driver.fallback] {
      expect found.changes.any(change => change.node == driver.node and change.after == path)
    }

    expect is_ever_chosen_over(world, driver.preferred, driver.fallback, found)
    check_reason(world, driver)
  }
}

fn check_reason(world: World, driver: Driver<Int>) {
  expect driver == model.driver(world, driver.preferred, driver.fallback)
  (_, remark) = "{driver}".cut('(')
  expect remark == match driver.reason {
    :ranked_worse => none
    :longer => some("they tie in rank, but it's shorter)")
    :later_link => some("they tie in rank and length, but its link was added first)")
    :kept_route => some("they tie in rank and length, but it's the route that the node had)")
    else => panic("a fallback is a usable offer")
  }

  // A line with no remark sends the user to `rank`, so that has to be where the preference is.
  (preferred, fallback) = (world.rank(driver.preferred), world.rank(driver.fallback))
  expect (remark is none) == (preferred is some(a) and fallback is some(b) and a < b)
}

// Whether at some activation both paths are on offer, and the first is the best of all.
fn is_ever_chosen_over(
  world: World,
  preferred: [Int],
  fallback: [Int],
  found: Oscillation<Int>,
) -> Bool {
  var routes = copy found.start
  for round in 0..found.period {
    for turn, group in world.groups {
      offers = model.offers(world, routes, preferred[0])
      if group.has(preferred[0])
          and offers.any(path => path == fallback)
          and offers[0] == preferred {
        return true
      }

      _ = model.play_turn(world, edit routes, round, turn)
    }
  }

  false
}

test "a run agrees with the model" (seed: u32) { _ = check_run(World.random(seed)) }

test "runs agree with the model in 2,000 worlds, among which both outcomes are common" {
  set_time_limit(120s)
  var oscillations = 0
  for seed in 0..2_000 {
    if check_run(World.random(u32(seed))) { oscillations += 1 }
  }

  expect 200 < oscillations < 1_800
}

test "runs agree with the model when orders are long and have turns for nobody" {
  set_time_limit(120s)
  for seed in 0..2_000 {
    var world = World.random(u32(seed)).with_more_turns()
    world.groups.insert(seed % (world.groups.size + 1), [])
    _ = check_run(world)
  }
}

// The proofs and the model both have Ints as nodes and ranks, and the model has only groups.
test "Texts as nodes, tuples as ranks and each kind of order give the same report" {
  set_time_limit(120s)
  for seed in 0..1_000 {
    world = World.random(u32(seed))
    var network = Network<Text>.of(world.links.map(((a, b)) => ("{a}", "{b}")))
    for node in 0..world.size { network.add_node("{node}") }

    nodes = world.groups.flat_map(group => group)
    orders: List<(Order<Text>, List<List<Int>>)> = [
      (:one_by_one(nodes.map(node => "{node}")), nodes.map(node => [node].list())),
      (:all_at_once, [numbers(network.nodes)]),
    ]
    for (order, groups) in orders {
      outcome = Scenario.new(network, "0", order).run(
        path => world.rank(numbers(path)).map(rank => (rank / 3, F64(rank % 3))),
        (route, to) => world.share(numbers(route), number(to)),
      )
      grouped = World { ..world, groups }
      _ = check_run(grouped)
      expect "{outcome}" == "{real.run(grouped)}"
    }
  }
}

fn number(name: Str) -> Int { name.to_int() else panic("a node is named by its number") }

fn numbers(names: [Text]) -> List<Int> { names.map(name => number(name)) }

test "max_rounds stops a run that's one round short, and changes no other" {
  set_time_limit(120s)
  for seed in 0..1_000 {
    world = World.random(u32(seed))
    outcome = real.run(world)
    needed = match outcome {
      :settled(found) => found.rounds
      :oscillating(found) => found.rounds
    }

    expect real.run(world, max_rounds: needed) == outcome
    expect real.run(world, max_rounds: needed - 1) fails OutOfRounds { max_rounds }
      and max_rounds == needed - 1
  }
}

test "a replay agrees with the model, from no routes or from stale ones" {
  set_time_limit(120s)
  for seed in 0..1_000 {
    world = World.random(u32(seed))
    rounds = Size(seed % 5)
    for start in [Routes(), world.stale_routes()] {
      var routes = copy start, changes = List<Change<Int>>()
      routes[0] = [0]
      for round in 0..rounds { changes.append(model.play_round(world, edit routes, round)) }
      expect real.replay(world, start, rounds) == Replay { changes, end: routes }
    }
  }
}

test "a replay agrees with the model when links are down, which stale routes may cross" {
  set_time_limit(120s)
  for seed in 0..1_000 {
    world = World.random(u32(seed)).with_failures()
    rounds = Size(seed % 5)
    start = world.stale_routes()
    var routes = copy start, changes = List<Change<Int>>()
    routes[0] = [0]
    for round in 0..rounds { changes.append(model.play_round(world, edit routes, round)) }
    expect real.replay_with_links_down(world, start, rounds) == Replay { changes, end: routes }
  }
}

// Checks an outage of random steps against the model's, and returns its results.
fn check_outage(intact: World) -> List<StepResult<Int>> {
  steps = intact.random_steps()
  outage = real.outage(intact, steps)
  :played(baseline, results) = outage else {
    expect outage is :oscillating(found) and real.run(intact) == :oscillating(found)
    return []
  }

  expect real.run(intact) == :settled(baseline) and results.size == steps.size
  var world = copy intact, routes = copy baseline.routes
  for index, result in results {
    world = model.after_step(world, steps[index])
    expect result.down == world.down
    first = copy routes
    check_outcome(world, edit routes, result.outcome)
    check_where_step_ends(world, first, result.outcome)

    period: Size = if result.outcome is :oscillating(found) { found.period } else { 0 }
    expected = model.impact(world, baseline.routes, model.states_from(world, routes, period))
    StepResult { moved, disconnected, stranded, is_wedged, .. } = result
    expect Impact { moved: moved.map(move => move.node), disconnected, stranded, is_wedged }
      == expected
    for move in moved {
      expect move.baseline == baseline.routes.get(move.node) and move.route == routes.get(move.node)
    }
  }

  results
}

// No route that a step ends with crosses a link that's down, and a replay of the step ends there
// too.
fn check_where_step_ends(world: World, first: Routes, outcome: Outcome<Int>) {
  (rounds, last, passing) = match outcome {
    :settled(found) => (found.rounds, found.routes, List<List<Int>>())
    :oscillating(found) =>
      (found.rounds, found.start, found.changes.filter_map(change => change.after))
  }

  for route in last.values() + passing {
    for hop in 1..route.size { expect not joins(world.down, route[hop - 1], route[hop]) }
  }

  expect real.replay_with_links_down(world, first, rounds).end == last
}

test "an outage agrees with the model" (seed: u32) { _ = check_outage(World.random(seed)) }

test "outages agree with the model in 5,000 worlds, whose steps end in every way" {
  set_time_limit(120s)
  var results = List<StepResult<Int>>()
  for seed in 0..5_000 { results.append(check_outage(World.random(u32(seed)))) }

  expect results.count(result => result.outcome is :oscillating(_)) > 100
  expect results.count(result => result.is_wedged) > 50
  expect results.count(result => result.disconnected.size > 0) > 100
  expect results.count(result => result.stranded.size > 0) > 100
  expect results.count(result => result.moved.any(move => move.baseline is none)) > 50
}

test "outages agree with the model when steps often cut nodes off while they oscillate" {
  set_time_limit(120s)
  var results = List<StepResult<Int>>()
  for seed in 0..5_000 {
    results.append(check_outage(World.random(u32(seed)).with_stubs()))
  }

  results.retain(result => result.outcome is :oscillating(_))
  expect results.count(result => result.disconnected.size > 0) > 20
  expect results.count(result => result.stranded.size > 0) > 20
}

// Returns a world's outage, once that, its run and a replay have been checked against the model.
fn check_all(world: World) -> List<StepResult<Int>> {
  _ = check_run(world)

  broken = world.with_failures()
  start = world.stale_routes()
  var routes = copy start
  routes[0] = [0]
  changes = model.play_round(broken, edit routes, 0)
  expect real.replay_with_links_down(broken, start, 1) == Replay { changes, end: routes }

  check_outage(world)
}

test "with steady nodes, a run, a replay and an outage agree with the model" (seed: u32) {
  _ = check_all(World.random_with_ties(seed))
}

test "runs, replays and outages agree with the model when steady nodes often keep routes" {
  set_time_limit(120s)
  var results = List<StepResult<Int>>()
  for seed in 0..3_000 { results.append(check_all(World.random_with_ties(u32(seed)))) }

  expect results.count(result => result.outcome is :oscillating(_)) > 100
  expect results.count(result => result.is_wedged and keeps_a_route(result.outcome)) > 100
}

fn keeps_a_route(outcome: Outcome<Int>) -> Bool {
  outcome is :settled(found)
    and found.losers.any((_, losers) => losers.any(loser => loser.reason is :kept_route))
}

test "drivers are given each of the four reasons, as a settled node would give them" {
  set_time_limit(120s)
  var reasons = Set<Reason>()
  for seed in List.filled_by(10_000, n => Int(n)) + [90_418] {
    world = World.random_with_ties(u32(seed))
    :oscillating(found) = real.run(world) else continue
    for driver in found.disputes.flat_map(dispute => dispute.drivers) {
      check_reason(world, driver)
      reasons.add(driver.reason)
    }
  }

  expect reasons == Set<Reason>.of([:ranked_worse, :longer, :later_link, :kept_route])
}
