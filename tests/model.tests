// Compares runs on random worlds with the plain model.

import routes {
  Change, Dispute, Network, Order, Oscillation, OutOfRounds, Replay, Scenario, Settlement,
}
import ./worlds { Routes, World }

// Checks the package's run against the model's, and returns whether it oscillates.
fn check(world: World) -> Bool {
  outcome = world.run()

  var routes = Routes(), states = List<Routes>()
  routes[0] = [0]
  while not states.has(routes) {
    states.push(routes)
    if world.play_round(edit routes, 0).is_empty() {
      losers =
        Map.of(List.filled_by(world.size, n => Int(n)), node => (node, world.losers(routes, node)))
      expect outcome == :settled(Settlement { rounds: states.size, routes, losers })
      return false
    }
  }

  :oscillating(found) = outcome else panic("the model oscillates")
  expect found.rounds == states.size and found.start == routes
  expect states.find(routes) == states.size - found.period

  var changes = List<Change<Int>>()
  for round in 0..found.period { changes.append(world.play_round(edit routes, round)) }
  expect found.changes == changes

  replay = world.replay(found.start, found.period)
  expect replay.changes == changes and replay.end == found.start

  expect not found.disputes.is_empty()
  for dispute in found.disputes { check_dispute(world, dispute, found) }
  true
}

fn check_dispute(world: World, dispute: Dispute<Int>, found: Oscillation<Int>) {
  drivers = dispute.drivers
  expect drivers.size >= 2 and Set.of(drivers.map(driver => driver.fallback)).size == drivers.size
  for i, driver in drivers {
    next = drivers[(i + 1) % drivers.size]
    expect driver.preferred.last_items(next.fallback.size) == next.fallback
    for path in [driver.preferred, driver.fallback] {
      expect found.changes.any(change => change.node == driver.node and change.after == path)
    }

    expect is_ever_chosen_over(world, driver.preferred, driver.fallback, found)
  }
}

// Whether at some activation both paths are on offer, and the first is the best of all.
fn is_ever_chosen_over(
  world: World,
  preferred: [Int],
  fallback: [Int],
  found: Oscillation<Int>,
) -> Bool {
  var routes = copy found.start
  for round in 0..found.period {
    for turn, group in world.groups {
      offers = world.offers(routes, preferred[0])
      if group.has(preferred[0])
          and offers.any(path => path == fallback)
          and offers[0] == preferred {
        return true
      }

      _ = world.play_turn(edit routes, round, turn)
    }
  }

  false
}

test "a run agrees with the model" (seed: u32) { _ = check(World.random(seed)) }

test "so do these 2,000, among which both outcomes are common" {
  set_time_limit(120s)
  var oscillations = 0
  for seed in 0..2_000 {
    if check(World.random(u32(seed))) { oscillations += 1 }
  }

  expect 200 < oscillations < 1_800
}

// The proofs and the model both have Ints as nodes and ranks, and the model has only groups.
test "Texts as nodes, tuples as ranks and each kind of order give the same report" {
  set_time_limit(120s)
  for seed in 0..1_000 {
    world = World.random(u32(seed))
    var network = Network<Text>.of(world.links.map(((a, b)) => ("{a}", "{b}")))
    for node in 0..world.size { network.add_node("{node}") }

    nodes = world.groups.flat_map(group => group)
    orders: List<(Order<Text>, List<List<Int>>)> = [
      (:one_by_one(nodes.map(node => "{node}")), nodes.map(node => [node].list())),
      (:all_at_once, [numbers(network.nodes)]),
    ]
    for (order, groups) in orders {
      outcome = Scenario.new(network, "0", order).run(
        path => world.rank(numbers(path)).map(rank => (rank / 3, F64(rank % 3))),
        (route, to) => world.share(numbers(route), number(to)),
      )
      grouped = World { ..world, groups }
      _ = check(grouped)
      expect "{outcome}" == "{grouped.run()}"
    }
  }
}

fn number(name: Str) -> Int { name.to_int() else panic("a node is named by its number") }

fn numbers(names: [Text]) -> List<Int> { names.map(name => number(name)) }

test "max_rounds stops a run that's one round short, and changes no other" {
  set_time_limit(120s)
  for seed in 0..1_000 {
    world = World.random(u32(seed))
    outcome = world.run()
    needed = match outcome {
      :settled(found) => found.rounds
      :oscillating(found) => found.rounds
    }

    expect world.run(max_rounds: needed) == outcome
    expect world.run(max_rounds: needed - 1) fails OutOfRounds { max_rounds }
      and max_rounds == needed - 1
  }
}

test "a replay agrees with the model, from no routes or from stale ones" {
  set_time_limit(120s)
  for seed in 0..1_000 {
    world = World.random(u32(seed))
    rounds = Size(seed % 5)
    for start in [Routes(), world.stale_routes()] {
      var routes = copy start, changes = List<Change<Int>>()
      routes[0] = [0]
      for round in 0..rounds { changes.append(world.play_round(edit routes, round)) }
      expect world.replay(start, rounds) == Replay { changes, end: routes }
    }
  }
}

test "so does a replay with links down, which the stale routes may cross" {
  set_time_limit(120s)
  for seed in 0..1_000 {
    world = World.random(u32(seed)).with_failures()
    rounds = Size(seed % 5)
    start = world.stale_routes()
    var routes = copy start, changes = List<Change<Int>>()
    routes[0] = [0]
    for round in 0..rounds { changes.append(world.play_round(edit routes, round)) }
    expect world.replay_with_links_down(start, rounds) == Replay { changes, end: routes }
  }
}
