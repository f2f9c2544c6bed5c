// Gives a world to the real package.

import routes { Network, Outage, Outcome, Replay, Scenario, Step, Survey }
import ./worlds { Routes, World }

pub fn scenario(world: World) -> Scenario<Int> {
  var network = Network<Int>.of(world.links)
  for node in 0..world.size { network.add_node(node) }
  Scenario.new(network, 0, :in_groups(world.groups), world.steady)
}

pub fn run(world: World, max_rounds: Size? = none) -> Outcome<Int> {
  scenario(world).run(path => world.rank(path), (route, to) => world.share(route, to), max_rounds)
}

pub fn outage(world: World, steps: [Step<Int>], max_rounds: Size? = none) -> Outage<Int> {
  scenario(world)
    .outage(path => world.rank(path), (route, to) => world.share(route, to), steps, max_rounds)
}

pub fn survey(world: World, max_rounds: Size? = none) -> Survey<Int> {
  scenario(world)
    .survey(path => world.rank(path), (route, to) => world.share(route, to), max_rounds)
}

pub fn replay(world: World, start: Routes, rounds: Size) -> Replay<Int> {
  scenario(world)
    .replay(path => world.rank(path), (route, to) => world.share(route, to), start, rounds)
}

pub fn replay_with_links_down(world: World, start: Routes, rounds: Size) -> Replay<Int> {
  scenario(world).replay_with_links_down(
    path => world.rank(path),
    (route, to) => world.share(route, to),
    start,
    rounds,
    world.down,
  )
}
