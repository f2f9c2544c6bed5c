// Random worlds, and a slow, plain model of them that shares no code with the package.

import random
import routes {
  Change, Driver, Impact, Loser, Network, Outage, Outcome, Reason, Replay, Scenario, Step, Survey,
}

pub type Routes = Map<Int, List<Int>>

// The nodes are 0 to size - 1, and the destination is 0. The policies are drawn from the seed.
pub data World {
  seed: u32,
  size: Size,
  links: List<(Int, Int)>,
  groups: List<List<Int>>,
  ranks: Int,
  down: List<(Int, Int)> = [],
  steady: List<Int> = [],
  // These rank every path that they accept the same.
  indifferent: List<Int> = [],
  // These reject about half of the paths that others would accept.
  picky: List<Int> = [],
}

pub fn World.random(seed: u32) -> World {
  var rng = random.new(seed), links = List<(Int, Int)>(), groups = List<List<Int>>()
  size = max(rng.between(1, 8), rng.between(1, 8))
  density = 0.3 + 0.6 * rng.float()
  for a in 0..size {
    for b in 0..a {
      if rng.chance(density) {
        links.push(if rng.chance(0.5) { (a, b) } else { (b, a) })
      }
    }
  }

  rng.shuffle(edit links)

  // Every node is activated, and some more than once.
  var activations = List.filled_by(size, node => Int(node))
  for _ in 0..rng.below(5) { activations.push(rng.below(size)) }
  rng.shuffle(edit activations)
  togetherness = [0.0, 0.5, 1.0][rng.below(3)]
  for node in activations {
    if groups.is_empty() or not rng.chance(togetherness) { groups.push([]) }
    groups[groups.size - 1].push(node)
  }

  // Few ranks make ties, and many make disputes.
  ranks = [2, 5, 100][rng.below(3)]

  // Some links are given twice, either way round.
  for (a, b) in copy links {
    if rng.chance(0.1) {
      links.insert(rng.below(links.size + 1), if rng.chance(0.5) { (a, b) } else { (b, a) })
    }
  }

  World { seed, size, links, groups, ranks }
}

// Returns the same world with up to 20 more turns, each for one or two of its nodes.
pub fn World.with_more_turns(self) -> World {
  var rng = random.stream(@seed, -2), groups = copy @groups
  for _ in 0..rng.between(1, 20) {
    groups.insert(
      rng.below(groups.size + 1),
      List.filled_by(rng.between(1, 2), _ => Int(rng.below(@size))),
    )
  }

  World { ..self, groups }
}

// Returns the same world with about a quarter of its links down.
pub fn World.with_failures(self) -> World {
  var rng = random.stream(@seed, -4)
  World { ..self, down: @links.filter(_ => rng.chance(0.25)) }
}

// Returns the same world with about half of its nodes steady.
pub fn World.with_marks(self) -> World {
  var rng = random.stream(@seed, -6)
  World { ..self, steady: List.filled_by(@size, node => Int(node)).filter(_ => rng.chance(0.5)) }
}

// Returns the same world with two more nodes, which are steady and indifferent. Ties are otherwise
// rare in a world that oscillates. They have no link to the destination, which they'd never leave.
pub fn World.with_steady_relays(self) -> World {
  var rng = random.stream(@seed, -7), world = copy self
  for relay in @size..@size + 2 {
    for other in 1..relay {
      if rng.chance(0.7) {
        world.links.insert(rng.below(world.links.size + 1), (relay, other))
      }
    }

    for _ in 0..rng.between(1, 3) {
      at = rng.below(world.groups.size)
      if rng.chance(0.5) { world.groups[at].push(relay) } else { world.groups.insert(at, [relay]) }
    }

    world.size += 1
    world.steady.push(relay)
    world.indifferent.push(relay)
  }

  world
}

// Returns the same world with two more nodes, which are picky and have one link each. Few nodes are
// otherwise cut off in a step that oscillates.
pub fn World.with_stubs(self) -> World {
  var rng = random.stream(@seed, -8), world = copy self
  for stub in @size..@size + 2 {
    world.links.insert(rng.below(world.links.size + 1), (stub, rng.below(stub)))
    world.groups[rng.below(world.groups.size)].push(stub)
    world.size += 1
    world.picky.push(stub)
  }

  world
}

pub fn World.random_with_ties(seed: u32) -> World {
  World.random(seed).with_marks().with_steady_relays()
}

// Returns up to six steps. They name links either way round, and some bring every link up.
pub fn World.random_steps(self) -> List<Step<Int>> {
  var rng = random.stream(@seed, -5)
  List.filled_by(rng.between(1, 6), _ => {
    var step = Step<Int> {}
    is_repair = rng.chance(0.3)
    for (a, b) in @distinct_links() {
      link = if rng.chance(0.5) { (a, b) } else { (b, a) }
      if is_repair or rng.chance(0.3) {
        step.up.push(link)
      } else if rng.chance(0.3) {
        step.down.push(link)
      }
    }

    step
  })
}

pub fn World.after(self, step: Step<Int>) -> World {
  down = @distinct_links().filter(((a, b)) => {
    joins(step.down, a, b) or (joins(@down, a, b) and not joins(step.up, a, b))
  })

  World { ..self, down }
}

pub fn World.distinct_links(self) -> List<(Int, Int)> {
  var links = List<(Int, Int)>()
  for (a, b) in @links {
    if not joins(links, a, b) { links.push((a, b)) }
  }

  links
}

pub fn joins(links: [(Int, Int)], a: Int, b: Int) -> Bool { links.has((a, b)) or links.has((b, a)) }

// Returns a number below the limit that depends only on the seed and the key.
fn World.draw(self, key: [Int], limit: Int) -> Int {
  var rng = random.stream(@seed, key.sum() + 100 * (Int(key.size) + 10 * digits(key)))
  rng.below(limit)
}

fn digits(key: [Int]) -> Int {
  var number = 0
  for digit in key { number = number * 10 + digit }
  number
}

// A direct route tends to be only a fallback, which makes oscillations common.
pub fn World.rank(self, path: [Int]) -> Int? {
  if path.size < 2 or Set.of(path).size < path.size { panic("rank was promised a loop-free path") }
  if @draw(path + [8], 10) == 0 { return none }
  if @picky.has(path[0]) and @draw(path + [7], 2) == 0 { return none }
  if @indifferent.has(path[0]) { return 0 }
  @draw(path, @ranks) + if path.size == 2 { @ranks / 2 } else { 0 }
}

pub fn World.share(self, route: [Int], to: Int) -> Bool { @draw(route + [9, to], 10) > 0 }

fn World.neighbors(self, node: Int) -> List<Int> {
  Set.of(@links.filter(((a, b)) => a == node or b == node).map(((a, b)) => a + b - node)).keys()
}

fn World.flaw(self, routes: Routes, node: Int, neighbor: Int) -> Reason? {
  if joins(@down, node, neighbor) { return :link_down }
  route = routes.get(neighbor) else return :no_route
  if not @share(route, node) { return :withheld }
  if route.has(node) { return :loops }
  if @rank([node].list() + route) is none { :filtered } else { none }
}

pub fn World.is_tie(self, a: [Int], b: [Int]) -> Bool { @rank(a) == @rank(b) and a.size == b.size }

// Returns the paths that a node could take, best first. A steady node's own route wins a tie.
pub fn World.offers(self, routes: Routes, node: Int) -> List<List<Int>> {
  @neighbors(node)
    .filter(neighbor => @flaw(routes, node, neighbor) is none)
    .map(neighbor => [node].list() + routes[neighbor])
    .sorted_by(path => {
      is_kept = @steady.has(node) and routes.get(node) == path
      (@rank(path) else panic("it has no flaw"), path.size, not is_kept)
    })
}

pub fn World.play_turn(self, edit routes: Routes, round: Size, turn: Size) -> List<Change<Int>> {
  seen = copy routes
  var changes = List<Change<Int>>()
  for node in Set.of(@groups[turn]) {
    if node == 0 { continue }
    after: List<Int>? = @offers(seen, node).first()
    before: List<Int>? = seen.get(node)
    if after != before { changes.push(Change { round, turn, node, before, after }) }
    if after is some(route) { routes[node] = route } else { _ = routes.swap_remove(node) }
  }

  changes
}

pub fn World.play_round(self, edit routes: Routes, round: Size) -> List<Change<Int>> {
  var changes = List<Change<Int>>()
  for turn in 0..@groups.size { changes.append(@play_turn(edit routes, round, turn)) }
  changes
}

pub fn World.losers(self, routes: Routes, node: Int) -> List<Loser<Int>> {
  others = @neighbors(node).filter(neighbor => routes.get(node)?.get(1) != neighbor)
  others.map(neighbor => {
    if @flaw(routes, node, neighbor) is some(reason) { return Loser { neighbor, reason } }
    path = [node].list() + routes[neighbor]
    if @rank(path) != @rank(routes[node]) { return Loser { neighbor, reason: :ranked_worse } }
    if path.size != routes[node].size { return Loser { neighbor, reason: :longer } }
    first = @neighbors(node).first_where(other => other == neighbor or other == routes[node][1])
    is_kept = @steady.has(node) and first == neighbor
    Loser { neighbor, reason: if is_kept { :kept_route } else { :later_link } }
  })
}

// Its reason is what a settled node would say of the fallback, if it held the preferred path.
pub fn World.driver(self, preferred: [Int], fallback: [Int]) -> Driver<Int> {
  (node, hop) = (preferred[0], fallback[1])
  var routes = Routes()
  routes[node] = preferred
  routes[hop] = fallback[1..]
  loser = @losers(routes, node).first_where(loser => loser.neighbor == hop)
    else panic("two offers have different next hops")
  Driver { node, preferred, fallback, reason: loser.reason }
}

// Returns these routes, and those after each turn of so many rounds from them.
pub fn World.states(self, start: Routes, rounds: Size) -> List<Routes> {
  var routes = copy start, states = [start].list()
  for round in 0..rounds {
    for turn in 0..@groups.size {
      _ = @play_turn(edit routes, round, turn)
      states.push(routes)
    }
  }

  states
}

// `states` has all that a step ends in: the one that it settles on, or every one of its repeat.
pub fn World.impact(self, baseline: Routes, states: [Routes]) -> Impact<Int> {
  var joined = [0].list()
  for _ in 0..@size {
    for (a, b) in @links {
      if not joins(@down, a, b) and (joined.has(a) or joined.has(b)) { joined.extend([a, b]) }
    }

    joined = Set.of(joined).keys()
  }

  // A node that has no links can't move.
  nodes = Set.of(@links.flat_map(((a, b)) => [a, b].list())).keys()
  moved = nodes.filter(node => states.size == 1 and states[0].get(node) != baseline.get(node))
  lost = nodes.filter(node => baseline.has(node) and not states.any(routes => routes.has(node)))
  Impact {
    moved,
    disconnected: lost.filter(node => not joined.has(node)),
    stranded: lost.filter(node => joined.has(node)),
    is_wedged: @down.is_empty() and moved.size > 0,
  }
}

pub fn World.scenario(self) -> Scenario<Int> {
  var network = Network<Int>.of(@links)
  for node in 0..@size { network.add_node(node) }
  Scenario.new(network, 0, :in_groups(@groups), @steady)
}

// These run the package, and not the model.
pub fn World.run(self, max_rounds: Size? = none) -> Outcome<Int> {
  @scenario().run(path => @rank(path), (route, to) => @share(route, to), max_rounds)
}

pub fn World.outage(self, steps: [Step<Int>], max_rounds: Size? = none) -> Outage<Int> {
  @scenario().outage(path => @rank(path), (route, to) => @share(route, to), steps, max_rounds)
}

pub fn World.survey(self, max_rounds: Size? = none) -> Survey<Int> {
  @scenario().survey(path => @rank(path), (route, to) => @share(route, to), max_rounds)
}

pub fn World.replay(self, start: Routes, rounds: Size) -> Replay<Int> {
  @scenario().replay(path => @rank(path), (route, to) => @share(route, to), start, rounds)
}

pub fn World.replay_with_links_down(self, start: Routes, rounds: Size) -> Replay<Int> {
  @scenario().replay_with_links_down(
    path => @rank(path),
    (route, to) => @share(route, to),
    start,
    rounds,
    @down,
  )
}

// Gives some nodes a route along links, with no regard to the policies or to each other's routes.
pub fn World.stale_routes(self) -> Routes {
  var rng = random.stream(@seed, -1), routes = Routes()
  for node in 0..@size {
    var route = [Int(node)].list()
    while not route.has(0) {
      unvisited = @neighbors(route[route.size - 1]).filter(next => not route.has(next))
      route.push(rng.choice(unvisited) else break)
    }

    if route.has(0) and rng.chance(0.7) { routes[node] = route }
  }

  routes
}
