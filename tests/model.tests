// A slow, plain model of a world, which shares no code with the package. agreement.tests compares
// the two, and blame.tests builds a model of causes on this one.

import routes { Change, Driver, Impact, Loser, Reason, Step }
import ./worlds { Routes, World, joins }

pub fn after_step(world: World, step: Step<Int>) -> World {
  down = world.distinct_links().filter(((a, b)) => {
    joins(step.down, a, b) or (joins(world.down, a, b) and not joins(step.up, a, b))
  })

  World { ..world, down }
}

fn flaw(world: World, routes: Routes, node: Int, neighbor: Int) -> Reason? {
  if joins(world.down, node, neighbor) { return :link_down }
  route = routes.get(neighbor) else return :no_route
  if not world.share(route, node) { return :withheld }
  if route.has(node) { return :loops }
  if world.rank([node].list() + route) is none { :filtered } else { none }
}

pub fn is_tie(world: World, a: [Int], b: [Int]) -> Bool {
  world.rank(a) == world.rank(b) and a.size == b.size
}

// Returns the paths that a node could take, best first. A steady node's own route wins a tie.
pub fn offers(world: World, routes: Routes, node: Int) -> List<List<Int>> {
  world.neighbors(node)
    .filter(neighbor => flaw(world, routes, node, neighbor) is none)
    .map(neighbor => [node].list() + routes[neighbor])
    .sorted_by(path => {
      is_kept = world.steady.has(node) and routes.get(node) == path
      (world.rank(path) else panic("it has no flaw"), path.size, not is_kept)
    })
}

pub fn play_turn(world: World, edit routes: Routes, round: Size, turn: Size) -> List<Change<Int>> {
  seen = copy routes
  var changes = List<Change<Int>>()
  for node in Set.of(world.groups[turn]) {
    if node == 0 { continue }
    after: List<Int>? = offers(world, seen, node).first()
    before: List<Int>? = seen.get(node)
    if after != before { changes.push(Change { round, turn, node, before, after }) }
    if after is some(route) { routes[node] = route } else { _ = routes.swap_remove(node) }
  }

  changes
}

pub fn play_round(world: World, edit routes: Routes, round: Size) -> List<Change<Int>> {
  var changes = List<Change<Int>>()
  for turn in 0..world.groups.size { changes.append(play_turn(world, edit routes, round, turn)) }
  changes
}

pub fn losers(world: World, routes: Routes, node: Int) -> List<Loser<Int>> {
  others = world.neighbors(node).filter(neighbor => routes.get(node)?.get(1) != neighbor)
  others.map(neighbor => {
    if flaw(world, routes, node, neighbor) is some(reason) { return Loser { neighbor, reason } }
    path = [node].list() + routes[neighbor]
    if world.rank(path) != world.rank(routes[node]) {
      return Loser { neighbor, reason: :ranked_worse }
    }

    if path.size != routes[node].size { return Loser { neighbor, reason: :longer } }
    first =
      world.neighbors(node).first_where(other => other == neighbor or other == routes[node][1])
    is_kept = world.steady.has(node) and first == neighbor
    Loser { neighbor, reason: if is_kept { :kept_route } else { :later_link } }
  })
}

// Its reason is what a settled node would say of the fallback, if it held the preferred path.
pub fn driver(world: World, preferred: [Int], fallback: [Int]) -> Driver<Int> {
  (node, hop) = (preferred[0], fallback[1])
  var routes = Routes()
  routes[node] = preferred
  routes[hop] = fallback[1..]
  loser = losers(world, routes, node).first_where(loser => loser.neighbor == hop)
    else panic("two offers have different next hops")
  Driver { node, preferred, fallback, reason: loser.reason }
}

// Returns these routes, and those after each turn of so many rounds from them.
pub fn states_from(world: World, start: Routes, rounds: Size) -> List<Routes> {
  var routes = copy start, states = [start].list()
  for round in 0..rounds {
    for turn in 0..world.groups.size {
      _ = play_turn(world, edit routes, round, turn)
      states.push(routes)
    }
  }

  states
}

// `states` has all that a step ends in: the one that it settles on, or every one of its repeat.
pub fn impact(world: World, baseline: Routes, states: [Routes]) -> Impact<Int> {
  var joined = [0].list()
  for _ in 0..world.size {
    for (a, b) in world.links {
      if not joins(world.down, a, b) and (joined.has(a) or joined.has(b)) { joined.extend([a, b]) }
    }

    joined = Set.of(joined).keys()
  }

  // A node that has no links can't move.
  nodes = Set.of(world.links.flat_map(((a, b)) => [a, b].list())).keys()
  moved = nodes.filter(node => states.size == 1 and states[0].get(node) != baseline.get(node))
  lost = nodes.filter(node => baseline.has(node) and not states.any(routes => routes.has(node)))
  Impact {
    moved,
    disconnected: lost.filter(node => not joined.has(node)),
    stranded: lost.filter(node => joined.has(node)),
    is_wedged: world.down.is_empty() and moved.size > 0,
  }
}
