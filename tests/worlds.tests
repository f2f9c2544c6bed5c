// Draws random worlds, with their policies and their steps. model.tests plays them plainly, and
// real.tests gives them to the package.

import random
import routes { Step }

pub type Routes = Map<Int, List<Int>>

// The nodes are 0 to size - 1, and the destination is 0. The policies are drawn from the seed.
pub data World {
  seed: u32,
  size: Size,
  links: List<(Int, Int)>,
  groups: List<List<Int>>,
  ranks: Int,
  down: List<(Int, Int)> = [],
  steady: List<Int> = [],
  // These rank every path that they accept the same.
  indifferent: List<Int> = [],
  // These reject about half of the paths that others would accept.
  picky: List<Int> = [],
}

pub fn World.random(seed: u32) -> World {
  var rng = random.new(seed), links = List<(Int, Int)>(), groups = List<List<Int>>()
  size = max(rng.between(1, 8), rng.between(1, 8))
  density = 0.3 + 0.6 * rng.float()
  for a in 0..size {
    for b in 0..a {
      if rng.chance(density) {
        links.push(if rng.chance(0.5) { (a, b) } else { (b, a) })
      }
    }
  }

  rng.shuffle(edit links)

  // Every node is activated, and some more than once.
  var activations = List.filled_by(size, node => Int(node))
  for _ in 0..rng.below(5) { activations.push(rng.below(size)) }
  rng.shuffle(edit activations)
  togetherness = [0.0, 0.5, 1.0][rng.below(3)]
  for node in activations {
    if groups.is_empty() or not rng.chance(togetherness) { groups.push([]) }
    groups[groups.size - 1].push(node)
  }

  // Few ranks make ties, and many make disputes.
  ranks = [2, 5, 100][rng.below(3)]

  // Some links are given twice, either way round.
  for (a, b) in copy links {
    if rng.chance(0.1) {
      links.insert(rng.below(links.size + 1), if rng.chance(0.5) { (a, b) } else { (b, a) })
    }
  }

  World { seed, size, links, groups, ranks }
}

// Returns the same world with up to 20 more turns, each for one or two of its nodes.
pub fn World.with_more_turns(self) -> World {
  var rng = random.stream(@seed, -2), groups = copy @groups
  for _ in 0..rng.between(1, 20) {
    groups.insert(
      rng.below(groups.size + 1),
      List.filled_by(rng.between(1, 2), _ => Int(rng.below(@size))),
    )
  }

  World { ..self, groups }
}

// Returns the same world with about a quarter of its links down.
pub fn World.with_failures(self) -> World {
  var rng = random.stream(@seed, -4)
  World { ..self, down: @links.filter(_ => rng.chance(0.25)) }
}

// Returns the same world with about half of its nodes steady.
pub fn World.with_marks(self) -> World {
  var rng = random.stream(@seed, -6)
  World { ..self, steady: List.filled_by(@size, node => Int(node)).filter(_ => rng.chance(0.5)) }
}

// Returns the same world with two more nodes, which are steady and indifferent. Ties are otherwise
// rare in a world that oscillates. They have no link to the destination, which they'd never leave.
pub fn World.with_steady_relays(self) -> World {
  var rng = random.stream(@seed, -7), world = copy self
  for relay in @size..@size + 2 {
    for other in 1..relay {
      if rng.chance(0.7) {
        world.links.insert(rng.below(world.links.size + 1), (relay, other))
      }
    }

    for _ in 0..rng.between(1, 3) {
      at = rng.below(world.groups.size)
      if rng.chance(0.5) { world.groups[at].push(relay) } else { world.groups.insert(at, [relay]) }
    }

    world.size += 1
    world.steady.push(relay)
    world.indifferent.push(relay)
  }

  world
}

// Returns the same world with two more nodes, which are picky and have one link each. Few nodes are
// otherwise cut off in a step that oscillates.
pub fn World.with_stubs(self) -> World {
  var rng = random.stream(@seed, -8), world = copy self
  for stub in @size..@size + 2 {
    world.links.insert(rng.below(world.links.size + 1), (stub, rng.below(stub)))
    world.groups[rng.below(world.groups.size)].push(stub)
    world.size += 1
    world.picky.push(stub)
  }

  world
}

pub fn World.random_with_ties(seed: u32) -> World {
  World.random(seed).with_marks().with_steady_relays()
}

// Returns up to six steps. They name links either way round, and some bring every link up.
pub fn World.random_steps(self) -> List<Step<Int>> {
  var rng = random.stream(@seed, -5)
  List.filled_by(rng.between(1, 6), _ => {
    var step = Step<Int> {}
    is_repair = rng.chance(0.3)
    for (a, b) in @distinct_links() {
      link = if rng.chance(0.5) { (a, b) } else { (b, a) }
      if is_repair or rng.chance(0.3) {
        step.up.push(link)
      } else if rng.chance(0.3) {
        step.down.push(link)
      }
    }

    step
  })
}

pub fn World.distinct_links(self) -> List<(Int, Int)> {
  var links = List<(Int, Int)>()
  for (a, b) in @links {
    if not joins(links, a, b) { links.push((a, b)) }
  }

  links
}

pub fn joins(links: [(Int, Int)], a: Int, b: Int) -> Bool { links.has((a, b)) or links.has((b, a)) }

// Returns a number below the limit that depends only on the seed and the key.
fn World.draw(self, key: [Int], limit: Int) -> Int {
  var rng = random.stream(@seed, key.sum() + 100 * (Int(key.size) + 10 * digits(key)))
  rng.below(limit)
}

fn digits(key: [Int]) -> Int {
  var number = 0
  for digit in key { number = number * 10 + digit }
  number
}

// A direct route tends to be only a fallback, which makes oscillations common.
pub fn World.rank(self, path: [Int]) -> Int? {
  if path.size < 2 or Set.of(path).size < path.size { panic("rank was promised a loop-free path") }
  if @draw(path + [8], 10) == 0 { return none }
  if @picky.has(path[0]) and @draw(path + [7], 2) == 0 { return none }
  if @indifferent.has(path[0]) { return 0 }
  @draw(path, @ranks) + if path.size == 2 { @ranks / 2 } else { 0 }
}

pub fn World.share(self, route: [Int], to: Int) -> Bool { @draw(route + [9, to], 10) > 0 }

pub fn World.neighbors(self, node: Int) -> List<Int> {
  Set.of(@links.filter(((a, b)) => a == node or b == node).map(((a, b)) => a + b - node)).keys()
}

// Gives some nodes a route along links, with no regard to the policies or to each other's routes.
pub fn World.stale_routes(self) -> Routes {
  var rng = random.stream(@seed, -1), routes = Routes()
  for node in 0..@size {
    var route = [Int(node)].list()
    while not route.has(0) {
      unvisited = @neighbors(route[route.size - 1]).filter(next => not route.has(next))
      route.push(rng.choice(unvisited) else break)
    }

    if route.has(0) and rng.chance(0.7) { routes[node] = route }
  }

  routes
}
