// Checks on random worlds that an oscillation is blamed on the right nodes: all of its drivers, and
// no others.

import graph
import random
import routes { Driver, Network, Oscillation, Outcome, Scenario }
import ./policies { ring_links, ring_rank }
import ./worlds { Routes, World }

// One period as the model plays it. For each turn, this has who acts and the routes that they see.
data Film { world: World, frames: List<(List<Int>, Routes)> }

// The route's node holds it after one of its activations, and not after another.
data Question { route: List<Int>, held_at: Int, missed_at: Int }

fn Film.of(world: World, found: Oscillation<Int>) -> Film {
  var routes = copy found.start, frames = List<(List<Int>, Routes)>()
  for round in 0..found.period {
    for turn, group in world.groups {
      frames.push((group, routes))
      _ = world.play_turn(edit routes, round, turn)
    }
  }

  Film { world, frames }
}

fn Film.wrapped(self, time: Int) -> Int { time.floor_mod(@frames.size) }

fn Film.held(self, node: Int, time: Int) -> List<Int>? { @frames[@wrapped(time)].1.get(node) }

fn Film.is_offered(self, path: [Int], time: Int) -> Bool {
  @world.offers(@frames[@wrapped(time)].1, path[0]).any(offer => offer == path)
}

fn Film.activation_before(self, node: Int, time: Int) -> Int {
  var earlier = time - 1
  while not @frames[@wrapped(earlier)].0.has(node) { earlier -= 1 }
  @wrapped(earlier)
}

// Asks about each route that's taken or dropped.
fn Film.switches(self) -> List<Question> {
  var questions = List<Question>()
  for time in 0..@frames.size {
    for node in 0..@world.size {
      before = @held(node, time)
      after = @held(node, time + 1)
      if before == after { continue }
      previous = @activation_before(node, time)
      if before is some(route) {
        questions.push(Question { route, held_at: previous, missed_at: time })
      }

      if after is some(route) {
        questions.push(Question { route, held_at: time, missed_at: previous })
      }
    }
  }

  questions
}

// Asks why a path is on offer at one time and not at another.
fn Film.ask_next_hop(self, path: [Int], offered_at: Int, missing_at: Int) -> Question {
  expect @is_offered(path, offered_at) and not @is_offered(path, missing_at)
  Question {
    route: path[1..],
    held_at: @activation_before(path[1], offered_at),
    missed_at: @activation_before(path[1], missing_at),
  }
}

// Returns the question about a neighbor that this one leads to, and the preference that does, if
// any.
fn Film.cause(self, question: Question) -> (Question, Driver<Int>?) {
  Question { route, held_at, missed_at } = question
  if not @is_offered(route, missed_at) { return (@ask_next_hop(route, held_at, missed_at), none) }
  preferred = @held(route[0], missed_at + 1) else panic("it passed this route over for another")
  (
    @ask_next_hop(preferred, missed_at, held_at),
    Driver { node: route[0], preferred, fallback: route },
  )
}

// Returns the preference behind each question that leads back to itself.
fn Film.drivers(self) -> Set<Driver<Int>> {
  var drivers = Set<Driver<Int>>()
  for question in graph.reachable(@switches(), asked => [@cause(asked).0]) {
    (cause, preference) = @cause(question)
    driver = preference else continue
    if graph.reachable([cause], asked => [@cause(asked).0]).has(question) { drivers.add(driver) }
  }

  drivers
}

fn check_against_film(world: World, found: Oscillation<Int>) {
  expected = Film.of(world, found).drivers()
  var named = Set<Driver<Int>>()
  for dispute in found.disputes {
    expect dispute.drivers.any(driver => not named.has(driver))
    named.extend(dispute.drivers)
  }

  expect named == expected
  expect found.drivers().sorted() == Set.of(expected.map(driver => driver.node)).keys().sorted()
}

// Returns the nodes that this one ever routes through, those that they do, and so on.
fn upstream(node: Int, found: Oscillation<Int>) -> Set<Int> {
  var reached = Set<Int>(), waiting = [node].list()
  while waiting.pop() is some(next) {
    for change in found.changes {
      if change.node == next and change.after is some(route) and not reached.has(route[1]) {
        reached.add(route[1])
        waiting.push(route[1])
      }
    }
  }

  reached
}

// This makes no use of the rule about causes, so it doesn't share that rule's mistakes.
fn check_for_harm(found: Oscillation<Int>) {
  drivers = found.drivers()

  // Whoever is disturbed can find someone to blame among the nodes that it depends on.
  for change in found.changes { expect upstream(change.node, found).has_any(Set.of(drivers)) }

  // Nobody is blamed whose changes can't come back to it.
  for driver in drivers { expect upstream(driver, found).has(driver) }
}

fn oscillation(world: World) -> Oscillation<Int>? {
  if world.run() is :oscillating(found) { found } else { none }
}

test "the drivers are those that the model finds" (seed: u32) {
  world = World.random(seed)
  found = oscillation(world) else return
  check_against_film(world, found)
  check_for_harm(found)
}

test "so are they in these 10,000 worlds, where overlaps and bystanders are common" {
  set_time_limit(120s)
  var overlaps = 0, followers = 0, relays = 0
  for seed in 0..10_000 {
    world = World.random(u32(seed))
    found = oscillation(world) else continue
    check_against_film(world, found)
    check_for_harm(found)

    listed = found.disputes.flat_map(dispute => dispute.drivers)
    if Set.of(listed).size < listed.size { overlaps += 1 }

    others = found.changes.map(change => change.node).filter(node => not found.drivers().has(node))
    if others.any(node => upstream(node, found).has(node)) { relays += 1 }
    if others.any(node => not upstream(node, found).has(node)) { followers += 1 }
  }

  expect overlaps > 20 and followers > 500 and relays > 100
}

test "and in worlds where nodes act many times between a neighbor's turns" {
  set_time_limit(120s)
  var oscillations = 0
  for seed in 0..10_000 {
    world = World.random(u32(seed)).with_more_turns()
    found = oscillation(world) else continue
    check_against_film(world, found)
    check_for_harm(found)
    oscillations += 1
  }

  expect oscillations > 200
}

// The second world's nodes are 10 higher, apart from the destination, which the two share.
fn raised(node: Int) -> Int {
  if node == 0 { 0 } else { node + 10 }
}

fn lowered(path: [Int]) -> List<Int> { path.map(node => node % 10) }

fn side_by_side(first: World, second: World) -> Outcome<Int> {
  var network = Network<Int>.of(first.links + second.links.map(((a, b)) => (raised(a), raised(b))))
  groups = first.groups + second.groups.map(group => group.map(raised))
  for node in groups.flat_map(group => group) { network.add_node(node) }

  Scenario.new(network, 0, :in_groups(groups)).run(
    path => if path[0] < 10 { first.rank(path) } else { second.rank(lowered(path)) },
    (route, to) => if route[0] < 10 and to < 10 {
      first.share(route, to)
    } else {
      second.share(lowered(route), to % 10)
    },
  )
}

test "two oscillating worlds side by side have the drivers of both" {
  set_time_limit(120s)
  var worlds = List<(World, List<Int>)>()
  for seed in 0..2_000 {
    world = World.random(u32(seed))
    if oscillation(world) is some(found) { worlds.push((world, found.drivers())) }
  }

  expect worlds.size > 200
  for i in 1..worlds.size {
    (first, first_drivers) = worlds[i - 1]
    (second, second_drivers) = worlds[i]
    :oscillating(found) = side_by_side(first, second) else panic("each half oscillates")
    expect found.drivers().sorted() == (first_drivers + second_drivers.map(raised)).sorted()
  }
}

// Nodes 11 and 12 disagree. Just before any of the world's nodes acts alone, it goes through node
// 11 for a moment. It's back before another looks, so they all see what they would have anyway.
fn with_unseen_detours(world: World) -> Outcome<Int> {
  var links = world.links + ring_links(11, 2), groups = List<List<Int>>()
  for node in 1..world.size { links.push((node, 11)) }
  for group in world.groups {
    if group.size == 1 { groups.extend([[11, 12], group, [11, 12]]) }
    groups.push(group)
  }

  groups.extend([[11, 12], [11, 12]])
  Scenario.new(Network.of(links), 0, :in_groups(groups)).run(
    path => {
      if path[0] > 10 { return ring_rank(11, 2, path) }
      if path[1..] == [11, 0] { return some(-1) }
      if path.has(11) { none } else { world.rank(path) }
    },
    (route, to) => route[0] > 10 or to > 10 or world.share(route, to),
  )
}

test "routes that no other node sees make no difference to who's blamed" {
  set_time_limit(120s)
  var tried = 0
  for seed in 0..10_000 {
    world = World.random(u32(seed))
    plain = oscillation(world) else continue
    :oscillating(found) = with_unseen_detours(world) else panic("nodes 11 and 12 never agree")
    expect found.drivers().sorted() == plain.drivers().sorted() + [11, 12]
    if world.groups.any(group => group.size == 1) { tried += 1 }
  }

  expect tried > 300
}

// A ring from node 11 up, beside a world. Node 11 has a second fallback through one of the world's
// nodes, and the ring likes that as well as the first. So it keeps the rhythm that it has alone.
data Listener { world: World, size: Size, source: Int, groups: List<List<Int>> }

fn Listener.random(world: World, source: Int) -> Listener {
  var rng = random.stream(world.seed, -3), groups = copy world.groups
  size = Size(2 * rng.between(1, 3) + 1)
  for node in 11..11 + size {
    at = rng.below(groups.size)
    if rng.chance(0.5) { groups[at].push(node) } else { groups.insert(at, [node]) }
  }

  Listener { world, size, source, groups }
}

fn Listener.rank(self, path: [Int]) -> Int? {
  if path[0] < 11 {
    return if path.has(11) { none } else { @world.rank(path) }
  }

  // The ring ranks a path as if it went straight to the destination where it leaves the ring.
  rank = try ring_rank(11, @size, path.filter(node => node == 0 or node >= 11))
  if path[1] == 0 { 2 } else { rank }
}

fn Listener.run(self) -> Oscillation<Int> {
  var network = Network<Int>.of(@world.links + ring_links(11, @size) + [(11, @source)])
  for node in 0..@world.size { network.add_node(node) }
  outcome = Scenario.new(network, 0, :in_groups(@groups))
    .run(path => @rank(path), (route, to) => route[0] > 10 or to > 10 or @world.share(route, to))
  :oscillating(found) = outcome else panic("a ring of odd size never settles")
  found
}

// Whether node 11 leaves each of its fallbacks for its favorite while it could have stayed. Only a
// preference that shows in the repeat can be blamed.
fn Listener.shows_its_preferences(self, found: Oscillation<Int>) -> Bool {
  var routes = copy found.start, held = Set<List<Int>>(), left = Set<List<Int>>()
  for turn in found.changes.chunks_by(change => (change.round, change.turn)) {
    for change in turn {
      if change.node == 11 and change.before is some(route) and route[1] != 12 {
        held.add(route)
        if change.after == [11, 12, 0] and routes.get(route[1]) == route[1..] { left.add(route) }
      }
    }

    for change in turn {
      if change.after is some(route) {
        routes[change.node] = route
      } else {
        _ = routes.swap_remove(change.node)
      }
    }
  }

  held == left
}

test "a ring that can't settle is blamed, whatever it hears from another dispute" {
  set_time_limit(120s)
  var tried = 0
  for seed in 0..10_000 {
    world = World.random(u32(seed))
    alone = oscillation(world) else continue
    listener = Listener.random(world, alone.changes[0].node)
    found = listener.run()
    expect Set.of(found.drivers().filter(node => node < 11)) == Set.of(alone.drivers())
    if not listener.shows_its_preferences(found) { continue }
    expect found.drivers().count(node => node >= 11) == listener.size
    tried += 1
  }

  expect tried > 300
}
