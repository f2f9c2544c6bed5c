// Checks on random worlds that an oscillation is blamed on the right nodes: all of its drivers, and
// no others.

import graph
import random
import routes { Driver, Network, Oscillation, Outcome, Scenario }
import ./model
import ./policies { ring_links, ring_rank }
import ./real
import ./results { oscillating }
import ./worlds { Routes, World }

// One period as the model plays it. For each turn, this has who acts and the routes that they see.
data Film { world: World, frames: List<(List<Int>, Routes)> }

// The route's node holds it after one of its activations, and not after another.
data Question { route: List<Int>, held_at: Int, missed_at: Int, is_held_later: Bool }

fn Film.of(world: World, found: Oscillation<Int>) -> Film {
  var routes = copy found.start, frames = List<(List<Int>, Routes)>()
  for round in 0..found.period {
    for turn, group in world.groups {
      frames.push((group, routes))
      _ = model.play_turn(world, edit routes, round, turn)
    }
  }

  Film { world, frames }
}

fn Film.wrapped(self, time: Int) -> Int { time.floor_mod(@frames.size) }

fn Film.held(self, node: Int, time: Int) -> List<Int>? { @frames[@wrapped(time)].1.get(node) }

fn Film.is_offered(self, path: [Int], time: Int) -> Bool {
  model.offers(@world, @frames[@wrapped(time)].1, path[0]).any(offer => offer == path)
}

fn Film.activation_before(self, node: Int, time: Int) -> Int {
  var earlier = time - 1
  while not @frames[@wrapped(earlier)].0.has(node) { earlier -= 1 }
  @wrapped(earlier)
}

// Asks about each route that's taken or dropped.
fn Film.switches(self) -> List<Question> {
  var questions = List<Question>()
  for time in 0..@frames.size {
    for node in 0..@world.size {
      before = @held(node, time)
      after = @held(node, time + 1)
      if before == after { continue }
      previous = @activation_before(node, time)
      if before is some(route) {
        questions.push(Question { route, held_at: previous, missed_at: time, is_held_later: false })
      }

      if after is some(route) {
        questions.push(Question { route, held_at: time, missed_at: previous, is_held_later: true })
      }
    }
  }

  questions
}

// Winds back from the later time to the last activation that left the node as the earlier one did.
fn Film.last_like(self, node: Int, earlier: Int, later: Int) -> Int {
  var time = @activation_before(node, later)
  while @held(node, time + 1) != @held(node, earlier + 1) { time = @activation_before(node, time) }
  time
}

// Asks why a path is on offer at one time and not at another.
fn Film.ask_next_hop(
  self,
  path: [Int],
  offered_at: Int,
  missing_at: Int,
  is_held_later: Bool,
) -> Question {
  expect @is_offered(path, offered_at) and not @is_offered(path, missing_at)
  hop = path[1]
  var held_at = @activation_before(hop, offered_at), missed_at = @activation_before(hop, missing_at)
  if is_held_later {
    missed_at = @last_like(hop, missed_at, held_at)
  } else {
    held_at = @last_like(hop, held_at, missed_at)
  }

  Question { route: path[1..], held_at, missed_at, is_held_later }
}

// Whether the node ever holds the first path just after it was offered the second.
fn Film.prefers(self, preferred: [Int], fallback: [Int]) -> Bool {
  node = preferred[0]
  for time, (group, _) in @frames {
    if group.has(node) and @is_offered(fallback, time) and @held(node, time + 1) == preferred {
      return true
    }
  }

  false
}

// Whether a steady node holds a route instead that only ties with the one that's asked about.
fn Film.is_steady_tie(self, question: Question) -> Bool {
  Question { route, missed_at, .. } = question
  other = @held(route[0], missed_at + 1) else return false
  @world.steady.has(route[0]) and model.is_tie(@world, route, other)
}

// If the node held a better route instead, returns that preference and asks why that route came.
fn Film.rival(self, question: Question) -> (Question, Driver<Int>)? {
  Question { route, held_at, missed_at, is_held_later } = question
  preferred = try @held(route[0], missed_at + 1)
  if not @prefers(preferred, route) { return none }
  if @is_steady_tie(question) {
    // A tie can keep the node from a route, but can't take it off one.
    if @is_offered(preferred, held_at) { return none }
    is_withdrawn = not is_held_later and not @is_offered(route, missed_at)
    if is_withdrawn and @held(route[0], @leaving(question) + 1) == preferred { return none }
  }

  (
    @ask_next_hop(preferred, missed_at, held_at, not is_held_later),
    model.driver(@world, preferred, route),
  )
}

// If a steady node could have kept its earlier route at the later time, asks about less time.
fn Film.meanwhile(self, question: Question) -> Question? {
  Question { route, held_at, missed_at, is_held_later } = question
  node = route[0]
  (earlier, later) = if is_held_later { (missed_at, held_at) } else { (held_at, missed_at) }
  if not @is_steady_tie(question) or not @is_offered(try @held(node, earlier + 1), later) {
    return none
  }

  previous = @activation_before(node, later)
  if @held(node, later) == @held(node, later + 1) {
    var taken = previous
    while @held(node, taken) == @held(node, taken + 1) { taken = @activation_before(node, taken) }
    return if is_held_later {
      Question { ..question, held_at: taken }
    } else {
      Question { ..question, missed_at: taken }
    }
  }

  Question { ..question, missed_at: if is_held_later { previous } else { @leaving(question) } }
}

// Returns when the node left a route that it's asked why it lost.
fn Film.leaving(self, question: Question) -> Int {
  Question { route, missed_at, .. } = question
  var time = missed_at
  while @held(route[0], time) != route { time = @activation_before(route[0], time) }
  time
}

// Returns the questions that this one leads to.
fn Film.causes(self, question: Question) -> List<Question> {
  Question { route, held_at, missed_at, is_held_later } = question
  var causes = List<Question>()
  if not @is_offered(route, missed_at) {
    causes.push(@ask_next_hop(route, held_at, missed_at, is_held_later))
  }

  if @rival(question) is some((arrival, _)) { causes.push(arrival) }
  if @meanwhile(question) is some(narrower) { causes.push(narrower) }
  expect not causes.is_empty()
  causes
}

// Returns each preference by which a question leads back to itself.
fn Film.drivers(self) -> Set<Driver<Int>> {
  var drivers = Set<Driver<Int>>()
  for question in graph.reachable(@switches(), asked => @causes(asked)) {
    (arrival, driver) = @rival(question) else continue
    if graph.reachable([arrival], asked => @causes(asked)).has(question) { drivers.add(driver) }
  }

  drivers
}

fn check_against_film(world: World, found: Oscillation<Int>) {
  expected = Film.of(world, found).drivers()
  var named = Set<Driver<Int>>()
  for dispute in found.disputes {
    expect dispute.drivers.any(driver => not named.has(driver))
    named.extend(dispute.drivers)
  }

  expect named == expected
  expect found.drivers().sorted() == Set.of(expected.map(driver => driver.node)).keys().sorted()
}

// Returns the nodes that this one ever routes through, those that they do, and so on.
fn upstream(node: Int, found: Oscillation<Int>) -> Set<Int> {
  var reached = Set<Int>(), waiting = [node].list()
  while waiting.pop() is some(next) {
    for change in found.changes {
      if change.node == next and change.after is some(route) and not reached.has(route[1]) {
        reached.add(route[1])
        waiting.push(route[1])
      }
    }
  }

  reached
}

// This makes no use of the rule about causes, so it doesn't share that rule's mistakes.
fn check_blame_is_upstream(found: Oscillation<Int>) {
  drivers = found.drivers()

  // Whoever is disturbed can find someone to blame among the nodes that it depends on.
  for change in found.changes { expect upstream(change.node, found).has_any(Set.of(drivers)) }

  // Nobody is blamed whose changes can't come back to it.
  for driver in drivers { expect upstream(driver, found).has(driver) }
}

test "the drivers are those that the model finds" (seed: u32) {
  world = World.random(seed)
  :oscillating(found) = real.run(world) else return
  check_against_film(world, found)
  check_blame_is_upstream(found)
}

test "the drivers are the model's in 10,000 worlds, where overlaps and bystanders are common" {
  set_time_limit(120s)
  var overlaps = 0, followers = 0, relays = 0
  for seed in 0..10_000 {
    world = World.random(u32(seed))
    :oscillating(found) = real.run(world) else continue
    check_against_film(world, found)
    check_blame_is_upstream(found)

    listed = found.disputes.flat_map(dispute => dispute.drivers)
    if Set.of(listed).size < listed.size { overlaps += 1 }

    others = found.changes.map(change => change.node).filter(node => not found.drivers().has(node))
    if others.any(node => upstream(node, found).has(node)) { relays += 1 }
    if others.any(node => not upstream(node, found).has(node)) { followers += 1 }
  }

  expect overlaps > 20 and followers > 500 and relays > 100
}

test "the drivers are the model's when nodes act many times between a neighbor's turns" {
  set_time_limit(120s)
  var oscillations = 0
  for seed in 0..10_000 {
    world = World.random(u32(seed)).with_more_turns()
    :oscillating(found) = real.run(world) else continue
    check_against_film(world, found)
    check_blame_is_upstream(found)
    oscillations += 1
  }

  expect oscillations > 200
}

test "the drivers are the model's in an outage's steps, with their old routes and links down" {
  set_time_limit(120s)
  var oscillations = 0
  for seed in 0..5_000 {
    world = World.random(u32(seed))
    :played(_, results) = real.outage(world, world.random_steps()) else continue
    for result in results {
      :oscillating(found) = result.outcome else continue
      check_against_film(World { ..world, down: result.down }, found)
      check_blame_is_upstream(found)
      oscillations += 1
    }
  }

  expect oscillations > 200
}

// The second world's nodes are 10 higher, apart from the destination, which the two share.
fn raised(node: Int) -> Int {
  if node == 0 { 0 } else { node + 10 }
}

fn lowered(path: [Int]) -> List<Int> { path.map(node => node % 10) }

fn side_by_side(first: World, second: World) -> Outcome<Int> {
  var network = Network<Int>.of(first.links + second.links.map(((a, b)) => (raised(a), raised(b))))
  groups = first.groups + second.groups.map(group => group.map(raised))
  for node in groups.flat_map(group => group) { network.add_node(node) }

  Scenario.new(network, 0, :in_groups(groups)).run(
    path => if path[0] < 10 { first.rank(path) } else { second.rank(lowered(path)) },
    (route, to) => if route[0] < 10 and to < 10 {
      first.share(route, to)
    } else {
      second.share(lowered(route), to % 10)
    },
  )
}

test "two oscillating worlds side by side have the drivers of both" {
  set_time_limit(120s)
  var worlds = List<(World, List<Int>)>()
  for seed in 0..2_000 {
    world = World.random(u32(seed))
    if real.run(world) is :oscillating(found) { worlds.push((world, found.drivers())) }
  }

  expect worlds.size > 200
  for i in 1..worlds.size {
    (first, first_drivers) = worlds[i - 1]
    (second, second_drivers) = worlds[i]
    found = oscillating(side_by_side(first, second))
    expect found.drivers().sorted() == (first_drivers + second_drivers.map(raised)).sorted()
  }
}

// Nodes 11 and 12 disagree. Just before any of the world's nodes acts alone, it goes through node
// 11 for a moment. It's back before another looks, so they all see what they would have anyway.
fn with_unseen_detours(world: World) -> Outcome<Int> {
  var links = world.links + ring_links(11, 2), groups = List<List<Int>>()
  for node in 1..world.size { links.push((node, 11)) }
  for group in world.groups {
    if group.size == 1 { groups.extend([[11, 12], group, [11, 12]]) }
    groups.push(group)
  }

  groups.extend([[11, 12], [11, 12]])
  Scenario.new(Network.of(links), 0, :in_groups(groups), world.steady).run(
    path => {
      if path[0] > 10 { return ring_rank(11, 2, path) }
      if path[1..] == [11, 0] { return some(-1) }
      if path.has(11) { none } else { world.rank(path) }
    },
    (route, to) => route[0] > 10 or to > 10 or world.share(route, to),
  )
}

test "routes that no other node sees make no difference to who's blamed" {
  set_time_limit(120s)
  var tried = 0
  for seed in 0..10_000 {
    world = World.random(u32(seed))
    :oscillating(plain) = real.run(world) else continue
    found = oscillating(with_unseen_detours(world))
    expect found.drivers().sorted() == plain.drivers().sorted() + [11, 12]
    if world.groups.any(group => group.size == 1) { tried += 1 }
  }

  expect tried > 300
}

// A ring from node 11 up, beside a world. Node 11 has a second fallback through one of the world's
// nodes, and the ring likes that as well as the first. So it keeps the rhythm that it has alone.
data Listener { world: World, size: Size, source: Int, groups: List<List<Int>> }

fn Listener.random(world: World, source: Int) -> Listener {
  var rng = random.stream(world.seed, -3), groups = copy world.groups
  size = Size(2 * rng.between(1, 3) + 1)
  for node in 11..11 + size {
    at = rng.below(groups.size)
    if rng.chance(0.5) { groups[at].push(node) } else { groups.insert(at, [node]) }
  }

  Listener { world, size, source, groups }
}

fn Listener.rank(self, path: [Int]) -> Int? {
  if path[0] < 11 {
    return if path.has(11) { none } else { @world.rank(path) }
  }

  // The ring ranks a path as if it went straight to the destination where it leaves the ring.
  rank = try ring_rank(11, @size, path.filter(node => node == 0 or node >= 11))
  if path[1] == 0 { 2 } else { rank }
}

fn Listener.run(self) -> Oscillation<Int> {
  var network = Network<Int>.of(@world.links + ring_links(11, @size) + [(11, @source)])
  for node in 0..@world.size { network.add_node(node) }
  outcome = Scenario.new(network, 0, :in_groups(@groups))
    .run(path => @rank(path), (route, to) => route[0] > 10 or to > 10 or @world.share(route, to))
  found = oscillating(outcome)
  found
}

// Whether node 11 at some time passes over each fallback that it holds, for its favorite. Only a
// preference that shows in the repeat can be blamed.
fn Listener.shows_its_preferences(self, found: Oscillation<Int>) -> Bool {
  taken = found.changes.filter(change => change.node == 11).filter_map(change => change.after)
  var unshown = Set.of(taken.filter(route => route[1] != 12))
  var routes = copy found.start, done = 0
  for round in 0..found.period {
    for turn, group in @groups {
      if group.has(11) and routes[12] == [12, 0] {
        unshown.retain(route => routes.get(route[1]) != route[1..])
      }

      while found.changes.get(done) is some(change)
          and change.round == round
          and change.turn == turn {
        if change.after is some(route) {
          routes[change.node] = route
        } else {
          _ = routes.swap_remove(change.node)
        }

        done += 1
      }
    }
  }

  unshown.is_empty()
}

test "a ring that can't settle is blamed, whatever it hears from another dispute" {
  set_time_limit(120s)
  var tried = 0
  for seed in 0..10_000 {
    world = World.random(u32(seed))
    :oscillating(alone) = real.run(world) else continue
    listener = Listener.random(world, alone.changes[0].node)
    found = listener.run()
    expect Set.of(found.drivers().filter(node => node < 11)) == Set.of(alone.drivers())
    if not listener.shows_its_preferences(found) { continue }
    expect found.drivers().count(node => node >= 11) == listener.size
    tried += 1
  }

  expect tried > 300
}

test "with steady nodes, the drivers are those that the model finds" (seed: u32) {
  world = World.random_with_ties(seed)
  :oscillating(found) = real.run(world) else return
  check_against_film(world, found)
  check_blame_is_upstream(found)
}

fn is_tie_break(world: World, driver: Driver<Int>) -> Bool {
  world.steady.has(driver.node) and model.is_tie(world, driver.preferred, driver.fallback)
}

test "the drivers are the model's when steady nodes often switch between ties" {
  set_time_limit(120s)
  var ties = 0
  for seed in 0..10_000 {
    world = World.random_with_ties(u32(seed))
    :oscillating(found) = real.run(world) else continue
    check_against_film(world, found)
    check_blame_is_upstream(found)
    for change in found.changes {
      if world.steady.has(change.node) and change.before is some(a) and change.after is some(b) {
        if model.is_tie(world, a, b) { ties += 1 }
      }
    }
  }

  expect ties > 400
}

test "the drivers are the model's when a steady node is seen on both sides of a tie on offer" {
  seed: u32 = each(63_383, 92_833, 139_223, 157_671, 175_195, 181_785, 183_691, 186_003, 188_947)
  world = World.random_with_ties(seed).with_more_turns()
  found = oscillating(real.run(world))
  check_against_film(world, found)
  check_blame_is_upstream(found)

  film = Film.of(world, found)
  questions = graph.reachable(film.switches(), asked => film.causes(asked))
  expect questions.any(question => film.meanwhile(question) is not none)
}

test "staying put can keep a dispute going, and is then blamed" {
  world = World.random_with_ties(90_418)
  expect real.run(World { ..world, steady: [] }) is :settled(_)

  found = oscillating(real.run(world))
  check_against_film(world, found)
  expect found.disputes.any(dispute => dispute.drivers.any(driver => is_tie_break(world, driver)))
}

// A node that comes back from a detour before each turn never has a route to keep. This makes no
// use of the rule about causes either.
test "a steady node that's always knocked off its route is blamed as if it weren't steady" {
  set_time_limit(120s)

  // In the first five, a tie comes just as the route that it replaces is withdrawn.
  var ties = 0
  for seed in [24_227, 54_122, 84_275, 104_166, 109_616] + List.filled_by(10_000, n => Int(n)) {
    tied = World.random_with_ties(u32(seed))
    groups = tied.groups.flat_map(group => group.map(node => [node].list()))
    world = World { ..tied, groups }
    :oscillating(plain) = real.run(World { ..world, steady: [] }) else continue
    found = oscillating(with_unseen_detours(world))
    expect found.drivers().sorted() == plain.drivers().sorted() + [11, 12]
    listed = plain.disputes.flat_map(dispute => dispute.drivers)
    if listed.any(driver => is_tie_break(world, driver)) { ties += 1 }
  }

  expect ties > 20
}

test "marks make no difference if no two paths tie, even to who's blamed" {
  set_time_limit(120s)
  for seed in 0..2_000 {
    world = World.random_with_ties(u32(seed))
    outcomes = [world, World { ..world, steady: [] }].map(
      version => real.scenario(version).run(
        path => world.rank(path).map(rank => (rank, copy path)),
        (route, to) => world.share(route, to),
      )
    )
    expect outcomes[0] == outcomes[1]
  }
}
