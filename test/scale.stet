// Runs networks of a realistic size and of awkward shapes, checks the outcomes, and prints the
// times.
import random
import routes { Finding, Impact, Network, Outage, Outcome, Scenario, Step, Survey, Trial }
import ./common/shapes { share_all }
import ./common/timing { timed }

fn shortest(path: [Int]) -> Int? { path.size }

// Like the Internet, which has 75,000 nodes and about 500,000 links. A lower number is a provider
// of a higher one. Customers' routes come first, and a provider's is only passed to customers.
fn internet(size: Size = 75_000, are_all_steady: Bool = false) -> Scenario<Int> {
  var rng = random.new(1), network = Network<Int>.new()
  for node in 1..size {
    for _ in 0..7 { network.add_link(node, rng.below(rng.below(node) + 1)) }
  }

  Scenario.new(network, size - 1, :all_at_once, if are_all_steady { network.nodes } else { [] })
}

fn customers_first(path: [Int]) -> (Bool, Int)? { (path[1] < path[0], path.size) }

fn share_for_pay(route: [Int], to: Int) -> Bool {
  route.size == 1 or route[1] > route[0] or to > route[0]
}

// The destination loses all of its links at once, and then gets them back.
fn blackout(scenario: Scenario<Int>) -> Outage<Int> {
  network = scenario.network
  links = network.nodes.filter(node => network.has_link(node, 74_999)).map(node => (node, 74_999))
  scenario.outage(customers_first, share_for_pay, [Step { down: links }, Step { up: links }])
}

// The order is the worst one, so a route advances by one hop in each round.
fn chain(size: Size) -> Outcome<Int> {
  network = Network<Int>.of(List.filled_by(size, node => (Int(node), node + 1)))
  Scenario.new(network, 0, :one_by_one(network.nodes.reversed())).run(shortest, share_all)
}

// Rings whose nodes each prefer the next one's direct route. The first ring has many followers.
fn rings(sizes: [Int], followers: Size) -> Outcome<Int> {
  var network = Network<Int>.new(), next = [0].list()
  for size in sizes {
    first = next.size
    for i in 0..size {
      next.push(first + (i + 1) % size)
      network.add_link(first + i, 0)
      network.add_link(first + i, next[first + i])
    }
  }

  for follower in next.size..next.size + followers { network.add_link(follower, 1) }

  Scenario.new(network, 0, :one_by_one(network.nodes)).run(path => {
    if path[0] >= next.size or path.size == 2 { return some(1) }
    if path.size == 3 and path[1] == next[path[0]] { some(0) } else { none }
  }, share_all)
}

// Three rings of three, whose nodes also accept some paths through the others, in a long and
// uneven random order. Many switches have two causes, and some nodes rarely look.
fn tangle(seed: Int, turns: Size) -> Outcome<Int> {
  var rng = random.new(seed), network = Network<Int>.new()
  for a in 1..10 {
    for b in 0..a { network.add_link(a, b) }
  }

  order = network.nodes + List.filled_by(turns, _ => Int(rng.below(rng.below(10) + 1)))
  Scenario.new(network, 0, :one_by_one(order)).run(path => {
    if path.size == 2 { return some(90) }
    if path.size == 3 and path[1] == (path[0] - 1) / 3 * 3 + path[0] % 3 + 1 { return some(20) }
    var digits = 0
    for node in path { digits = digits * 10 + node }
    var taste = random.stream(seed, digits)
    if path.size <= 5 and taste.chance(0.1) { taste.below(100) } else { none }
  }, share_all)
}

// 50 nodes with arbitrary tastes, which all act at once. A few seeds give very long periods.
fn long_repeat(seed: Int, names_both_ends: Bool) -> Outcome<Int> {
  links = shapes.sparse_links(seed, 50)
  ends = links.flat_map(((a, b)) => [a, b].list())
  Scenario.new(
    Network.of(links),
    0,
    if names_both_ends { :in_groups([ends]) } else { :all_at_once },
  ).run(shapes.arbitrary, share_all, max_rounds: 10_000)
}

// Surveys 2,000 nodes that are joined by 8,000 links, drawn at random. If the destination has one
// way in, that link cuts the rest off, and the survey has to skip their wandering to be quick.
fn random_survey(has_one_way_in: Bool, are_all_steady: Bool = false) -> Survey<Int> {
  network = Network<Int>.of(shapes.random_links(1, 2_000, has_one_way_in))
  steady = if are_all_steady { network.nodes } else { [] }
  Scenario.new(network, 0, :all_at_once, steady).survey(_ => some(0), share_all)
}

// The survey with one way in, and with names as nodes.
fn named_survey() -> Survey<Text> {
  links = shapes.random_links(1, 2_000, has_one_way_in: true)
  shapes.named_scenario(links).survey(_ => some(0), share_all)
}

// The way in is the first link. It disconnects all 1,998 nodes that had a route through it.
fn is_right_for_one_way_in<N: Key + Copy + Owned>(survey: Survey<N>) -> Bool {
  disconnected = tried(survey).map(trial => Int(impact<N>(trial.down).disconnected.size))
  totals(survey) == (8_000, 6_002, 10_587, 0)
    and disconnected[0] == 1_998
    and disconnected.sum() == 2_006
}

// With shortest paths, every route comes back once its link does.
fn always_recovers(survey: Survey<Int>) -> Bool {
  survey is :tried(trials)
    and trials.size == 8_000
    and trials.all(trial => trial.up is some(:settled(impact)) and impact.moved.is_empty())
}

fn tried<N: Key + Copy + Owned>(survey: Survey<N>) -> List<Trial<N>> {
  :tried(trials) = survey else panic("the baseline should settle")
  trials
}

fn impact<N: Copy + Owned>(finding: Finding<N>?) -> Impact<N> {
  if finding is some(:settled(found)) { found } else { panic("every step should settle") }
}

// Returns how many links there are, how many of them move nobody, and how many nodes have moved in
// all once they're down, and once they're back up.
fn totals<N: Key + Copy + Owned>(survey: Survey<N>) -> (Int, Int, Int, Int) {
  moves =
    tried(survey).map(trial => (impact<N>(trial.down).moved.size, impact(trial.up).moved.size))
  (
    moves.size,
    moves.count(pair => pair == (0, 0)),
    moves.sum(pair => Int(pair.0)),
    moves.sum(pair => Int(pair.1)),
  )
}

fn check<T: Owned, E>(
  title: Str,
  run: fn() -> T fails E,
  is_right: fn(T) -> Bool,
  limit: Duration? = none,
) fails E {
  (outcome, time) = timed(run)
  Console.print("{title}: {time}")
  if not is_right(outcome) { panic("the outcome is wrong") }
  if limit is some(most) and time >= most { panic("it took too long") }
}

fn check_the_internet() {
  check(
    "a run of an Internet of 75,000 nodes",
    () => internet().run(customers_first, share_for_pay),
    outcome => outcome is :settled(s) and s.routes.size == 75_000,
  )
  check(
    "a blackout of an Internet of 75,000 nodes",
    () => blackout(internet()),
    outage => {
      outage is :played(_, results)
        and results[0].disconnected.size == 74_999
        and not results[1].is_wedged
    },
  )
  check(
    "a blackout of an Internet of 75,000 steady nodes",
    () => blackout(internet(are_all_steady: true)),
    outage => {
      outage is :played(_, results)
        and results[0].disconnected.size == 74_999
        and results[1].outcome is :settled(s)
        and s.routes.size == 75_000
    },
  )
  check(
    "a survey of an Internet of 24,000 nodes",
    () => internet(24_000).survey(customers_first, share_for_pay),
    survey => totals(survey) == (167_642, 143_643, 107_816, 0),
    limit: 20s,
  )
  check(
    "a survey of an Internet of 75,000 nodes",
    () => internet().survey(customers_first, share_for_pay),
    survey => totals(survey) is (524_588, 449_589, _, 0),
    limit: 60s,
  )
}

fn check_awkward_shapes() {
  check(
    "a chain of 3,000 nodes",
    () => chain(3_000),
    outcome => outcome is :settled(s) and s.routes[3_000].size == 3_001,
  )
  check(
    "a ring with 100,000 followers",
    () => rings([3], 100_000),
    outcome => outcome is :oscillating(o) and o.drivers() == [1, 2, 3],
  )
  check(
    "a ring of 1,001 nodes",
    () => rings([1_001], 0),
    outcome => outcome is :oscillating(o) and o.drivers().size == 1_001,
  )
  check(
    "tangled rings in an order of 300,000 turns",
    () => tangle(43, 300_000),
    outcome => outcome is :oscillating(o) and o.drivers().size == 6,
  )
}

fn check_long_repeats() {
  check(
    "five rings that repeat after 4,620 rounds",
    () => rings([3, 7, 11, 15, 23], 0),
    outcome => outcome is :oscillating(o) and o.period == 4_620 and o.disputes.size == 5,
  )
  check(
    "a repeat of 7,653 rounds",
    () => long_repeat(858, names_both_ends: false),
    outcome => {
      outcome is :oscillating(o)
        and (o.rounds, o.period, o.changes.size) == (8_608, 7_653, 339_115)
        and (o.drivers().size, o.disputes.size) == (49, 4_139)
    },
    limit: 20s,
  )
  check(
    "a repeat of 2,509 rounds, with and without nodes named again in a group",
    () => (long_repeat(21, names_both_ends: false), long_repeat(21, names_both_ends: true)),
    ((plain, again)) => [plain, again].all(outcome => {
      outcome is :oscillating(o) and o.period == 2_509 and o.disputes.size == 917
    }),
    limit: 10s,
  )
}

fn check_random_surveys() {
  check(
    "a survey of 8,000 random links",
    () => random_survey(has_one_way_in: false),
    always_recovers,
    limit: 10s,
  )
  check(
    "a survey of 8,000 random links between steady nodes",
    () => random_survey(has_one_way_in: false, are_all_steady: true),
    survey => {
      tried(survey).count(trial => trial.up is some(:settled(impact)) and impact.is_wedged) > 500
    },
  )
  check(
    "a survey of 8,000 random links with one way in",
    () => random_survey(has_one_way_in: true),
    survey => always_recovers(survey) and is_right_for_one_way_in(survey),
  )
  check(
    "a survey of 8,000 random links with one way in, and names as nodes",
    named_survey,
    survey => is_right_for_one_way_in(survey),
    limit: 5s,
  )
}

fn main() {
  check_the_internet()
  check_awkward_shapes()
  check_long_repeats()
  check_random_surveys()
}
