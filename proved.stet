// This file is only here for its proofs. Generic code is proved for the types and functions that
// it's given, so this gives it Int nodes and ranks, and a policy that's looked up in tables. A
// network has finitely many paths, so any policy can be written that way.
import ./routes { Network, Order, Oscillation, Outage, Outcome, Replay, Scenario, Step, Survey }

pub data AnyPolicy { ranks: Map<List<Int>, Int>, audiences: Map<List<Int>, Set<Int>> }

fn AnyPolicy.rank(self, path: [Int]) -> Int? { @ranks.get(path) }

fn AnyPolicy.share(self, route: [Int], neighbor: Int) -> Bool {
  @audiences.get(route) is some(audience) and audience.has(neighbor)
}

pub fn network(links: [(Int, Int)]) -> Network<Int> { Network.of(links) }

pub fn add_node(edit given: Network<Int>, node: Int) { given.add_node(node) }

pub fn scenario(
  given: Network<Int>,
  destination: Int,
  order: Order<Int>,
  steady: [Int],
) -> Scenario<Int> {
  Scenario.new(given, destination, order, steady)
}

pub fn run(given: Scenario<Int>, policy: AnyPolicy, max_rounds: Size?) -> Outcome<Int> {
  given.run(path => policy.rank(path), (route, to) => policy.share(route, to), max_rounds)
}

pub fn drivers(found: Oscillation<Int>) -> List<Int> { found.drivers() }

pub fn replay(
  given: Scenario<Int>,
  policy: AnyPolicy,
  start: Map<Int, List<Int>>,
  rounds: Size,
) -> Replay<Int> {
  given.replay(path => policy.rank(path), (route, to) => policy.share(route, to), start, rounds)
}

pub fn replay_with_links_down(
  given: Scenario<Int>,
  policy: AnyPolicy,
  start: Map<Int, List<Int>>,
  rounds: Size,
  down: [(Int, Int)],
) -> Replay<Int> {
  given.replay_with_links_down(
    path => policy.rank(path),
    (route, to) => policy.share(route, to),
    start,
    rounds,
    down,
  )
}

pub fn outage(
  given: Scenario<Int>,
  policy: AnyPolicy,
  steps: [Step<Int>],
  max_rounds: Size?,
) -> Outage<Int> {
  given.outage(path => policy.rank(path), (route, to) => policy.share(route, to), steps, max_rounds)
}

pub fn survey(given: Scenario<Int>, policy: AnyPolicy, max_rounds: Size?) -> Survey<Int> {
  given.survey(path => policy.rank(path), (route, to) => policy.share(route, to), max_rounds)
}

// Whenever a run reports an oscillation, a replay accepts its start, makes its changes, and ends at
// that start again.
pub fn every_repeat_replays(given: Scenario<Int>, policy: AnyPolicy, max_rounds: Size?) -> Bool {
  claim result

  run_and_replay(
    given,
    path => policy.rank(path),
    (route, to) => policy.share(route, to),
    max_rounds,
  )
}

// Both calls have to get the same two closures, for a proof to know that they have the same policy.
fn run_and_replay(
  given: Scenario<Int>,
  rank: pure fn([Int]) -> Int?,
  share: pure fn([Int], Int) -> Bool,
  max_rounds: Size?,
) -> Bool {
  claim result

  outcome = given.run(rank, share, max_rounds) catch _ { return true }
  :oscillating(found) = outcome else return true
  again = given.replay(rank, share, found.start, found.period) catch _ { return false }
  again.changes == found.changes and again.end == found.start
}

// The same goes for the repeat of any step, given the links that the step says are down.
pub fn every_steps_repeat_replays(
  given: Scenario<Int>,
  policy: AnyPolicy,
  steps: [Step<Int>],
  index: Size,
) -> Bool {
  claim result

  outage_and_replay(
    given,
    path => policy.rank(path),
    (route, to) => policy.share(route, to),
    steps,
    index,
  )
}

fn outage_and_replay(
  given: Scenario<Int>,
  rank: pure fn([Int]) -> Int?,
  share: pure fn([Int], Int) -> Bool,
  steps: [Step<Int>],
  index: Size,
) -> Bool {
  claim result

  played = given.outage(rank, share, steps) catch _ { return true }
  :played(_, results) = played else return true
  step = results.get(index) else return true
  :oscillating(found) = step.outcome else return true
  again = given.replay_with_links_down(rank, share, found.start, found.period, step.down) catch _ {
    return false
  }

  again.changes == found.changes and again.end == found.start
}
