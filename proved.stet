// This file is only here for its proofs. Generic code is proved for the types and functions that
// it's given, so this gives it Int nodes and ranks, and a policy that's looked up in tables. A
// network has finitely many paths, so any policy can be written that way.
import ./routes { Network, Order, Oscillation, Outcome, Replay, Scenario }

pub data AnyPolicy { ranks: Map<List<Int>, Int>, audiences: Map<List<Int>, Set<Int>> }

fn AnyPolicy.rank(self, path: [Int]) -> Int? { @ranks.get(path) }

fn AnyPolicy.share(self, route: [Int], neighbor: Int) -> Bool {
  @audiences.get(route) is some(audience) and audience.has(neighbor)
}

pub fn network(links: [(Int, Int)]) -> Network<Int> { Network.of(links) }

pub fn add_node(edit given: Network<Int>, node: Int) { given.add_node(node) }

pub fn scenario(given: Network<Int>, destination: Int, order: Order<Int>) -> Scenario<Int> {
  Scenario.new(given, destination, order)
}

pub fn run(given: Scenario<Int>, policy: AnyPolicy, max_rounds: Size?) -> Outcome<Int> {
  given.run(path => policy.rank(path), (route, to) => policy.share(route, to), max_rounds)
}

pub fn drivers(found: Oscillation<Int>) -> List<Int> { found.drivers() }

pub fn replay(
  given: Scenario<Int>,
  policy: AnyPolicy,
  start: Map<Int, List<Int>>,
  rounds: Size,
) -> Replay<Int> {
  given.replay(path => policy.rank(path), (route, to) => policy.share(route, to), start, rounds)
}
