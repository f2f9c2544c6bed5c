// This file is only here for its proofs. Generic code is proved for the types and functions that
// it's given, so this gives it Int nodes and a policy about which nothing is known.
import ./routes { Network, Order, Outcome, Replay, Scenario }

pub port AnyPolicy {
  rank(path: [Int]) pure -> Int?
  share(route: [Int], neighbor: Int) pure -> Bool
}

pub fn run(
  links: [(Int, Int)],
  destination: Int,
  order: Order<Int>,
  max_rounds: Size?,
) -> Outcome<Int> {
  Scenario.new(Network.of(links), destination, order)
    .run(AnyPolicy.rank, AnyPolicy.share, max_rounds)
}

pub fn replay(scenario: Scenario<Int>, start: Map<Int, List<Int>>, rounds: Size) -> Replay<Int> {
  scenario.replay(AnyPolicy.rank, AnyPolicy.share, start, rounds)
}
