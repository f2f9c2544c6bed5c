// Networks and policies that several scripts time.

import random
import routes { Network, Scenario }

// Each node is linked to up to three earlier ones.
pub fn sparse_links(seed: Int, size: Size) -> List<(Int, Int)> {
  var rng = random.new(seed), links = List<(Int, Int)>()
  for node in 1..size {
    for _ in 0..3 { links.push((node, rng.below(node))) }
  }

  links
}

// Four links for each node, drawn at random. With `has_one_way_in`, node 0 has only the first.
pub fn random_links(seed: Int, size: Size, has_one_way_in: Bool) -> List<(Int, Int)> {
  var rng = random.new(seed), links = Set<(Int, Int)>()
  if has_one_way_in { links.add((0, 1)) }
  while links.size < 4 * size {
    (a, b) = (rng.below(size), rng.below(size))
    if a < b and (a > 0 or not has_one_way_in) { links.add((a, b)) }
  }

  links.keys()
}

// Gives the nodes the names that a planner would, such as AS17. They all act at once.
//
// This panics where it could fail, because its callers also make scenarios of Ints, and one
// function can't fail with both a ScenarioError<Int> and a ScenarioError<Text>.
pub fn named_scenario(links: [(Int, Int)]) -> Scenario<Text> {
  named = links.map(((a, b)) => ("AS{a}", "AS{b}"))
  Scenario.new(Network<Text>.of(named), "AS0", :all_at_once) catch _ {
    panic("the links should reach node 0, and none should join a node to itself")
  }
}

pub fn share_all<N>(_route: [N], _neighbor: N) -> Bool { true }

// An arbitrary taste in paths of up to seven nodes.
pub fn arbitrary(path: [Int]) -> Int? {
  if path.size > 7 { return none }
  var x = 0
  for node in path { x = ((x + 1000 * node).pow(2) + 12_345) % 1_000_003 }
  x
}
