// Networks and policies that several scripts time.

import random

// Each node is linked to up to three earlier ones.
pub fn sparse_links(seed: Int, size: Size) -> List<(Int, Int)> {
  var rng = random.new(seed), links = List<(Int, Int)>()
  for node in 1..size {
    for _ in 0..3 { links.push((node, rng.below(node))) }
  }

  links
}

// An arbitrary taste in paths of up to seven nodes.
pub fn arbitrary(path: [Int]) -> Int? {
  if path.size > 7 { return none }
  var x = 0
  for node in path { x = ((x + 1000 * node).pow(2) + 12_345) % 1_000_003 }
  x
}
