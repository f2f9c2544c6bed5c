// Facts about the model that the proofs need. None of this is compiled.

part of routes

// This is why a node can be skipped until a neighbor switches.
proof fn only_neighbors_matter<N: Key + Copy + Owned, R: Ordered + Owned>(
  scenario: Scenario<N>,
  node: Size,
  a: [List<N>?],
  b: [List<N>?],
  count: Int,
  rank: pure fn([N]) -> R?,
  share: pure fn([N], N) -> Bool,
) {
  require node < a.size, a.size == scenario.network.nodes.size, b.size == a.size
  require 0 <= count <= scenario.network.neighbors[node].size
  require every neighbor in scenario.network.neighbors[node] { a[neighbor] == b[neighbor] }
  claim scenario.best_link(node, a, count, rank, share)
    == scenario.best_link(node, b, count, rank, share)

  if count > 0 {
    only_neighbors_matter(scenario, node, a, b, count - 1, rank, share)
  }
}
