// What a node's choice depends on, and why it keeps the rules. None of this is compiled.

part of routes

// This is why a node can be skipped until a neighbor switches.
proof fn only_neighbors_matter<N: Key + Copy + Owned, R: Ordered + Owned>(
  scenario: Scenario<N>,
  node: Size,
  a: [List<N>?],
  b: [List<N>?],
  count: Int,
  rank: pure fn([N]) -> R?,
  share: pure fn([N], N) -> Bool,
) {
  require node < a.size, a.size == scenario.network.nodes.size, b.size == a.size
  require 0 <= count <= scenario.network.neighbors[node].size
  require every neighbor in scenario.network.neighbors[node] { a[neighbor] == b[neighbor] }
  claim scenario.best_link(node, a, count, rank, share)
    == scenario.best_link(node, b, count, rank, share)

  if count > 0 {
    only_neighbors_matter(scenario, node, a, b, count - 1, rank, share)
  }
}

// A steady node's own route matters too, but having just switched gives it no cause to switch
// again.
proof fn a_choice_stands<N: Key + Copy + Owned, R: Ordered + Owned>(
  scenario: Scenario<N>,
  node: Size,
  before: [List<N>?],
  after: [List<N>?],
  rank: pure fn([N]) -> R?,
  share: pure fn([N], N) -> Bool,
) {
  require node < before.size, before.size == scenario.network.nodes.size, after.size == before.size
  require every neighbor in scenario.network.neighbors[node] { after[neighbor] == before[neighbor] }
  require after[node] == before[node] or after[node] == scenario.choice(node, before, rank, share)
  claim scenario.choice(node, after, rank, share) == scenario.choice(node, before, rank, share)

  only_neighbors_matter(
    scenario,
    node,
    after,
    before,
    scenario.network.neighbors[node].size,
    rank,
    share,
  )
}

// This is why a survey's step only has to wake the two ends of its link.
proof fn only_the_ends_notice<N: Key + Copy + Owned, R: Ordered + Owned>(
  intact: Scenario<N>,
  broken: Scenario<N>,
  link: (Size, Size),
  routes: [List<N>?],
  rank: pure fn([N]) -> R?,
  share: pure fn([N], N) -> Bool,
) {
  require intact.is_intact_form_of(broken), broken.has_only_down(link)
  require routes.size == intact.network.nodes.size
  claim every node in 0..routes.size {
    if node != link.0 and node != link.1 {
      intact.choice(node, routes, rank, share) == broken.choice(node, routes, rank, share)
    }
  }
}

proof fn best_link_is_best<N: Key + Copy + Owned, R: Ordered + Owned>(
  scenario: Scenario<N>,
  node: Size,
  routes: [List<N>?],
  count: Int,
  rank: pure fn([N]) -> R?,
  share: pure fn([N], N) -> Bool,
) {
  spec name = scenario.network.nodes[node]
  spec neighbors = scenario.network.neighbors[node]

  require node < routes.size, routes.size == scenario.network.nodes.size
  require 0 <= count <= neighbors.size

  claim every other in 0..count {
    if not scenario.is_down(node, neighbors[other])
        and offered_rank(name, routes[neighbors[other]], rank, share) is some(offered) {
      scenario.best_link(node, routes, count, rank, share) is some(link)
        and offered_rank(name, routes[neighbors[link]], rank, share) is some(best)
        and best <= offered
        and if best == offered {
          route_size(routes[neighbors[link]]) < route_size(routes[neighbors[other]])
            or (route_size(routes[neighbors[link]]) == route_size(routes[neighbors[other]])
              and link <= other)
        }
    }
  }

  if count > 0 {
    best_link_is_best(scenario, node, routes, count - 1, rank, share)
  }
}

proof fn a_choice_keeps_the_rules<N: Key + Copy + Owned, R: Ordered + Owned>(
  scenario: Scenario<N>,
  node: Size,
  routes: [List<N>?],
  rank: pure fn([N]) -> R?,
  share: pure fn([N], N) -> Bool,
) {
  spec chosen = scenario.choice(node, routes, rank, share)

  require node < routes.size, routes.size == scenario.network.nodes.size
  require node != scenario.destination

  claim scenario.takes_best_offer(node, chosen, routes, rank, share)
  claim if scenario.steady.has(node) {
    scenario.only_leaves_for_better(node, chosen, routes, rank, share)
  }

  best_link_is_best(scenario, node, routes, scenario.network.neighbors[node].size, rank, share)
}
