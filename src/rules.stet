// What a settled result guarantees, in terms of the result itself and not of how it was found. None
// of this is compiled.

part of routes

// If anything acceptable is offered to this node, it holds a route that it ranks at least as well.
spec fn Scenario.holds_favorite<N, R: Ordered + Owned>(
  self,
  node: Size,
  routes: Map<N, List<N>>,
  rank: pure fn([N]) -> R?,
  share: pure fn([N], N) -> Bool,
) -> Bool {
  require node < @network.nodes.size

  name = @network.nodes[node]
  every neighbor in @network.neighbors[node] {
    if routes.get(@network.nodes[neighbor]) is some(offer)
        and share(offer, name)
        and not offer.has(name)
        and offer.size < Size.max_items()
        and rank([name] + offer) is some(offered) {
      routes.get(name) is some(route) and rank(route) is some(held) and held <= offered
    }
  }
}

// The node is linked to its next hop, and the rest of its route is the one that the hop holds and
// shares with it. The node's own policy accepts the route.
spec fn Scenario.follows_next_hop<N, R: Ordered + Owned>(
  self,
  node: N,
  route: [N],
  routes: Map<N, List<N>>,
  rank: pure fn([N]) -> R?,
  share: pure fn([N], N) -> Bool,
) -> Bool {
  route.size >= 2
    and @network.has_link(node, route[1])
    and routes.get(route[1]) is some(rest)
    and route == [node] + rest
    and share(rest, node)
    and rank(route) is not none
}

// The route goes from this node to the destination, and visits no node twice.
spec fn Scenario.is_simple_route(self, node: N, route: [N]) -> Bool {
  route.size > 0
    and route[0] == node
    and route[route.size - 1] == @network.nodes[@destination]
    and every j in 0..route.size {
      every i in 0..j { route[i] != route[j] }
    }
}
