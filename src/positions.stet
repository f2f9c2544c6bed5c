// A caller knows a node by its name, and the package knows it by its position in the network.
// These turn one into the other.

part of routes

fn Network.names(self, positions: [Size]) -> List<N> { positions.map(node => @nodes[node]) }

fn Network.named(self, link: (Size, Size)) -> (N, N) { (@nodes[link.0], @nodes[link.1]) }

// Turns each node's route, by position, into the Map that a result has.
fn Network.routes_by_name(self, routes: [List<N>?]) -> Map<N, List<N>> {
  proved require routes.size == @nodes.size
  claim @by_position(result) == routes
  claim every name, _ in result { @positions.has(name) }

  var named = Map<N, List<N>>()
  for node, held in routes {
    invariant every i, name in @nodes {
      if i < node { named.get(name) == routes[i] } else { not named.has(name) }
    }

    if held is some(route) { named[@nodes[node]] = route }
  }

  named
}

// The opposite of `routes_by_name`. Claims use `by_position`, which is kept apart to check this.
fn Network.routes_by_position(self, named: Map<N, List<N>>) -> List<List<N>?> {
  claim result == @by_position(named)

  @nodes.map(name => if named.get(name) is some(route) { some(copy route) } else { none })
}
