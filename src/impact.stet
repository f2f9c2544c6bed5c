// Compares a settled step's routes with the baseline's.

part of routes

// Each list is in the network's order of nodes.
pub data Impact<N> {
  // The nodes whose route differs from the baseline's. Gaining or losing a route counts.
  moved: List<N> = [],
  // Those that lost their route, and that no chain of working links joins to the destination.
  disconnected: List<N> = [],
  // Those that lost their route by policy alone.
  stranded: List<N> = [],
  // Every link is up, and yet some node has moved.
  is_wedged: Bool = false,
}

fn Scenario.impact(self, baseline: [List<N>?], routes: [List<N>?]) -> Impact<N> {
  proved require baseline.size == @network.nodes.size and routes.size == baseline.size
  claim @is_true_impact(result, baseline, routes)

  var moved = List<N>(), lost = List<Size>()
  for node, name in @network.nodes {
    invariant every i, other in @network.nodes {
      moved.has(other) == (i < node and routes[i] != baseline[i])
    }

    if routes[node] == baseline[node] { continue }
    moved.push(name)
    if routes[node] is none { lost.push(node) }
  }

  is_wedged = @down.is_empty() and not moved.is_empty()

  // Most of a survey's steps cut nobody off, and needn't search the whole network.
  if lost.is_empty() { return Impact { moved, is_wedged } }

  // allow(slow-guard): it only checks one start.
  is_joined = @working_links().reached([@destination])
  disconnected = lost.filter(node => not is_joined[node]).map(node => @network.nodes[node])
  stranded = lost.filter(node => is_joined[node]).map(node => @network.nodes[node])
  Impact { moved, disconnected, stranded, is_wedged }
}

fn Scenario.working_links(self) -> Graph {
  Graph.filled_by(@network.nodes.size, (edges, node) => {
    for neighbor in @network.neighbors[node] {
      if not @is_down(node, neighbor) { edges.add(neighbor) }
    }
  })
}
