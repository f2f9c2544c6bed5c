// Compares the routes that a step ends with to the baseline's.

part of routes

// Each list is in the network's order of nodes.
pub data Impact<N> {
  // The nodes whose route differs from the baseline's. Gaining or losing a route counts.
  moved: List<N> = [],
  // Those that lost their route, and that no chain of working links joins to the destination.
  disconnected: List<N> = [],
  // Those that lost their route by policy alone.
  stranded: List<N> = [],
  // Every link is up, and yet some node has moved.
  is_wedged: Bool = false,
}

// What a survey says of a step that oscillates.
pub data Unrest<N> {
  drivers: List<N>,
  // As in an Impact, for the nodes that have no route at any time in the repeat.
  disconnected: List<N> = [],
  stranded: List<N> = [],
}

fn Scenario.impact(self, baseline: [List<N>?], routes: [List<N>?]) -> Impact<N> {
  proved require baseline.size == @network.nodes.size and routes.size == baseline.size
  claim @is_true_impact(result, baseline, routes)

  var moved = List<N>()
  for node, name in @network.nodes {
    invariant every i, other in @network.nodes {
      moved.has(other) == (i < node and routes[i] != baseline[i])
    }

    if routes[node] != baseline[node] { moved.push(name) }
  }

  (disconnected, stranded) = @losses(baseline, routes, [])
  Impact { moved, disconnected, stranded, is_wedged: @down.is_empty() and not moved.is_empty() }
}

// Returns who's disconnected, and who's stranded, in a step that ends with these routes and then
// repeats these changes. A settled step has no changes.
fn Scenario.losses(
  self,
  baseline: [List<N>?],
  routes: [List<N>?],
  changes: [Change<N>],
) -> (List<N>, List<N>) {
  // A node that begins with no route and then changes has one for a time.
  changing = Set.of(changes.map(change => change.node))
  var lost = List<Size>()
  for node, name in @network.nodes {
    if baseline[node] is none or routes[node] is not none { continue }
    if not changing.has(name) { lost.push(node) }
  }

  // Most of a survey's steps cut nobody off, and needn't search the whole network.
  if lost.is_empty() { return ([], []) }

  // allow(slow-guard): it only checks one start.
  is_joined = @working_links().reached([@destination])
  disconnected = lost.filter(node => not is_joined[node]).map(node => @network.nodes[node])
  stranded = lost.filter(node => is_joined[node]).map(node => @network.nodes[node])
  (disconnected, stranded)
}

fn Scenario.working_links(self) -> Graph {
  Graph.filled_by(@network.nodes.size, (edges, node) => {
    for neighbor in @network.neighbors[node] {
      if not @is_down(node, neighbor) { edges.add(neighbor) }
    }
  })
}
