// Compares the routes that a step ends with to the baseline's.

part of routes

// Each list is in the network's order of nodes.
pub data Impact<N> {
  // The nodes whose route differs from the baseline's. Gaining or losing a route counts.
  moved: List<N> = [],
  // Those that lost their route, and that no chain of working links joins to the destination.
  disconnected: List<N> = [],
  // Those that lost their route by policy alone.
  stranded: List<N> = [],
  // Every link is up, and yet some node has moved.
  is_wedged: Bool = false,
}

// What a survey says of a step that oscillates.
pub data Unrest<N> {
  drivers: List<N>,
  // As in an Impact, for the nodes that have no route at any time in the repeat.
  disconnected: List<N> = [],
  stranded: List<N> = [],
}

// `suspects` has every node whose route may differ from the baseline's, once and in order.
fn Scenario.impact(self, suspects: [Size], baseline: [List<N>?], routes: [List<N>?]) -> Impact<N> {
  proved require @covers_moves(suspects, baseline, routes)
  claim @is_true_impact(result, baseline, routes)

  moved = @network.names(suspects.filter(node => routes[node] != baseline[node]))
  (disconnected, stranded) = @losses(suspects, baseline, routes, [])
  Impact { moved, disconnected, stranded, is_wedged: @down.is_empty() and not moved.is_empty() }
}

// Returns who's disconnected, and who's stranded, in a step that ends with these routes and then
// repeats these changes. A settled step has no changes.
fn Scenario.losses(
  self,
  suspects: [Size],
  baseline: [List<N>?],
  routes: [List<N>?],
  changes: [Change<N>],
) -> (List<N>, List<N>) {
  proved require @covers_moves(suspects, baseline, routes)
  claim @network.are_true_losses(result, baseline, routes, changes)

  // A node that begins with no route and then changes has one for a time.
  var changing = Set<N>()
  for change in changes { changing.add(change.node) }
  prove every name: N {
    changing.has(name) == any change in changes { change.node == name }
  }

  var disconnected = List<N>(), stranded = List<N>(), is_joined = Map<Size, Bool>()
  for done, node in suspects {
    invariant every i, other in @network.nodes {
      (disconnected.has(other) or stranded.has(other))
        == (suspects[..done].has(i)
          and baseline[i] is not none
          and routes[i] is none
          and not changing.has(other))
    }

    name = @network.nodes[node]
    if baseline[node] is none or routes[node] is not none or changing.has(name) { continue }
    if not is_joined.has(node) {
      // By now no route crosses a link that's down, so any node that has one is joined.
      (met, has_way_out) =
        @explore(node, other => routes[other] is not none or is_joined.get(other) == true)
      for other in met { is_joined[other] = has_way_out }
    }

    if is_joined[node] { stranded.push(name) } else { disconnected.push(name) }
  }

  (disconnected, stranded)
}

spec fn Scenario.covers_moves(
  self,
  suspects: [Size],
  baseline: [List<N>?],
  routes: [List<N>?],
) -> Bool {
  baseline.size == @network.nodes.size
    and routes.size == baseline.size
    and suspects.all_distinct(node => node)
    and (every node in suspects { node < routes.size })
    and every node, held in routes { suspects.has(node) or held == baseline[node] }
}
