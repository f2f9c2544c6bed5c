// A link may be all that joins some nodes to the destination. Once it's down, their old routes can
// wander among them for about as many rounds as there are nodes, growing all the time. But the end
// is known: they lose their routes, and nobody else moves. That's all that a survey reports.

part of routes

// Returns the nodes that a link cuts off, if it's down and some route in the baseline crossed it.
fn Scenario.cut_off_by(self, link: (Size, Size), baseline: [List<N>?]) -> Set<Size>? {
  proved require @has_only_down(link) and @are_simple(baseline)
  claim if result is some(part) { @is_cut_off(part) and @only_loops_come_from(part, baseline) }

  (far, near) = if @network.goes_through(baseline[link.0], link.1) {
    link
  } else {
    (link.1, link.0)
  }

  if not @network.goes_through(baseline[far], near) { return none }

  // Any route that doesn't visit the far end is still whole.
  name = @network.nodes[far]
  (met, has_way_out) =
    @explore(far, other => baseline[other] is some(route) and not route.has(name))
  if has_way_out { none } else { met }
}

// Whether a route's next hop is this node.
fn Network.goes_through(self, held: List<N>?, hop: Size) -> Bool {
  held is some(route) and route.get(1) == @nodes[hop]
}

// Ends a step that has cut these nodes off, without playing it.
fn Scenario.abandon(self, edit state: State<N>, part: Set<Size>) -> Impact<N> {
  proved require @is_well_formed(state) and @is_cut_off(part)
  claim @is_well_formed(state) and @has_woken_enough(old state, state)
  claim is_erased(state.routes, old state.routes, part)
  claim @is_true_impact(result, state.origin, state.routes)

  for node in part {
    invariant @is_well_formed(state) and @has_woken_enough(old state, state)
    invariant every i, held in state.routes {
      if part.has(i) and not _rest.has(i) { held is none } else { held == old state.routes[i] }
    }

    @impose(edit state, node, none)
  }

  @impact(state.suspects(), state.origin, state.routes)
}

// Whether the other nodes could make no use of the offers that they've lost, since those would
// loop.
spec fn Scenario.only_loops_come_from(self, part: Set<Size>, routes: [List<N>?]) -> Bool {
  routes.size == @network.nodes.size and every node, name in @network.nodes {
    every neighbor in @network.neighbors[node] {
      if not part.has(node) and @is_down(node, neighbor) {
        routes[neighbor] is some(route) and route.has(name)
      }
    }
  }
}

// Whether these nodes have no routes, and the others have the ones that they had before.
spec fn is_erased<N: Key + Copy + Owned>(
  routes: [List<N>?],
  before: [List<N>?],
  part: Set<Size>,
) -> Bool {
  agree_outside(routes, before, part) and every node, held in routes {
    if part.has(node) { held is none }
  }
}

spec fn agree_outside<N: Key + Copy + Owned>(
  a: [List<N>?],
  b: [List<N>?],
  part: Set<Size>,
) -> Bool {
  a.size == b.size and every node, held in a { part.has(node) or held == b[node] }
}
