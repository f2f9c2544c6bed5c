// A link may be all that joins some nodes to the destination. Once it's down, their old routes can
// wander among them for about as many rounds as there are nodes, growing all the time. But the end
// is known: they lose their routes, and nobody else moves. That's all that a survey reports.

part of routes

// Returns the nodes that a link cuts off, if it's down and some route in the baseline crossed it.
fn Scenario.cut_off_by(self, link: (Size, Size), baseline: [List<N>?]) -> Set<Size>? {
  (far, near) = if @network.goes_through(baseline[link.0], link.1) {
    link
  } else {
    (link.1, link.0)
  }

  if not @network.goes_through(baseline[far], near) { return none }

  // Any route that doesn't visit the far end is still whole.
  name = @network.nodes[far]
  (met, has_way_out) =
    @explore(far, other => baseline[other] is some(route) and not route.has(name))
  if has_way_out { none } else { met }
}

// Whether a route's next hop is this node.
fn Network.goes_through(self, held: List<N>?, hop: Size) -> Bool {
  held is some(route) and route.get(1) == @nodes[hop]
}

// Ends a step that has cut these nodes off, without playing it.
fn Scenario.abandon(self, edit state: State<N>, part: Set<Size>) -> Impact<N> {
  for node in part { @impose(edit state, node, none) }
  @impact(state.touched.keys().sorted(), state.origin, state.routes)
}
