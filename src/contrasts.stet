// A contrast is a question about a repeat: why did a node hold a route at one time, and not at
// another? causes.stet answers each with others.

part of routes

// A node holds one route after an activation, and another after a later one. Any that it holds in
// between are left out, since the neighbor that asks why never saw them.
type Contrast {
  // The index of the change in which it left the earlier route.
  since: Size,
  until: Time,
  // Whether the question is why it gained the later route, or why it lost the earlier one.
  is_gain: Bool,
}

// An activation, and the route that the node held after it.
type Side<N> { time: Time, route: [N]? }

// Returns the side with the route that the contrast asks about, and then the other.
fn Timeline.sides(self, contrast: Contrast) -> (Side<N>, Side<N>) {
  change = @changes[contrast.since]
  earlier = Side {
    time: @activation_before(change.node, @time(contrast.since)),
    route: @changes[contrast.since].before,
  }

  later = Side { time: contrast.until, route: @route_before(change.node, contrast.until + 1) }
  if contrast.is_gain { (later, earlier) } else { (earlier, later) }
}

fn Side.path(self) -> [N] {
  @route else panic("a node only passes over a route for another")
}

// Each change is two contrasts, a loss and a gain, and those come first. The few that span more
// than one activation are added to `wide` as they're met.
fn Timeline.position_of(self, contrast: Contrast, edit wide: Set<Contrast>) -> Size {
  if contrast.until == @time(contrast.since) {
    return 2 * contrast.since + if contrast.is_gain { 1 } else { 0 }
  }

  wide.add(contrast)
  2 * @changes.size + (wide.position(contrast) else panic("it was just added"))
}

fn Timeline.contrast_at(self, position: Size, wide: Set<Contrast>) -> Contrast {
  if position >= 2 * @changes.size { return wide.key_at(position - 2 * @changes.size) }
  Contrast { since: position / 2, until: @time(position / 2), is_gain: position % 2 == 1 }
}
