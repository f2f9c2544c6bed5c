// A contrast is a question about a repeat: why did a node hold a route at one time, and not at
// another? causes.stet answers each with others.

part of routes

// A node holds one route after an activation, and another after a later one. Any that it holds in
// between are left out, since the neighbor that asks why never saw them.
type Contrast {
  // The index of the change in which it left the earlier route.
  since: Size,
  until: Time,
  // Whether the question is why it gained the later route, or why it lost the earlier one.
  is_gain: Bool,
}

// An activation, and the route that the node held after it.
type Side<N> { time: Time, route: [N]? }

// Returns the side with the route that the contrast asks about, and then the other.
fn Timeline.sides(self, contrast: Contrast) -> (Side<N>, Side<N>) {
  change = @changes[contrast.since]
  earlier = Side {
    time: @activation_before(change.node, @time(contrast.since)),
    route: @changes[contrast.since].before,
  }

  later = Side { time: contrast.until, route: @route_before(change.node, contrast.until + 1) }
  if contrast.is_gain { (later, earlier) } else { (earlier, later) }
}

fn Side.path(self) -> [N] {
  @route else panic("a node only passes over a route for another")
}

// Numbers contrasts from 0, so that they can be the nodes of a Graph.
//
// Nearly all are about a single change, so those aren't stored: change i's loss is number 2i, and
// its gain is 2i + 1. The few that span more than one activation follow, in the order they're met.
type Numbering<N: Key + Copy + Owned> { timeline: read Timeline<N>, wide: Set<Contrast> }

fn Numbering.first_wide(self) -> Size { 2 * @timeline.changes.size }

// How many contrasts have a number so far.
fn Numbering.count(self) -> Size { @first_wide() + @wide.size }

// Gives the contrast the next number if it has none yet.
fn Numbering.number_of(edit self, contrast: Contrast) -> Size {
  if contrast.until == @timeline.time(contrast.since) {
    return 2 * contrast.since + if contrast.is_gain { 1 } else { 0 }
  }

  @wide.add(contrast)
  @first_wide() + (@wide.position(contrast) else panic("it was just added"))
}

fn Numbering.contrast(self, number: Size) -> Contrast {
  if number >= @first_wide() { return @wide.key_at(number - @first_wide()) }
  Contrast { since: number / 2, until: @timeline.time(number / 2), is_gain: number % 2 == 1 }
}
