// Finds the preferences that keep an oscillation going.
//
// If a node holds a route at one time and not at another, that's because a neighbor did the same
// with a route of its own: the route was withdrawn, or a better one came, or both. An oscillation
// has no beginning, so tracing those causes backward always leads into a loop. Some steps of a loop
// only pass on what a neighbor did. In the rest, a node prefers one route to another, and those
// nodes are the drivers. Nodes that merely follow are on no loop.
//
// A steady node can hold different routes at two times though it's offered the same, if they tie.
// The cause is then whatever took it off the earlier one in between.

part of routes

type Preference<N> { preferred: List<N>, fallback: List<N> }

// Why a node held a route on only one side of a contrast. There may be more than one cause.
type Causes {
  // The route was on offer only on that side. This is its next hop's contrast.
  offer: Contrast? = none,
  // A better route was on offer only on the other side. This is that route's next hop's contrast.
  rival: Contrast? = none,
  // A steady node could have stayed put. This is a shorter contrast of its own.
  meanwhile: Contrast? = none,
}

// What `Timeline.choices` gives for each node and neighbor that it has been asked about.
type Choices<N: Key> = Map<(N, N), Set<Preference<N>>>

// Returns each preference that's on a loop of causes, once.
fn Timeline.preferences<N, R: Ordered + Owned>(
  self,
  rank: pure fn([N]) -> R?,
) -> List<Preference<N>> {
  var numbering = Numbering { timeline: self, wide: Set() }, shown = Choices<N>()

  // These are both by number. A cause may be a new contrast, which is then asked about in its turn.
  var leads_to = Graph.new(), rivals = List<Size?>()
  while rivals.size < numbering.count() {
    causes = @causes(numbering.contrast(rivals.size), edit shown, rank)
    if causes.offer is some(cause) { leads_to.add(numbering.number_of(cause)) }
    rival = causes.rival.map(cause => numbering.number_of(cause))
    if rival is some(number) { leads_to.add(number) }
    if causes.meanwhile is some(cause) { leads_to.add(numbering.number_of(cause)) }
    leads_to.end_node()
    rivals.push(rival)
  }

  loops = leads_to.strongly_connected_components().labels
  var preferences = Set<Preference<N>>()
  for number, rival in rivals {
    if rival is some(cause) and loops[cause] == loops[number] {
      (held, missed) = @sides(numbering.contrast(number))
      preferences.add(Preference { preferred: missed.path(), fallback: held.path() })
    }
  }

  preferences.keys()
}

fn Timeline.causes<N, R: Ordered + Owned>(
  self,
  contrast: Contrast,
  edit shown: Choices<N>,
  rank: pure fn([N]) -> R?,
) -> Causes {
  (held, missed) = @sides(contrast)
  route = held.route else return Causes {}
  if @is_steady_tie(route, missed.route, rank) {
    @causes_of_tie(contrast, held, missed, edit shown)
  } else {
    @plain_causes(held, missed, contrast.is_gain, edit shown)
  }
}

// If the route was on offer on both sides, a rival beat it on one. Otherwise its offer is a cause,
// and the rival is another if that would have won anyway.
fn Timeline.plain_causes(
  self,
  held: Side<N>,
  missed: Side<N>,
  is_gain: Bool,
  edit shown: Choices<N>,
) -> Causes {
  if @is_offered(held.path(), missed.time) {
    return Causes { rival: @at_next_hop(missed, held, not is_gain) }
  }

  offer = @at_next_hop(held, missed, is_gain)
  if not @would_have_won(missed, held, edit shown) { return Causes { offer } }
  Causes { offer, rival: @at_next_hop(missed, held, not is_gain) }
}

// Returns the next hop's contrast that explains why a route is on offer on only one of two sides.
// It begins when the hop last left its earlier route. Beginning where the node saw that route
// would make the contrasts of a long order grow with the square of its length.
fn Timeline.at_next_hop(self, offered: Side<N>, other: Side<N>, is_gain: Bool) -> Contrast {
  hop = offered.path()[1]
  (earlier, later) = if is_gain { (other.time, offered.time) } else { (offered.time, other.time) }
  seen = @route_before(hop, earlier)
  var since = @change_before(hop, later)
  while @changes[since].before != seen { since = @change_before(hop, @time(since)) }
  Contrast { since, until: @activation_before(hop, later), is_gain }
}

// Whether one side's route would have won even if the other's had been on offer with it. That's
// only known if the node chooses between the two at some time. `shown` keeps those answers.
fn Timeline.would_have_won(self, side: Side<N>, other: Side<N>, edit shown: Choices<N>) -> Bool {
  rival = side.route else return false
  if rival[1] == other.path()[1] or @is_offered(rival, other.time) { return false }
  (node, hop) = (rival[0], other.path()[1])
  choices = shown.get_or_insert_by((node, hop), () => @choices(node, hop))
  choices.has(Preference { preferred: rival, fallback: other.path() })
}

// Returns each route that a node chooses, with each path that it could have through this hop at the
// time. A new pair can only come when the node changes, or at its first turn after the hop does, so
// the rest of the period needn't be looked at.
fn Timeline.choices(self, node: N, hop: N) -> Set<Preference<N>> {
  times = @changes_by_node[node].map(change => change.time)
    + @changes_by_node[hop].map(change => @activation_after(node, change.time))
  var choices = Set<Preference<N>>()
  for time in times {
    preferred = @route_before(node, time + 1) else continue
    if preferred[1] == hop { continue }
    rest = @route_before(hop, time) else continue
    choices.add(Preference { preferred, fallback: prepended(node, rest) })
  }

  choices
}

// Whether a steady node holds these two routes, and they have the same rank and length.
fn Timeline.is_steady_tie<N, R: Ordered + Owned>(
  self,
  route: [N],
  other: [N]?,
  rank: pure fn([N]) -> R?,
) -> Bool {
  @steady.has(route[0])
    and other is some(path)
    and path.size == route.size
    and rank(path) == rank(route)
}

// A tie can keep a steady node from a route, but can't take it off one. So there are two cases in
// which the other route is no rival. In any case, the node may have been moved in between.
fn Timeline.causes_of_tie(
  self,
  contrast: Contrast,
  held: Side<N>,
  missed: Side<N>,
  edit shown: Choices<N>,
) -> Causes {
  meanwhile = @meanwhile(contrast)
  if @is_offered(held.path(), missed.time) {
    // If both routes were on offer on both sides, no offer tells the sides apart.
    if @is_offered(missed.path(), held.time) { return Causes { meanwhile } }
  } else {
    // If the node went straight from this route to the tie, only the withdrawal moved it.
    would_have_stayed = not contrast.is_gain and @changes[contrast.since].after == missed.route
    if would_have_stayed {
      return Causes { offer: @at_next_hop(held, missed, contrast.is_gain), meanwhile }
    }
  }

  Causes { ..@plain_causes(held, missed, contrast.is_gain, edit shown), meanwhile }
}

// If a tie's earlier route is still on offer at its end, the node would have kept that but for
// something in between. This narrows the search for it: first to when the node took the later
// route, and then to the one switch in which it gained or lost the route that's asked about.
fn Timeline.meanwhile(self, contrast: Contrast) -> Contrast? {
  left = @changes[contrast.since]
  if not @is_offered(try left.before, contrast.until) { return none }

  taken = @change_before(left.node, contrast.until + 1)
  if @time(taken) != contrast.until { return Contrast { ..contrast, until: @time(taken) } }
  switch = if contrast.is_gain { taken } else { contrast.since }
  Contrast { ..contrast, since: switch, until: @time(switch) }
}
