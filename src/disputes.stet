// Finds the preferences that keep an oscillation going.
//
// If a node holds a route at one time and not at another, that's because a neighbor did the same
// with a route of its own: the route was withdrawn, or a better one came, or both. An oscillation
// has no beginning, so tracing those causes backward always leads into a loop. Some steps of a loop
// only pass on what a neighbor did. In the rest, a node prefers one route to another, and those
// nodes are the drivers. Nodes that merely follow are on no loop.
//
// A steady node can hold different routes at two times though it's offered the same, if they tie.
// The cause is then whatever took it off the earlier one in between.

part of routes

// A node that was offered both of these paths at once, and holds each at some point in the repeat.
pub data Driver<N> {
  node: N,
  preferred: List<N>,
  fallback: List<N>,
  // Why the fallback lost, as a settled node would give it: `:ranked_worse`, `:longer`,
  // `:later_link` or `:kept_route`.
  reason: Reason,
}

type Preference<N> { preferred: List<N>, fallback: List<N> }

// Preferences that chase each other, which are also known as a dispute wheel. Each driver's
// preferred path ends with the next driver's fallback, and the last one's ends with the first's.
pub data Dispute<N> { drivers: List<Driver<N>> }

// Returns the nodes whose preferences drive the oscillation, each once.
pub fn Oscillation.drivers<N: Key + Copy + Owned>(self) -> List<N> {
  claim result.all_distinct(node => node)
  claim every node: N {
    result.has(node) == any dispute in @disputes {
      any driver in dispute.drivers { driver.node == node }
    }
  }

  drivers_in(@disputes)
}

fn drivers_in<N: Key + Copy + Owned>(disputes: [Dispute<N>]) -> List<N> {
  Set.of(disputes.flat_map(dispute => dispute.drivers.map(driver => driver.node))).keys()
}

// A turn, counted from the start of the period.
type Time = Size

fn Change.time(self, turns_in_round: Size) -> Time { @round * turns_in_round + @turn }

// A change's index. Its time is kept beside it, so that a search doesn't jump all over the period.
type TimedChange { time: Time, index: Size }

// A node holds one route after an activation, and another after a later one. Any that it holds in
// between are left out, since the neighbor that asks why never saw them.
type Contrast {
  // The index of the change in which it left the earlier route.
  since: Size,
  until: Time,
  // Whether the question is why it gained the later route, or why it lost the earlier one.
  is_gain: Bool,
}

// An activation, and the route that the node held after it.
type Side<N> { time: Time, route: [N]? }

// Why a node held a route on only one side of a contrast: it was on offer only there, or a better
// one was on offer on the other side, or both. Each is the position of a neighbor's contrast.
type Causes {
  offer: Size?,
  rival: Size?,
  // If a steady node could have stayed put, this is a shorter contrast of its own.
  meanwhile: Size?,
}

// One period of an oscillation. Time wraps around, so its last turn comes just before its first.
type Timeline<N: Key + Copy + Owned> {
  changes: [Change<N>],
  turns_in_round: Size,
  period: Size,
  // Only the nodes that change are in these. Each list is in order of time.
  steady: Set<N>,
  changes_by_node: Map<N, List<TimedChange>>,
  turns_by_node: Map<N, List<Size>>,
}

// What `Timeline.choices` gives for each node and neighbor that it has been asked about.
type Choices<N: Key> = Map<(N, N), Set<Preference<N>>>

// Puts each driver in the shortest circle of drivers that it's on, unless it's in an earlier one.
fn Scenario.disputes<N, R: Ordered + Owned>(
  self,
  changes: [Change<N>],
  period: Size,
  rank: pure fn([N]) -> R?,
) -> List<Dispute<N>> {
  drivers = @timeline(changes, period).preferences(rank).map(wish => @driver(wish, rank))
  wants = who_wants_whose_fallback(drivers)
  var disputes = List<Dispute<N>>(), is_reported = List.filled(drivers.size, false)
  for start in 0..drivers.size {
    if is_reported[start] { continue }
    way_round = wants.shortest_path(start, other => other == start)
      else panic("a driver is on a loop of drivers")
    for member in way_round { is_reported[member] = true }

    wheel = way_round[1..].map(member => drivers[member])
    first =
      wheel.find_min_by(driver => @network.positions[driver.node]) else panic("a wheel has drivers")
    disputes.push(Dispute { drivers: wheel[first..] + wheel[..first] })
  }

  disputes
}

fn Scenario.driver<N, R: Ordered + Owned>(
  self,
  wish: Preference<N>,
  rank: pure fn([N]) -> R?,
) -> Driver<N> {
  Preference { preferred, fallback } = wish
  winner = as_offer(preferred, rank) else panic("a driver's paths were both offers")
  loser = as_offer(fallback, rank) else panic("a driver's paths were both offers")
  is_later_link = @network.first_link(preferred) < @network.first_link(fallback)
  Driver {
    node: preferred[0],
    preferred,
    fallback,
    reason: loser.why_beaten_by(winner, is_later_link),
  }
}

// Returns where a path's first link comes among those of its node.
fn Network.first_link(self, path: [N]) -> Size {
  @neighbors[@positions[path[0]]].find(@positions[path[1]]) else panic("a route goes along links")
}

// Leads from each driver to those whose fallback its preferred path ends with.
fn who_wants_whose_fallback<N: Key + Copy + Owned>(drivers: [Driver<N>]) -> Graph {
  var by_fallback = Map<List<N>, List<Int>>()
  for index, driver in drivers { by_fallback.get_or_insert(driver.fallback, []).push(index) }

  Graph.of(drivers, (edges, driver) => {
    for hop in 1..driver.preferred.size {
      if by_fallback.get(driver.preferred[hop..]) is some(others) { edges.add_all(others) }
    }
  })
}

fn Scenario.timeline(self, changes: [Change<N>], period: Size) -> Timeline<N> {
  var changes_by_node = Map<N, List<TimedChange>>(), turns_by_node = Map<N, List<Size>>()
  for index, change in changes {
    time = change.time(@turns.size)
    changes_by_node.get_or_insert(change.node, []).push(TimedChange { time, index })
  }

  var steady = Set<N>()
  for name, _ in changes_by_node {
    node = @network.positions[name]
    turns_by_node[name] = @agenda.timetable.turns_of(node)
    if @steady.has(node) { steady.add(name) }
  }

  Timeline { changes, turns_in_round: @turns.size, period, steady, changes_by_node, turns_by_node }
}

// Returns each preference that's on a loop of causes, once.
fn Timeline.preferences<N, R: Ordered + Owned>(
  self,
  rank: pure fn([N]) -> R?,
) -> List<Preference<N>> {
  var wide = Set<Contrast>(), shown = Choices<N>()
  var leads_to = Graph.new(), rivals = List<Size?>()
  while rivals.size < 2 * @changes.size + wide.size {
    causes = @causes(@contrast_at(rivals.size, wide), edit wide, edit shown, rank)
    if causes.offer is some(cause) { leads_to.add(cause) }
    if causes.rival is some(cause) { leads_to.add(cause) }
    if causes.meanwhile is some(cause) { leads_to.add(cause) }
    leads_to.end_node()
    rivals.push(causes.rival)
  }

  loops = leads_to.strongly_connected_components().labels
  var preferences = Set<Preference<N>>()
  for position, rival in rivals {
    if rival is some(cause) and loops[cause] == loops[position] {
      (held, missed) = @sides(@contrast_at(position, wide))
      preferences.add(Preference { preferred: missed.path(), fallback: held.path() })
    }
  }

  preferences.keys()
}

fn Timeline.causes<N, R: Ordered + Owned>(
  self,
  contrast: Contrast,
  edit wide: Set<Contrast>,
  edit shown: Choices<N>,
  rank: pure fn([N]) -> R?,
) -> Causes {
  (held, missed) = @sides(contrast)
  var causes = Causes { offer: none, rival: none, meanwhile: none }
  route = held.route else return causes
  if not @is_offered(route, missed.time) {
    causes.offer = @position_of(@at_next_hop(held, missed, contrast.is_gain), edit wide)
  }

  is_tie = @is_steady_tie(route, missed.route, rank)
  has_rival = if causes.offer is none {
    // In a tie, the other route may have been on offer on both sides too.
    not (is_tie and @is_offered(missed.path(), held.time))
  } else {
    // If a steady node went straight from this route to a tie, only the withdrawal moved it.
    would_have_stayed =
      is_tie and not contrast.is_gain and @changes[contrast.since].after == missed.route
    not would_have_stayed and @would_have_won(missed, held, edit shown)
  }

  if has_rival {
    causes.rival = @position_of(@at_next_hop(missed, held, not contrast.is_gain), edit wide)
  }

  if is_tie and @meanwhile(contrast) is some(shorter) {
    causes.meanwhile = @position_of(shorter, edit wide)
  }

  causes
}

// Each change is two contrasts, a loss and a gain, and those come first. The few that span more
// than one activation are added to `wide` as they're met.
fn Timeline.position_of(self, contrast: Contrast, edit wide: Set<Contrast>) -> Size {
  if contrast.until == @time(contrast.since) {
    return 2 * contrast.since + if contrast.is_gain { 1 } else { 0 }
  }

  wide.add(contrast)
  2 * @changes.size + (wide.position(contrast) else panic("it was just added"))
}

fn Timeline.contrast_at(self, position: Size, wide: Set<Contrast>) -> Contrast {
  if position >= 2 * @changes.size { return wide.key_at(position - 2 * @changes.size) }
  Contrast { since: position / 2, until: @time(position / 2), is_gain: position % 2 == 1 }
}

// Returns the side with the route that the contrast asks about, and then the other.
fn Timeline.sides(self, contrast: Contrast) -> (Side<N>, Side<N>) {
  change = @changes[contrast.since]
  earlier = Side {
    time: @activation_before(change.node, @time(contrast.since)),
    route: @changes[contrast.since].before,
  }

  later = Side { time: contrast.until, route: @route_before(change.node, contrast.until + 1) }
  if contrast.is_gain { (later, earlier) } else { (earlier, later) }
}

fn Side.path(self) -> [N] {
  @route else panic("a node only passes over a route for another")
}

// Returns the next hop's contrast that explains why a route is on offer on only one of two sides.
// It begins when the hop last left its earlier route. Beginning where the node saw that route
// would make the contrasts of a long order grow with the square of its length.
fn Timeline.at_next_hop(self, offered: Side<N>, other: Side<N>, is_gain: Bool) -> Contrast {
  hop = offered.path()[1]
  (earlier, later) = if is_gain { (other.time, offered.time) } else { (offered.time, other.time) }
  seen = @route_before(hop, earlier)
  var since = @change_before(hop, later)
  while @changes[since].before != seen { since = @change_before(hop, @time(since)) }
  Contrast { since, until: @activation_before(hop, later), is_gain }
}

// Whether a steady node holds these two routes, and they have the same rank and length.
fn Timeline.is_steady_tie<N, R: Ordered + Owned>(
  self,
  route: [N],
  other: [N]?,
  rank: pure fn([N]) -> R?,
) -> Bool {
  @steady.has(route[0])
    and other is some(path)
    and path.size == route.size
    and rank(path) == rank(route)
}

// If a tie's earlier route is still on offer at its end, the node would have kept that but for
// something in between. This narrows the search for it: first to when the node took the later
// route, and then to the one switch in which it gained or lost the route that's asked about.
fn Timeline.meanwhile(self, contrast: Contrast) -> Contrast? {
  left = @changes[contrast.since]
  if not @is_offered(try left.before, contrast.until) { return none }

  taken = @change_before(left.node, contrast.until + 1)
  if @time(taken) != contrast.until { return Contrast { ..contrast, until: @time(taken) } }
  switch = if contrast.is_gain { taken } else { contrast.since }
  Contrast { ..contrast, since: switch, until: @time(switch) }
}

// Whether one side's route would have won even if the other's had been on offer with it. That's
// only known if the node chooses between the two at some time. `shown` keeps those answers.
fn Timeline.would_have_won(self, side: Side<N>, other: Side<N>, edit shown: Choices<N>) -> Bool {
  rival = side.route else return false
  if rival[1] == other.path()[1] or @is_offered(rival, other.time) { return false }
  (node, hop) = (rival[0], other.path()[1])
  choices = shown.get_or_insert_by((node, hop), () => @choices(node, hop))
  choices.has(Preference { preferred: rival, fallback: other.path() })
}

// Returns each route that a node chooses, with each path that it could have through this hop at the
// time. A new pair can only come when the node changes, or at its first turn after the hop does, so
// the rest of the period needn't be looked at.
fn Timeline.choices(self, node: N, hop: N) -> Set<Preference<N>> {
  times = @changes_by_node[node].map(change => change.time)
    + @changes_by_node[hop].map(change => @activation_after(node, change.time))
  var choices = Set<Preference<N>>()
  for time in times {
    preferred = @route_before(node, time + 1) else continue
    if preferred[1] == hop { continue }
    rest = @route_before(hop, time) else continue
    choices.add(Preference { preferred, fallback: prepended(node, rest) })
  }

  choices
}

// Whether a path that its node holds at some point was on offer as this turn began.
fn Timeline.is_offered(self, path: [N], time: Time) -> Bool {
  not @changes_by_node.has(path[1]) or @route_before(path[1], time) == path[1..]
}

// Returns the route that a changing node held as this turn began.
fn Timeline.route_before(self, node: N, time: Time) -> [N]? {
  @changes[@change_before(node, time)].after
}

// Returns the index of a changing node's last change before this turn.
fn Timeline.change_before(self, node: N, time: Time) -> Size {
  own = @changes_by_node[node]
  earlier = own.partition_point(change => change.time < time)
  own[(earlier - 1).floor_mod(own.size)].index
}

// Returns when a changing node last chose before this turn.
fn Timeline.activation_before(self, node: N, time: Time) -> Time {
  turns = @turns_by_node[node]
  now = time % @turns_in_round
  earlier = turns.partition_point(turn => turn < now)
  turn = if earlier > 0 { turns[earlier - 1] } else { turns[turns.size - 1] - @turns_in_round }
  (time - now + turn).floor_mod(@period * @turns_in_round)
}

// Returns when a changing node next chooses after this turn.
fn Timeline.activation_after(self, node: N, time: Time) -> Time {
  turns = @turns_by_node[node]
  now = time % @turns_in_round
  turn = turns.get(turns.partition_point(turn => turn <= now)) else (turns[0] + @turns_in_round)
  (time - now + turn) % (@period * @turns_in_round)
}

fn Timeline.time(self, index: Size) -> Time { @changes[index].time(@turns_in_round) }
