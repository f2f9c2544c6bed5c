// Finds the preferences that keep an oscillation going.
//
// If a node holds a route at one time and not at another, that's because a neighbor did the same
// with a route of its own. An oscillation has no beginning, so tracing those causes backward always
// ends in a loop. Some steps of that loop only pass on what a neighbor did. In the rest, a node had
// two offers and preferred one, and those nodes are the drivers. Nodes that merely follow are on no
// loop.

part of routes

// A node that was offered both of these paths at once, and holds each at some point in the repeat.
pub data Driver<N> { node: N, preferred: List<N>, fallback: List<N> }

// Preferences that chase each other, which are also known as a dispute wheel. Each driver's
// preferred path ends with the next driver's fallback, and the last one's ends with the first's.
pub data Dispute<N> { drivers: List<Driver<N>> }

// Returns the nodes whose preferences drive the oscillation, each once.
pub fn Oscillation.drivers<N: Key + Copy + Owned>(self) -> List<N> {
  claim result.all_distinct(node => node)
  claim every node: N {
    result.has(node) == any dispute in @disputes {
      any driver in dispute.drivers { driver.node == node }
    }
  }

  Set.of(@disputes.flat_map(dispute => dispute.drivers.map(driver => driver.node))).keys()
}

// A turn, counted from the start of the period.
type Time = Size

fn Change.time(self, turns_in_round: Size) -> Time { @round * turns_in_round + @turn }

// A change's index. Its time is kept beside it, so that a search doesn't jump all over the period.
type TimedChange { time: Time, index: Size }

// A node holds a route after one of its activations, and not after another. Whatever it does in
// between is left out, since the neighbor that asks why only looked at those two.
type Contrast {
  // The index of the change in which it took the route.
  taken: Size,
  held_at: Time,
  missed_at: Time,
}

// A contrast's cause, by its position among the contrasts.
type Cause {
  position: Size,
  // If the node passed its route over for a better one, this is the change in which it took that.
  rival: Size?,
}

// One period of an oscillation. Time wraps around, so its last turn comes just before its first.
type Timeline<N: Key + Copy + Owned> {
  changes: [Change<N>],
  turns_in_round: Size,
  turns_in_period: Size,
  // Only the nodes that change are in these. Each list is in order of time.
  changes_by_node: Map<N, List<TimedChange>>,
  turns_by_node: Map<N, List<Size>>,
}

fn Scenario.disputes(self, changes: [Change<N>], period: Size) -> List<Dispute<N>> {
  timeline = @timeline(changes, period)
  var disputes = List<Dispute<N>>(), reported = Set<Driver<N>>()
  for chain in timeline.causal_loops() {
    for drivers in simple_wheels(chain) {
      // A long period goes through the same dispute many times.
      if drivers.all(driver => reported.has(driver)) { continue }
      reported.extend(drivers)

      first = drivers.find_min_by(driver => @network.positions[driver.node])
        else panic("a wheel has drivers")
      disputes.push(Dispute { drivers: drivers[first..] + drivers[..first] })
    }
  }

  disputes
}

fn Scenario.timeline(self, changes: [Change<N>], period: Size) -> Timeline<N> {
  var changes_by_node = Map<N, List<TimedChange>>(), turns_by_node = Map<N, List<Size>>()
  for index, change in changes {
    time = change.time(@turns.size)
    changes_by_node.get_or_insert(change.node, []).push(TimedChange { time, index })
  }

  for turn, group in @turns {
    for node in group {
      name = @network.nodes[node]
      if changes_by_node.has(name) { turns_by_node.get_or_insert(name, []).push(turn) }
    }
  }

  Timeline {
    changes,
    turns_in_round: @turns.size,
    turns_in_period: period * @turns.size,
    changes_by_node,
    turns_by_node,
  }
}

// Returns the drivers around each loop of causes, with each followed by the one that caused it.
fn Timeline.causal_loops(self) -> List<List<Driver<N>>> {
  var contrasts = @switches()
  causes = @causes(edit contrasts)
  var loops = List<List<Driver<N>>>(), first_reached_from = List<Size?>.filled(causes.size, none)
  for start in 0..causes.size {
    var at = start
    while first_reached_from[at] is none {
      first_reached_from[at] = start
      at = causes[at].position
    }

    if first_reached_from[at] != start { continue }
    var drivers = List<Driver<N>>(), member = at
    loop {
      if causes[member].rival is some(rival) {
        drivers.push(@driver(rival, contrasts.key_at(member).taken))
      }

      member = causes[member].position
      if member == at { break }
    }

    loops.push(drivers)
  }

  loops
}

// Returns a contrast for each route that's taken or dropped, between that activation and the last.
fn Timeline.switches(self) -> Set<Contrast> {
  var contrasts = Set<Contrast>()
  for index, change in @changes {
    now = change.time(@turns_in_round)
    previous = @activation_before(change.node, now)
    if change.after is not none {
      contrasts.add(Contrast { taken: index, held_at: now, missed_at: previous })
    }

    if change.before is not none {
      contrasts.add(Contrast {
        taken: @change_before(change.node, now),
        held_at: previous,
        missed_at: now,
      })
    }
  }

  contrasts
}

// Returns each contrast's cause, and adds the causes that aren't among the contrasts yet. Working
// these out in order of time is several times as fast as doing so along each chain, which jumps all
// over a long period.
fn Timeline.causes(self, edit contrasts: Set<Contrast>) -> List<Cause> {
  var causes = List<Cause>()
  while causes.size < contrasts.size {
    Contrast { taken, held_at, missed_at } = contrasts.key_at(causes.size)
    if @is_offered(@route(taken), missed_at) {
      // The node passed its route over, so a better one had come.
      rival = @change_before(@changes[taken].node, missed_at + 1)
      cause = @at_next_hop(@route(rival), missed_at, held_at)
      causes.push(Cause { position: position_in(edit contrasts, cause), rival })
    } else {
      cause = @at_next_hop(@route(taken), held_at, missed_at)
      causes.push(Cause { position: position_in(edit contrasts, cause), rival: none })
    }
  }

  causes
}

fn position_in(edit contrasts: Set<Contrast>, contrast: Contrast) -> Size {
  if contrasts.position(contrast) is some(position) { return position }
  contrasts.add(contrast)
  contrasts.size - 1
}

// The two routes are given by the changes in which they were taken.
fn Timeline.driver(self, preferred: Size, fallback: Size) -> Driver<N> {
  Driver { node: @changes[fallback].node, preferred: @route(preferred), fallback: @route(fallback) }
}

// Says why a path was on offer as one turn began, and not as another did.
fn Timeline.at_next_hop(self, path: [N], offered_at: Time, missing_at: Time) -> Contrast {
  Contrast {
    taken: @change_before(path[1], offered_at),
    held_at: @activation_before(path[1], offered_at),
    missed_at: @activation_before(path[1], missing_at),
  }
}

fn Timeline.route(self, taken: Size) -> [N] {
  @changes[taken].after else panic("a node only passes over a route for another")
}

// Whether a path that its node holds at some point was on offer as this turn began.
fn Timeline.is_offered(self, path: [N], time: Time) -> Bool {
  if not @changes_by_node.has(path[1]) { return true }
  @changes[@change_before(path[1], time)].after is some(route) and route == path[1..]
}

// Returns the index of a changing node's last change before this turn.
fn Timeline.change_before(self, node: N, time: Time) -> Size {
  own = @changes_by_node[node]
  earlier = own.partition_point(change => change.time < time)
  own[(earlier - 1).floor_mod(own.size)].index
}

// Returns when a changing node last chose before this turn.
fn Timeline.activation_before(self, node: N, time: Time) -> Time {
  turns = @turns_by_node[node]
  now = time % @turns_in_round
  earlier = turns.partition_point(turn => turn < now)
  turn = if earlier > 0 { turns[earlier - 1] } else { turns[turns.size - 1] - @turns_in_round }
  (time - now + turn).floor_mod(@turns_in_period)
}

// A loop of causes may come by the same fallback several times. This cuts it there, into wheels
// that have each fallback once.
fn simple_wheels<N: Key + Copy + Owned>(chain: [Driver<N>]) -> List<List<Driver<N>>> {
  var wheels = List<List<Driver<N>>>(), open = List<Driver<N>>(), places = Map<List<N>, Size>()
  for driver in chain {
    if places.get(driver.fallback) is some(place) {
      wheel = open.split_off(place)
      for member in wheel { _ = places.swap_remove(member.fallback) }
      wheels.push(wheel)
    }

    places[driver.fallback] = open.size
    open.push(driver)
  }

  wheels.push(open)
  wheels
}
