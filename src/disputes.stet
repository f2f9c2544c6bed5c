// Finds the preferences that keep an oscillation going.
//
// Each time that a node takes or drops a route, that has one cause: a neighbor took or dropped one.
// An oscillation has no beginning, so tracing causes backward always ends in a loop. Some steps of
// that loop only pass on what a neighbor did. In the rest, a node had two offers and preferred one,
// and those nodes are the drivers. Nodes that merely follow are on no loop.

part of routes

// A node that was offered both of these paths at once, and holds each at some point in the repeat.
pub data Driver<N> { node: N, preferred: List<N>, fallback: List<N> }

// Preferences that chase each other, which are also known as a dispute wheel. Each driver's
// preferred path ends with the next driver's fallback, and the last one's ends with the first's.
pub data Dispute<N> { drivers: List<Driver<N>> }

// Returns the nodes whose preferences drive the oscillation, each once.
pub fn Oscillation.drivers<N: Key + Copy + Owned>(self) -> List<N> {
  claim result.all_distinct(node => node)
  claim every node: N {
    result.has(node) == any dispute in @disputes {
      any driver in dispute.drivers { driver.node == node }
    }
  }

  Set.of(@disputes.flat_map(dispute => dispute.drivers.map(driver => driver.node))).keys()
}

// Half of a change, which is given by its index: taking its new route, or dropping its old one.
type Event = took(Size) | dropped(Size)

fn Event.slot(self) -> Size {
  match self {
    :took(index) => 2 * index
    :dropped(index) => 2 * index + 1
  }
}

fn Event.cause_in(self, causes: [Event?]) -> Event {
  causes[@slot()] else panic("a route that's taken or dropped has a cause")
}

// A round, and a turn in it.
type Time = (Size, Size)

// One period of an oscillation. Time wraps around, so its last turn comes just before its first.
type Timeline<N: Key + Copy + Owned> {
  changes: [Change<N>],
  period: Size,
  // Only the nodes that change are in these. Each list is in order of time.
  changes_by_node: Map<N, List<Size>>,
  turns_by_node: Map<N, List<Size>>,
}

fn Scenario.disputes(self, changes: [Change<N>], period: Size) -> List<Dispute<N>> {
  timeline = @timeline(changes, period)
  var disputes = List<Dispute<N>>(), reported = Set<Driver<N>>()
  for chain in timeline.causal_loops() {
    for drivers in simple_wheels(chain) {
      // A long period goes through the same dispute many times.
      if drivers.all(driver => reported.has(driver)) { continue }
      reported.extend(drivers)

      first = drivers.find_min_by(driver => @network.positions[driver.node])
        else panic("a wheel has drivers")
      disputes.push(Dispute { drivers: drivers[first..] + drivers[..first] })
    }
  }

  disputes
}

fn Scenario.timeline(self, changes: [Change<N>], period: Size) -> Timeline<N> {
  var changes_by_node = Map<N, List<Size>>(), turns_by_node = Map<N, List<Size>>()
  for index, change in changes { changes_by_node.get_or_insert(change.node, []).push(index) }
  for turn, group in @turns {
    for node in group {
      name = @network.nodes[node]
      if changes_by_node.has(name) { turns_by_node.get_or_insert(name, []).push(turn) }
    }
  }

  Timeline { changes, period, changes_by_node, turns_by_node }
}

// Returns the drivers around each loop of causes, with each followed by the one that caused it.
fn Timeline.causal_loops(self) -> List<List<Driver<N>>> {
  causes = @causes()
  var loops = List<List<Driver<N>>>(), first_reached_from = List<Size?>.filled(causes.size, none)
  for index, change in @changes {
    // Every loop has a node that takes a route, so there's no need to start from the drops.
    var event = Event.took(index)
    if change.after is none or first_reached_from[event.slot()] is not none { continue }

    while first_reached_from[event.slot()] is none {
      first_reached_from[event.slot()] = index
      event = event.cause_in(causes)
    }

    if first_reached_from[event.slot()] == index { loops.push(@drivers_around(event, causes)) }
  }

  loops
}

// Returns each event's cause, by its slot. Working these out in order of time is several times as
// fast as doing so along each chain, which jumps all over a long period.
fn Timeline.causes(self) -> List<Event?> {
  var causes = List<Event?>()
  for index, change in @changes {
    causes.push(if change.after is none { none } else { @cause(:took(index)) })
    causes.push(if change.before is none { none } else { @cause(:dropped(index)) })
  }

  causes
}

// A step is a choice exactly when a drop causes a take, or a take causes a drop.
fn Timeline.drivers_around(self, start: Event, causes: [Event?]) -> List<Driver<N>> {
  var drivers = List<Driver<N>>(), event = start
  loop {
    cause = event.cause_in(causes)
    match (event, cause) {
      (:took(index), :dropped(_)) => drivers.push(Driver {
        node: @changes[index].node,
        preferred: @old_route(index),
        fallback: @new_route(index),
      })
      (:dropped(index), :took(_)) => drivers.push(Driver {
        node: @changes[index].node,
        preferred: @new_route(index),
        fallback: @old_route(index),
      })
      (:took(_), :took(_)) | (:dropped(_), :dropped(_)) => {}
    }

    if cause == start { return drivers }
    event = cause
  }
}

fn Timeline.cause(self, event: Event) -> Event {
  match event {
    // If the node passed this route over last time, it only takes it now because a better one went.
    :took(index) => {
      was_passed_over = @is_offered(@new_route(index), @previous_activation(index))
      if was_passed_over { @withdrawal(index) } else { @arrival(index) }
    }
    // If the route is still on offer, the node only drops it because a better one came.
    :dropped(index) => {
      is_still_offered = @is_offered(@old_route(index), @time(index))
      if is_still_offered { @arrival(index) } else { @withdrawal(index) }
    }
  }
}

// Returns the event in which the next hop took the route that this change's new one continues
// along.
fn Timeline.arrival(self, index: Size) -> Event {
  (last, _) = @changes_around(@new_route(index)[1], @time(index))
    else panic("a new offer comes from a change")
  :took(last)
}

// Returns the event in which the next hop dropped the route that this change's old one relied on.
fn Timeline.withdrawal(self, index: Size) -> Event {
  (_, next) = @changes_around(@old_route(index)[1], @previous_activation(index))
    else panic("only a change withdraws an offer")
  :dropped(next)
}

// Whether a path that its node holds at some point was on offer as this turn began.
fn Timeline.is_offered(self, path: [N], time: Time) -> Bool {
  (last, _) = @changes_around(path[1], time) else return true
  @changes[last].after is some(route) and route == path[1..]
}

// Returns a node's last change before this turn and the one after that, or none if it never
// changes.
fn Timeline.changes_around(self, node: N, time: Time) -> (Size, Size)? {
  indexes = try @changes_by_node.get(node)
  earlier = indexes.partition_point(index => @time(index) < time)
  (indexes[(earlier - 1).floor_mod(indexes.size)], indexes[earlier % indexes.size])
}

// Returns when the node that made this change last chose before it.
fn Timeline.previous_activation(self, index: Size) -> Time {
  change = @changes[index]
  turns = @turns_by_node[change.node]
  earlier = turns.partition_point(turn => turn < change.turn)
  if earlier > 0 { return (change.round, turns[earlier - 1]) }
  ((change.round - 1).floor_mod(@period), turns[turns.size - 1])
}

fn Timeline.time(self, index: Size) -> Time { (@changes[index].round, @changes[index].turn) }

fn Timeline.new_route(self, index: Size) -> [N] {
  @changes[index].after else panic("a node only gives up a route that's on offer for another")
}

fn Timeline.old_route(self, index: Size) -> [N] {
  @changes[index].before else panic("a node only passes over a route for another")
}

// A loop of causes may come by the same fallback several times. This cuts it there, into wheels
// that have each fallback once.
fn simple_wheels<N: Key + Copy + Owned>(chain: [Driver<N>]) -> List<List<Driver<N>>> {
  var wheels = List<List<Driver<N>>>(), open = List<Driver<N>>(), places = Map<List<N>, Size>()
  for driver in chain {
    if places.get(driver.fallback) is some(place) {
      wheel = open.split_off(place)
      for member in wheel { _ = places.swap_remove(member.fallback) }
      wheels.push(wheel)
    }

    places[driver.fallback] = open.size
    open.push(driver)
  }

  wheels.push(open)
  wheels
}
