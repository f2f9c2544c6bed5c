// Looks up who held which route, and who chose when, in one period of an oscillation.

part of routes

// A turn, counted from the start of the period.
type Time = Size

fn Change.time(self, turns_in_round: Size) -> Time { @round * turns_in_round + @turn }

// A change's index. Its time is kept beside it, so that a search doesn't jump all over the period.
type TimedChange { time: Time, index: Size }

// One period of an oscillation. Time wraps around, so its last turn comes just before its first.
type Timeline<N: Key + Copy + Owned> {
  changes: [Change<N>],
  turns_in_round: Size,
  period: Size,
  // Only the nodes that change are in these. Each list is in order of time.
  steady: Set<N>,
  changes_by_node: Map<N, List<TimedChange>>,
  turns_by_node: Map<N, List<Size>>,
}

fn Scenario.timeline(self, changes: [Change<N>], period: Size) -> Timeline<N> {
  var changes_by_node = Map<N, List<TimedChange>>(), turns_by_node = Map<N, List<Size>>()
  for index, change in changes {
    time = change.time(@turns.size)
    changes_by_node.get_or_insert(change.node, []).push(TimedChange { time, index })
  }

  var steady = Set<N>()
  for name, _ in changes_by_node {
    node = @network.positions[name]
    turns_by_node[name] = @agenda.timetable.turns_of(node)
    if @steady.has(node) { steady.add(name) }
  }

  Timeline { changes, turns_in_round: @turns.size, period, steady, changes_by_node, turns_by_node }
}

fn Timeline.time(self, index: Size) -> Time { @changes[index].time(@turns_in_round) }

// Whether a path that its node holds at some point was on offer as this turn began.
fn Timeline.is_offered(self, path: [N], time: Time) -> Bool {
  not @changes_by_node.has(path[1]) or @route_before(path[1], time) == path[1..]
}

// Returns the route that a changing node held as this turn began.
fn Timeline.route_before(self, node: N, time: Time) -> [N]? {
  @changes[@change_before(node, time)].after
}

// Returns the index of a changing node's last change before this turn.
fn Timeline.change_before(self, node: N, time: Time) -> Size {
  own = @changes_by_node[node]
  earlier = own.partition_point(change => change.time < time)
  own[(earlier - 1).floor_mod(own.size)].index
}

// Returns when a changing node last chose before this turn.
fn Timeline.activation_before(self, node: N, time: Time) -> Time {
  turns = @turns_by_node[node]
  now = time % @turns_in_round
  earlier = turns.partition_point(turn => turn < now)
  turn = if earlier > 0 { turns[earlier - 1] } else { turns[turns.size - 1] - @turns_in_round }
  (time - now + turn).floor_mod(@period * @turns_in_round)
}

// Returns when a changing node next chooses after this turn.
fn Timeline.activation_after(self, node: N, time: Time) -> Time {
  turns = @turns_by_node[node]
  now = time % @turns_in_round
  turn = turns.get(turns.partition_point(turn => turn <= now)) else (turns[0] + @turns_in_round)
  (time - now + turn) % (@period * @turns_in_round)
}
