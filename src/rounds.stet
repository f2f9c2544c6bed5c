// Activates the nodes in the scenario's order.

part of routes

// One node's switch from one route to another. None means that it has no route.
pub data Change<N> {
  // Counts from 0 at the start of the replay or the oscillation that this belongs to.
  round: Size,
  // The position in the order of the node, or of its group. It's 0 if all nodes act at once.
  turn: Size,
  node: N,
  before: List<N>?,
  after: List<N>?,
}

// Before the first round, only the destination has a route.
fn Scenario.first_routes(self) -> List<List<N>?> {
  claim result.size == @network.nodes.size
  claim every node, held in result {
    if node == @destination {
      held is some(route) and route == [@network.nodes[node]]
    } else {
      held is none
    }
  }

  List.filled_by(@network.nodes.size, node => {
    if node == @destination { some([@network.nodes[node]].list()) } else { none }
  })
}

// Plays this many rounds, and returns the changes in the order that they happened.
fn Scenario.play<N, R: Ordered + Owned>(
  self,
  edit state: State<N>,
  rounds: Size,
  rank: pure fn([N]) -> R?,
  share: pure fn([N], N) -> Bool,
) -> List<Change<N>> {
  proved require @is_sound(state, rank, share)
  claim @is_sound(state, rank, share)
  claim state.routes == @after_rounds(old state.routes, rounds, rank, share)
  claim result == @changes_in_rounds(old state.routes, rounds, rank, share)
  claim if rounds > 0 {
    result.is_empty() == @is_stable(old state.routes, rank, share)
  }

  claim if result.is_empty() { state.routes == old state.routes }
  claim if rounds == 0 { result.is_empty() }

  var changes = List<Change<N>>()
  for round in 0..rounds {
    // The changes so far are the model's.
    invariant changes == @changes_in_rounds(old state.routes, round, rank, share)

    // There are none only if the first state was stable.
    invariant changes.is_empty() == (round == 0 or @is_stable(old state.routes, rank, share))

    // In that case no route has moved.
    invariant if changes.is_empty() { state.routes == old state.routes }

    @play_round(edit state, edit changes, round, rank, share)
  }

  changes
}

fn Scenario.play_round<N, R: Ordered + Owned>(
  self,
  edit state: State<N>,
  edit changes: List<Change<N>>,
  round: Size,
  rank: pure fn([N]) -> R?,
  share: pure fn([N], N) -> Bool,
) {
  spec first = old state.routes

  proved require @is_sound(state, rank, share)
  claim @is_sound(state, rank, share)
  claim state.routes == @after_turns(first, @turns.size, rank, share)
  claim changes == old changes + @changes_in_turns(first, round, @turns.size, rank, share)
  claim if @is_stable(first, rank, share) {
    changes.size == old changes.size and state.routes == first
  } else {
    changes.size > old changes.size
  }

  while state.agenda.next_turn() is some(turn) {
    invariant if @is_stable(first, rank, share) { changes.size == old changes.size }
    invariant if changes.size == old changes.size {
      state.routes == first and every earlier in 0..state.agenda.turn {
        every node in @turns[earlier] { first[node] == @choice(node, first, rank, share) }
      }
    }

    @play_turn(edit state, edit changes, round, turn, rank, share)
  }

  state.agenda.end_round()
}

fn Scenario.play_turn<N, R: Ordered + Owned>(
  self,
  edit state: State<N>,
  edit changes: List<Change<N>>,
  round: Size,
  turn: Size,
  rank: pure fn([N]) -> R?,
  share: pure fn([N], N) -> Bool,
) {
  spec seen = old state.routes

  proved require @is_consistent(state, rank, share) and turn < @turns.size
  proved require state.agenda.is_idle_until(turn)
  claim @is_consistent(state, rank, share) and state.agenda.turn == turn + 1
  claim state.routes == @after_turn(seen, @turns[turn], rank, share)
  claim changes == old changes + @changes_in_turn(seen, round, turn, rank, share)
  claim if every node in @turns[turn] { seen[node] == @choice(node, seen, rank, share) } {
    changes.size == old changes.size and state.routes == seen
  } else {
    changes.size > old changes.size
  }

  switches = @choose(edit state, turn, rank, share)
  spec was_due = state.agenda.is_due
  prove @changes_in_turn(seen, round, turn, rank, share).size == switches.size
  prove every k, switch in switches {
    @changes_in_turn(seen, round, turn, rank, share)[k] == Change {
      round,
      turn,
      node: @network.nodes[switch.0],
      before: seen[switch.0],
      after: switch.1,
    }
  }

  prove switches.all_distinct(switch => switch.0)
  for done, (node, after, hash) in switches {
    invariant changes == old changes + @changes_in_turn(seen, round, turn, rank, share)[..done]
    invariant changes.size == old changes.size + done
    invariant every i, held in state.routes {
      held
        == if any k in 0..done { switches[k].0 == i } {
          @choice(i, seen, rank, share)
        } else {
          seen[i]
        }
    }

    invariant every i, is_due in state.agenda.is_due {
      is_due
        or (not was_due[i]
          and every other in @network.neighbors[i] { state.routes[other] == seen[other] })
    }

    before = @switch(edit state, node, after, hash)
    changes.push(Change { round, turn, node: @network.nodes[node], before, after })
  }

  // A node that isn't due has seen no neighbor switch, so its choice still stands.
  prove every i, is_due in state.agenda.is_due {
    if not is_due {
      @choice(i, state.routes, rank, share) == @choice(i, seen, rank, share)
    }
  } by {
    a_choice_stands(self, i, seen, state.routes, rank, share)
  }
}

// Returns the nodes of a turn that want another route, each once and with that route and its hash.
// No route changes yet, since the whole group has to choose from the same state.
fn Scenario.choose<N, R: Ordered + Owned>(
  self,
  edit state: State<N>,
  turn: Size,
  rank: pure fn([N]) -> R?,
  share: pure fn([N], N) -> Bool,
) -> List<(Size, List<N>?, u64)> {
  spec seen = old state.routes
  spec group = @turns[turn]

  proved require @is_consistent(state, rank, share) and turn < @turns.size
  proved require state.agenda.is_idle_until(turn)
  claim state.agenda.turn == turn + 1
  claim state.routes == seen
    and state.agenda.is_due.size == seen.size
    and state.hashes == old state.hashes
  claim result.map(switch => switch.0) == @movers(seen, group, rank, share)
  claim every switch in result {
    group.has(switch.0)
      and switch.1 == @choice(switch.0, seen, rank, share)
      and switch.1 != seen[switch.0]
      and switch.2 == @network.route_hash(switch.1)
  }

  claim every node in group { not state.agenda.is_due[node] }
  claim every node, is_due in state.agenda.is_due {
    is_due
      or seen[node] == @choice(node, seen, rank, share)
      or any switch in result { switch.0 == node }
  }

  var switches = List<(Size, List<N>?, u64)>()
  for node in state.agenda.take_turn(turn) {
    (route, hash) = @favorite(node, state.routes, state.hashes, rank, share)
    if route != state.routes[node] { switches.push((node, route, hash)) }
  }

  switches
}
