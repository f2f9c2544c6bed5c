// Activates the nodes in the scenario's order.

part of routes

// One node's switch from one route to another. None means that it has no route.
pub data Change<N> {
  // Counts from 0 at the start of the replay or the oscillation that this belongs to.
  round: Size,
  // The position in the order of the node, or of its group. It's 0 if all nodes act at once.
  turn: Size,
  node: N,
  before: List<N>?,
  after: List<N>?,
}

// Before the first round, only the destination has a route.
fn Scenario.first_routes(self) -> List<List<N>?> {
  claim result.size == @network.nodes.size
  claim every node, held in result {
    if node == @destination {
      held is some(route) and route == [@network.nodes[node]]
    } else {
      held is none
    }
  }

  List.filled_by(@network.nodes.size, node => {
    if node == @destination { some([@network.nodes[node]].list()) } else { none }
  })
}

// Plays this many rounds, and returns the changes in the order that they happened.
fn Scenario.play<N, R: Ordered + Owned>(
  self,
  edit state: State<N>,
  rounds: Size,
  rank: pure fn([N]) -> R?,
  share: pure fn([N], N) -> Bool,
) -> List<Change<N>> {
  proved require @is_ready_for_first_turn(state, rank, share)
  claim @is_ready_for_first_turn(state, rank, share)
  claim state.routes == @after_rounds(old state.routes, rounds, rank, share)
  claim result == @changes_in_rounds(old state.routes, rounds, rank, share)

  var changes = List<Change<N>>()
  for round in 0..rounds {
    invariant state.routes == @after_rounds(old state.routes, round, rank, share)

    // The changes so far are the model's.
    invariant changes == @changes_in_rounds(old state.routes, round, rank, share)

    @record_round(edit state, edit changes, round, rank, share)
  }

  changes
}

// Plays one round, and adds its changes to the list.
fn Scenario.record_round<N, R: Ordered + Owned>(
  self,
  edit state: State<N>,
  edit changes: List<Change<N>>,
  round: Size,
  rank: pure fn([N]) -> R?,
  share: pure fn([N], N) -> Bool,
) {
  spec first = old state.routes

  proved require @is_ready_for_first_turn(state, rank, share)
  claim @is_ready_for_first_turn(state, rank, share)
  claim state.routes == @after_turns(first, @turns.size, rank, share)
  claim changes == old changes + @changes_in_turns(first, round, @turns.size, rank, share)

  while state.agenda.next_turn() is some(turn) {
    invariant state.routes == @after_turns(first, state.agenda.turn, rank, share)
    invariant changes
      == old changes + @changes_in_turns(first, round, state.agenda.turn, rank, share)

    proof idle_turns_are_content(self, state, turn, rank, share)
    proof idle_turns_change_nothing(self, first, state.agenda.turn, turn, rank, share)
    proof idle_turns_record_nothing(self, first, round, state.agenda.turn, turn, rank, share)
    @record_turn(edit state, edit changes, round, turn, rank, share)
  }

  proof idle_turns_are_content(self, state, @turns.size, rank, share)
  proof idle_turns_change_nothing(self, first, state.agenda.turn, @turns.size, rank, share)
  proof idle_turns_record_nothing(self, first, round, state.agenda.turn, @turns.size, rank, share)
  state.agenda.end_round()
}

fn Scenario.record_turn<N, R: Ordered + Owned>(
  self,
  edit state: State<N>,
  edit changes: List<Change<N>>,
  round: Size,
  turn: Size,
  rank: pure fn([N]) -> R?,
  share: pure fn([N], N) -> Bool,
) {
  spec seen = old state.routes
  spec expected = @changes_in_turn(seen, round, turn, rank, share)

  proved require @is_ready_for_turn(state, rank, share) and turn < @turns.size
  proved require state.agenda.is_idle_until(turn)
  claim @is_ready_for_turn(state, rank, share) and state.agenda.turn == turn + 1
  claim state.routes == @after_turn(seen, @turns[turn], rank, share)
  claim changes == old changes + expected

  undoing = @play_turn(edit state, turn, rank, share)

  for done, Switch { node, route, .. } in take undoing {
    invariant changes == old changes + expected[..done]

    after = state.routes[node]
    changes.push(Change { round, turn, node: @network.nodes[node], before: route, after })
  }
}

// Plays one round, and returns whether anything changed. It keeps no record, which would copy each
// route that's taken.
fn Scenario.advance<N, R: Ordered + Owned>(
  self,
  edit state: State<N>,
  rank: pure fn([N]) -> R?,
  share: pure fn([N], N) -> Bool,
) -> Bool {
  spec first = old state.routes

  proved require @is_ready_for_first_turn(state, rank, share)
  claim @is_ready_for_first_turn(state, rank, share)
  claim state.routes == @after_rounds(first, 1, rank, share)
  claim result == not @is_stable(first, rank, share)
  claim result or state.routes == first

  var has_changed = false
  while state.agenda.next_turn() is some(turn) {
    invariant @is_ready_for_turn(state, rank, share)
    invariant state.routes == @after_turns(first, state.agenda.turn, rank, share)
    invariant if @is_stable(first, rank, share) { not has_changed }
    invariant has_changed
      or (state.routes == first and every earlier in 0..state.agenda.turn {
        @is_content(@turns[earlier], first, rank, share)
      })

    proof idle_turns_are_content(self, state, turn, rank, share)
    proof idle_turns_change_nothing(self, first, state.agenda.turn, turn, rank, share)
    if not @play_turn(edit state, turn, rank, share).is_empty() { has_changed = true }
  }

  proof idle_turns_are_content(self, state, @turns.size, rank, share)
  proof idle_turns_change_nothing(self, first, state.agenda.turn, @turns.size, rank, share)
  state.agenda.end_round()
  has_changed
}

// Activates a turn's nodes. Returns the switches that would undo it, which have the routes that
// were left.
fn Scenario.play_turn<N, R: Ordered + Owned>(
  self,
  edit state: State<N>,
  turn: Size,
  rank: pure fn([N]) -> R?,
  share: pure fn([N], N) -> Bool,
) -> List<Switch<N>> {
  spec seen = old state.routes

  proved require @is_ready_for_turn(state, rank, share) and turn < @turns.size
  proved require state.agenda.is_idle_until(turn)
  claim @is_ready_for_turn(state, rank, share) and state.agenda.turn == turn + 1
  claim state.routes == @after_turn(seen, @turns[turn], rank, share)
  claim result.is_empty() == @is_content(@turns[turn], seen, rank, share)
  claim if result.is_empty() { state.routes == seen }
  claim result.map(undo => undo.node) == @movers(seen, @turns[turn], rank, share)
  claim every undo in result { undo.route == seen[undo.node] }

  var switches = @choose(edit state, turn, rank, share)
  spec all = switches
  spec was_due = state.agenda.is_due
  prove all.all_distinct(switch => switch.node)
  prove all.is_empty() == @is_content(@turns[turn], seen, rank, share)
  for done, edit switch in switches {
    invariant @is_well_formed(state) and state.agenda.turn == turn + 1
    invariant every k, other in switches {
      if k < done {
        other.node == all[k].node and other.route == seen[other.node]
      } else {
        other == all[k]
      }
    }

    invariant every i, held in state.routes {
      held
        == if any k in 0..done { all[k].node == i } {
          @choice(i, seen, rank, share)
        } else {
          seen[i]
        }
    }

    invariant every i, is_due in state.agenda.is_due {
      is_due
        or (not was_due[i]
          and every other in @network.neighbors[i] { state.routes[other] == seen[other] })
    }

    @make_switch(edit state, edit switch)
  }

  // A node that isn't due has seen no neighbor switch, so its choice still stands.
  prove every i, is_due in state.agenda.is_due {
    if not is_due {
      @choice(i, state.routes, rank, share) == @choice(i, seen, rank, share)
    }
  } by {
    a_choice_stands(self, i, seen, state.routes, rank, share)
  }

  switches
}

// Returns a switch for each node of a turn that wants another route. None is made yet, since the
// whole group has to choose from the same state.
fn Scenario.choose<N, R: Ordered + Owned>(
  self,
  edit state: State<N>,
  turn: Size,
  rank: pure fn([N]) -> R?,
  share: pure fn([N], N) -> Bool,
) -> List<Switch<N>> {
  spec seen = old state.routes
  spec group = @turns[turn]

  proved require @is_ready_for_turn(state, rank, share) and turn < @turns.size
  proved require state.agenda.is_idle_until(turn)
  claim @is_well_formed(state) and state.agenda.turn == turn + 1 and state.routes == seen
  claim result.map(switch => switch.node) == @movers(seen, group, rank, share)
  claim every switch in result {
    group.has(switch.node)
      and switch.route == @choice(switch.node, seen, rank, share)
      and switch.route != seen[switch.node]
      and switch.hash == @network.route_hash(switch.route)
  }

  claim every node in group { not state.agenda.is_due[node] }
  claim every node, is_due in state.agenda.is_due {
    is_due
      or seen[node] == @choice(node, seen, rank, share)
      or any switch in result { switch.node == node }
  }

  var switches = List<Switch<N>>()
  proof only_the_due_move(self, seen, group, state.agenda.is_due, rank, share)
  due = state.agenda.take_turn(turn)
  for done, node in due {
    invariant identical(state.routes, seen)
    invariant switches.map(switch => switch.node) == @movers(seen, due[..done], rank, share)
    invariant every switch in switches {
      switch.node < seen.size
        and switch.route == @choice(switch.node, seen, rank, share)
        and switch.hash == @network.route_hash(switch.route)
    }

    prove due[..done + 1][..done] == due[..done] and not due[..done].has(node)
    if node == @destination { continue }
    switch = @wanted_switch(node, edit state.routes, state.hashes, rank, share) else continue
    switches.push(switch)
  }

  prove switches.map(switch => switch.node) == @movers(seen, group, rank, share)
  prove every node in @movers(seen, group, rank, share) {
    any switch in switches { switch.node == node }
  }

  // Only a node of this group has stopped being due, and if it would switch, it's one of the
  // movers.
  prove every node, is_due in state.agenda.is_due {
    is_due
      or seen[node] == @choice(node, seen, rank, share)
      or @movers(seen, group, rank, share).has(node)
  }

  switches
}
