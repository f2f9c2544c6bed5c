// Why the agenda can skip nodes and turns, and still do what the model does. None of this is
// compiled.

part of routes

proof fn waking_keeps_a_state_ready<N: Key + Copy + Owned, R: Ordered + Owned>(
  scenario: Scenario<N>,
  earlier: State<N>,
  later: State<N>,
  rank: pure fn([N]) -> R?,
  share: pure fn([N], N) -> Bool,
) {
  require scenario.is_ready_for_first_turn(earlier, rank, share), scenario.is_well_formed(later)
  require scenario.has_woken_enough(earlier, later)
  require later.routes[scenario.destination] == earlier.routes[scenario.destination]
  claim scenario.is_ready_for_first_turn(later, rank, share)

  prove every node, is_due in later.agenda.is_due {
    if not is_due {
      scenario.choice(node, later.routes, rank, share)
        == scenario.choice(node, earlier.routes, rank, share)
    }
  } by {
    a_choice_stands(scenario, node, earlier.routes, later.routes, rank, share)
  }
}

// This is why a turn only has to activate the nodes that are due.
proof fn only_the_due_move<N: Key + Copy + Owned, R: Ordered + Owned>(
  scenario: Scenario<N>,
  routes: [List<N>?],
  group: [Size],
  is_due: [Bool],
  rank: pure fn([N]) -> R?,
  share: pure fn([N], N) -> Bool,
) {
  require routes.size == scenario.network.nodes.size, is_due.size == routes.size
  require every node in group {
    node < routes.size
      and (is_due[node] or routes[node] == scenario.choice(node, routes, rank, share))
  }

  claim scenario.movers(routes, due_among(group, is_due), rank, share)
    == scenario.movers(routes, group, rank, share)

  if group.last() is some(last) {
    only_the_due_move(scenario, routes, group[..group.size - 1], is_due, rank, share)
  }
}

// And this is why a round can skip the turns in which nobody is.
proof fn idle_turns_change_nothing<N: Key + Copy + Owned, R: Ordered + Owned>(
  scenario: Scenario<N>,
  first: [List<N>?],
  from: Int,
  to: Int,
  rank: pure fn([N]) -> R?,
  share: pure fn([N], N) -> Bool,
) {
  spec seen = scenario.after_turns(first, from, rank, share)

  require first.size == scenario.network.nodes.size, 0 <= from <= to <= scenario.turns.size
  require every turn in from..to { scenario.is_content(scenario.turns[turn], seen, rank, share) }

  claim scenario.after_turns(first, to, rank, share) == seen

  if from < to {
    idle_turns_change_nothing(scenario, first, from, to - 1, rank, share)
  }
}

proof fn idle_turns_record_nothing<N: Key + Copy + Owned, R: Ordered + Owned>(
  scenario: Scenario<N>,
  first: [List<N>?],
  round: Size,
  from: Int,
  to: Int,
  rank: pure fn([N]) -> R?,
  share: pure fn([N], N) -> Bool,
) {
  spec seen = scenario.after_turns(first, from, rank, share)

  require first.size == scenario.network.nodes.size, fit_in_memory(first)
  require 0 <= from <= to <= scenario.turns.size
  require every turn in from..to { scenario.is_content(scenario.turns[turn], seen, rank, share) }

  claim scenario.changes_in_turns(first, round, to, rank, share)
    == scenario.changes_in_turns(first, round, from, rank, share)

  if from < to {
    idle_turns_record_nothing(scenario, first, round, from, to - 1, rank, share)
    idle_turns_change_nothing(scenario, first, from, to - 1, rank, share)
    movers = scenario.movers(seen, scenario.turns[to - 1], rank, share)
    prove movers.size == 0 or not movers.has(movers[0])
  }
}

proof fn idle_turns_are_content<N: Key + Copy + Owned, R: Ordered + Owned>(
  scenario: Scenario<N>,
  state: State<N>,
  to: Int,
  rank: pure fn([N]) -> R?,
  share: pure fn([N], N) -> Bool,
) {
  require scenario.is_ready_for_turn(state, rank, share), state.agenda.is_idle_until(to)
  claim every turn in state.agenda.turn..to {
    scenario.is_content(scenario.turns[turn], state.routes, rank, share)
  }
}
