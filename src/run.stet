// Plays rounds until one changes nothing, or ends in a state that has been seen before.

part of routes

pub type Outcome<N: Key> = settled(Settlement<N>) | oscillating(Oscillation<N>)

pub data Settlement<N: Key> {
  // How many rounds were played. The last of them changed nothing.
  rounds: Size,
  // The route of each node that has one. A route begins with its node and ends at the destination.
  routes: Map<N, List<N>>,
  // For every node, each neighbor but its next hop, in the order that their links were added.
  losers: Map<N, List<Loser<N>>>,
}

// Replaying `period` rounds from `start` makes exactly `changes`, and ends at `start` again.
pub data Oscillation<N: Key> {
  // How many rounds were played before a state came back.
  rounds: Size,
  // That state, as the route of each node that has one.
  start: Map<N, List<N>>,
  period: Size,
  changes: List<Change<N>>,
  // The preferences that keep it going. There's at least one dispute.
  disputes: List<Dispute<N>>,
}

// The routes had neither settled nor repeated after the caller's `max_rounds`.
pub data OutOfRounds { max_rounds: Size }

// The routes that a run stopped with. An outage's next step begins with these.
fn Outcome.last_routes<N: Key>(self) -> read Map<N, List<N>> {
  match self {
    :settled(found) => found.routes
    :oscillating(found) => found.start
  }
}

// Finds where the routes settle, or how they oscillate. At first only the destination has a route.
// - rank(path) is what path[0] thinks of a path. Lower is better, and none rejects it.
// - share(route, neighbor) says whether route[0] offers its route to that neighbor.
//
// Every run ends, but the periods of separate disputes multiply, so a hundred nodes can take
// millions of rounds. Give `max_rounds` if you don't trust the policies. It doesn't limit memory.
pub fn Scenario.run<N, R: Ordered + Owned>(
  self,
  rank: pure fn([N]) -> R?,
  share: pure fn([N], N) -> Bool,
  max_rounds: Size? = none,
) -> Outcome<N> fails OutOfRounds {
  claim if fails {
    max_rounds is some(limit) and @has_no_verdict(@first_routes(), limit, rank, share)
  }

  claim if succeeds { @is_true_outcome(result, @first_routes(), rank, share) }
  claim if succeeds and max_rounds is some(limit) { result.rounds() <= limit }
  claim if max_rounds is none { succeeds }
  claim if succeeds { @can_begin_with(@network.by_position(result.last_routes())) }

  @run_from(@first_routes(), rank, share, max_rounds)
}

// Runs from these routes. No earlier state counts as a repeat.
fn Scenario.run_from<N, R: Ordered + Owned>(
  self,
  take routes: List<List<N>?>,
  rank: pure fn([N]) -> R?,
  share: pure fn([N], N) -> Bool,
  max_rounds: Size?,
) -> Outcome<N> fails OutOfRounds {
  spec first = old routes

  proved require @can_begin_with(routes)
  claim if fails {
    max_rounds is some(limit) and @has_no_verdict(first, limit, rank, share)
  }

  claim if succeeds { @is_true_outcome(result, first, rank, share) }
  claim if succeeds and max_rounds is some(limit) { result.rounds() <= limit }
  claim if succeeds { @can_begin_with(@network.by_position(result.last_routes())) }

  var state = @state_of(routes)
  Verdict { rounds, period } = @play_to_verdict(edit state, rank, share, max_rounds)
  proof rounds_keep_routes_simple(self, first, rounds, rank, share)
  match period {
    none => :settled(@settlement(edit state.routes, rounds, rank, share))
    some(length) => :oscillating(@oscillation(edit state, rounds, length, rank, share))
  }
}

// How many rounds a run took, and the period of its repeat. There's no period if it settled.
type Verdict { rounds: Size, period: Size? }

// Plays on from `state` until its routes settle or repeat.
fn Scenario.play_to_verdict<N, R: Ordered + Owned>(
  self,
  edit state: State<N>,
  rank: pure fn([N]) -> R?,
  share: pure fn([N], N) -> Bool,
  max_rounds: Size?,
) -> Verdict fails OutOfRounds {
  spec first = old state.routes

  proved require @is_ready_for_first_turn(state, rank, share)
  claim @is_ready_for_first_turn(state, rank, share)
  claim if fails {
    max_rounds is some(limit) and @has_no_verdict(first, limit, rank, share)
  }

  claim if succeeds {
    @is_true_verdict(result.rounds, result.period, first, state.routes, rank, share)
  }

  claim if succeeds and max_rounds is some(limit) { result.rounds <= limit }

  start = state.snapshot()

  // Keeping every state would take too much memory, so this keeps a fingerprint of each.
  var fingerprints = Set.of([state.fingerprint]), rounds: Size = 0
  loop {
    invariant @is_ready_for_first_turn(state, rank, share)
    invariant state.routes == @after_rounds(first, rounds, rank, share)
    invariant if max_rounds is some(limit) { rounds <= limit }
    invariant @has_no_verdict(first, rounds, rank, share)
    invariant every round in 0..rounds + 1 {
      fingerprints.has(@network.fingerprint_of(@after_rounds(first, round, rank, share)))
    }

    if max_rounds == rounds { fail OutOfRounds { max_rounds: rounds } }
    has_changed = @advance(edit state, rank, share)
    rounds += 1
    if not has_changed { return Verdict { rounds, period: none } }

    proof a_fingerprint_is_of_the_routes(@network, state)

    // A match only suggests a repeat, since different states can have the same fingerprint.
    is_new = fingerprints.add(state.fingerprint)
    if not is_new and @find_state(edit state, start, rounds, rank, share) is some(earlier) {
      period = Size(rounds - earlier)
      proof rounds_add_up(self, first, earlier, period, rank, share)
      return Verdict { rounds, period }
    }

    prove every round in 0..rounds { @after_rounds(first, round, rank, share) != state.routes }
  }
}

fn Scenario.settlement<N, R: Ordered + Owned>(
  self,
  edit stable: [List<N>?],
  rounds: Size,
  rank: pure fn([N]) -> R?,
  share: pure fn([N], N) -> Bool,
) -> Settlement<N> {
  proved require @is_stable(stable, rank, share) and @are_simple(stable)
  proved require @after_rounds(stable, 1, rank, share) == stable
  claim result.rounds == rounds and @network.by_position(result.routes) == old stable
  claim @is_true_settlement(result, rank, share)

  routes = @network.routes_by_name(stable)
  proof routes_that_come_back_are_up(self, stable, 1, Size.max_items(), rank, share)
  prove every _, route in routes { @avoids_down_links(route) }
  proof stable_routes_join_up(self, routes, rank, share)
  prove every node in 0..@network.nodes.size { @holds_favorite(node, routes, rank, share) } by {
    stable_routes_keep_the_rules(self, routes, node, rank, share)
  }

  Settlement { rounds, routes, losers: @all_losers(edit stable, rank, share) }
}

// Plays a repeat once more from its start, to record it.
fn Scenario.oscillation<N, R: Ordered + Owned>(
  self,
  edit state: State<N>,
  rounds: Size,
  period: Size,
  rank: pure fn([N]) -> R?,
  share: pure fn([N], N) -> Bool,
) -> Oscillation<N> {
  proved require @is_ready_for_first_turn(state, rank, share) and @are_simple(state.routes)
  proved require period > 0 and @after_rounds(state.routes, period, rank, share) == state.routes
  claim @is_ready_for_first_turn(state, rank, share) and state.routes == old state.routes
  claim result.rounds == rounds and result.period == period
  claim @network.by_position(result.start) == state.routes
  claim @is_true_repeat(result, rank, share)

  start = @network.routes_by_name(state.routes)
  proof simple_routes_are_a_valid_start(self, start)
  proof routes_that_come_back_are_up(self, state.routes, period, Size.max_items(), rank, share)
  proof changes_in_rounds_are_up(self, state.routes, period, Size.max_items(), rank, share)
  prove every _, route in start { @avoids_down_links(route) }
  changes = @play(edit state, period, rank, share)
  disputes = @disputes(changes, period, rank)
  Oscillation { rounds, start, period, changes, disputes }
}

// Plays the last `limit` rounds again from `start`, and returns after how many of them the routes
// were as they are now, if that was fewer than all. Either way, it ends with those routes.
fn Scenario.find_state<N, R: Ordered + Owned>(
  self,
  edit state: State<N>,
  start: Snapshot<N>,
  limit: Size,
  rank: pure fn([N]) -> R?,
  share: pure fn([N], N) -> Bool,
) -> Size? {
  spec first = overlaid(old state.origin, start)
  spec routes = old state.routes

  proved require @is_ready_for_first_turn(state, rank, share) and state.fits(start)
  proved require first[@destination] == routes[@destination]
    and @after_rounds(first, limit, rank, share) == routes
  claim @is_ready_for_first_turn(state, rank, share) and state.routes == routes
  claim match result {
    some(round) => round < limit and @after_rounds(first, round, rank, share) == routes
    none => every round in 0..limit { @after_rounds(first, round, rank, share) != routes }
  }

  now = state.snapshot()
  @restore(edit state, start)
  proof waking_keeps_a_state_ready(self, old state, state, rank, share)
  for round in 0..limit {
    invariant state.routes == @after_rounds(first, round, rank, share)

    if state.is_at(now) { return round }
    _ = @advance(edit state, rank, share)
  }

  none
}
