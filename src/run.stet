// Plays rounds until one changes nothing, or ends in a state that has been seen before.

part of routes

pub type Outcome<N: Key> = settled(Settlement<N>) | oscillating(Oscillation<N>)

pub data Settlement<N: Key> {
  // How many rounds were played. The last of them changed nothing.
  rounds: Size,
  // The route of each node that has one. A route begins with its node and ends at the destination.
  routes: Map<N, List<N>>,
  // For every node, each neighbor but its next hop, in the order that their links were added.
  losers: Map<N, List<Loser<N>>>,
}

// Replaying `period` rounds from `start` makes exactly `changes`, and ends at `start` again.
pub data Oscillation<N: Key> {
  // How many rounds were played before a state came back.
  rounds: Size,
  // That state, as the route of each node that has one.
  start: Map<N, List<N>>,
  period: Size,
  changes: List<Change<N>>,
  // The preferences that keep it going. There's at least one dispute.
  disputes: List<Dispute<N>>,
}

// The routes had neither settled nor repeated after the caller's `max_rounds`.
pub data OutOfRounds { max_rounds: Size }

// Finds where the routes settle, or how they oscillate. At first only the destination has a route.
// - rank(path) is what path[0] thinks of a path. Lower is better, and none rejects it.
// - share(route, neighbor) says whether route[0] offers its route to that neighbor.
//
// Every run ends, but the periods of separate disputes multiply, so a hundred nodes can take
// millions of rounds. Give `max_rounds` if you don't trust the policies. It doesn't limit memory.
pub fn Scenario.run<N, R: Ordered + Owned>(
  self,
  rank: pure fn([N]) -> R?,
  share: pure fn([N], N) -> Bool,
  max_rounds: Size? = none,
) -> Outcome<N> fails OutOfRounds {
  // It runs out of rounds only if none of them gave a verdict, and never plays on past one.
  claim if fails {
    max_rounds is some(limit) and @has_no_verdict(limit, rank, share)
  }

  claim if succeeds {
    result.rounds() > 0 and @has_no_verdict(result.rounds() - 1, rank, share)
  }

  claim if succeeds and max_rounds is some(limit) { result.rounds() <= limit }
  claim if max_rounds is none { succeeds }

  // Every node holds its favorite among the routes that are offered to it.
  claim if succeeds and result is :settled(found) {
    every node in 0..@network.nodes.size { @holds_favorite(node, found.routes, rank, share) }
  }

  // No route visits a node twice, and each continues along its next hop's own route.
  claim if succeeds and result is :settled(found) {
    every node, route in found.routes {
      @is_simple_route(node, route)
        and (node == @network.nodes[@destination]
          or @follows_next_hop(node, route, found.routes, rank, share))
    }
  }

  // Each node's other neighbors are all accounted for, once each and with a true reason.
  claim if succeeds and result is :settled(found) {
    every node, name in @network.nodes {
      found.losers.get(name) is some(losers)
        and @are_true_losers(node, losers, @network.by_position(found.routes), rank, share)
    }
  }

  // The run reaches the routes that it reports as settled, and no node would leave them.
  claim if succeeds and result is :settled(found) {
    @network.by_position(found.routes) == @after_rounds(@first_routes(), found.rounds, rank, share)
      and @is_stable(@network.by_position(found.routes), rank, share)
  }

  // It had them before its last round, which changed nothing.
  claim if succeeds and result is :settled(found) {
    @state_after(found.rounds - 1, rank, share) == @network.by_position(found.routes)
  }

  // The run reaches the start of an oscillation, leaves it, and is back there after its period.
  // Its changes are exactly those of that period.
  claim if succeeds and result is :oscillating(found) {
    start = @network.by_position(found.start)
    start == @after_rounds(@first_routes(), found.rounds, rank, share)
      and not @is_stable(start, rank, share)
      and found.period > 0
      and @after_rounds(start, found.period, rank, share) == start
      and found.changes == @changes_in_rounds(start, found.period, rank, share)
  }

  // That start really came back: the run was there one period before. None of the rounds until the
  // last gave a verdict, so no shorter period would do.
  claim if succeeds and result is :oscillating(found) {
    found.period <= found.rounds
      and @state_after(found.rounds - found.period, rank, share)
        == @network.by_position(found.start)
  }

  // `replay` accepts that start.
  claim if succeeds and result is :oscillating(found) {
    @is_valid_start(found.start)
      and @starting_routes(found.start) == @network.by_position(found.start)
  }

  // Keeping every state would take too much memory, so this keeps a fingerprint of each.
  var fingerprint: u64 = 0, fingerprints = Set.of([fingerprint])
  var state = State.of(@first_routes()), rounds: Size = 0
  loop {
    invariant @is_sound(state, rank, share)
    invariant state.routes == @after_rounds(@first_routes(), rounds, rank, share)
    invariant if max_rounds is some(limit) { rounds <= limit }
    invariant @has_no_verdict(rounds, rank, share)
    invariant fingerprint == @fingerprint_of(state.routes)
    invariant every round in 0..rounds + 1 {
      fingerprints.has(@fingerprint_of(@state_after(round, rank, share)))
    }

    if max_rounds == rounds { fail OutOfRounds { max_rounds: rounds } }
    changes = @play(edit state, 1, rank, share)
    rounds += 1
    proof rounds_keep_routes_simple(self, @first_routes(), rounds, rank, share)
    if changes.is_empty() {
      routes = @network.by_name(state.routes)
      proof stable_routes_join_up(self, routes, rank, share)
      prove every node in 0..@network.nodes.size { @holds_favorite(node, routes, rank, share) } by {
        stable_routes_keep_the_rules(self, routes, node, rank, share)
      }

      losers = @all_losers(state.routes, rank, share)
      return :settled(Settlement { rounds, routes, losers })
    }

    proof a_round_keeps_the_fingerprint(self, rounds - 1, rank, share)
    fingerprint ^= @network.fingerprint(changes)
    prove fingerprint == @fingerprint_of(state.routes)

    // A match only suggests a repeat, since different states can have the same fingerprint.
    is_new = fingerprints.add(fingerprint)
    if not is_new and @find_state(state.routes, rounds, rank, share) is some(earlier) {
      period = Size(rounds - earlier)
      proof rounds_add_up(self, earlier, period, rank, share)
      start = @network.by_name(state.routes)
      proof simple_routes_are_a_valid_start(self, start)
      repeat = @play(edit state, period, rank, share)
      disputes = @disputes(repeat, period)
      return :oscillating(Oscillation { rounds, start, period, changes: repeat, disputes })
    }

    prove every round in 0..rounds { @state_after(round, rank, share) != state.routes }
  }
}

// Plays the run again from its beginning, and returns after how many rounds it had these routes, if
// that was fewer than `limit`.
fn Scenario.find_state<N, R: Ordered + Owned>(
  self,
  routes: [List<N>?],
  limit: Size,
  rank: pure fn([N]) -> R?,
  share: pure fn([N], N) -> Bool,
) -> Size? {
  claim match result {
    some(round) => round < limit and @state_after(round, rank, share) == routes
    none => every round in 0..limit { @state_after(round, rank, share) != routes }
  }

  var state = State.of(@first_routes())
  for round in 0..limit {
    invariant state.routes == @state_after(round, rank, share)

    if state.routes == routes { return round }
    _ = @play(edit state, 1, rank, share)
  }

  none
}

// A route's hash goes in when it's taken and again when it's dropped, so changes that lead back to
// where they began have a fingerprint of 0.
fn Network.fingerprint(self, changes: [Change<N>]) -> u64 {
  claim result == @changes_hash(changes)

  var fingerprint: u64 = 0
  for done, change in changes {
    invariant fingerprint == xor_all(@change_hashes(changes)[..done])

    fingerprint ^= @hash(change.before) ^ @hash(change.after)
  }

  fingerprint
}

fn Network.hash(self, held: List<N>?) -> u64 {
  claim result == @route_hash(held)

  route = held else return 0
  var hash: u64 = 0
  for node in route {
    hash = splitmix.mix(hash +% splitmix.increment +% u64(@positions[node]))
  }

  hash
}
