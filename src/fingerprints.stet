// Why a run can't miss a repeat: the fingerprint that it builds up from changes depends only on the
// state that they lead to. None of this is compiled.

part of routes

spec fn Network.path_hash(self, path: [N]) -> u64 {
  last = path.last() else return 0
  earlier = @path_hash(path[..path.size - 1])
  splitmix.mix(earlier +% splitmix.increment +% u64(@positions.get(last) else 0))
}

spec fn Network.route_hash(self, held: List<N>?) -> u64 {
  opaque

  route = held else return 0
  @path_hash(route)
}

spec fn Network.change_hashes(self, changes: [Change<N>]) -> [u64] {
  changes.map(change => @route_hash(change.before) ^ @route_hash(change.after))
}

spec fn Network.route_hashes(self, routes: [List<N>?]) -> [u64] {
  routes.map(held => @route_hash(held))
}

spec fn xor_all(hashes: [u64]) -> u64 {
  last = hashes.last() else return 0
  xor_all(hashes[..hashes.size - 1]) ^ last
}

spec fn Network.changes_hash(self, changes: [Change<N>]) -> u64 { xor_all(@change_hashes(changes)) }

spec fn Network.state_hash(self, routes: [List<N>?]) -> u64 { xor_all(@route_hashes(routes)) }

// The fingerprint that a run from `first` has whenever it's in this state.
spec fn Scenario.fingerprint_of(self, first: [List<N>?], routes: [List<N>?]) -> u64 {
  opaque

  @network.state_hash(first) ^ @network.state_hash(routes)
}

// Whether these changes turn one state's hash into the other's.
spec fn Network.accounts_for(self, changes: [Change<N>], from: [List<N>?], to: [List<N>?]) -> Bool {
  @state_hash(to) == @state_hash(from) ^ @changes_hash(changes)
}

proof fn xor_regroups(a: u64, b: u64, c: u64) {
  claim (a ^ b) ^ c == a ^ (b ^ c) and (a ^ b) ^ c == (a ^ c) ^ b
}

proof fn xor_swaps_out(a: u64, b: u64, c: u64) { claim (a ^ b) ^ (b ^ c) == a ^ c }

proof fn xor_of_joined(a: [u64], b: [u64]) {
  claim xor_all(a + b) == xor_all(a) ^ xor_all(b)

  if b.last() is some(last) {
    rest = b[..b.size - 1]
    xor_of_joined(a, rest)
    xor_regroups(xor_all(a), xor_all(rest), last)
  }
}

proof fn xor_after_one_switch(from: [u64], to: [u64], node: Int) {
  require from.size == to.size, 0 <= node < from.size
  require every i in 0..from.size { i == node or from[i] == to[i] }
  claim xor_all(to) == xor_all(from) ^ (from[node] ^ to[node])

  if node < from.size - 1 {
    last = from.size - 1
    xor_after_one_switch(from[..last], to[..last], node)
    xor_regroups(xor_all(from[..last]), from[node] ^ to[node], from[last])
  } else {
    xor_swaps_out(xor_all(from[..node]), from[node], to[node])
  }
}

proof fn xor_after_switches(from: [u64], to: [u64], nodes: [Size], switches: [u64]) {
  require from.size == to.size, switches.size == nodes.size, nodes.all_distinct(node => node)
  require every k, node in nodes { node < from.size and switches[k] == from[node] ^ to[node] }
  require every i in 0..from.size { from[i] == to[i] or nodes.has(i) }
  claim xor_all(to) == xor_all(from) ^ xor_all(switches)

  if nodes.last() is some(last) {
    between = to.with_item_at(last, from[last])
    rest = nodes.size - 1
    xor_after_switches(from, between, nodes[..rest], switches[..rest])
    xor_after_one_switch(between, to, last)
    xor_regroups(xor_all(from), xor_all(switches[..rest]), switches[rest])
  } else {
    prove from == to
  }
}

proof fn a_turn_is_accounted_for<N: Key + Copy + Owned, R: Ordered + Owned>(
  scenario: Scenario<N>,
  routes: [List<N>?],
  turn: Size,
  rank: pure fn([N]) -> R?,
  share: pure fn([N], N) -> Bool,
) {
  require routes.size == scenario.network.nodes.size, fit_in_memory(routes)
  require turn < scenario.turns.size
  claim scenario.network.accounts_for(
    scenario.changes_in_turn(routes, 0, turn, rank, share),
    routes,
    scenario.after_turn(routes, scenario.turns[turn], rank, share),
  )

  changes = scenario.changes_in_turn(routes, 0, turn, rank, share)
  movers = scenario.movers(routes, scenario.turns[turn], rank, share)
  next = scenario.after_turn(routes, scenario.turns[turn], rank, share)
  from = scenario.network.route_hashes(routes)
  to = scenario.network.route_hashes(next)
  switches = scenario.network.change_hashes(changes)
  xor_after_switches(from, to, movers, switches)
}

proof fn turns_are_accounted_for<N: Key + Copy + Owned, R: Ordered + Owned>(
  scenario: Scenario<N>,
  routes: [List<N>?],
  count: Int,
  rank: pure fn([N]) -> R?,
  share: pure fn([N], N) -> Bool,
) {
  require routes.size == scenario.network.nodes.size, fit_in_memory(routes)
  require 0 <= count <= scenario.turns.size
  claim scenario.network.accounts_for(
    scenario.changes_in_turns(routes, 0, count, rank, share),
    routes,
    scenario.after_turns(routes, count, rank, share),
  )

  if count > 0 {
    turns_are_accounted_for(scenario, routes, count - 1, rank, share)
    seen = scenario.after_turns(routes, count - 1, rank, share)
    earlier = scenario.changes_in_turns(routes, 0, count - 1, rank, share)
    latest = scenario.changes_in_turn(seen, 0, count - 1, rank, share)
    a_turn_is_accounted_for(scenario, seen, count - 1, rank, share)
    network = scenario.network
    prove network.change_hashes(earlier + latest)
      == network.change_hashes(earlier) + network.change_hashes(latest)
    xor_of_joined(network.change_hashes(earlier), network.change_hashes(latest))
    xor_regroups(
      network.state_hash(routes),
      network.changes_hash(earlier),
      network.changes_hash(latest),
    )
  }
}

proof fn a_round_keeps_the_fingerprint<N: Key + Copy + Owned, R: Ordered + Owned>(
  scenario: Scenario<N>,
  first: [List<N>?],
  round: Int,
  rank: pure fn([N]) -> R?,
  share: pure fn([N], N) -> Bool,
) {
  spec routes = scenario.after_rounds(first, round, rank, share)

  require first.size == scenario.network.nodes.size, fit_in_memory(first), round >= 0

  claim scenario.fingerprint_of(first, scenario.after_rounds(first, round + 1, rank, share))
    == scenario.fingerprint_of(first, routes)
      ^ scenario.network.changes_hash(scenario.changes_in_rounds(routes, 1, rank, share))

  turns_are_accounted_for(scenario, routes, scenario.turns.size, rank, share)
  prove scenario.changes_in_rounds(routes, 1, rank, share)
    == scenario.changes_in_turns(routes, 0, scenario.turns.size, rank, share)
  xor_regroups(
    scenario.network.state_hash(first),
    scenario.network.state_hash(routes),
    scenario.network.changes_hash(scenario.changes_in_rounds(routes, 1, rank, share)),
  )
}
