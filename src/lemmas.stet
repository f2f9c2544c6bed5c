// Facts about the model that the proofs need. None of this is compiled.

part of routes

// This is why a node can be skipped until a neighbor switches.
proof fn only_neighbors_matter<N: Key + Copy + Owned, R: Ordered + Owned>(
  scenario: Scenario<N>,
  node: Size,
  a: [List<N>?],
  b: [List<N>?],
  count: Int,
  rank: pure fn([N]) -> R?,
  share: pure fn([N], N) -> Bool,
) {
  require node < a.size, a.size == scenario.network.nodes.size, b.size == a.size
  require 0 <= count <= scenario.network.neighbors[node].size
  require every neighbor in scenario.network.neighbors[node] { a[neighbor] == b[neighbor] }
  claim scenario.best_link(node, a, count, rank, share)
    == scenario.best_link(node, b, count, rank, share)

  if count > 0 {
    only_neighbors_matter(scenario, node, a, b, count - 1, rank, share)
  }
}

// A steady node's own route matters too, but having just switched gives it no cause to switch
// again.
proof fn a_choice_stands<N: Key + Copy + Owned, R: Ordered + Owned>(
  scenario: Scenario<N>,
  node: Size,
  before: [List<N>?],
  after: [List<N>?],
  rank: pure fn([N]) -> R?,
  share: pure fn([N], N) -> Bool,
) {
  require node < before.size, before.size == scenario.network.nodes.size, after.size == before.size
  require every neighbor in scenario.network.neighbors[node] { after[neighbor] == before[neighbor] }
  require after[node] == before[node] or after[node] == scenario.choice(node, before, rank, share)
  claim scenario.choice(node, after, rank, share) == scenario.choice(node, before, rank, share)

  only_neighbors_matter(
    scenario,
    node,
    after,
    before,
    scenario.network.neighbors[node].size,
    rank,
    share,
  )
}

spec fn Scenario.are_simple(self, routes: [List<N>?]) -> Bool {
  routes.size == @network.nodes.size and every node, held in routes {
    if held is some(route) { @is_simple_route(@network.nodes[node], route) }
  }
}

// Whether a run can begin with these routes.
spec fn Scenario.can_begin_with(self, routes: [List<N>?]) -> Bool {
  @are_simple(routes)
    and routes[@destination] is some(own)
    and own == [@network.nodes[@destination]]
}

proof fn a_choice_is_simple<N: Key + Copy + Owned, R: Ordered + Owned>(
  scenario: Scenario<N>,
  node: Size,
  routes: [List<N>?],
  rank: pure fn([N]) -> R?,
  share: pure fn([N], N) -> Bool,
) {
  require scenario.are_simple(routes), node < routes.size
  claim if scenario.choice(node, routes, rank, share) is some(route) {
    scenario.is_simple_route(scenario.network.nodes[node], route)
  }
}

proof fn turns_keep_routes_simple<N: Key + Copy + Owned, R: Ordered + Owned>(
  scenario: Scenario<N>,
  routes: [List<N>?],
  count: Int,
  rank: pure fn([N]) -> R?,
  share: pure fn([N], N) -> Bool,
) {
  require scenario.are_simple(routes), 0 <= count <= scenario.turns.size
  claim scenario.are_simple(scenario.after_turns(routes, count, rank, share))

  if count > 0 {
    turns_keep_routes_simple(scenario, routes, count - 1, rank, share)
    seen = scenario.after_turns(routes, count - 1, rank, share)
    prove every node, name in scenario.network.nodes {
      if scenario.choice(node, seen, rank, share) is some(route) {
        scenario.is_simple_route(name, route)
      }
    } by {
      a_choice_is_simple(scenario, node, seen, rank, share)
    }
  }
}

proof fn rounds_keep_routes_simple<N: Key + Copy + Owned, R: Ordered + Owned>(
  scenario: Scenario<N>,
  routes: [List<N>?],
  count: Int,
  rank: pure fn([N]) -> R?,
  share: pure fn([N], N) -> Bool,
) {
  require scenario.are_simple(routes)
  claim scenario.are_simple(scenario.after_rounds(routes, count, rank, share))

  if count > 0 {
    rounds_keep_routes_simple(scenario, routes, count - 1, rank, share)
    turns_keep_routes_simple(
      scenario,
      scenario.after_rounds(routes, count - 1, rank, share),
      scenario.turns.size,
      rank,
      share,
    )
  }
}

proof fn best_link_is_best<N: Key + Copy + Owned, R: Ordered + Owned>(
  scenario: Scenario<N>,
  node: Size,
  routes: [List<N>?],
  count: Int,
  rank: pure fn([N]) -> R?,
  share: pure fn([N], N) -> Bool,
) {
  spec name = scenario.network.nodes[node]
  spec neighbors = scenario.network.neighbors[node]

  require node < routes.size, routes.size == scenario.network.nodes.size
  require 0 <= count <= neighbors.size

  claim every other in 0..count {
    if not scenario.is_down(node, neighbors[other])
        and offered_rank(name, routes[neighbors[other]], rank, share) is some(offered) {
      scenario.best_link(node, routes, count, rank, share) is some(link)
        and offered_rank(name, routes[neighbors[link]], rank, share) is some(best)
        and best <= offered
        and if best == offered {
          route_size(routes[neighbors[link]]) < route_size(routes[neighbors[other]])
            or (route_size(routes[neighbors[link]]) == route_size(routes[neighbors[other]])
              and link <= other)
        }
    }
  }

  if count > 0 {
    best_link_is_best(scenario, node, routes, count - 1, rank, share)
  }
}

proof fn a_choice_keeps_the_rules<N: Key + Copy + Owned, R: Ordered + Owned>(
  scenario: Scenario<N>,
  node: Size,
  routes: [List<N>?],
  rank: pure fn([N]) -> R?,
  share: pure fn([N], N) -> Bool,
) {
  spec chosen = scenario.choice(node, routes, rank, share)

  require node < routes.size, routes.size == scenario.network.nodes.size
  require node != scenario.destination

  claim scenario.takes_best_offer(node, chosen, routes, rank, share)
  claim if scenario.steady.has(node) {
    scenario.only_leaves_for_better(node, chosen, routes, rank, share)
  }

  best_link_is_best(scenario, node, routes, scenario.network.neighbors[node].size, rank, share)
}

proof fn stable_routes_keep_the_rules<N: Key + Copy + Owned, R: Ordered + Owned>(
  scenario: Scenario<N>,
  named: Map<N, List<N>>,
  node: Size,
  rank: pure fn([N]) -> R?,
  share: pure fn([N], N) -> Bool,
) {
  spec routes = scenario.network.by_position(named)
  spec name = scenario.network.nodes[node]

  require scenario.is_stable(routes, rank, share), scenario.are_simple(routes), node < routes.size

  claim scenario.holds_favorite(node, named, rank, share)
  claim if named.get(name) is some(route) {
    node == scenario.destination or scenario.follows_next_hop(name, route, named, rank, share)
  }

  best_link_is_best(scenario, node, routes, scenario.network.neighbors[node].size, rank, share)
}

proof fn simple_routes_are_a_valid_start<N: Key + Copy + Owned>(
  scenario: Scenario<N>,
  named: Map<N, List<N>>,
) {
  require scenario.are_simple(scenario.network.by_position(named))
  require every node, _ in named { scenario.network.positions.has(node) }
  claim scenario.is_valid_start(named)
}

proof fn stable_routes_join_up<N: Key + Copy + Owned, R: Ordered + Owned>(
  scenario: Scenario<N>,
  named: Map<N, List<N>>,
  rank: pure fn([N]) -> R?,
  share: pure fn([N], N) -> Bool,
) {
  spec routes = scenario.network.by_position(named)

  require scenario.is_stable(routes, rank, share), scenario.are_simple(routes)
  require every node, _ in named { scenario.network.positions.has(node) }

  claim every node, route in named {
    scenario.is_simple_route(node, route)
      and (node == scenario.network.nodes[scenario.destination]
        or scenario.follows_next_hop(node, route, named, rank, share))
  } by {
    // Each name has a position, and the rules are known for each position.
    stable_routes_keep_the_rules(scenario, named, scenario.network.positions[node], rank, share)
  }
}

proof fn positions_tell_routes_apart<N: Key + Copy + Owned>(
  scenario: Scenario<N>,
  a: Map<N, List<N>>,
  b: Map<N, List<N>>,
) {
  require scenario.is_valid_start(a), scenario.is_valid_start(b)
  require scenario.network.by_position(a) == scenario.network.by_position(b)
  claim a == b

  prove every node, route in a { scenario.network.positions.has(node) } by {
    prove route.size == 1 or scenario.network.has_link(route[0], route[1])
  }

  prove every node, route in b { scenario.network.positions.has(node) } by {
    prove route.size == 1 or scenario.network.has_link(route[0], route[1])
  }

  prove every node: N { a.get(node) == b.get(node) }
}

proof fn rounds_add_up<N: Key + Copy + Owned, R: Ordered + Owned>(
  scenario: Scenario<N>,
  first: [List<N>?],
  count: Int,
  more: Int,
  rank: pure fn([N]) -> R?,
  share: pure fn([N], N) -> Bool,
) {
  require first.size == scenario.network.nodes.size, count >= 0, more >= 0
  claim scenario.after_rounds(first, count + more, rank, share)
    == scenario.after_rounds(scenario.after_rounds(first, count, rank, share), more, rank, share)

  if more > 0 { rounds_add_up(scenario, first, count, more - 1, rank, share) }
}

// This is why a survey's step only has to wake the two ends of its link.
proof fn only_the_ends_notice<N: Key + Copy + Owned, R: Ordered + Owned>(
  intact: Scenario<N>,
  broken: Scenario<N>,
  link: (Size, Size),
  routes: [List<N>?],
  rank: pure fn([N]) -> R?,
  share: pure fn([N], N) -> Bool,
) {
  require intact.is_intact_form_of(broken), broken.has_only_down(link)
  require routes.size == intact.network.nodes.size
  claim every node in 0..routes.size {
    if node != link.0 and node != link.1 {
      intact.choice(node, routes, rank, share) == broken.choice(node, routes, rank, share)
    }
  }
}

proof fn waking_keeps_a_state_ready<N: Key + Copy + Owned, R: Ordered + Owned>(
  scenario: Scenario<N>,
  earlier: State<N>,
  later: State<N>,
  rank: pure fn([N]) -> R?,
  share: pure fn([N], N) -> Bool,
) {
  require scenario.is_ready_for_first_turn(earlier, rank, share), scenario.is_well_formed(later)
  require scenario.has_woken_enough(earlier, later)
  require later.routes[scenario.destination] == earlier.routes[scenario.destination]
  claim scenario.is_ready_for_first_turn(later, rank, share)

  prove every node, is_due in later.agenda.is_due {
    if not is_due {
      scenario.choice(node, later.routes, rank, share)
        == scenario.choice(node, earlier.routes, rank, share)
    }
  } by {
    a_choice_stands(scenario, node, earlier.routes, later.routes, rank, share)
  }
}

// This is why a turn only has to activate the nodes that are due.
proof fn only_the_due_move<N: Key + Copy + Owned, R: Ordered + Owned>(
  scenario: Scenario<N>,
  routes: [List<N>?],
  group: [Size],
  is_due: [Bool],
  rank: pure fn([N]) -> R?,
  share: pure fn([N], N) -> Bool,
) {
  require routes.size == scenario.network.nodes.size, is_due.size == routes.size
  require every node in group {
    node < routes.size
      and (is_due[node] or routes[node] == scenario.choice(node, routes, rank, share))
  }

  claim scenario.movers(routes, due_among(group, is_due), rank, share)
    == scenario.movers(routes, group, rank, share)

  if group.last() is some(last) {
    only_the_due_move(scenario, routes, group[..group.size - 1], is_due, rank, share)
  }
}

// And this is why a round can skip the turns in which nobody is.
proof fn idle_turns_change_nothing<N: Key + Copy + Owned, R: Ordered + Owned>(
  scenario: Scenario<N>,
  first: [List<N>?],
  from: Int,
  to: Int,
  rank: pure fn([N]) -> R?,
  share: pure fn([N], N) -> Bool,
) {
  spec seen = scenario.after_turns(first, from, rank, share)

  require first.size == scenario.network.nodes.size, 0 <= from <= to <= scenario.turns.size
  require every turn in from..to { scenario.is_content(scenario.turns[turn], seen, rank, share) }

  claim scenario.after_turns(first, to, rank, share) == seen

  if from < to {
    idle_turns_change_nothing(scenario, first, from, to - 1, rank, share)
    prove scenario.after_turn(seen, scenario.turns[to - 1], rank, share) == seen
  }
}

proof fn idle_turns_record_nothing<N: Key + Copy + Owned, R: Ordered + Owned>(
  scenario: Scenario<N>,
  first: [List<N>?],
  round: Size,
  from: Int,
  to: Int,
  rank: pure fn([N]) -> R?,
  share: pure fn([N], N) -> Bool,
) {
  spec seen = scenario.after_turns(first, from, rank, share)

  require first.size == scenario.network.nodes.size, fit_in_memory(first)
  require 0 <= from <= to <= scenario.turns.size
  require every turn in from..to { scenario.is_content(scenario.turns[turn], seen, rank, share) }

  claim scenario.changes_in_turns(first, round, to, rank, share)
    == scenario.changes_in_turns(first, round, from, rank, share)

  if from < to {
    idle_turns_record_nothing(scenario, first, round, from, to - 1, rank, share)
    idle_turns_change_nothing(scenario, first, from, to - 1, rank, share)
    movers = scenario.movers(seen, scenario.turns[to - 1], rank, share)
    prove movers.size == 0 or not movers.has(movers[0])
  }
}

proof fn idle_turns_are_content<N: Key + Copy + Owned, R: Ordered + Owned>(
  scenario: Scenario<N>,
  state: State<N>,
  to: Int,
  rank: pure fn([N]) -> R?,
  share: pure fn([N], N) -> Bool,
) {
  require scenario.is_ready_for_turn(state, rank, share), state.agenda.is_idle_until(to)
  claim every turn in state.agenda.turn..to {
    scenario.is_content(scenario.turns[turn], state.routes, rank, share)
  }
}

// Whether none of these nodes would switch.
spec fn Scenario.is_content<N, R: Ordered + Owned>(
  self,
  group: [Size],
  routes: [List<N>?],
  rank: pure fn([N]) -> R?,
  share: pure fn([N], N) -> Bool,
) -> Bool {
  routes.size == @network.nodes.size and every node in group {
    node < routes.size and routes[node] == @choice(node, routes, rank, share)
  }
}
