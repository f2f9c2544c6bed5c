// Why routes stay loop-free paths to the destination, so that a replay accepts them. None of this
// is compiled.

part of routes

proof fn a_choice_is_simple<N: Key + Copy + Owned, R: Ordered + Owned>(
  scenario: Scenario<N>,
  node: Size,
  routes: [List<N>?],
  rank: pure fn([N]) -> R?,
  share: pure fn([N], N) -> Bool,
) {
  require scenario.are_simple(routes), node < routes.size
  claim if scenario.choice(node, routes, rank, share) is some(route) {
    scenario.is_simple_route(scenario.network.nodes[node], route)
  }
}

proof fn turns_keep_routes_simple<N: Key + Copy + Owned, R: Ordered + Owned>(
  scenario: Scenario<N>,
  routes: [List<N>?],
  count: Int,
  rank: pure fn([N]) -> R?,
  share: pure fn([N], N) -> Bool,
) {
  require scenario.are_simple(routes), 0 <= count <= scenario.turns.size
  claim scenario.are_simple(scenario.after_turns(routes, count, rank, share))

  if count > 0 {
    turns_keep_routes_simple(scenario, routes, count - 1, rank, share)
    seen = scenario.after_turns(routes, count - 1, rank, share)
    prove every node, name in scenario.network.nodes {
      if scenario.choice(node, seen, rank, share) is some(route) {
        scenario.is_simple_route(name, route)
      }
    } by {
      a_choice_is_simple(scenario, node, seen, rank, share)
    }
  }
}

proof fn rounds_keep_routes_simple<N: Key + Copy + Owned, R: Ordered + Owned>(
  scenario: Scenario<N>,
  routes: [List<N>?],
  count: Int,
  rank: pure fn([N]) -> R?,
  share: pure fn([N], N) -> Bool,
) {
  require scenario.are_simple(routes)
  claim scenario.are_simple(scenario.after_rounds(routes, count, rank, share))

  if count > 0 {
    rounds_keep_routes_simple(scenario, routes, count - 1, rank, share)
    turns_keep_routes_simple(
      scenario,
      scenario.after_rounds(routes, count - 1, rank, share),
      scenario.turns.size,
      rank,
      share,
    )
  }
}

proof fn simple_routes_are_a_valid_start<N: Key + Copy + Owned>(
  scenario: Scenario<N>,
  named: Map<N, List<N>>,
) {
  require scenario.are_simple(scenario.network.by_position(named))
  require every node, _ in named { scenario.network.positions.has(node) }
  claim scenario.is_valid_start(named)
}

proof fn positions_tell_routes_apart<N: Key + Copy + Owned>(
  scenario: Scenario<N>,
  a: Map<N, List<N>>,
  b: Map<N, List<N>>,
) {
  require scenario.is_valid_start(a), scenario.is_valid_start(b)
  require scenario.network.by_position(a) == scenario.network.by_position(b)
  claim a == b

  prove every node, route in a { scenario.network.positions.has(node) } by {
    prove route.size == 1 or scenario.network.has_link(route[0], route[1])
  }

  prove every node, route in b { scenario.network.positions.has(node) } by {
    prove route.size == 1 or scenario.network.has_link(route[0], route[1])
  }

  prove every node: N { a.get(node) == b.get(node) }
}
