// What follows once no node would switch: the routes keep the rules of a settled result, and a run
// stops on them. None of this is compiled.

part of routes

proof fn stable_routes_keep_the_rules<N: Key + Copy + Owned, R: Ordered + Owned>(
  scenario: Scenario<N>,
  named: Map<N, List<N>>,
  node: Size,
  rank: pure fn([N]) -> R?,
  share: pure fn([N], N) -> Bool,
) {
  spec routes = scenario.network.by_position(named)
  spec name = scenario.network.nodes[node]

  require scenario.is_stable(routes, rank, share), scenario.are_simple(routes), node < routes.size

  claim scenario.holds_favorite(node, named, rank, share)
  claim if named.get(name) is some(route) {
    node == scenario.destination or scenario.follows_next_hop(name, route, named, rank, share)
  }

  best_link_is_best(scenario, node, routes, scenario.network.neighbors[node].size, rank, share)
}

proof fn stable_routes_join_up<N: Key + Copy + Owned, R: Ordered + Owned>(
  scenario: Scenario<N>,
  named: Map<N, List<N>>,
  rank: pure fn([N]) -> R?,
  share: pure fn([N], N) -> Bool,
) {
  spec routes = scenario.network.by_position(named)

  require scenario.is_stable(routes, rank, share), scenario.are_simple(routes)
  require every node, _ in named { scenario.network.positions.has(node) }

  claim every node, route in named {
    scenario.is_simple_route(node, route)
      and (node == scenario.network.nodes[scenario.destination]
        or scenario.follows_next_hop(node, route, named, rank, share))
  } by {
    // Each name has a position, and the rules are known for each position.
    stable_routes_keep_the_rules(scenario, named, scenario.network.positions[node], rank, share)
  }
}

proof fn stable_routes_stay<N: Key + Copy + Owned, R: Ordered + Owned>(
  scenario: Scenario<N>,
  routes: [List<N>?],
  count: Int,
  rank: pure fn([N]) -> R?,
  share: pure fn([N], N) -> Bool,
) {
  require scenario.is_stable(routes, rank, share)
  claim scenario.after_rounds(routes, count, rank, share) == routes

  if count > 0 {
    stable_routes_stay(scenario, routes, count - 1, rank, share)
    idle_turns_change_nothing(scenario, routes, 0, scenario.turns.size, rank, share)
  }
}

proof fn rounds_add_up<N: Key + Copy + Owned, R: Ordered + Owned>(
  scenario: Scenario<N>,
  first: [List<N>?],
  count: Int,
  more: Int,
  rank: pure fn([N]) -> R?,
  share: pure fn([N], N) -> Bool,
) {
  require first.size == scenario.network.nodes.size, count >= 0, more >= 0
  claim scenario.after_rounds(first, count + more, rank, share)
    == scenario.after_rounds(scenario.after_rounds(first, count, rank, share), more, rank, share)

  if more > 0 { rounds_add_up(scenario, first, count, more - 1, rank, share) }
}

// Routes that are stable after some rounds can't have repeated before, so a run settles on them.
proof fn stable_routes_are_a_verdict<N: Key + Copy + Owned, R: Ordered + Owned>(
  scenario: Scenario<N>,
  first: [List<N>?],
  count: Size,
  rank: pure fn([N]) -> R?,
  share: pure fn([N], N) -> Bool,
) {
  spec last = scenario.after_rounds(first, count, rank, share)

  require first.size == scenario.network.nodes.size, count <= Size.max_items()
  require scenario.is_stable(last, rank, share)
  decreases count

  claim any verdict: Verdict {
    verdict.period is none
      and verdict.rounds <= count + 1
      and scenario.is_true_verdict(verdict.rounds, verdict.period, first, last, rank, share)
  }

  if range_list(0, count).first_where(
    round => scenario.is_stable(scenario.after_rounds(first, round, rank, share), rank, share)
  ) is some(sooner) {
    stable_routes_are_a_verdict(scenario, first, sooner, rank, share)
    rounds_add_up(scenario, first, sooner, count - sooner, rank, share)
    stable_routes_stay(
      scenario,
      scenario.after_rounds(first, sooner, rank, share),
      count - sooner,
      rank,
      share,
    )
  } else {
    prove every round in 0..count {
      not scenario.is_stable(scenario.after_rounds(first, round, rank, share), rank, share)
    } by {
      prove range_list(0, count)[round] == round
    }

    prove every later in 0..count + 1 {
      every earlier in 0..later {
        scenario.after_rounds(first, earlier, rank, share)
          != scenario.after_rounds(first, later, rank, share)
      }
    } by {
      rounds_add_up(scenario, first, earlier, count - later, rank, share)
      rounds_add_up(scenario, first, later, count - later, rank, share)
    }

    stable_routes_stay(scenario, last, 1, rank, share)
    rounds_add_up(scenario, first, count, 1, rank, share)
    prove scenario.has_no_verdict(first, count, rank, share)
    verdict = Verdict { rounds: count + 1, period: none }
    prove scenario.is_true_verdict(verdict.rounds, verdict.period, first, last, rank, share)
  }
}
