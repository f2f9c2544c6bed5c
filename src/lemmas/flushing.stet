// Why no route crosses a link that's down once a step has settled or repeats. A node only takes a
// route over a link that's up, so after n rounds the first n hops of every route are up. Routes
// that keep coming back have been through any number of rounds. None of this is compiled.

part of routes

// Whether the first `depth` hops of this route are over links that are up.
spec fn Scenario.is_up_for(self, depth: Int, held: List<N>?) -> Bool {
  route = held else return true
  every hop in 1..route.size {
    hop > depth or not @is_down_between(route[hop - 1], route[hop])
  }
}

spec fn Scenario.are_up_for(self, depth: Int, routes: [List<N>?]) -> Bool {
  every held in routes { @is_up_for(depth, held) }
}

spec fn Scenario.start_with_their_nodes(self, routes: [List<N>?]) -> Bool {
  routes.size == @network.nodes.size and every node, held in routes {
    if held is some(route) { route.size > 0 and route[0] == @network.nodes[node] }
  }
}

proof fn a_choice_is_up_for_one_more<N: Key + Copy + Owned, R: Ordered + Owned>(
  scenario: Scenario<N>,
  node: Size,
  routes: [List<N>?],
  depth: Int,
  rank: pure fn([N]) -> R?,
  share: pure fn([N], N) -> Bool,
) {
  require scenario.start_with_their_nodes(routes),
    scenario.are_up_for(depth, routes),
    node < routes.size
  claim scenario.is_up_for(depth + 1, scenario.choice(node, routes, rank, share))
}

proof fn turns_flush<N: Key + Copy + Owned, R: Ordered + Owned>(
  scenario: Scenario<N>,
  routes: [List<N>?],
  count: Int,
  depth: Int,
  rank: pure fn([N]) -> R?,
  share: pure fn([N], N) -> Bool,
) {
  require scenario.start_with_their_nodes(routes), scenario.are_up_for(depth, routes)
  require 0 <= count <= scenario.turns.size
  claim scenario.start_with_their_nodes(scenario.after_turns(routes, count, rank, share))
  claim scenario.are_up_for(depth, scenario.after_turns(routes, count, rank, share))
  claim every turn in 0..count {
    every node in scenario.turns[turn] {
      scenario.is_up_for(depth + 1, scenario.after_turns(routes, count, rank, share)[node])
    }
  }

  if count > 0 {
    turns_flush(scenario, routes, count - 1, depth, rank, share)
    seen = scenario.after_turns(routes, count - 1, rank, share)
    prove every node in 0..seen.size {
      scenario.is_up_for(depth + 1, scenario.choice(node, seen, rank, share))
    } by {
      a_choice_is_up_for_one_more(scenario, node, seen, depth, rank, share)
    }
  }
}

proof fn rounds_flush<N: Key + Copy + Owned, R: Ordered + Owned>(
  scenario: Scenario<N>,
  routes: [List<N>?],
  count: Int,
  depth: Int,
  rank: pure fn([N]) -> R?,
  share: pure fn([N], N) -> Bool,
) {
  require scenario.are_simple(routes), scenario.are_up_for(depth, routes), count >= 0
  claim scenario.are_up_for(depth + count, scenario.after_rounds(routes, count, rank, share))

  if count > 0 {
    rounds_flush(scenario, routes, count - 1, depth, rank, share)
    rounds_keep_routes_simple(scenario, routes, count - 1, rank, share)
    rounds_keep_routes_simple(scenario, routes, count, rank, share)
    seen = scenario.after_rounds(routes, count - 1, rank, share)
    turns_flush(scenario, seen, scenario.turns.size, depth + count - 1, rank, share)

    // The order may leave the destination out, but its route has no hops.
    next = scenario.after_rounds(routes, count, rank, share)
    prove if next[scenario.destination] is some(own) { own.size == 1 }
  }
}

proof fn routes_that_come_back_are_up<N: Key + Copy + Owned, R: Ordered + Owned>(
  scenario: Scenario<N>,
  routes: [List<N>?],
  period: Int,
  depth: Int,
  rank: pure fn([N]) -> R?,
  share: pure fn([N], N) -> Bool,
) {
  require scenario.are_simple(routes), period > 0
  require scenario.after_rounds(routes, period, rank, share) == routes
  claim scenario.are_up_for(depth, routes)

  if depth > 0 {
    routes_that_come_back_are_up(scenario, routes, period, depth - 1, rank, share)
    rounds_flush(scenario, routes, period, depth - 1, rank, share)
  }
}

spec fn Scenario.are_changes_up_for(self, depth: Int, changes: [Change<N>]) -> Bool {
  every change in changes {
    @is_up_for(depth, change.before) and @is_up_for(depth, change.after)
  }
}

proof fn changes_in_turns_are_up<N: Key + Copy + Owned, R: Ordered + Owned>(
  scenario: Scenario<N>,
  routes: [List<N>?],
  round: Size,
  count: Int,
  depth: Int,
  rank: pure fn([N]) -> R?,
  share: pure fn([N], N) -> Bool,
) {
  require scenario.start_with_their_nodes(routes),
    fit_in_memory(routes),
    scenario.are_up_for(depth, routes)
  require 0 <= count <= scenario.turns.size
  claim scenario.are_changes_up_for(
    depth,
    scenario.changes_in_turns(routes, round, count, rank, share),
  )

  if count > 0 {
    changes_in_turns_are_up(scenario, routes, round, count - 1, depth, rank, share)
    turns_flush(scenario, routes, count - 1, depth, rank, share)
    seen = scenario.after_turns(routes, count - 1, rank, share)
    prove every node in 0..seen.size {
      scenario.is_up_for(depth, scenario.choice(node, seen, rank, share))
    } by {
      // Even a route that's kept is on offer, so its first hop is up.
      a_choice_is_up_for_one_more(scenario, node, seen, depth, rank, share)
    }
  }
}

proof fn changes_in_rounds_are_up<N: Key + Copy + Owned, R: Ordered + Owned>(
  scenario: Scenario<N>,
  routes: [List<N>?],
  count: Size,
  depth: Int,
  rank: pure fn([N]) -> R?,
  share: pure fn([N], N) -> Bool,
) {
  require scenario.are_simple(routes), fit_in_memory(routes), scenario.are_up_for(depth, routes)
  claim scenario.are_changes_up_for(depth, scenario.changes_in_rounds(routes, count, rank, share))

  if count > 0 {
    changes_in_rounds_are_up(scenario, routes, count - 1, depth, rank, share)
    rounds_flush(scenario, routes, count - 1, depth, rank, share)
    rounds_keep_routes_simple(scenario, routes, count - 1, rank, share)
    seen = scenario.after_rounds(routes, count - 1, rank, share)
    changes_in_turns_are_up(scenario, seen, count - 1, scenario.turns.size, depth, rank, share)
  }
}
