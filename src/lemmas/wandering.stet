// Why a survey needn't play a step that cuts some nodes off. The other nodes never move, and an old
// route can't stay on working links for more hops than there are nodes in the part. None of this is
// compiled.

part of routes

// Whether `broken` is this scenario with links down that cut off a part, and the baseline is one in
// which the rest didn't depend on that part.
spec fn Scenario.is_cut<N, R: Ordered + Owned>(
  self,
  broken: Scenario<N>,
  part: Set<Size>,
  baseline: [List<N>?],
  rank: pure fn([N]) -> R?,
  share: pure fn([N], N) -> Bool,
) -> Bool {
  @is_intact_form_of(broken)
    and @is_stable(baseline, rank, share)
    and broken.is_cut_off(part)
    and broken.only_loops_come_from(part, baseline)
}

proof fn the_rest_have_the_same_best_links<N: Key + Copy + Owned, R: Ordered + Owned>(
  intact: Scenario<N>,
  broken: Scenario<N>,
  part: Set<Size>,
  baseline: [List<N>?],
  routes: [List<N>?],
  node: Size,
  count: Int,
  rank: pure fn([N]) -> R?,
  share: pure fn([N], N) -> Bool,
) {
  require intact.is_cut(broken, part, baseline, rank, share), agree_outside(routes, baseline, part)
  require node < routes.size, not part.has(node), 0 <= count <= intact.network.neighbors[node].size
  claim broken.best_link(node, routes, count, rank, share)
    == intact.best_link(node, baseline, count, rank, share)
  claim every link in 0..count {
    neighbor = intact.network.neighbors[node][link]
    if broken.is_down(node, neighbor) {
      offered_rank(intact.network.nodes[node], baseline[neighbor], rank, share) is none
    } else {
      routes[neighbor] == baseline[neighbor]
    }
  }

  if count > 0 {
    the_rest_have_the_same_best_links(
      intact,
      broken,
      part,
      baseline,
      routes,
      node,
      count - 1,
      rank,
      share,
    )
    neighbor = intact.network.neighbors[node][count - 1]
    prove intact.network.neighbors[neighbor].has(node)
    prove broken.is_down(node, neighbor) or not part.has(neighbor)
  }
}

proof fn the_rest_keep_their_routes<N: Key + Copy + Owned, R: Ordered + Owned>(
  intact: Scenario<N>,
  broken: Scenario<N>,
  part: Set<Size>,
  baseline: [List<N>?],
  routes: [List<N>?],
  node: Size,
  rank: pure fn([N]) -> R?,
  share: pure fn([N], N) -> Bool,
) {
  require intact.is_cut(broken, part, baseline, rank, share), agree_outside(routes, baseline, part)
  require node < routes.size, not part.has(node)
  claim broken.choice(node, routes, rank, share) == baseline[node]

  the_rest_have_the_same_best_links(
    intact,
    broken,
    part,
    baseline,
    routes,
    node,
    intact.network.neighbors[node].size,
    rank,
    share,
  )
  prove every neighbor in intact.network.neighbors[node] {
    broken.offers_held_route(neighbor, node, routes, rank, share)
      == intact.offers_held_route(neighbor, node, baseline, rank, share)
  }

  prove broken.stays_put(node, routes, rank, share) == intact.stays_put(node, baseline, rank, share)
  prove broken.choice(node, routes, rank, share) == intact.choice(node, baseline, rank, share)
}

proof fn turns_leave_the_rest_alone<N: Key + Copy + Owned, R: Ordered + Owned>(
  intact: Scenario<N>,
  broken: Scenario<N>,
  part: Set<Size>,
  baseline: [List<N>?],
  routes: [List<N>?],
  count: Int,
  rank: pure fn([N]) -> R?,
  share: pure fn([N], N) -> Bool,
) {
  require intact.is_cut(broken, part, baseline, rank, share), agree_outside(routes, baseline, part)
  require 0 <= count <= broken.turns.size
  claim agree_outside(broken.after_turns(routes, count, rank, share), baseline, part)

  if count > 0 {
    turns_leave_the_rest_alone(intact, broken, part, baseline, routes, count - 1, rank, share)
    seen = broken.after_turns(routes, count - 1, rank, share)
    prove every node in 0..seen.size {
      if not part.has(node) { broken.choice(node, seen, rank, share) == baseline[node] }
    } by {
      the_rest_keep_their_routes(intact, broken, part, baseline, seen, node, rank, share)
    }
  }
}

proof fn rounds_leave_the_rest_alone<N: Key + Copy + Owned, R: Ordered + Owned>(
  intact: Scenario<N>,
  broken: Scenario<N>,
  part: Set<Size>,
  baseline: [List<N>?],
  count: Int,
  rank: pure fn([N]) -> R?,
  share: pure fn([N], N) -> Bool,
) {
  require intact.is_cut(broken, part, baseline, rank, share)
  claim agree_outside(broken.after_rounds(baseline, count, rank, share), baseline, part)

  if count > 0 {
    rounds_leave_the_rest_alone(intact, broken, part, baseline, count - 1, rank, share)
    seen = broken.after_rounds(baseline, count - 1, rank, share)
    turns_leave_the_rest_alone(intact, broken, part, baseline, seen, broken.turns.size, rank, share)
  }
}

proof fn working_links_stay_in_the_part<N: Key + Copy + Owned>(
  scenario: Scenario<N>,
  part: Set<Size>,
  node: Size,
  route: List<N>,
  depth: Int,
) {
  require scenario.is_cut_off(part), part.has(node), node < scenario.network.nodes.size
  require scenario.is_simple_route(scenario.network.nodes[node], route)
  require scenario.is_up_for(depth, route), 0 <= depth
  claim depth + 1 < route.size
  claim every hop in 0..depth + 1 {
    scenario.network.positions.get(route[hop]) is some(at) and part.has(at)
  }

  if depth > 0 {
    working_links_stay_in_the_part(scenario, part, node, route, depth - 1)
    prove scenario.network.has_link(route[depth - 1], route[depth])
    prove scenario.network.positions.get(route[depth]) is some(at) and part.has(at)
  }
}

proof fn old_routes_die_out<N: Key + Copy + Owned>(
  scenario: Scenario<N>,
  part: Set<Size>,
  routes: [List<N>?],
  node: Size,
) {
  require scenario.is_cut_off(part), part.has(node), node < routes.size
  require scenario.are_simple(routes), scenario.are_up_for(part.size, routes)
  claim routes[node] is none

  if routes[node] is some(route) {
    working_links_stay_in_the_part(scenario, part, node, route, part.size)
    pigeonhole(
      route[..part.size + 1],
      name => scenario.network.positions.get(name) else 0,
      part.keys(),
    )
  }
}

proof fn a_part_with_no_routes_is_stable<N: Key + Copy + Owned, R: Ordered + Owned>(
  intact: Scenario<N>,
  broken: Scenario<N>,
  part: Set<Size>,
  baseline: [List<N>?],
  last: [List<N>?],
  rank: pure fn([N]) -> R?,
  share: pure fn([N], N) -> Bool,
) {
  require intact.is_cut(broken, part, baseline, rank, share), is_erased(last, baseline, part)
  claim broken.is_stable(last, rank, share)

  prove every node, held in last {
    if not part.has(node) { held == broken.choice(node, last, rank, share) }
  } by {
    the_rest_keep_their_routes(intact, broken, part, baseline, last, node, rank, share)
  }
}

proof fn a_cut_settles<N: Key + Copy + Owned, R: Ordered + Owned>(
  intact: Scenario<N>,
  broken: Scenario<N>,
  part: Set<Size>,
  baseline: [List<N>?],
  last: [List<N>?],
  rank: pure fn([N]) -> R?,
  share: pure fn([N], N) -> Bool,
) {
  require intact.is_cut(broken, part, baseline, rank, share), is_erased(last, baseline, part)
  require broken.are_simple(baseline)
  claim any verdict: Verdict {
    verdict.period is none
      and verdict.rounds <= part.size + 1
      and broken.is_true_verdict(verdict.rounds, verdict.period, baseline, last, rank, share)
  }

  played = broken.after_rounds(baseline, part.size, rank, share)
  rounds_leave_the_rest_alone(intact, broken, part, baseline, part.size, rank, share)
  rounds_keep_routes_simple(broken, baseline, part.size, rank, share)
  rounds_flush(broken, baseline, part.size, 0, rank, share)
  prove every node, held in played {
    if part.has(node) { held is none }
  } by {
    old_routes_die_out(broken, part, played, node)
  }

  a_part_with_no_routes_is_stable(intact, broken, part, baseline, last, rank, share)
  stable_routes_are_a_verdict(broken, baseline, part.size, rank, share)
}
