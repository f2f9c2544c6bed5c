// What activating the nodes means, for claims to refer to. None of this is compiled. It has every
// activated node choose again, with no shortcuts, and `routes` has each node's route by position.

part of routes

// Claims ask a policy through these two, since it may panic on a path that a run would never give
// it, such as an empty one. They're its own answers wherever it has any.
spec fn rank_of<N: Key + Copy + Owned, R: Ordered + Owned>(
  path: [N],
  rank: pure fn([N]) -> R?,
) -> R? {
  if path.size <= Size.max_items() { ask_rank(path, rank) } else { none }
}

spec fn is_shared<N: Key + Copy + Owned>(
  route: [N],
  to: N,
  share: pure fn([N], N) -> Bool,
) -> Bool {
  route.size <= Size.max_items() and ask_share(route, to, share) == true
}

// To a proof, an ordinary function's optional result is none if the call doesn't return.
fn ask_rank<N, R: Owned>(path: [N], rank: pure fn([N]) -> R?) -> R? { rank(path) }

fn ask_share<N>(route: [N], to: N, share: pure fn([N], N) -> Bool) -> Bool? { share(route, to) }

// What a node thinks of the path through a neighbor that holds this route, or none if that path
// isn't offered, would loop or is filtered out.
spec fn offered_rank<N: Key + Copy + Owned, R: Ordered + Owned>(
  node: N,
  held: List<N>?,
  rank: pure fn([N]) -> R?,
  share: pure fn([N], N) -> Bool,
) -> R? {
  claim if result is not none { held is some(route) and route.size < Size.max_items() }

  route = try held
  if is_shared(route, node, share) and not route.has(node) {
    rank_of([node] + route, rank)
  } else {
    none
  }
}

// The number of nodes on a route, which is how the code measures it too. That's one more than its
// hops, so it orders routes the same way. It's 0 if there's no route.
spec fn route_size<N: Key + Copy + Owned>(held: List<N>?) -> Int {
  if held is some(route) { route.size } else { 0 }
}

// Which of a node's first `count` links has the best offer. One that's down has no offer.
spec fn Scenario.best_link<N, R: Ordered + Owned>(
  self,
  node: Size,
  routes: [List<N>?],
  count: Int,
  rank: pure fn([N]) -> R?,
  share: pure fn([N], N) -> Bool,
) -> Int? {
  require node < routes.size,
    routes.size == @network.nodes.size,
    0 <= count <= @network.neighbors[node].size
  claim if result is some(link) {
    0 <= link < count
      and not @is_down(node, @network.neighbors[node][link])
      and offered_rank(@network.nodes[node], routes[@network.neighbors[node][link]], rank, share)
        is not none
  }

  if count == 0 { return none }
  neighbors = @network.neighbors[node]
  leader = @best_link(node, routes, count - 1, rank, share)
  if @is_down(node, neighbors[count - 1]) { return leader }
  held = routes[neighbors[count - 1]]
  offered = offered_rank(@network.nodes[node], held, rank, share) else return leader
  link = leader else return count - 1
  leading =
    offered_rank(@network.nodes[node], routes[neighbors[link]], rank, share) else return leader
  is_better = offered < leading
    or (offered == leading and route_size(held) < route_size(routes[neighbors[link]]))
  if is_better { count - 1 } else { leader }
}

// Whether this neighbor offers the node the very route that it holds, and the node accepts it.
spec fn Scenario.offers_held_route<N, R: Ordered + Owned>(
  self,
  neighbor: Size,
  node: Size,
  routes: [List<N>?],
  rank: pure fn([N]) -> R?,
  share: pure fn([N], N) -> Bool,
) -> Bool {
  require node < routes.size, neighbor < routes.size, routes.size == @network.nodes.size

  not @is_down(node, neighbor)
    and offered_rank(@network.nodes[node], routes[neighbor], rank, share) is not none
    and routes[neighbor] is some(rest)
    and routes[node] is some(held)
    and held == [@network.nodes[node]] + rest
}

// Whether the node is steady, is still offered its route, and has a best offer that ties with that.
spec fn Scenario.stays_put<N, R: Ordered + Owned>(
  self,
  node: Size,
  routes: [List<N>?],
  rank: pure fn([N]) -> R?,
  share: pure fn([N], N) -> Bool,
) -> Bool {
  require node < routes.size, routes.size == @network.nodes.size

  name = @network.nodes[node]
  neighbors = @network.neighbors[node]
  link = @best_link(node, routes, neighbors.size, rank, share) else return false
  best = routes[neighbors[link]]
  @steady.has(node) and any neighbor in neighbors {
    @offers_held_route(neighbor, node, routes, rank, share)
      and offered_rank(name, routes[neighbor], rank, share) == offered_rank(name, best, rank, share)
      and route_size(routes[neighbor]) == route_size(best)
  }
}

// The route that a node takes if it's activated.
spec fn Scenario.choice<N, R: Ordered + Owned>(
  self,
  node: Size,
  routes: [List<N>?],
  rank: pure fn([N]) -> R?,
  share: pure fn([N], N) -> Bool,
) -> List<N>? {
  require node < routes.size, routes.size == @network.nodes.size
  claim if result is some(route) { route.size <= Size.max_items() }

  if node == @destination { return [@network.nodes[node]] }
  if @stays_put(node, routes, rank, share) { return routes[node] }
  link = try @best_link(node, routes, @network.neighbors[node].size, rank, share)
  route = try routes[@network.neighbors[node][link]]
  [@network.nodes[node]] + route
}

spec fn Scenario.after_turn<N, R: Ordered + Owned>(
  self,
  routes: [List<N>?],
  group: [Size],
  rank: pure fn([N]) -> R?,
  share: pure fn([N], N) -> Bool,
) -> [List<N>?] {
  opaque

  require routes.size == @network.nodes.size, every node in group { node < routes.size }
  claim result.size == routes.size
  claim every node in 0..routes.size {
    result[node] == if group.has(node) { @choice(node, routes, rank, share) } else { routes[node] }
  }

  last = group.last() else return routes
  others = @after_turn(routes, group[..group.size - 1], rank, share)
  others.with_item_at(last, @choice(last, routes, rank, share))
}

// A proof's lists have no limit on their size, but the routes in a Change do.
spec fn fit_in_memory<N: Key + Copy + Owned>(routes: [List<N>?]) -> Bool {
  every held in routes {
    if held is some(route) { route.size <= Size.max_items() }
  }
}

// The routes after the first `count` turns of a round.
spec fn Scenario.after_turns<N, R: Ordered + Owned>(
  self,
  routes: [List<N>?],
  count: Int,
  rank: pure fn([N]) -> R?,
  share: pure fn([N], N) -> Bool,
) -> [List<N>?] {
  require routes.size == @network.nodes.size, 0 <= count <= @turns.size
  claim result.size == routes.size
  claim if fit_in_memory(routes) { fit_in_memory(result) }

  if count == 0 { return routes }
  @after_turn(@after_turns(routes, count - 1, rank, share), @turns[count - 1], rank, share)
}

spec fn Scenario.after_rounds<N, R: Ordered + Owned>(
  self,
  routes: [List<N>?],
  count: Int,
  rank: pure fn([N]) -> R?,
  share: pure fn([N], N) -> Bool,
) -> [List<N>?] {
  require routes.size == @network.nodes.size
  claim result.size == routes.size
  claim if fit_in_memory(routes) { fit_in_memory(result) }

  if count <= 0 { return routes }
  @after_turns(@after_rounds(routes, count - 1, rank, share), @turns.size, rank, share)
}

// The nodes of a group that switch when it's activated, each where it's first named.
spec fn Scenario.movers<N, R: Ordered + Owned>(
  self,
  routes: [List<N>?],
  group: [Size],
  rank: pure fn([N]) -> R?,
  share: pure fn([N], N) -> Bool,
) -> [Size] {
  require routes.size == @network.nodes.size, every node in group { node < routes.size }
  claim every node in result { node < routes.size and group.has(node) }
  claim every node in group {
    result.has(node) == (@choice(node, routes, rank, share) != routes[node])
  }

  claim result.all_distinct(node => node)

  last = group.last() else return []
  others = @movers(routes, group[..group.size - 1], rank, share)
  if others.has(last) or @choice(last, routes, rank, share) == routes[last] { return others }
  others + [last]
}

// What changes in one turn that begins with these routes.
spec fn Scenario.changes_in_turn<N, R: Ordered + Owned>(
  self,
  routes: [List<N>?],
  round: Size,
  turn: Size,
  rank: pure fn([N]) -> R?,
  share: pure fn([N], N) -> Bool,
) -> [Change<N>] {
  opaque

  require routes.size == @network.nodes.size, fit_in_memory(routes), turn < @turns.size

  @movers(routes, @turns[turn], rank, share).map(node => Change {
    round,
    turn,
    node: @network.nodes[node],
    before: routes[node],
    after: @choice(node, routes, rank, share),
  })
}

// What changes in the first `count` turns of a round that begins with these routes.
spec fn Scenario.changes_in_turns<N, R: Ordered + Owned>(
  self,
  routes: [List<N>?],
  round: Size,
  count: Int,
  rank: pure fn([N]) -> R?,
  share: pure fn([N], N) -> Bool,
) -> [Change<N>] {
  require routes.size == @network.nodes.size, fit_in_memory(routes), 0 <= count <= @turns.size

  if count == 0 { return [] }
  seen = @after_turns(routes, count - 1, rank, share)
  @changes_in_turns(routes, round, count - 1, rank, share)
    + @changes_in_turn(seen, round, count - 1, rank, share)
}

spec fn Scenario.changes_in_rounds<N, R: Ordered + Owned>(
  self,
  routes: [List<N>?],
  count: Size,
  rank: pure fn([N]) -> R?,
  share: pure fn([N], N) -> Bool,
) -> [Change<N>] {
  require routes.size == @network.nodes.size, fit_in_memory(routes)

  if count == 0 { return [] }
  seen = @after_rounds(routes, count - 1, rank, share)
  @changes_in_rounds(routes, count - 1, rank, share)
    + @changes_in_turns(seen, count - 1, @turns.size, rank, share)
}

// Whether none of these nodes would switch.
spec fn Scenario.is_content<N, R: Ordered + Owned>(
  self,
  group: [Size],
  routes: [List<N>?],
  rank: pure fn([N]) -> R?,
  share: pure fn([N], N) -> Bool,
) -> Bool {
  routes.size == @network.nodes.size and every node in group {
    node < routes.size and routes[node] == @choice(node, routes, rank, share)
  }
}

// Whether no node would switch if it were activated.
spec fn Scenario.is_stable<N, R: Ordered + Owned>(
  self,
  routes: [List<N>?],
  rank: pure fn([N]) -> R?,
  share: pure fn([N], N) -> Bool,
) -> Bool {
  routes.size == @network.nodes.size
    and every node, held in routes { held == @choice(node, routes, rank, share) }
}

// Turns the routes in a result into the form that's used here.
spec fn Network.by_position(self, named: Map<N, List<N>>) -> [List<N>?] {
  claim result.size == @nodes.size
  claim every node, name in @nodes { result[node] == named.get(name) }

  @nodes.map(name => if named.get(name) is some(route) { some(copy route) } else { none })
}

// The routes that a replay begins with. The destination has its own, even if it's left out.
spec fn Scenario.starting_routes(self, start: Map<N, List<N>>) -> [List<N>?] {
  claim result.size == @network.nodes.size

  @network.by_position(start).with_item_at(@destination, @first_routes()[@destination])
}
