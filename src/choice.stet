// How one node chooses among its neighbors' offers. `routes` has each node's route, by position.

part of routes

// Returns the switch that a node would make now, or none if it already holds its favorite. Of
// offers that tie, the earliest link's wins, unless the node stays put.
fn Scenario.wanted_switch<N, R: Ordered + Owned>(
  self,
  node: Size,
  edit routes: [List<N>?],
  hashes: [u64],
  rank: pure fn([N]) -> R?,
  share: pure fn([N], N) -> Bool,
) -> Switch<N>? {
  spec chosen = @choice(node, old routes, rank, share)

  proved require node < routes.size and routes.size == @network.nodes.size and node != @destination
  proved require @network.are_hashes_of(hashes, routes)
  claim identical(routes, old routes)
  claim (result is none) == (chosen == routes[node])
  claim if result is some(switch) {
    switch.node == node and switch.route == chosen and switch.hash == @network.route_hash(chosen)
  }

  claim @takes_best_offer(node, chosen, routes, rank, share)
      and if @steady.has(node) { @only_leaves_for_better(node, chosen, routes, rank, share) } by {
    a_choice_keeps_the_rules(self, node, routes, rank, share)
  }

  (next_hop, winner) = @best_offer(node, edit routes, rank, share) else {
    // With no usable offer, a node loses any route that it has.
    if routes[node] is none { return none }
    return Switch { node, route: none, hash: @network.hash(none) }
  }

  if @steady.has(node) and @only_ties(node, winner, edit routes, rank, share) { return none }

  name = @network.nodes[node]
  route = routes[next_hop] else panic("an offer is of a route")
  prove chosen == [name] + route
  if routes[node] is some(held) and held[1..] == route and held[0] == name { return none }
  path = prepended(name, route)
  proof a_hash_builds_on_the_next_hops(@network, node, route, path)
  Switch { node, route: path, hash: hash_with(node, hashes[next_hop]) }
}

// Returns the neighbor that has the best offer, or the earliest of those that tie, and that offer.
fn Scenario.best_offer<N, R: Ordered + Owned>(
  self,
  node: Size,
  edit routes: [List<N>?],
  rank: pure fn([N]) -> R?,
  share: pure fn([N], N) -> Bool,
) -> (Size, Offer<R>)? {
  proved require node < routes.size and routes.size == @network.nodes.size
  claim identical(routes, old routes)
  claim @is_best_offer(result, node, old routes, @network.neighbors[node].size, rank, share)

  // In a large network, most of the time goes on waiting for these. This way the waits overlap.
  for neighbor in @network.neighbors[node] {
    if routes[neighbor] is some(route) { route.prefetch(0) }
  }

  var best: (Size, Offer<R>)? = none
  for done, neighbor in @network.neighbors[node] {
    invariant identical(routes, old routes)
    invariant @is_best_offer(best, node, old routes, done, rank, share)

    if @is_down(node, neighbor) { continue }
    :usable(offer) =
      appraise(@network.nodes[node], edit routes[neighbor], rank, share) else continue
    if best is some((_, leader)) and not offer.beats(leader) { continue }
    best = (neighbor, offer)
  }

  best
}

// Whether this is the best offer on a node's first `count` links.
spec fn Scenario.is_best_offer<N, R: Ordered + Owned>(
  self,
  best: (Size, Offer<R>)?,
  node: Size,
  routes: [List<N>?],
  count: Int,
  rank: pure fn([N]) -> R?,
  share: pure fn([N], N) -> Bool,
) -> Bool {
  require node < routes.size,
    routes.size == @network.nodes.size,
    0 <= count <= @network.neighbors[node].size

  link = @best_link(node, routes, count, rank, share) else return best is none
  best is some((hop, offer))
    and hop == @network.neighbors[node][link]
    and offered_rank(@network.nodes[node], routes[hop], rank, share) == offer.rank
    and offer.size == route_size(routes[hop]) + 1
}

// Whether a node's best offer only ties with the route that it holds. That route has to be on offer
// still, or a steady node could settle on one that no longer leads anywhere.
fn Scenario.only_ties<N, R: Ordered + Owned>(
  self,
  node: Size,
  best: Offer<R>,
  edit routes: [List<N>?],
  rank: pure fn([N]) -> R?,
  share: pure fn([N], N) -> Bool,
) -> Bool {
  spec name = @network.nodes[node]

  proved require node < routes.size and routes.size == @network.nodes.size
  claim identical(routes, old routes)
  claim result == any neighbor in @network.neighbors[node] {
    @offers_held_route(neighbor, node, routes, rank, share)
      and offered_rank(name, routes[neighbor], rank, share) is some(own)
      and (own < best.rank or (own == best.rank and route_size(routes[neighbor]) < best.size))
  }

  for neighbor in @network.neighbors[node] {
    invariant identical(routes, old routes)

    held = routes[node] else return false
    if routes[neighbor] != held[1..]
        or held[0] != @network.nodes[node]
        or @is_down(node, neighbor) {
      continue
    }

    :usable(offer) =
      appraise(@network.nodes[node], edit routes[neighbor], rank, share) else continue
    if not best.beats(offer) { return true }
  }

  false
}
