// How one node chooses among its neighbors' offers. `routes` has each node's route, by position.

part of routes

// Why a node doesn't route through one of its neighbors. The first of these that applies is given.
pub type Reason =
  // An outage has taken the link to the neighbor down.
  | link_down
  // The neighbor has no route.
  | no_route
  // The neighbor's policy doesn't share its route with this node.
  | withheld
  // The neighbor's route already goes through this node.
  | loops
  // This node's policy gives the path no rank.
  | filtered
  // This node ranks the path worse than the one that it holds.
  | ranked_worse
  // The two paths have the same rank, and this one has more hops.
  | longer
  // They have the same rank and length, and the link to this neighbor was added later.
  | later_link
  // They have the same rank and length, and this link was added earlier, but the node is steady.
  | kept_route

type Offer<N: Owned, R: Owned> { path: List<N>, rank: R }
type Appraisal<N: Owned, R: Owned> = usable(Offer<N, R>) | unusable(Reason)

// Returns what a node could get by way of a neighbor that holds this route.
fn appraise<N: Key + Copy + Owned, R: Ordered + Owned>(
  node: N,
  neighbors_route: List<N>?,
  rank: pure fn([N]) -> R?,
  share: pure fn([N], N) -> Bool,
) -> Appraisal<N, R> {
  route = neighbors_route else return :unusable(:no_route)
  if not share(route, node) { return :unusable(:withheld) }
  if route.has(node) { return :unusable(:loops) }

  path = prepended(node, route)
  ranked = rank(path) else return :unusable(:filtered)

  // A NaN is neither better nor worse than anything, so the node would have no favorite.
  if ranked != ranked { panic("a path's rank can't be NaN") }
  :usable(Offer { path, rank: ranked })
}

fn prepended<N: Copy + Owned>(node: N, route: [N]) -> List<N> {
  var path = List<N>()
  path.reserve(route.size + 1)
  path.push(node)
  path.extend(route)
  path
}

fn Offer.beats<N, R: Ordered + Owned>(self, other: Offer<N, R>) -> Bool {
  @rank < other.rank or (@rank == other.rank and @path.size < other.path.size)
}

// Returns the route that a node would take now, and its hash. Of offers that tie, the earliest
// link's wins, unless the node stays put.
fn Scenario.favorite<N, R: Ordered + Owned>(
  self,
  node: Size,
  routes: [List<N>?],
  hashes: [u64],
  rank: pure fn([N]) -> R?,
  share: pure fn([N], N) -> Bool,
) -> (List<N>?, u64) {
  proved require node < routes.size and routes.size == @network.nodes.size
  proved require @network.are_hashes_of(hashes, routes)
  claim result.0 == @choice(node, routes, rank, share)
  claim result.1 == @network.route_hash(result.0)
  claim if node != @destination {
    @takes_best_offer(node, result.0, routes, rank, share)
      and if @steady.has(node) { @only_leaves_for_better(node, result.0, routes, rank, share) }
  } by {
    a_choice_keeps_the_rules(self, node, routes, rank, share)
  }

  name = @network.nodes[node]
  if node == @destination { return ([name].list(), hash_with(node, 0)) }

  var best: Offer<N, R>? = none, next_hop: Size = 0
  for done, neighbor in @network.neighbors[node] {
    invariant match @best_link(node, routes, done, rank, share) {
      none => best is none
      some(link) => best is some(offer)
        and next_hop == @network.neighbors[node][link]
        and routes[@network.neighbors[node][link]] is some(route)
        and offer.path == [name] + route
        and offered_rank(name, routes[@network.neighbors[node][link]], rank, share) == offer.rank
    }

    if @is_down(node, neighbor) { continue }
    :usable(offer) = appraise(name, routes[neighbor], rank, share) else continue
    if best is some(leader) and not offer.beats(leader) { continue }
    best = offer
    next_hop = neighbor
  }

  winner = take best else return (none, 0)
  proof best_link_is_best(self, node, routes, @network.neighbors[node].size, rank, share)
  if @steady.has(node) and @only_ties(node, winner, routes, rank, share) {
    return (routes[node], hashes[node])
  }

  prove routes[next_hop] is some(route) and winner.path[1..] == route
  (winner.path, hash_with(node, hashes[next_hop]))
}

// Whether a node's best offer only ties with the route that it holds. That route has to be on offer
// still, or a steady node could settle on one that no longer leads anywhere.
fn Scenario.only_ties<N, R: Ordered + Owned>(
  self,
  node: Size,
  best: Offer<N, R>,
  routes: [List<N>?],
  rank: pure fn([N]) -> R?,
  share: pure fn([N], N) -> Bool,
) -> Bool {
  spec name = @network.nodes[node]

  proved require node < routes.size and routes.size == @network.nodes.size
  claim result == any neighbor in @network.neighbors[node] {
    @offers_held_route(neighbor, node, routes, rank, share)
      and offered_rank(name, routes[neighbor], rank, share) is some(own)
      and (own < best.rank or (own == best.rank and hops(routes[neighbor]) < best.path.size))
  }

  held = routes[node] else return false
  for neighbor in @network.neighbors[node] {
    if routes[neighbor] != held[1..] or @is_down(node, neighbor) { continue }
    :usable(offer) = appraise(@network.nodes[node], routes[neighbor], rank, share) else continue
    if offer.path == held and not best.beats(offer) { return true }
  }

  false
}
