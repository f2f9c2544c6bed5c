// What a result guarantees, in terms of the result itself and not of how it was found. None of this
// is compiled.

part of routes

// All that's promised of a run that begins with the routes in `first`.
spec fn Scenario.is_true_outcome<N, R: Ordered + Owned>(
  self,
  outcome: Outcome<N>,
  first: [List<N>?],
  rank: pure fn([N]) -> R?,
  share: pure fn([N], N) -> Bool,
) -> Bool {
  match outcome {
    :settled(found) => {
      last = @network.by_position(found.routes)
      @is_true_verdict(found.rounds, none, first, last, rank, share)
        and @is_true_settlement(found, rank, share)
    }
    :oscillating(found) => {
      last = @network.by_position(found.start)
      @is_true_verdict(found.rounds, found.period, first, last, rank, share)
        and @is_true_repeat(found, rank, share)
    }
  }
}

// A run from `first` stops with the routes in `last`, after this many rounds.
spec fn Scenario.is_true_verdict<N, R: Ordered + Owned>(
  self,
  rounds: Int,
  period: Size?,
  first: [List<N>?],
  last: [List<N>?],
  rank: pure fn([N]) -> R?,
  share: pure fn([N], N) -> Bool,
) -> Bool {
  // It reaches those routes, and never plays on past a verdict.
  first.size == @network.nodes.size
    and rounds > 0
    and last == @after_rounds(first, rounds, rank, share)
    and @has_no_verdict(first, rounds - 1, rank, share)
    and match period {
      // No node would leave them. It had them before its last round, which changed nothing.
      none =>
        @is_stable(last, rank, share) and @after_rounds(first, rounds - 1, rank, share) == last
      // It leaves them, is back after the period, and was there one period before. None of the
      // rounds until the last gave a verdict, so no shorter period would do.
      some(length) => not @is_stable(last, rank, share)
        and 0 < length <= rounds
        and @after_rounds(last, length, rank, share) == last
        and @after_rounds(first, rounds - length, rank, share) == last
    }
}

spec fn Scenario.is_true_settlement<N, R: Ordered + Owned>(
  self,
  found: Settlement<N>,
  rank: pure fn([N]) -> R?,
  share: pure fn([N], N) -> Bool,
) -> Bool {
  opaque

  // Every node holds its favorite among the routes that are offered to it.
  (every node in 0..@network.nodes.size { @holds_favorite(node, found.routes, rank, share) })
    // No route visits a node twice, and each continues along its next hop's own route.
    and (every node, route in found.routes {
      @is_simple_route(node, route)
        and (node == @network.nodes[@destination]
          or @follows_next_hop(node, route, found.routes, rank, share))
    })
    and (every _, route in found.routes { @avoids_down_links(route) })
    // Each node's other neighbors are all accounted for, once each and with a true reason.
    and every node, name in @network.nodes {
      found.losers.get(name) is some(losers)
        and @are_true_losers(node, losers, @network.by_position(found.routes), rank, share)
    }
}

// The changes are exactly those of one period, `replay` accepts the start, and no route in the
// repeat crosses a link that's down.
spec fn Scenario.is_true_repeat<N, R: Ordered + Owned>(
  self,
  found: Oscillation<N>,
  rank: pure fn([N]) -> R?,
  share: pure fn([N], N) -> Bool,
) -> Bool {
  start = @network.by_position(found.start)
  found.changes == @changes_in_rounds(start, found.period, rank, share)
    and @is_valid_start(found.start)
    and @starting_routes(found.start) == start
    and (every _, route in found.start { @avoids_down_links(route) })
    and every change in found.changes {
      (if change.before is some(route) { @avoids_down_links(route) })
        and if change.after is some(route) { @avoids_down_links(route) }
    }
}

// If anything acceptable is offered to this node, it holds a route that it ranks at least as well.
spec fn Scenario.holds_favorite<N, R: Ordered + Owned>(
  self,
  node: Size,
  routes: Map<N, List<N>>,
  rank: pure fn([N]) -> R?,
  share: pure fn([N], N) -> Bool,
) -> Bool {
  require node < @network.nodes.size

  name = @network.nodes[node]
  every neighbor in @network.neighbors[node] {
    if not @is_down(node, neighbor)
        and offered_rank(name, @network.by_position(routes)[neighbor], rank, share)
          is some(offered) {
      routes.get(name) is some(route) and rank_of(route, rank) is some(held) and held <= offered
    }
  }
}

// The node takes one of its offers, if it has any, and none beats that in rank or length. Nor does
// an earlier link's tie with it, unless the node is steady and holds that route already.
spec fn Scenario.takes_best_offer<N, R: Ordered + Owned>(
  self,
  node: Size,
  chosen: List<N>?,
  routes: [List<N>?],
  rank: pure fn([N]) -> R?,
  share: pure fn([N], N) -> Bool,
) -> Bool {
  opaque

  require node < routes.size, routes.size == @network.nodes.size

  name = @network.nodes[node]
  links = @network.neighbors[node]
  route = chosen else return every neighbor in links {
    @is_down(node, neighbor) or offered_rank(name, routes[neighbor], rank, share) is none
  }

  is_kept = @steady.has(node) and chosen == routes[node]
  any taken, hop in links {
    not @is_down(node, hop)
      and routes[hop] is some(rest)
      and route == [name] + rest
      and offered_rank(name, routes[hop], rank, share) is some(best)
      and every link, other in links {
        if not @is_down(node, other)
            and offered_rank(name, routes[other], rank, share) is some(offered) {
          best <= offered
            and if best == offered {
              rest.size < route_size(routes[other])
                or (rest.size == route_size(routes[other]) and (is_kept or taken <= link))
            }
        }
      }
  }
}

// If the node's route is still on offer, it only switches to one that's ranked better or shorter.
spec fn Scenario.only_leaves_for_better<N, R: Ordered + Owned>(
  self,
  node: Size,
  chosen: List<N>?,
  routes: [List<N>?],
  rank: pure fn([N]) -> R?,
  share: pure fn([N], N) -> Bool,
) -> Bool {
  opaque

  require node < routes.size, routes.size == @network.nodes.size

  held = routes[node] else return true
  every neighbor in @network.neighbors[node] {
    if chosen != routes[node] and @offers_held_route(neighbor, node, routes, rank, share) {
      chosen is some(route)
        and rank_of(route, rank) is some(after)
        and rank_of(held, rank) is some(before)
        and (after < before or (after == before and route.size < held.size))
    }
  }
}

// The node is linked to its next hop, and the rest of its route is the one that the hop holds and
// shares with it. The node's own policy accepts the route.
spec fn Scenario.follows_next_hop<N, R: Ordered + Owned>(
  self,
  node: N,
  route: [N],
  routes: Map<N, List<N>>,
  rank: pure fn([N]) -> R?,
  share: pure fn([N], N) -> Bool,
) -> Bool {
  route.size >= 2
    and @network.has_link(node, route[1])
    and routes.get(route[1]) is some(rest)
    and route == [node] + rest
    and is_shared(rest, node, share)
    and rank_of(route, rank) is not none
}

// The route goes along links from this node to the destination, and visits no node twice.
spec fn Scenario.is_simple_route(self, node: N, route: [N]) -> Bool {
  route.size > 0
    and route[0] == node
    and route[route.size - 1] == @network.nodes[@destination]
    and (every hop in 1..route.size { @network.has_link(route[hop - 1], route[hop]) })
    and every j in 0..route.size {
      every i in 0..j { route[i] != route[j] }
    }
}

// Whether each node that has a route has a simple one.
spec fn Scenario.are_simple(self, routes: [List<N>?]) -> Bool {
  routes.size == @network.nodes.size and every node, held in routes {
    if held is some(route) { @is_simple_route(@network.nodes[node], route) }
  }
}

// Whether a run can begin with these routes.
spec fn Scenario.can_begin_with(self, routes: [List<N>?]) -> Bool {
  @are_simple(routes)
    and routes[@destination] is some(own)
    and own == [@network.nodes[@destination]]
}

spec fn Scenario.avoids_down_links(self, route: [N]) -> Bool {
  every hop in 1..route.size { not @is_down_between(route[hop - 1], route[hop]) }
}

// Whether a replay can begin with these routes.
spec fn Scenario.is_valid_start(self, start: Map<N, List<N>>) -> Bool {
  every node, route in start { @is_simple_route(node, route) }
}

// These are all of the node's neighbors but its next hop, each once and with a true reason.
spec fn Scenario.are_true_losers<N, R: Ordered + Owned>(
  self,
  node: Size,
  losers: [Loser<N>],
  routes: [List<N>?],
  rank: pure fn([N]) -> R?,
  share: pure fn([N], N) -> Bool,
) -> Bool {
  opaque

  require node < routes.size, routes.size == @network.nodes.size

  links = @network.neighbors[node]
  (every link in links {
    is_next_hop(@network.nodes[link], routes[node])
      or any loser in losers { loser.neighbor == @network.nodes[link] }
  })
    and losers.all_distinct(loser => loser.neighbor)
    and every loser in losers {
      not is_next_hop(loser.neighbor, routes[node]) and any link, neighbor in links {
        @network.nodes[neighbor] == loser.neighbor
          and @is_true_reason(loser.reason, node, link, routes, rank, share)
      }
    }
}

spec fn is_next_hop<N: Key + Copy + Owned>(neighbor: N, held: List<N>?) -> Bool {
  held is some(route) and route.size >= 2 and route[1] == neighbor
}

// Whether this is why the node doesn't use one of its links.
spec fn Scenario.is_true_reason<N, R: Ordered + Owned>(
  self,
  reason: Reason,
  node: Size,
  link: Int,
  routes: [List<N>?],
  rank: pure fn([N]) -> R?,
  share: pure fn([N], N) -> Bool,
) -> Bool {
  require node < routes.size,
    routes.size == @network.nodes.size,
    0 <= link < @network.neighbors[node].size

  name = @network.nodes[node]
  links = @network.neighbors[node]
  if @is_down(node, links[link]) { return reason is :link_down }
  offer = routes[links[link]] else return reason is :no_route
  if not is_shared(offer, name, share) { return reason is :withheld }
  if offer.has(name) { return reason is :loops }
  offered = rank_of([name] + offer, rank) else return reason is :filtered

  route = routes[node] else return false
  held = rank_of(route, rank) else return false
  match reason {
    :ranked_worse => held < offered
    :longer => held == offered and route.size < offer.size + 1
    :later_link => held == offered
      and route.size == offer.size + 1
      and any earlier in 0..link { is_next_hop(@network.nodes[links[earlier]], route) }
    :kept_route => held == offered
      and route.size == offer.size + 1
      and @steady.has(node)
      and any later in link + 1..links.size { is_next_hop(@network.nodes[links[later]], route) }
    :link_down | :no_route | :withheld | :loops | :filtered => false
  }
}

// Each of `count` rounds from `first` changes something, and ends in a state that's new.
spec fn Scenario.has_no_verdict<N, R: Ordered + Owned>(
  self,
  first: [List<N>?],
  count: Int,
  rank: pure fn([N]) -> R?,
  share: pure fn([N], N) -> Bool,
) -> Bool {
  opaque

  require first.size == @network.nodes.size

  (every round in 0..count {
    not @is_stable(@after_rounds(first, round, rank, share), rank, share)
  })
    and every later in 0..count + 1 {
      every earlier in 0..later {
        @after_rounds(first, earlier, rank, share) != @after_rounds(first, later, rank, share)
      }
    }
}

spec fn Outcome.rounds<N: Key>(self) -> Int {
  match self {
    :settled(found) => found.rounds
    :oscillating(found) => found.rounds
  }
}
