// Says why each node's other offers lost, once the routes have settled.

part of routes

// A neighbor that a node doesn't route through. What it has to offer is its own settled route.
pub data Loser<N> { neighbor: N, reason: Reason }

fn Scenario.all_losers<N, R: Ordered + Owned>(
  self,
  edit routes: [List<N>?],
  rank: pure fn([N]) -> R?,
  share: pure fn([N], N) -> Bool,
) -> Map<N, List<Loser<N>>> {
  proved require @is_stable(routes, rank, share) and @are_simple(routes)
  claim identical(routes, old routes)
  claim every node, name in @network.nodes {
    result.get(name) is some(found) and @are_true_losers(node, found, routes, rank, share)
  }

  var losers = Map<N, List<Loser<N>>>()
  for node, name in @network.nodes { losers[name] = @losers(node, edit routes, rank, share) }

  losers
}

fn Scenario.losers<N, R: Ordered + Owned>(
  self,
  node: Size,
  edit routes: [List<N>?],
  rank: pure fn([N]) -> R?,
  share: pure fn([N], N) -> Bool,
) -> List<Loser<N>> {
  spec links = @network.neighbors[node]

  proved require @is_stable(routes, rank, share) and @are_simple(routes) and node < routes.size
  claim identical(routes, old routes)
  claim @are_true_losers(node, result, routes, rank, share)

  proof best_link_is_best(self, node, routes, links.size, rank, share)
  winner = as_offer(routes[node], rank)
  var losers = List<Loser<N>>(), is_later_link = false
  for link, position in @network.neighbors[node] {
    invariant identical(routes, old routes)
    invariant every done in 0..link {
      is_next_hop(@network.nodes[links[done]], routes[node])
        or any loser in losers { loser.neighbor == @network.nodes[links[done]] }
    }

    invariant is_later_link
      == any done in 0..link { is_next_hop(@network.nodes[links[done]], routes[node]) }
    invariant losers.all_distinct(loser => loser.neighbor)
    invariant every loser in losers {
      every later in link..links.size { loser.neighbor != @network.nodes[links[later]] }
    }

    invariant every loser in losers {
      not is_next_hop(loser.neighbor, routes[node]) and any k, other in links {
        @network.nodes[other] == loser.neighbor
          and @is_true_reason(loser.reason, node, k, routes, rank, share)
      }
    }

    neighbor = @network.nodes[position]
    if routes[node] is some(held) and held.get(1) == neighbor {
      is_later_link = true
      continue
    }

    reason: Reason = if @is_down(node, position) {
      :link_down
    } else {
      match appraise(@network.nodes[node], edit routes[position], rank, share) {
        :unusable(flaw) => flaw
        :usable(offer) =>
          offer.why_beaten_by(winner else panic("a settled node takes some offer"), is_later_link)
      }
    }

    prove @is_true_reason(reason, node, link, routes, rank, share)
    losers.push(Loser { neighbor, reason })
  }

  losers
}
