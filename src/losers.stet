// Says why each node's other offers lost, once the routes have settled.

part of routes

// A neighbor that a node doesn't route through. What it has to offer is its own settled route.
pub data Loser<N> { neighbor: N, reason: Reason }

fn Scenario.all_losers<N, R: Ordered + Owned>(
  self,
  routes: [List<N>?],
  rank: pure fn([N]) -> R?,
  share: pure fn([N], N) -> Bool,
) -> Map<N, List<Loser<N>>> {
  var losers = Map<N, List<Loser<N>>>()
  for node, name in @network.nodes { losers[name] = @losers(node, routes, rank, share) }
  losers
}

fn Scenario.losers<N, R: Ordered + Owned>(
  self,
  node: Size,
  routes: [List<N>?],
  rank: pure fn([N]) -> R?,
  share: pure fn([N], N) -> Bool,
) -> List<Loser<N>> {
  winner = as_offer(routes[node], rank)
  var losers = List<Loser<N>>()
  for position in @network.neighbors[node] {
    neighbor = @network.nodes[position]
    if winner is some(held) and held.path[1] == neighbor { continue }

    reason = match appraise(@network.nodes[node], routes[position], rank, share) {
      :unusable(flaw) => flaw
      :usable(offer) => offer.why_beaten_by(winner else panic("a settled node takes some offer"))
    }

    losers.push(Loser { neighbor, reason })
  }

  losers
}

// Returns the offer that a node took. The destination's route wasn't one, and is never ranked.
fn as_offer<N: Copy + Owned, R: Owned>(held: List<N>?, rank: pure fn([N]) -> R?) -> Offer<N, R>? {
  path = try held
  if path.size < 2 { return none }
  Offer { path, rank: rank(path) else panic("a settled node only holds a path that it ranks") }
}

fn Offer.why_beaten_by<N, R: Ordered + Owned>(self, winner: Offer<N, R>) -> Reason {
  if winner.rank < @rank {
    :ranked_worse
  } else if winner.path.size < @path.size {
    :longer
  } else {
    :later_link
  }
}
