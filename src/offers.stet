// What a node makes of one neighbor's offer, and why one offer loses to another.

part of routes

// Why a node doesn't route through one of its neighbors. The first of these that applies is given.
pub type Reason =
  // An outage has taken the link to the neighbor down.
  | link_down
  // The neighbor has no route.
  | no_route
  // The neighbor's policy doesn't share its route with this node.
  | withheld
  // The neighbor's route already goes through this node.
  | loops
  // This node's policy gives the path no rank.
  | filtered
  // This node ranks the path worse than the one that it holds.
  | ranked_worse
  // The two paths have the same rank, and this one has more hops.
  | longer
  // They have the same rank and length, and the link to this neighbor was added later.
  | later_link
  // They have the same rank and length, and this link was added earlier, but the node is steady.
  | kept_route

// A path's rank, and the number of nodes on it.
type Offer<R: Owned> { rank: R, size: Size }
type Appraisal<R: Owned> = usable(Offer<R>) | unusable(Reason)

// Returns what a node could get by way of a neighbor that holds this route.
//
// `rank` needs the whole path in one list, and copying every name on it would cost far more than
// all the rest. So the node is put at the front of the neighbor's own route, for just that call.
fn appraise<N: Key + Copy + Owned, R: Ordered + Owned>(
  node: N,
  edit neighbors_route: List<N>?,
  rank: pure fn([N]) -> R?,
  share: pure fn([N], N) -> Bool,
) -> Appraisal<R> {
  claim identical(neighbors_route, old neighbors_route)

  edit route = neighbors_route else return :unusable(:no_route)
  if not share(route, node) { return :unusable(:withheld) }
  if route.has(node) { return :unusable(:loops) }

  route.insert(0, node)
  answer = rank(route)
  route.remove(0)
  ranked = take answer else return :unusable(:filtered)

  // A NaN is neither better nor worse than anything, so the node would have no favorite.
  if ranked != ranked { panic("a path's rank can't be NaN") }
  :usable(Offer { rank: ranked, size: route.size + 1 })
}

fn prepended<N: Copy + Owned>(node: N, route: [N]) -> List<N> {
  var path = List<N>()
  path.reserve(route.size + 2)  // `appraise` needs room for one more.
  path.push(node)
  path.extend(route)
  path
}

// Returns the offer that a node took. The destination's route wasn't one, and is never ranked.
fn as_offer<N: Copy + Owned, R: Owned>(held: List<N>?, rank: pure fn([N]) -> R?) -> Offer<R>? {
  path = try held
  if path.size < 2 { return none }
  Offer { rank: rank(path) else panic("a node only holds a path that it ranks"), size: path.size }
}

fn Offer.beats<R: Ordered + Owned>(self, other: Offer<R>) -> Bool {
  @rank < other.rank or (@rank == other.rank and @size < other.size)
}

fn Offer.why_beaten_by<R: Ordered + Owned>(self, winner: Offer<R>, is_later_link: Bool) -> Reason {
  if winner.rank < @rank {
    :ranked_worse
  } else if winner.size < @size {
    :longer
  } else if is_later_link {
    :later_link
  } else {
    :kept_route
  }
}
