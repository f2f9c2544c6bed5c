// A state's fingerprint depends only on its routes, which is why a run can't miss a repeat.
//
// A route's hash is built on its next hop's, so a switch costs one step however long its route is.
// That matters once the destination is cut off, when old routes can grow to visit most of the
// nodes.

part of routes

fn combined(hashes: [u64]) -> u64 {
  claim result == xor_all(hashes)

  var fingerprint: u64 = 0
  for hash in hashes { fingerprint ^= hash }

  fingerprint
}

fn Network.hash(self, held: List<N>?) -> u64 {
  claim result == @route_hash(held)

  route = held else return 0
  var hash: u64 = 0
  for node in reverse route { hash = hash_with(@positions[node], hash) }

  hash
}

// Returns the hash of a route from this node, given the hash of the rest of it.
fn hash_with(node: Size, rest: u64) -> u64 { splitmix.mix(rest +% splitmix.increment +% u64(node)) }

spec fn Network.path_hash(self, path: [N]) -> u64 {
  first = path.first() else return 0
  hash_with(@positions.get(first) else 0, @path_hash(path[1..]))
}

spec fn Network.route_hash(self, held: List<N>?) -> u64 {
  opaque

  route = held else return 0
  @path_hash(route)
}

spec fn Network.are_hashes_of(self, hashes: [u64], routes: [List<N>?]) -> Bool {
  hashes.size == routes.size and every node, held in routes { hashes[node] == @route_hash(held) }
}

spec fn xor_all(hashes: [u64]) -> u64 {
  last = hashes.last() else return 0
  xor_all(hashes[..hashes.size - 1]) ^ last
}

// The fingerprint that a run has whenever it's in this state.
spec fn Network.fingerprint_of(self, routes: [List<N>?]) -> u64 {
  opaque

  xor_all(routes.map(held => @route_hash(held)))
}

proof fn a_fingerprint_is_of_the_routes<N: Key + Copy + Owned>(
  network: Network<N>,
  state: State<N>,
) {
  require network.are_hashes_of(state.hashes, state.routes)
  claim xor_all(state.hashes) == network.fingerprint_of(state.routes)
}

// This is why a switch can update the fingerprint in one step.
proof fn one_hash_changes(hashes: [u64], node: Int, hash: u64) {
  require 0 <= node < hashes.size
  claim xor_all(hashes.with_item_at(node, hash)) == xor_all(hashes) ^ (hashes[node] ^ hash)

  last = hashes.size - 1
  if node < last {
    one_hash_changes(hashes[..last], node, hash)
  } else {
    prove hashes.with_item_at(node, hash)[..last] == hashes[..last]
  }
}

proof fn a_hash_builds_on_the_next_hops<N: Key + Copy + Owned>(
  network: Network<N>,
  node: Size,
  route: List<N>,
  path: List<N>,
) {
  require node < network.nodes.size, path == [network.nodes[node]] + route
  claim network.route_hash(path) == hash_with(node, network.route_hash(route))

  // `route_hash` is opaque, so this step helps to open it.
  prove path[1..] == route and network.positions.get(path[0]) == node
}
