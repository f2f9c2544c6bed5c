// The graph. Inside the package, a node is known by its position in `nodes`.

part of routes

// Nodes, and the two-way links between them. N is whatever names a node, such as Text or Int.
pub type Network<N: Key + Copy + Owned> {
  // In the order that they were first mentioned.
  pub readonly nodes: List<N>,
  positions: Map<N, Size>,
  // Each node's neighbors, in the order that their links were added.
  neighbors: List<List<Size>>,
  // Each link once, in the order and the way round that it was first added.
  links: List<(Size, Size)>,
}
  claim @neighbors.size == @nodes.size
  claim every position, node in @nodes { @positions.get(node) == position }
  claim every node, position in @positions { position < @nodes.size and @nodes[position] == node }
  // Every link goes both ways.
  claim every position, list in @neighbors {
    every neighbor in list {
      neighbor < @neighbors.size and @neighbors[neighbor].has(position)
    }
  }
  // No node has the same neighbor twice.
  claim every list in @neighbors { list.all_distinct(neighbor => neighbor) }
  // The links are just the pairs of neighbors.
  claim every link in @links {
    link.0 < @neighbors.size and link.1 < @neighbors.size and @neighbors[link.0].has(link.1)
  }
  claim every position, list in @neighbors {
    every neighbor in list {
      @links.has((position, neighbor)) or @links.has((neighbor, position))
    }
  }

pub data SelfLink<N> { node: N }

pub fn Network.new() -> Network<N> {
  Network { nodes: [], positions: Map(), neighbors: [], links: [] }
}

// Returns the network that has these links, and the nodes at their ends.
pub fn Network.of(links: [(N, N)]) -> Network<N> fails SelfLink<N> {
  claim fails == links.any(link => link.0 == link.1)
  claim if succeeds {
    every a: N {
      every b: N {
        result.has_link(a, b) == (links.has((a, b)) or links.has((b, a)))
      }
    }
  }

  claim if succeeds {
    every node: N { result.linked_to(node) == neighbors_in(links, node) }
  }

  var network = Network<N>.new()
  for done, (from, to) in links {
    invariant every node: N { network.linked_to(node) == neighbors_in(links[..done], node) }
    invariant every a: N {
      every b: N {
        network.has_link(a, b) == (links[..done].has((a, b)) or links[..done].has((b, a)))
      }
    }

    network.add_link(from, to)
  }

  network
}

// Adds a node, unless it's already there. This is only needed for a node that has no links.
pub fn Network.add_node(edit self, node: N) {
  claim @nodes == with_new(old @nodes, node)
  claim every other: N { @linked_to(other) == (old self).linked_to(other) }

  _ = @find_or_add(node)
}

// Links two nodes, unless they're already linked, and adds whichever of them is new.
pub fn Network.add_link(edit self, a: N, b: N) fails SelfLink<N> {
  claim fails == (a == b)
  claim every x: N {
    every y: N {
      @has_link(x, y)
        == ((old self).has_link(x, y)
          or (succeeds and ((x == a and y == b) or (x == b and y == a))))
    }
  }

  claim if fails { identical(self, old self) }
  claim if succeeds { @nodes == with_new(with_new(old @nodes, a), b) }

  // A new link comes last at both of its ends, so it loses ties to the earlier ones.
  claim if succeeds {
    every node: N {
      @linked_to(node) == with_link((old self).linked_to(node), node, (a, b))
    }
  }

  if a == b { fail SelfLink { node: a } }
  if @has_link(a, b) { return }

  first = @find_or_add(a)
  second = @find_or_add(b)
  @neighbors[first].push(second)
  @neighbors[second].push(first)
  @links.push((first, second))
}

pub fn Network.has_link(self, a: N, b: N) -> Bool {
  claim result == @linked_to(a).has(b)

  first = @positions.get(a) else return false
  second = @positions.get(b) else return false

  // Searching the shorter list keeps a hub's many links cheap to add.
  if @neighbors[first].size <= @neighbors[second].size {
    @neighbors[first].has(second)
  } else {
    @neighbors[second].has(first)
  }
}

fn Network.find_or_add(edit self, node: N) -> Size {
  if @positions.get(node) is some(position) { return position }

  position = @nodes.size
  @nodes.push(node)
  @positions[node] = position
  @neighbors.push([])
  position
}

// A node's neighbors by name, in the order that breaks ties.
spec fn Network.linked_to(self, node: N) -> [N] {
  position = @positions.get(node) else return []
  @neighbors[position].map(neighbor => @nodes[neighbor])
}

// The nodes that these links join to this one, each where it first comes.
spec fn neighbors_in<N: Key + Copy + Owned>(links: [(N, N)], node: N) -> [N] {
  link = links.last() else return []
  with_link(neighbors_in(links[..links.size - 1], node), node, link)
}

spec fn with_link<N: Key + Copy + Owned>(neighbors: [N], node: N, link: (N, N)) -> [N] {
  if node == link.0 { return with_new(neighbors, link.1) }
  if node == link.1 { with_new(neighbors, link.0) } else { neighbors }
}

spec fn with_new<N: Key + Copy + Owned>(nodes: [N], node: N) -> [N] {
  if nodes.has(node) { nodes } else { nodes + [node] }
}
