// Which links are down, and where the rest lead. A link that's down stays in the network, so it
// keeps its place in ties.

part of routes

// The positions of a link's ends. It's the same whichever end is named first.
type LinkKey = (Size, Size)

fn link_key(a: Size, b: Size) -> LinkKey { (min(a, b), max(a, b)) }

// Only call this for a pair that's a link.
fn Network.key_of(self, link: (N, N)) -> LinkKey {
  link_key(@positions[link.0], @positions[link.1])
}

fn Network.keys_of(self, links: [(N, N)]) -> Set<LinkKey> {
  claim every a, first in @nodes {
    every b, second in @nodes { result.has(link_key(a, b)) == joins(links, first, second) }
  }

  Set.of(links.map(link => @key_of(link)))
}

fn Network.first_non_link(self, pairs: [(N, N)]) -> (N, N)? {
  pairs.first_where(pair => not @has_link(pair.0, pair.1))
}

// The first test saves a plain run from looking up every offer's link.
fn Scenario.is_down(self, a: Size, b: Size) -> Bool {
  not @down.is_empty() and @down.has(link_key(a, b))
}

// Returns the same scenario with these links down, and all the others up.
fn Scenario.with_links_down(self, links: [(N, N)]) -> Scenario<N> {
  claim identical(result, Scenario { ..self, down: result.down })
  claim result.down.is_empty() == links.is_empty()
  claim every a in @network.nodes {
    every b in @network.nodes { result.is_down_between(a, b) == joins(links, a, b) }
  }

  Scenario { ..self, down: @network.keys_of(links) }
}

// Searches along working links, until it comes to the destination or another way out, or has met
// every node that it can. Returns the nodes that it met before that, and whether it found a way
// out.
fn Scenario.explore(self, start: Size, is_way_out: fn(Size) -> Bool) -> (Set<Size>, Bool) {
  proved require start < @network.nodes.size
  claim result.0.has(start)
  claim result.1 or start == @destination or @is_cut_off(result.0)

  var met = Set.of([start]), done = 0
  while done < met.size {
    invariant 0 <= done <= met.size and met.has(start)
    invariant every other in met {
      other < @network.nodes.size and (other == start or other != @destination)
    }

    invariant every i in 0..done { @has_only_links_into(met.key_at(i), met) }

    node = met.key_at(done)
    spec known = met.keys()
    for link, neighbor in @network.neighbors[node] {
      invariant known.is_prefix_of(met.keys())
      invariant every other in met {
        other < @network.nodes.size and (other == start or other != @destination)
      }

      invariant every other in @network.neighbors[node][..link] {
        @is_down(node, other) or met.has(other)
      }

      if @is_down(node, neighbor) or met.has(neighbor) { continue }
      if neighbor == @destination or is_way_out(neighbor) { return (met, true) }
      met.add(neighbor)
    }

    // The nodes that were met before are all still there, and in the same places.
    prove every i in 0..known.size { met.key_at(i) == known[i] and met.has(known[i]) }
    prove every i in 0..done { @has_only_links_into(known[i], met) }
    prove @has_only_links_into(node, met)
    done += 1
  }

  (met, false)
}

// Whether one of these pairs names the link between two nodes, either way round.
spec fn joins<N: Key + Copy + Owned>(pairs: [(N, N)], a: N, b: N) -> Bool {
  pairs.has((a, b)) or pairs.has((b, a))
}

spec fn Scenario.is_down_between(self, a: N, b: N) -> Bool {
  @network.positions.get(a) is some(first)
    and @network.positions.get(b) is some(second)
    and @is_down(first, second)
}

// Whether this scenario has every link up, and is otherwise the same as `broken`.
spec fn Scenario.is_intact_form_of(self, broken: Scenario<N>) -> Bool {
  @down.is_empty() and identical(broken, Scenario { ..self, down: broken.down })
}

// Whether no link is down but this one.
spec fn Scenario.has_only_down(self, link: (Size, Size)) -> Bool {
  link.0 < @network.nodes.size
    and link.1 < @network.nodes.size
    and every a in 0..@network.nodes.size {
      every b in 0..@network.nodes.size {
        if @is_down(a, b) { link == (a, b) or link == (b, a) }
      }
    }
}

// Whether no working link leads out of these nodes, and the destination isn't one of them.
spec fn Scenario.is_cut_off(self, part: Set<Size>) -> Bool {
  every node in part { node != @destination and @has_only_links_into(node, part) }
}

spec fn Scenario.has_only_links_into(self, node: Size, part: Set<Size>) -> Bool {
  node < @network.nodes.size and every neighbor in @network.neighbors[node] {
    @is_down(node, neighbor) or part.has(neighbor)
  }
}
