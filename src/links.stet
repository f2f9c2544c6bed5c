// Which links are down. Such a link stays in the network, so it keeps its place in ties.

part of routes

// The positions of a link's ends. It's the same whichever end is named first.
type LinkKey = (Size, Size)

fn link_key(a: Size, b: Size) -> LinkKey { (min(a, b), max(a, b)) }

// Only call this for a pair that's a link.
fn Network.key_of(self, link: (N, N)) -> LinkKey {
  link_key(@positions[link.0], @positions[link.1])
}

fn Network.keys_of(self, links: [(N, N)]) -> Set<LinkKey> {
  claim every a, first in @nodes {
    every b, second in @nodes { result.has(link_key(a, b)) == joins(links, first, second) }
  }

  Set.of(links.map(link => @key_of(link)))
}

fn Network.first_non_link(self, pairs: [(N, N)]) -> (N, N)? {
  pairs.first_where(pair => not @has_link(pair.0, pair.1))
}

fn Network.named(self, link: (Size, Size)) -> (N, N) { (@nodes[link.0], @nodes[link.1]) }

// The first test saves a plain run from looking up every offer's link.
fn Scenario.is_down(self, a: Size, b: Size) -> Bool {
  not @down.is_empty() and @down.has(link_key(a, b))
}

// Returns the same scenario with these links down, and all the others up.
fn Scenario.with_links_down(self, links: [(N, N)]) -> Scenario<N> {
  claim identical(result, Scenario { ..self, down: result.down })
  claim result.down.is_empty() == links.is_empty()
  claim every a in @network.nodes {
    every b in @network.nodes { result.is_down_between(a, b) == joins(links, a, b) }
  }

  Scenario { ..self, down: @network.keys_of(links) }
}

// Whether one of these pairs names the link between two nodes, either way round.
spec fn joins<N: Key + Copy + Owned>(pairs: [(N, N)], a: N, b: N) -> Bool {
  pairs.has((a, b)) or pairs.has((b, a))
}

spec fn Scenario.is_down_between(self, a: N, b: N) -> Bool {
  @network.positions.get(a) is some(first)
    and @network.positions.get(b) is some(second)
    and @is_down(first, second)
}
