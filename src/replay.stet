// Plays rounds from a state that the caller gives.

part of routes

pub data Replay<N: Key> {
  changes: List<Change<N>>,
  // The route of each node that has one after the last round.
  end: Map<N, List<N>>,
}

// This node's route isn't a path along links from it to the destination, or visits a node twice.
pub data InvalidRoute<N> { node: N }

// A replay was told that this pair is down, but the network has no such link.
pub data NotALink<N> { pair: (N, N) }

// Gives the nodes the routes in `start`, and plays this many rounds. A node that's left out begins
// with no route, apart from the destination, so an empty Map replays a run from its beginning.
pub fn Scenario.replay<N, R: Ordered + Owned>(
  self,
  rank: pure fn([N]) -> R?,
  share: pure fn([N], N) -> Bool,
  start: Map<N, List<N>>,
  rounds: Size,
) -> Replay<N> fails InvalidRoute<N> {
  claim succeeds == @is_valid_start(start)
  claim if succeeds {
    @network.by_position(result.end) == @after_rounds(@starting_routes(start), rounds, rank, share)
      and @is_valid_start(result.end)
  }

  claim if succeeds {
    result.changes == @changes_in_rounds(@starting_routes(start), rounds, rank, share)
  }

  // If every node is back on its route, the caller can see that by comparing the two Maps.
  claim if succeeds
      and @after_rounds(@starting_routes(start), rounds, rank, share)
        == @network.by_position(start) {
    result.end == start
  } by {
    positions_tell_routes_apart(self, result.end, start)
  }

  claim if start.size == 0 {
    succeeds
      and @network.by_position(result.end) == @after_rounds(@first_routes(), rounds, rank, share)
  }

  var routes = @first_routes()
  for node, route in start {
    invariant routes[@destination] is some(own) and own == [@network.nodes[@destination]]
    invariant every i, name in @network.nodes {
      if start.has(name) and not _rest.has(name) {
        routes[i] == start.get(name)
      } else {
        i == @destination or routes[i] is none
      }
    }

    position = @network.positions.get(node) else fail InvalidRoute { node }
    if not @is_route(node, route) { fail InvalidRoute { node } }
    routes[position] = route
  }

  prove routes == @starting_routes(start)
  proof rounds_keep_routes_simple(self, routes, rounds, rank, share)
  var state = @state_of(routes)
  changes = @play(edit state, rounds, rank, share)
  Replay { changes, end: @network.routes_by_name(state.routes) }
}

// Like `replay`, but the links in `down` carry no offers. A route in `start` may still cross them.
pub fn Scenario.replay_with_links_down<N, R: Ordered + Owned>(
  self,
  rank: pure fn([N]) -> R?,
  share: pure fn([N], N) -> Bool,
  start: Map<N, List<N>>,
  rounds: Size,
  down: [(N, N)],
) -> Replay<N> fails InvalidRoute<N> | NotALink<N> {
  claim succeeds
    == (@is_valid_start(start) and every pair in down { @network.has_link(pair.0, pair.1) })

  // It's a replay of the same scenario with just those links down.
  claim if succeeds and @with_links_down(down) returns broken {
    last = broken.after_rounds(@starting_routes(start), rounds, rank, share)
    result.changes == broken.changes_in_rounds(@starting_routes(start), rounds, rank, share)
      and @network.by_position(result.end) == last
      and if last == @network.by_position(start) { result.end == start }
  }

  if @network.first_non_link(down) is some(pair) { fail NotALink { pair } }
  @with_links_down(down).replay(rank, share, start, rounds)
}

fn Scenario.is_route(self, node: N, path: [N]) -> Bool {
  claim result == @is_simple_route(node, path)

  not path.is_empty()
    and path[0] == node
    and path[path.size - 1] == @network.nodes[@destination]
    and Set.of(path).size == path.size
    and every hop in 1..path.size { @network.has_link(path[hop - 1], path[hop]) }
}
