// Activates the nodes in the scenario's order.

part of routes

// One node's switch from one route to another. None means that it has no route.
pub data Change<N> {
  // Counts from 0 at the start of the replay or the oscillation that this belongs to.
  round: Size,
  // The position in the order of the node, or of its group. It's 0 if all nodes act at once.
  turn: Size,
  node: N,
  before: List<N>?,
  after: List<N>?,
}

// Both lists are by position.
type State<N: Owned> {
  routes: List<List<N>?>,
  // Whether a neighbor has switched since the node last chose. If not, it would only choose the
  // same route again, so its policy isn't asked.
  is_due: List<Bool>,
}

fn State.of(take routes: List<List<N>?>) -> State<N> {
  State { is_due: List.filled(routes.size, true), routes }
}

// Before the first round, only the destination has a route.
fn Scenario.first_routes(self) -> List<List<N>?> {
  List.filled_by(@network.nodes.size, node => {
    if node == @destination { some([@network.nodes[node]].list()) } else { none }
  })
}

// Plays this many rounds, and returns the changes in the order that they happened.
fn Scenario.play<N, R: Ordered + Owned>(
  self,
  edit state: State<N>,
  rounds: Size,
  rank: pure fn([N]) -> R?,
  share: pure fn([N], N) -> Bool,
) -> List<Change<N>> {
  var changes = List<Change<N>>()
  for round in 0..rounds {
    for turn, group in @turns {
      switches = @choose(edit state, group, rank, share)
      for (node, after) in take switches {
        before = replace(edit state.routes[node], after)
        changes.push(Change { round, turn, node: @network.nodes[node], before, after })
        for neighbor in @network.neighbors[node] { state.is_due[neighbor] = true }
      }
    }
  }

  changes
}

// Returns the nodes of a group that want another route, each once and with that route. No route
// changes yet, since the whole group has to choose from the same state.
fn Scenario.choose<N, R: Ordered + Owned>(
  self,
  edit state: State<N>,
  group: [Size],
  rank: pure fn([N]) -> R?,
  share: pure fn([N], N) -> Bool,
) -> List<(Size, List<N>?)> {
  var switches = List<(Size, List<N>?)>()
  for node in group {
    if not state.is_due[node] { continue }
    state.is_due[node] = false
    route = @favorite(node, state.routes, rank, share)
    if route != state.routes[node] { switches.push((node, route)) }
  }

  switches
}
