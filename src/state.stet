// The routes as rounds are played. A survey plays a million small steps on one large state, so
// nothing here but `state_of` takes time for a node that hasn't switched.

part of routes

// The lists are by position.
type State<N: Owned> {
  routes: List<List<N>?>,
  // The routes that it began with. Only the nodes in `touched` can have others.
  origin: List<List<N>?>,
  touched: Set<Size>,
  // A hash of each route, and all of those in one.
  hashes: List<u64>,
  fingerprint: u64,
  agenda: Agenda,
}

// The routes at some moment. A node that's left out has the one from the state's origin.
type Snapshot<N> = Map<Size, List<N>?>

// Another route for a node to hold, with that route's hash. None means that it loses its route.
type Switch<N> { node: Size, route: List<N>?, hash: u64 }

fn Scenario.state_of(self, take routes: List<List<N>?>) -> State<N> {
  proved require routes.size == @network.nodes.size
  claim @is_well_formed(result) and result.routes == old routes and result.origin == old routes
  claim result.agenda.turn == 0 and every is_due in result.agenda.is_due { is_due }

  hashes = routes.map(held => @network.hash(held))
  State {
    routes,
    origin: routes,
    touched: Set(),
    hashes,
    fingerprint: combined(hashes),
    agenda: @agenda,
  }
}

// Gives a node another route, and wakes its neighbors. The node's old route and hash are left in
// `switch`, which would now undo it.
fn Scenario.make_switch(self, edit state: State<N>, edit switch: Switch<N>) {
  proved require @is_well_formed(state) and switch.node < state.routes.size
  proved require switch.hash == @network.route_hash(switch.route)
  claim @is_well_formed(state) and state.agenda.turn == old state.agenda.turn
  claim switch.node == old switch.node and switch.route == (old state.routes)[switch.node]
  claim state.routes == (old state.routes).with_item_at(switch.node, old switch.route)
  claim every i, is_due in state.agenda.is_due {
    is_due == (old state.agenda.is_due[i] or @network.neighbors[switch.node].has(i))
  }

  node = switch.node
  for neighbor in @network.neighbors[node] { state.agenda.wake(neighbor) }
  state.touched.add(node)
  proof one_hash_changes(state.hashes, node, switch.hash)
  state.fingerprint ^= state.hashes[node] ^ switch.hash
  swap(edit state.hashes[node], edit switch.hash)
  swap(edit state.routes[node], edit switch.route)
}

// Gives a node a route that it didn't choose, so it has to choose again too.
fn Scenario.impose(self, edit state: State<N>, node: Size, take route: List<N>?) {
  proved require @is_well_formed(state) and node < state.routes.size
  claim @is_well_formed(state) and @has_woken_enough(old state, state)
  claim state.routes == (old state.routes).with_item_at(node, old route)

  if state.routes[node] == route { return }
  hash = @network.hash(route)
  var switch = Switch { node, route, hash }
  @make_switch(edit state, edit switch)
  state.agenda.wake(node)
}

// Returns every node whose route may differ from the origin's, in order.
fn State.suspects(self) -> List<Size> {
  claim result.all_distinct(node => node)
  claim every node: Size { result.has(node) == @touched.has(node) }

  @touched.keys().sorted()
}

fn State.snapshot<N: Key + Copy + Owned>(self) -> Snapshot<N> {
  proved require @knows_who_switched()
  claim @fits(result) and overlaid(@origin, result) == @routes

  Map.of(@touched.keys(), node => (node, @routes[node]))
}

fn State.is_at<N: Key + Copy + Owned>(self, snapshot: Snapshot<N>) -> Bool {
  proved require @knows_who_switched() and @fits(snapshot)
  claim result == (@routes == overlaid(@origin, snapshot))

  snapshot.all((node, route) => @routes[node] == route)
    and @touched.all(node => snapshot.has(node) or @routes[node] == @origin[node])
}

fn Scenario.restore(self, edit state: State<N>, snapshot: Snapshot<N>) {
  proved require @is_well_formed(state) and state.fits(snapshot)
  claim @is_well_formed(state) and @has_woken_enough(old state, state)
  claim state.routes == overlaid(state.origin, snapshot)

  nodes = state.touched.keys() + snapshot.keys()
  for done, node in nodes {
    invariant @is_well_formed(state) and @has_woken_enough(old state, state)
    invariant every i, held in state.routes {
      held
        == if nodes[..done].has(i) {
          overlaid(state.origin, snapshot)[i]
        } else {
          old state.routes[i]
        }
    }

    @impose(edit state, node, if snapshot.has(node) { snapshot[node] } else { state.origin[node] })
  }

  state.touched = Set.of(snapshot.keys())
}

// Whether the rest of the state agrees with its routes, and with the scenario.
spec fn Scenario.is_well_formed(self, state: State<N>) -> Bool {
  state.routes.size == @network.nodes.size
    and state.knows_who_switched()
    and @network.are_hashes_of(state.hashes, state.routes)
    and state.fingerprint == xor_all(state.hashes)
    and state.agenda.is_due.size == state.routes.size
    and state.agenda.timetable.lays_out(@turns)
}

// Whether the state is well formed, and it's also safe to skip the nodes that aren't due.
spec fn Scenario.is_ready_for_turn<N, R: Ordered + Owned>(
  self,
  state: State<N>,
  rank: pure fn([N]) -> R?,
  share: pure fn([N], N) -> Bool,
) -> Bool {
  @is_well_formed(state)
    and state.routes[@destination] == @choice(@destination, state.routes, rank, share)
    and every node, held in state.routes {
      state.agenda.is_due[node] or held == @choice(node, state.routes, rank, share)
    }
}

// Whether the state is ready for a turn, and that's the first, so a round can begin.
spec fn Scenario.is_ready_for_first_turn<N, R: Ordered + Owned>(
  self,
  state: State<N>,
  rank: pure fn([N]) -> R?,
  share: pure fn([N], N) -> Bool,
) -> Bool {
  @is_ready_for_turn(state, rank, share) and state.agenda.turn == 0
}

spec fn State.knows_who_switched<N: Key + Copy + Owned>(self) -> Bool {
  @origin.size == @routes.size
    and (every node in @touched { node < @routes.size })
    and every node, held in @routes { @touched.has(node) or held == @origin[node] }
}

// Whether each node that isn't due in the later state has had no cause to choose again since the
// earlier.
spec fn Scenario.has_woken_enough(self, earlier: State<N>, later: State<N>) -> Bool {
  earlier.routes.size == @network.nodes.size
    and later.routes.size == earlier.routes.size
    and earlier.agenda.is_due.size == earlier.routes.size
    and later.agenda.is_due.size == earlier.routes.size
    and later.agenda.turn == earlier.agenda.turn
    and every node, is_due in later.agenda.is_due {
      is_due
        or (not earlier.agenda.is_due[node]
          and later.routes[node] == earlier.routes[node]
          and every other in @network.neighbors[node] {
            later.routes[other] == earlier.routes[other]
          })
    }
}

spec fn State.fits(self, snapshot: Snapshot<N>) -> Bool {
  every node, _ in snapshot { node < @routes.size }
}

// All the routes of a snapshot.
spec fn overlaid<N: Key + Copy + Owned>(origin: [List<N>?], snapshot: Snapshot<N>) -> [List<N>?] {
  claim result.size == origin.size
  claim every node, held in result {
    held == if snapshot.has(node) { snapshot[node] } else { origin[node] }
  }

  last = origin.last() else return []
  node = origin.size - 1
  overlaid(origin[..node], snapshot) + [if snapshot.has(node) { snapshot[node] } else { last }]
}
