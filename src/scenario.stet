// Everything about a run apart from the policy, checked once where it comes in.

part of routes

// When each node is activated. One pass through the order is a round, and rounds repeat. A node may
// appear more than once, and only the destination may be left out.
pub type Order<N> =
  // Each node sees what the ones before it chose.
  | one_by_one(List<N>)
  // Every node chooses from the same state, and then they all switch together.
  | all_at_once
  // The groups go one by one, and the nodes of a group act at once.
  | in_groups(List<List<N>>)

pub type ScenarioError<N> =
  // The destination, the order or a steady mark names a node that isn't in the network.
  | unknown_node(N)
  // The order leaves this node out, so a run could stop while it still wanted to switch.
  | never_activated(N)

// A network, the node that everyone wants to reach, an order of activation, and who's steady.
pub type Scenario<N: Key + Copy + Owned> {
  pub readonly network: Network<N>,
  destination: Size,
  // For each turn of a round, the nodes that act in it.
  turns: List<List<Size>>,
  // The agenda that each run begins with.
  agenda: Agenda,
  // The nodes that stay put on a tie.
  steady: Set<Size>,
  // The links that carry no offers. There are none in a Scenario that a caller holds.
  down: Set<LinkKey>,
}
  claim @destination < @network.nodes.size
  claim every group in @turns {
    every node in group { node < @network.nodes.size }
  }
  claim @agenda.timetable.lays_out(@turns) and @agenda.is_due.size == @network.nodes.size
  claim @agenda.turn == 0 and every is_due in @agenda.is_due { is_due }
  claim every node in 0..@network.nodes.size {
    node == @destination or any group in @turns { group.has(node) }
  }

// A node in `steady` keeps its route for as long as that's on offer, unless another beats it in
// rank or length.
pub fn Scenario.new(
  take network: Network<N>,
  destination: N,
  order: Order<N>,
  steady: [N] = [],
) -> Scenario<N> fails ScenarioError<N> {
  claim if succeeds {
    identical(result.network, old network)
      and result.network.nodes[result.destination] == destination
  }

  claim if succeeds { result.network.follows(result.turns, order) }
  claim if succeeds { result.down.is_empty() }
  claim if succeeds {
    every node, name in result.network.nodes { result.steady.has(node) == steady.has(name) }
  }

  // It's refused only for a node that's unknown or left out.
  claim succeeds
    == ((old network).nodes.has(destination)
      and (old network).knows_all(order)
      and (every node in steady { (old network).nodes.has(node) })
      and every node in (old network).nodes { node == destination or order.activates(node) })

  target = network.position(destination)
  turns = network.turns(order)

  var is_activated = List.filled(network.nodes.size, false)
  for turn, group in turns {
    invariant every i, is_marked in is_activated {
      if is_marked {
        any some_group in turns { some_group.has(i) }
      }
    }

    invariant every earlier in 0..turn {
      every node in turns[earlier] { is_activated[node] }
    }

    for node in group { is_activated[node] = true }
  }

  prove every node, name in network.nodes {
    if order.activates(name) { is_activated[node] }
  }

  for node, name in network.nodes {
    if node != target and not is_activated[node] { fail :never_activated(name) }
  }

  marked = Set.of(steady.map(node => network.position(node)))
  agenda = Agenda.new(Frozen.of(Timetable.of(turns, network.nodes.size)))
  Scenario { network, destination: target, turns, agenda, steady: marked, down: Set() }
}

fn Network.position(self, node: N) -> Size fails ScenarioError<N> {
  @positions.get(node) else fail :unknown_node(node)
}

fn Network.turns(self, order: Order<N>) -> List<List<Size>> fails ScenarioError<N> {
  claim if succeeds {
    every group in result {
      every node in group { node < @nodes.size }
    }
  }

  claim if succeeds { @follows(result, order) }
  claim succeeds == @knows_all(order)

  match order {
    :one_by_one(nodes) => nodes.map(node => [@position(node)].list())
    :all_at_once => [List.filled_by(@nodes.size, node => Size(node))]
    :in_groups(groups) => groups.map(group => group.map(node => @position(node)))
  }
}

// Whether these turns activate the nodes that the order names, when it says to.
spec fn Network.follows(self, turns: [List<Size>], order: Order<N>) -> Bool {
  match order {
    :one_by_one(names) => turns.size == names.size
      and every turn, name in names { turns[turn].size == 1 and @nodes.get(turns[turn][0]) == name }
    :all_at_once => turns.size == 1
      and turns[0].size == @nodes.size
      and every i, node in turns[0] { node == i }
    :in_groups(groups) => turns.size == groups.size and every turn, names in groups {
      turns[turn].size == names.size
        and every i, name in names { @nodes.get(turns[turn][i]) == name }
    }
  }
}

spec fn Network.knows_all(self, order: Order<N>) -> Bool {
  match order {
    :one_by_one(names) => every name in names { @nodes.has(name) }
    :all_at_once => true
    :in_groups(groups) => every names in groups {
      every name in names { @nodes.has(name) }
    }
  }
}

spec fn Order.activates<N: Key + Copy + Owned>(self, node: N) -> Bool {
  match self {
    :one_by_one(names) => names.has(node)
    :all_at_once => true
    :in_groups(groups) => any names in groups { names.has(node) }
  }
}
