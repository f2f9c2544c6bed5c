// Everything about a run apart from the policy, checked once where it comes in.

part of routes

// When each node is activated. One pass through the order is a round, and rounds repeat. A node may
// appear more than once, and only the destination may be left out.
pub type Order<N> =
  // Each node sees what the ones before it chose.
  | one_by_one(List<N>)
  // Every node chooses from the same state, and then they all switch together.
  | all_at_once
  // The groups go one by one, and the nodes of a group act at once.
  | in_groups(List<List<N>>)

pub type ScenarioError<N> =
  // The destination or the order names a node that isn't in the network.
  | unknown_node(N)
  // The order leaves this node out, so a run could stop while it still wanted to switch.
  | never_activated(N)

// A network, the node that everyone wants to reach, and an order of activation.
pub type Scenario<N: Key + Copy + Owned> {
  pub readonly network: Network<N>,
  destination: Size,
  // For each turn of a round, the nodes that act in it.
  turns: List<List<Size>>,
}

pub fn Scenario.new(take network: Network<N>, destination: N, order: Order<N>) -> Scenario<N>
    fails ScenarioError<N> {
  target = network.position(destination)
  turns = network.turns(order)

  var is_activated = List.filled(network.nodes.size, false)
  for turn in turns {
    for node in turn { is_activated[node] = true }
  }

  for node, name in network.nodes {
    if node != target and not is_activated[node] { fail :never_activated(name) }
  }

  Scenario { network, destination: target, turns }
}

fn Network.position(self, node: N) -> Size fails ScenarioError<N> {
  @positions.get(node) else fail :unknown_node(node)
}

fn Network.turns(self, order: Order<N>) -> List<List<Size>> fails ScenarioError<N> {
  match order {
    :one_by_one(nodes) => nodes.map(node => [@position(node)].list())
    :all_at_once => [List.filled_by(@nodes.size, node => Size(node))]
    :in_groups(groups) => groups.map(group => group.map(node => @position(node)))
  }
}
