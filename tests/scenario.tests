import routes { Network, Scenario }
import ./policies { line_links }

test "an order may repeat a node, and may name the destination or not" {
  _ = Scenario.new(Network.of(line_links), 0, :one_by_one([2, 1, 2]))
  _ = Scenario.new(Network.of(line_links), 0, :in_groups([[0, 1, 1], [], [2]]))
  _ = Scenario.new(Network.of(line_links), 0, :all_at_once)
}

test "the destination and the order have to be in the network" {
  expect Scenario.new(Network.of(line_links), 9, :all_at_once) fails :unknown_node(9)
  expect Scenario.new(Network<Int>.new(), 0, :all_at_once) fails :unknown_node(0)
  expect Scenario.new(Network.of(line_links), 0, :one_by_one([1, 2, 3])) fails :unknown_node(3)
  expect Scenario.new(Network.of(line_links), 0, :in_groups([[1], [2, 4]])) fails :unknown_node(4)
}

test "an order can't leave a node out" {
  expect Scenario.new(Network.of(line_links), 0, :one_by_one([0, 1])) fails :never_activated(2)
  expect Scenario.new(Network.of(line_links), 0, :in_groups([])) fails :never_activated(1)
}
