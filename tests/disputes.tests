import routes { Dispute, Driver, Order, Oscillation }
import ./policies { bad_gadget, disagree, disagree_links, listed, ring_links, ring_rank, shortest }
import ./results { oscillating, run }

fn changing_nodes(found: Oscillation<Int>) -> List<Int> {
  Set.of(found.changes.map(change => change.node)).keys().sorted()
}

test "a ring is one dispute, in which each node wants the next one's fallback" {
  order: Order<Int> = each(:all_at_once, :one_by_one([1, 2, 3]), :one_by_one([3, 2, 1]))
  drivers: List<Driver<Int>> = [
    Driver<Int> { node: 1, preferred: [1, 2, 0], fallback: [1, 0], reason: :ranked_worse },
    Driver<Int> { node: 2, preferred: [2, 3, 0], fallback: [2, 0], reason: :ranked_worse },
    Driver<Int> { node: 3, preferred: [3, 1, 0], fallback: [3, 0], reason: :ranked_worse },
  ]
  expect oscillating(run(ring_links(1, 3), order, bad_gadget)).disputes == [Dispute { drivers }]
}

test "nodes that only follow aren't blamed, even if they have a preference" {
  // Node 4 has no other way out, and node 5 leaves its direct route whenever node 1 has its own.
  links = ring_links(1, 3) + [(4, 1), (5, 1), (5, 0)]
  found = oscillating(run(links, :all_at_once, path => match path[0] {
    4 => shortest(path)
    5 => listed([[5, 1, 0], [5, 0]], path)
    else => bad_gadget(path)
  }))

  expect changing_nodes(found) == [1, 2, 3, 4, 5] and found.drivers() == [1, 2, 3]
}

test "a node that only relays between two drivers isn't blamed" {
  links = [(1, 0), (2, 0), (1, 7), (7, 2), (2, 8), (8, 1)]
  wishes: List<List<Int>> = [
    [1, 7, 2, 0],
    [1, 0],
    [2, 8, 1, 0],
    [2, 0],
    [7, 2, 8, 1, 0],
    [7, 2, 0],
    [8, 1, 0],
  ]
  found = oscillating(run(links, :all_at_once, path => listed(wishes, path)))
  expect changing_nodes(found) == [1, 2, 7, 8] and found.drivers() == [1, 2]
}

test "a disagreement that has ended isn't blamed for another's oscillation" {
  links = disagree_links + ring_links(11, 3)
  order: Order<Int> = :one_by_one([1, 2, 11, 12, 13])
  found = oscillating(run(links, order, path => if path[0] < 11 {
    disagree(path)
  } else {
    ring_rank(11, 3, path)
  }))

  expect found.drivers() == [11, 12, 13]
}

test "separate disputes are each reported once" {
  found = oscillating(
    run(
      ring_links(1, 3) + ring_links(11, 5),
      :one_by_one([1, 2, 3, 11, 12, 13, 14, 15]),
      path => if path[0] < 11 { bad_gadget(path) } else { ring_rank(11, 5, path) },
    )
  )

  wheels = found.disputes.map(dispute => dispute.drivers.map(driver => driver.node))
  expect wheels.sorted() == [[1, 2, 3].list(), [11, 12, 13, 14, 15].list()]
  expect found.drivers().sorted() == [1, 2, 3, 11, 12, 13, 14, 15]
}

test "a dispute that shares a driver with an earlier one is kept for its other driver" {
  // This is a ring of three, in which node 3 would also go through node 4 to reach node 1.
  links = ring_links(1, 3) + [(3, 4), (4, 1)]
  found = oscillating(run(links, :all_at_once, path => match path[0] {
    3 | 4 => listed([[3, 1, 0], [3, 4, 1, 0], [3, 0], [4, 1, 0]], path)
    else => bad_gadget(path)
  }))

  wheels = found.disputes.map(dispute => dispute.drivers.map(driver => driver.preferred))
  expected: List<List<List<Int>>> = [
    [[1, 2, 0], [2, 3, 0], [3, 1, 0]],
    [[1, 2, 0], [2, 3, 0], [3, 4, 1, 0]],
  ]
  expect wheels.sorted() == expected and found.drivers() == [1, 2, 3]
}

test "a relay isn't blamed for a choice that it undoes before anyone looks" {
  // Nodes 1 and 2 disagree by way of node 3, which holds on to a stale route through node 4. It has
  // left that route by the time that node 2 chooses.
  links = [(1, 0), (2, 0), (1, 2), (1, 3), (3, 2), (1, 4), (4, 3)]
  wishes: List<List<Int>> = [
    [1, 2, 0],
    [1, 0],
    [2, 3, 1, 0],
    [2, 0],
    [3, 1, 2, 0],
    [3, 4, 1, 2, 0],
    [3, 1, 0],
    [4, 1, 2, 0],
    [4, 1, 0],
  ]
  found =
    oscillating(run(links, :in_groups([[1, 2, 3], [3, 4], [3]]), path => listed(wishes, path)))

  wheels = found.disputes.map(dispute => dispute.drivers.map(driver => driver.node))
  expect wheels == [[1, 2].list()] and found.drivers() == [1, 2]
}

test "a node isn't blamed for a detour that's over before anyone looks" {
  // Node 1 goes through node 4 in the middle of a round, but never when node 3 chooses.
  links = ring_links(1, 3) + [(4, 0), (4, 1), (4, 2), (4, 3)]
  found = oscillating(run(links, :one_by_one([3, 4, 1, 2, 4, 1]), path => match path[0] {
    1 => listed([[1, 2, 0], [1, 4, 0], [1, 0]], path)
    4 => listed([[4, 3, 0], [4, 2, 0], [4, 0]], path)
    else => bad_gadget(path)
  }))

  expect changing_nodes(found) == [1, 2, 3, 4] and found.drivers() == [1, 2, 3]
}

test "a detour that's over before anyone looks doesn't hide a dispute" {
  // Nodes 4 and 5 disagree, and node 1 follows them for one turn of each round.
  links = ring_links(1, 3) + [(4, 0), (5, 0), (4, 5), (1, 4)]
  order: Order<Int> = :in_groups([[3], [2], [4, 5], [1], [4, 5], [1]])
  found = oscillating(run(links, order, path => match path[0] {
    1 => listed([[1, 4, 0], [1, 2, 0], [1, 0]], path)
    4 | 5 => ring_rank(4, 2, path)
    else => bad_gadget(path)
  }))

  expect found.drivers().sorted() == [1, 2, 3, 4, 5]
}

test "a ring is blamed even if another's changes keep arriving along with its own" {
  // Node 1 has a second fallback, through node 4 of the other ring, which node 3 likes just as
  // well. So the first ring has nowhere to settle, whatever the second does.
  links = ring_links(1, 3) + ring_links(4, 3) + [(1, 4)]
  found = oscillating(run(links, :one_by_one([3, 2, 1, 4, 5, 6]), path => match path[0] {
    1 => listed([[1, 2, 0], [1, 4, 0], [1, 0]], path)
    2 => bad_gadget(path)
    3 => listed([[3, 1, 0], [3, 1, 4, 0], [3, 0]], path)
    else => ring_rank(4, 3, path)
  }))

  expect found.drivers().sorted() == [1, 2, 3, 4, 5, 6]
}

test "a ring that another keeps overruling is only blamed once the other is mended" {
  // Node 1 leaves its own ring whenever node 4 is on its direct route.
  is_mended = each(false, true)
  links = ring_links(1, 3) + ring_links(4, 3) + [(1, 4)]
  found = oscillating(run(links, :one_by_one([1, 2, 3, 4, 5, 6]), path => match path[0] {
    1 => listed([[1, 4, 0], [1, 2, 0], [1, 0]], path)
    2 | 3 => bad_gadget(path)
    5 if is_mended => shortest(path)
    else => ring_rank(4, 3, path)
  }))

  expect found.drivers() == if is_mended { [1, 2, 3] } else { [4, 5, 6] }
}
