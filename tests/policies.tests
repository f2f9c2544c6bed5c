// Policies that several tests use. Node 0 is always the destination.

pub fn shortest(path: [Int]) -> Int? { path.size }

pub fn all_equal<N>(_path: [N]) -> Int? { 0 }

pub fn share_all<N>(_route: [N], _neighbor: N) -> Bool { true }

// Accepts only these paths, and prefers the earlier ones.
pub fn listed(wishes: [List<Int>], path: [Int]) -> Int? { wishes.find_where(wish => wish == path) }

pub const line_links: List<(Int, Int)> = [(0, 1), (1, 2)]

// Nodes 1 and 2 would each rather go through the other. This is known as DISAGREE.
pub const disagree_links: List<(Int, Int)> = [(1, 0), (2, 0), (1, 2)]

pub fn disagree(path: [Int]) -> Int? { listed([[1, 2, 0], [1, 0], [2, 1, 0], [2, 0]], path) }

// A ring of nodes around the destination. With `ring_rank`, each would rather go through the next
// one's direct route than take its own. A ring of three is known as BAD GADGET.
pub fn ring_links(first: Int, size: Size) -> List<(Int, Int)> {
  var links = List<(Int, Int)>()
  for i in 0..size {
    links.extend([(first + i, 0), (first + i, first + (i + 1) % size)])
  }

  links
}

pub fn ring_rank(first: Int, size: Size, path: [Int]) -> Int? {
  next = first + (path[0] - first + 1) % size
  listed([[path[0], next, 0], [path[0], 0]], path)
}

pub fn bad_gadget(path: [Int]) -> Int? { ring_rank(1, 3, path) }

// Nodes 2 and 3 are linked to each other, and reach the destination only through node 1.
pub const lollipop_links: List<(Int, Int)> = [(0, 1), (1, 2), (1, 3), (2, 3)]

// Returns the state in which these routes are held.
pub fn held(routes: [List<Int>]) -> Map<Int, List<Int>> {
  Map.of(routes, route => (route[0], route))
}

// Once the backup through node 3 has been used, node 2 never goes back. This is known as a wedgie.
pub const backup_links: List<(Int, Int)> = [(0, 1), (0, 3), (1, 2), (2, 3)]

pub fn backup(path: [Int]) -> Int? {
  listed([[1, 0], [1, 2, 3, 0], [2, 3, 0], [2, 1, 0], [3, 2, 1, 0], [3, 0]], path)
}

// BAD GADGET, which is at rest while node 1 can go through node 4.
pub const dormant_links: List<(Int, Int)> = [
  (0, 1),
  (0, 2),
  (0, 3),
  (0, 4),
  (1, 2),
  (2, 3),
  (3, 1),
  (1, 4),
]

pub fn dormant(path: [Int]) -> Int? {
  listed([[1, 4, 0], [1, 2, 0], [1, 0], [2, 3, 0], [2, 0], [3, 1, 0], [3, 0], [4, 0]], path)
}

// The dormant dispute, with nodes around it that each accept one path at most.
pub fn with_bystanders(path: [Int]) -> Int? {
  dormant(path) else listed([[5, 4, 0], [6, 3, 0], [7, 1, 4, 0]], path)
}
