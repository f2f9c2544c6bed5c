// Policies that several tests use. Node 0 is always the destination.

pub fn shortest(path: [Int]) -> Int? { path.size }

pub fn share_all(_route: [Int], _neighbor: Int) -> Bool { true }

// Accepts only these paths, and prefers the earlier ones.
pub fn listed(wishes: [List<Int>], path: [Int]) -> Int? { wishes.find_where(wish => wish == path) }

// Nodes 1 and 2 would each rather go through the other. This is known as DISAGREE.
pub const disagree_links: List<(Int, Int)> = [(1, 0), (2, 0), (1, 2)]

pub fn disagree(path: [Int]) -> Int? { listed([[1, 2, 0], [1, 0], [2, 1, 0], [2, 0]], path) }
