# routes
Works out where routes settle when each node ranks and filters its neighbors' offers by its own policy, as networks do in BGP, and exposes preferences that chase each other forever.

Add it to a program with `stet add DIR you/routes`, where DIR is this folder.

```stet
import you/routes { Network, Scenario }

// What path[0] thinks of a path. Lower is better, and none rejects it.
// Here everyone likes a detour of one hop best, and refuses a longer one.
fn rank(path: [Text]) -> Int? { if path.size <= 3 { -path.size } else { none } }

// Whether route[0] offers its route to this neighbor.
fn share(_route: [Text], _neighbor: Text) -> Bool { true }

fn main() {
  network = Network<Text>.of([("a", "home"), ("b", "home"), ("a", "b")])

  in_turn = Scenario.new(network, "home", :one_by_one(["a", "b"]))
  if in_turn.run(rank, share) is :settled(found) {
    Console.print(found.routes["b"].join(" > "))  // b > a > home
  }

  together = Scenario.new(network, "home", :all_at_once)
  if together.run(rank, share) is :oscillating(found) {
    Console.print(found.drivers().join(" and "))  // a and b
    replay = together.replay(rank, share, found.start, found.period)
    Console.print("{replay.end == found.start}")  // true
  }
}
```

An outcome also prints as a full report, with `"{outcome}"`. `stet run demo/main.stet` shows some.

## What you give it
- **A network.** Use `Network.of(links)`, or `Network.new()` with `add_link` and `add_node`. Links go both ways. A node's name can be any key, such as a Text or an Int.
- **An order:** `:one_by_one(nodes)`, `:all_at_once` or `:in_groups(groups)`. Nodes that act at once all choose from the same state. One pass through the order is a round, and rounds repeat. `Scenario.new` fails if the order leaves out a node other than the destination, or names an unknown one.
- **`rank` and `share`,** as functions or closures with no effects. `rank` sees only loop-free paths of two or more nodes, and can return anything ordered, such as a tuple. A NaN panics. Ties go to the shorter path, and then to the link that was added first.

## What `run` returns
At first only the destination has a route. A run stops at the first round that changes nothing, or that ends with the same routes as an earlier one.

| `:settled` | |
|-|-|
| `routes` | A Map with the route of each node that has one, from that node to the destination |
| `losers` | For each node, its other neighbors, each with a reason: `:no_route`, `:withheld`, `:loops`, `:filtered`, `:ranked_worse`, `:longer` or `:later_link` |

| `:oscillating` | |
|-|-|
| `start`, `period` | The routes that come back, and after how many rounds. `replay` takes these |
| `changes` | Every switch in one period, in order |
| `disputes` | Circles of drivers. Each driver prefers a path that depends on the next one's fallback |
| `drivers()` | The nodes in those disputes, without any that only relay or follow the changes |

Both have `rounds`, the number that were played. An outcome is about the order that you gave: as above, another order may end differently.

The disputes are those that keep this repeat going. One dispute can hide another by overruling it, so run again after you mend one.

A network of 75,000 nodes and 500,000 links settles in under a second. But the periods of separate disputes multiply, so a hundred nodes can take millions of rounds to repeat, and every change of a period is kept. If you don't trust the policies, call `run(rank, share, max_rounds: 10_000)`, which fails with `OutOfRounds` once it has played that many. That doesn't limit memory: a thousand nodes that keep switching through a period of 4,620 rounds take 650 MB.

## What's proved
These hold for every call that returns or fails. They're proved for every network, order and policy, with Ints as nodes and ranks (proved.stet). Other types use the same code. The proofs don't rule out a panic, or a run that never ends.

**What you give it**
- A network has just the links that were added. Each node has each of its neighbors once, in the order that their links first came.
- `Scenario.new` fails exactly when the destination or the order names an unknown node, or the order leaves out a node other than the destination.

**A settled result**
- No node is offered a usable path that it ranks better than its route, and a node that's offered one has a route.
- No route visits a node twice. Each ends at the destination, and continues along the route that its next hop holds and shares with it.
- A node's losers are its neighbors but its next hop, each once and with a true reason.
- The routes are the ones that activating the nodes in the given order leads to.

**An oscillation**
- Its `start` is reached by the run and isn't settled. It was also the state `period` rounds earlier, `period` more rounds lead back to it, and no shorter period would do.
- `changes` lists exactly the switches of that period, in order.
- `replay` accepts its `start` and `period`, makes the same changes, and ends at `start`.
- `drivers()` has each node of its `disputes` once, and no others. Finding the disputes is only tested.

**When a run stops**
- It stops exactly at the first round that changes nothing, or that ends with the same routes as an earlier one.
- It fails with `OutOfRounds` only if none of the first `max_rounds` rounds was such a round. An outcome's `rounds` is never more than `max_rounds`.

**A replay**
- It accepts a start exactly when each route in it is a loop-free path along links from its node to the destination. The start may leave out any node, even the destination, and an empty one replays a run from its beginning.
- Its `changes` and `end` are what activating the nodes in order leads to from there.

## What's only tested
These are checked on examples, and on thousands of random networks beside a plain model.
- A run always ends, with no panic of its own.
- There's always a dispute, and each driver really chose its preferred path while its fallback was on offer.
- A node is named exactly when its preference is on a loop of cause and effect, so none that only relays or follows is. The model traces causes by the same rule as the package, so these checks do without it:
  - Every node that changes depends on a named driver.
  - Two networks side by side have the drivers of both.
  - A route that no other node sees makes no difference to who's named.
  - A ring that can't settle is still named if another dispute only changes its fallback, as long as the ring is seen to pass that fallback over.
- A node's losers are in the order that their links were added.
- `rank` sees only loop-free paths of two or more nodes.
- Texts as nodes and tuples as ranks give the same outcomes as Ints.

The printed reports and messages, and which node a failure names, are tested on examples alone. A rank of NaN is caught at run time, by a panic.
