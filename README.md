# routes
Independent networks choose their routes by their own interests, as they do in BGP, and pass on only some of what they learn. This Stet package works out where those routes settle, and why each other offer lost. If they never settle, it shows the changes that repeat, and the nodes whose preferences chase each other. It can also show what happens when links fail and come back.

## A first run
Add the package to your program with `stet add DIR you/routes`, where DIR is this folder. Each example on this page is a whole program, so save it as src/main.stet and run it with `stet run src/main.stet`.

```stet
import you/routes { Network, Scenario }

// This is what path[0] thinks of a path. Lower is better, and none rejects it.
// Here everyone likes a detour of one hop best, and refuses a longer one.
fn rank(path: [Text]) -> Int? { if path.size <= 3 { -path.size } else { none } }

// This says whether route[0] offers its route to a neighbor.
fn share(_route: [Text], _neighbor: Text) -> Bool { true }

fn main() {
  network = Network<Text>.of([("a", "home"), ("b", "home"), ("a", "b")])

  in_turn = Scenario.new(network, "home", :one_by_one(["a", "b"]))
  if in_turn.run(rank, share) is :settled(found) {
    Console.print(found.routes["b"].join(" > "))  // b > a > home
  }

  together = Scenario.new(network, "home", :all_at_once)
  if together.run(rank, share) is :oscillating(found) {
    Console.print(found.drivers().join(" and "))  // a and b
    replay = together.replay(rank, share, found.start, found.period)
    Console.print("{replay.end == found.start}")  // true
  }
}
```

When a and b take turns, the routes settle. When they act at once, each keeps switching to go through the other.

Every result also prints as a full report, as in `"{together.run(rank, share)}"`. To see some reports, run `stet run demo/main.stet` in this folder.

### What you give it
- **The network** has links that go both ways. Build it with `Network.of(links)`, or with `Network.new()`, `add_link` and `add_node`. A node's name can be any key, such as a Text or an Int.
- **The order** is `:one_by_one(nodes)`, `:all_at_once` or `:in_groups(groups)`. Nodes that act at once all choose from the same state. One pass through the order is a round. The order has to have every node but the destination.
- **The policies** are two functions or closures with no effects. `rank` sees only loop-free paths of two or more nodes. It can return anything ordered, such as a tuple, but a NaN panics. Ties go to the shorter path, and then to the link that was added first.

### What you get back
At first only the destination has a route. A run stops at the first round that changes nothing, or that ends with the same routes as an earlier one, and `rounds` says how many were played. Another order may end differently.

A `:settled` outcome has the `routes` of the nodes that have one. For each node, `losers` lists its other neighbors, each with the first reason that applies: `:link_down`, `:no_route`, `:withheld`, `:loops`, `:filtered`, `:ranked_worse`, `:longer`, `:later_link` or `:kept_route`.

An `:oscillating` outcome has the routes that come back in `start`, the rounds that this takes in `period`, and every switch of one period in `changes`. Its `disputes` are circles of drivers. Each driver prefers a path that depends on the next one's fallback, and has the `reason` that its own fallback lost, which may be a tie-break. `drivers()` names those nodes, and leaves out any that only relay or follow the changes. One dispute can hide another by overruling it, so run again after you mend one.

## When links fail
`outage` runs the scenario for a baseline, and then plays your steps. Each step takes some links down and brings some up, at one moment. `survey` tries that for every link by itself.

```stet
import you/routes { Network, Scenario, Step }

fn rank(path: [Text]) -> Int? { if path.size <= 3 { -path.size } else { none } }

fn share(_route: [Text], _neighbor: Text) -> Bool { true }

fn main() {
  network = Network<Text>.of([("a", "home"), ("b", "home"), ("a", "b")])
  scenario = Scenario.new(network, "home", :one_by_one(["a", "b"]))

  steps = [Step<Text> { down: [("a", "home")] }, Step<Text> { up: [("a", "home")] }]
  if scenario.outage(rank, share, steps) is :played(_baseline, results) {
    Console.print("{results[0].moved[0]}")  // a from a > home to a > b > home
    Console.print("{results[1].is_wedged}")  // true
  }

  if scenario.survey(rank, share) is :tried(trials) {
    Console.print("{trials[0].down}")  // settled; moved: a, b
  }
}
```

If the baseline oscillates, both return `:oscillating` and play no step. Steps are numbered from 0. Each goes on from the routes that the last one ended with, or from its repeat's start, and a node holds and offers its old route until it next acts.

A step's result has the links that are `down`, and an `outcome` like a run's. It also compares the routes with the baseline's:
- `moved` has each node whose route differs, with both routes.
- `disconnected` has those that lost their route, and that no chain of working links joins to the destination.
- `stranded` has those that lost their route by policy alone.
- `is_wedged` says that every link is up, and yet some node has moved.

A step that oscillates has no moved nodes, and isn't wedged. There a node has only lost its route if it has none at any time in the repeat. To watch a step or its repeat, call `replay_with_links_down(rank, share, start, rounds, down)`.

Before it plays anything, `outage` fails with `InvalidStep` for a pair that isn't a link, or for a link that one step takes both down and up.

A survey begins each link's trial from the baseline, and has a finding for `down` and for `up`. A `:settled` finding has the four fields above, without the routes. An `:oscillating` one has `drivers`, `disconnected` and `stranded`. An `:undecided` one ran out of rounds, and if going down did, `up` is none. A survey's report leaves out the links where both steps settled with nobody moved, and counts them.

## Nodes that stay put on a tie
Many real routers don't switch to a route that's no better than the one they have. Mark those as steady.

```stet
import you/routes { Network, Scenario }

fn rank(path: [Text]) -> Int? { path.size }

fn share(_route: [Text], _neighbor: Text) -> Bool { true }

fn main() {
  square = Network<Text>.of([("a", "home"), ("b", "home"), ("c", "a"), ("c", "b")])
  scenario = Scenario.new(square, "home", :one_by_one(["b", "c", "a"]), steady: ["c"])
  if scenario.run(rank, share) is :settled(found) {
    Console.print(found.routes["c"].join(" > "))  // c > b > home
    Console.print(found.losers["c"][0].reason.name)  // kept_route
  }
}
```

A steady node keeps its route while that's still on offer and no other beats it in rank or length. Otherwise it chooses as any node does. An offer that ties with its route loses as `:kept_route` if that link was added earlier, and as `:later_link` if not.

The marks apply to runs, replays, outages and surveys, and a replay's starting routes count as held. A steady node that doesn't go back after a repair has moved, and the step is wedged. Staying put can end a dispute, but now and then it keeps one going, and is blamed as a preference.

## What's proved
These are proved for every network, order, policy and set of steady nodes, with Ints as nodes and ranks (proved.stet). Other types use the same code. The proofs don't rule out a panic or a run that never ends, and say nothing of time or memory. Who's blamed for an oscillation is only tested.

- **The input is taken as given.** A network has just the links that were added, and each node has its neighbors once, in that order. A node is steady exactly if it's marked. `Scenario.new` fails exactly when it's given an unknown node, or the order leaves out one other than the destination.
- **A node that acts takes its best usable offer,** with ties broken as above, or has no route if there's none. An offer is usable if it's shared, doesn't loop, and has a rank.
- **A settled result is where the order leads, and every node holds its favorite offer.** No route visits a node twice. Each ends at the destination, and continues along the route that its next hop holds and shares. A node's losers are its other neighbors, each once and with a true reason.
- **An oscillation is real.** The run reaches `start`, which isn't settled, and was also the state `period` rounds earlier. No shorter period would do. `changes` has exactly that period's switches, in order, and `replay` makes the same ones and ends at `start`. `drivers()` has each node of the disputes once.
- **A run stops exactly at the first round that changes nothing or repeats a state.** It runs out of rounds only if it hasn't settled or repeated within `max_rounds`. No run, baseline or step reports more rounds than that.
- **A replay does what activating the nodes in order does.** It accepts a start exactly when each route is a loop-free path along links from its node to the destination, even if it crosses a link that's down. The start may leave out any node, and an empty one replays a run from its beginning. A replay refuses to take down a pair that isn't a link.
- **An outage is refused exactly when a step names a pair that isn't a link, or takes a link both down and up.** The step and the pair that it names have that flaw. Its baseline is what a run finds. If that settles, each step has a result and the right links down, and begins where the last one ended.
- **An outage's step settles or repeats by the same rules as a run,** over the links that are up. No route in a settled step or a repeat crosses a link that's down. Its moved nodes, whether it's wedged, and who lost their route are exactly as above, and no node is both disconnected and stranded.
- **A survey tries every link, down and then up,** if its baseline settles. Each step settles or oscillates just as playing it would, even if the survey skips to its end. It's undecided exactly if it does neither within `max_rounds`, and only then is a trial cut short. Who moved, who lost their route and whether it's wedged follow an outage's rules.

## What's only tested
These are checked on examples, and on thousands of random networks beside a plain model.
- A run always ends, with no panic of its own, and `rank` sees only loop-free paths of two or more nodes.
- An oscillation always has a dispute. Each driver really chose its preferred path while its fallback was on offer, for the reason that it gives.
- A node is named exactly when its preference is on a loop of cause and effect. The model traces causes by the same rule as the package, so these checks do without it:
  - Every node that changes depends on a named driver.
  - Marks change no answer of a run if no two paths tie, and a steady node that's knocked off its route before each turn is named as if it weren't steady.
  - With no marks, two networks side by side have the drivers of both, and a route that no other node sees makes no difference to who's named.
  - With no marks, a ring that can't settle is still named if another dispute only changes its fallback, as long as the ring is seen to pass that fallback over.
- A node that lost its route is listed once, and in the right one of the two lists. Those lists and the moved nodes are in the network's order.
- A node's losers, a step's links and a survey's trials have each link once, in the order that they were added.
- An outage's step runs out of rounds only if it hasn't settled or repeated by then, and a replay of the whole step ends with the same routes.
- A survey finds what an outage of each link does, with the same drivers.
- Texts as nodes and tuples as ranks give a run with no marks the same outcomes as Ints.

The reports, the messages, which node a failure names, and that a bad step is refused before anything is played, are tested on examples alone. The scripts in test/ time large networks.

## Limits
There's no limit on work or memory. The periods of separate disputes multiply, so a hundred nodes can take millions of rounds to repeat. If you don't trust the policies, call `run(rank, share, max_rounds: 10_000)`, which fails with `OutOfRounds` once it has played that many. In an outage or a survey, `max_rounds` applies to the baseline and to each step separately, and `OutageOutOfRounds` says which ran out.

`max_rounds` doesn't limit memory. Every change of a period is kept, so a thousand nodes that keep switching through a period of 4,620 rounds take 650 MB. Each step of an outage keeps a whole result, which is about 29 MB at 75,000 nodes.

## How long it takes
A network of 75,000 nodes and 500,000 links settles in under a second. Finding the disputes of a tangled repeat of 340,000 changes takes about 4 seconds.

These times were measured on one core, with numbers as nodes, and with names such as AS17. On a busy machine they took up to twice as long.

| | Nodes | Numbers | Names |
|-|-|-|-|
| A survey of a network like the Internet, with 7 links for each node | 8,000 | 0.6 s | 1.1 s |
| | 24,000 | 3 s | 8 s |
| | 75,000 | 11 s | 35 s |
| A survey of 4 random links for each node, where the destination has only one | 2,000 | 0.06 s | 0.12 s |
| | 8,000 | 0.3 s | 0.8 s |
| | 32,000 | 2 s | 8 s |
| An outage of that one link | 1,000 | 0.5 s | 6 s |
| | 2,000 | 6 s | 70 s |

A survey's step takes time for the nodes that switch and for their neighbors. On networks like these, four times as many links take five to ten times as long. Two shapes are worse. A hub costs the square of its links. A ring or a chain grows with up to the cube of its nodes, and takes about 10 seconds at 2,000 with numbers.

When a well-linked part of the network loses its way to the destination, old routes wander there for about as many rounds as it has nodes. The time grows with the cube of the part's size or a little more, and is over ten times as long with names. `max_rounds` cuts it short. An outage always plays such a step. A survey skips to its end if the link disconnects the part, unless `max_rounds` is no more than the part's number of nodes. It has to play the step if the part is only stranded by policy.
