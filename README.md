# routes
Works out where routes settle when each node ranks and filters its neighbors' offers by its own policy, as networks do in BGP, and exposes preferences that chase each other forever. It also shows what happens when links fail and come back.

Add it to a program with `stet add DIR you/routes`, where DIR is this folder.

```stet
import you/routes { Network, Scenario }

// What path[0] thinks of a path. Lower is better, and none rejects it.
// Here everyone likes a detour of one hop best, and refuses a longer one.
fn rank(path: [Text]) -> Int? { if path.size <= 3 { -path.size } else { none } }

// Whether route[0] offers its route to this neighbor.
fn share(_route: [Text], _neighbor: Text) -> Bool { true }

fn main() {
  network = Network<Text>.of([("a", "home"), ("b", "home"), ("a", "b")])

  in_turn = Scenario.new(network, "home", :one_by_one(["a", "b"]))
  if in_turn.run(rank, share) is :settled(found) {
    Console.print(found.routes["b"].join(" > "))  // b > a > home
  }

  together = Scenario.new(network, "home", :all_at_once)
  if together.run(rank, share) is :oscillating(found) {
    Console.print(found.drivers().join(" and "))  // a and b
    replay = together.replay(rank, share, found.start, found.period)
    Console.print("{replay.end == found.start}")  // true
  }
}
```

An outcome also prints as a full report, with `"{outcome}"`. `stet run demo/main.stet` shows some.

## What you give it
- **A network.** Use `Network.of(links)`, or `Network.new()` with `add_link` and `add_node`. Links go both ways. A node's name can be any key, such as a Text or an Int.
- **An order:** `:one_by_one(nodes)`, `:all_at_once` or `:in_groups(groups)`. Nodes that act at once all choose from the same state. One pass through the order is a round, and rounds repeat. `Scenario.new` fails if the order leaves out a node other than the destination, or names an unknown one.
- **`rank` and `share`,** as functions or closures with no effects. `rank` sees only loop-free paths of two or more nodes, and can return anything ordered, such as a tuple. A NaN panics. Ties go to the shorter path, and then to the link that was added first.
- **Steady nodes,** if you have any: `Scenario.new(network, "home", order, steady: ["a"])`. See below.

## What `run` returns
At first only the destination has a route. A run stops at the first round that changes nothing, or that ends with the same routes as an earlier one.

| `:settled` | |
|-|-|
| `routes` | A Map with the route of each node that has one, from that node to the destination |
| `losers` | For each node, its other neighbors, each with a reason: `:no_route`, `:withheld`, `:loops`, `:filtered`, `:ranked_worse`, `:longer`, `:later_link`, or at a steady node `:kept_route`. In an outage it can also be `:link_down`, which comes first |

| `:oscillating` | |
|-|-|
| `start`, `period` | The routes that come back, and after how many rounds. `replay` takes these |
| `changes` | Every switch in one period, in order |
| `disputes` | Circles of drivers. Each driver prefers a path that depends on the next one's fallback, and has the `reason` that its own fallback lost |
| `drivers()` | The nodes in those disputes, without any that only relay or follow the changes |

Both have `rounds`, the number that were played. An outcome is about the order that you gave: as above, another order may end differently.

A driver's reason is the one that a settled node would give if it held the preferred path and was offered the fallback: `:ranked_worse`, or for a tie in rank `:longer`, `:later_link` or `:kept_route`. The report says when the two paths tie.

The disputes are those that keep this repeat going. One dispute can hide another by overruling it, so run again after you mend one.

A network of 75,000 nodes and 500,000 links settles in under a second. But the periods of separate disputes multiply, so a hundred nodes can take millions of rounds to repeat, and every change of a period is kept. If you don't trust the policies, call `run(rank, share, max_rounds: 10_000)`, which fails with `OutOfRounds` once it has played that many. That doesn't limit memory: a thousand nodes that keep switching through a period of 4,620 rounds take 650 MB. Finding the disputes takes about 4 seconds for a tangled repeat of 340,000 changes.

## When links fail
`outage` runs the scenario for a baseline, and then plays your steps. Each takes some links down and brings some up, at one moment.

```stet
// With `Step` imported too, and the rest as above.
steps = [Step<Text> { down: [("a", "home")] }, Step<Text> { up: [("a", "home")] }]
match in_turn.outage(rank, share, steps) {
  :played(_baseline, results) => {
    Console.print("{results[0].moved[0]}")  // a from a > home to a > b > home
    Console.print("{results[1].is_wedged}")  // true: a now stays on a > b > home
  }
  :oscillating(_) => Console.print("The baseline oscillates, so no step was played.")
}
```

A step goes on from the routes that the last one ended with, or from its repeat's start. No route is erased: a node holds and offers its old one until it next acts.

| Each step's result | |
|-|-|
| `down` | The links that are down |
| `outcome` | All that `run` returns, with rounds counted from the step. |
| `moved` | Each node whose route differs from the baseline's, with both routes, in the network's order of nodes |
| `disconnected` | Those that lost their route, and that no chain of working links joins to the destination |
| `stranded` | Those that lost their route by policy alone |
| `is_wedged` | Every link is up, and yet some node has moved |

A step that oscillates has no moved nodes, and isn't wedged. It lists a node as disconnected or stranded if that has no route at any time in the repeat.

Before it plays anything, `outage` fails with `InvalidStep` for a pair that isn't a link, or a link that one step takes both down and up. `max_rounds` applies to the baseline and to each step separately, and `OutageOutOfRounds` says which ran out. Steps are numbered from 0.

To watch a step or its repeat, call `replay_with_links_down(rank, share, start, rounds, down)`. Its starting routes may cross the links that are down. It fails with `NotALink` for a pair that isn't one.

**`survey(rank, share)`** tries every link in the order that they were added, each from the baseline. It returns `:tried(trials)`, or `:oscillating` if the baseline does. A trial has its `link`, and a finding for `down` and for `up`:
- `:settled(impact)` has `moved`, `disconnected`, `stranded` and `is_wedged`, with no routes.
- `:oscillating(unrest)` has `drivers`, `disconnected` and `stranded`.
- `:undecided` means that the step ran out of `max_rounds`. If going down did, `up` is none.

Both print as reports. A survey's leaves out the links where both steps settled with nobody moved, and counts them.

### How long it takes
These were measured on one core, with numbers as nodes, and with Texts such as AS17. On a busy machine they took up to twice as long.

| | Nodes | Numbers | Names |
|-|-|-|-|
| A survey of a network like the Internet, with 7 links for each node | 8,000 | 0.6 s | 1.1 s |
| | 24,000 | 3 s | 8 s |
| | 75,000 | 11 s | 35 s |
| A survey of 4 random links for each node, where the destination has only one | 2,000 | 0.06 s | 0.12 s |
| | 8,000 | 0.3 s | 0.8 s |
| | 32,000 | 2 s | 8 s |
| An outage of that one link | 1,000 | 0.5 s | 6 s |
| | 2,000 | 6 s | 70 s |

A survey's step takes time for the nodes that switch and for their neighbors. So on networks like these, a survey grows somewhat faster than the number of links: four times as many take five to ten times as long. Two shapes are worse. A node looks at all of its links whenever one changes, so a hub costs the square of its links. And long routes mean many long switches, so a ring or a chain grows with up to the cube of its nodes, and takes about 10 seconds at 2,000 with numbers.

When a well-linked part of the network loses its way to the destination, old routes wander there for about as many rounds as it has nodes. That takes time that grows with the cube of the part's size or a little more, and over ten times as long with names. `max_rounds` cuts it short. An outage always plays such a step, since it reports the rounds. A survey skips to the end if the link disconnects the part, unless `max_rounds` is no more than the part's number of nodes. It has to play the step if the part is only stranded by policy.

## Nodes that stay put on a tie
Many real routers don't switch to a route that's no better than the one they have. Mark those as steady.

```stet
square = Network<Text>.of([("a", "home"), ("b", "home"), ("c", "a"), ("c", "b")])
scenario = Scenario.new(square, "home", :one_by_one(["b", "c", "a"]), steady: ["c"])
if scenario.run(rank, share) is :settled(found) {
  Console.print(found.routes["c"].join(" > "))  // c > b > home, which came first
  Console.print(found.losers["c"][0].reason.name)  // kept_route
}
```

A steady node keeps its route while that's still on offer and no other beats it in rank or length. Otherwise it chooses as any node does, so a tie among new offers goes to the link that was added first. An offer that ties with its route loses as `:kept_route` if that link was added earlier, and as `:later_link` if not.

The marks apply to the scenario's runs, replays, outages and surveys, and a replay's starting routes count as held. A steady node that doesn't go back after a repair has moved, and the step is wedged. `Scenario.new` fails with `:unknown_node` for a mark that isn't in the network. Marking a node twice, or marking the destination, changes nothing.

Staying put can end a dispute, and now and then it keeps one going. It counts as a preference, so a driver's `preferred` path may be one that it only kept on a tie, as its reason then says.

## What's proved
These hold for every call that returns or fails. They're proved for every network, order, policy and set of steady nodes, with Ints as nodes and ranks (proved.stet). Other types use the same code. The proofs don't rule out a panic or a run that never ends, and say nothing of time or memory.

Which nodes are blamed for an oscillation isn't proved, in a run, an outage or a survey. Nor are the drivers' reasons, or whether a node that lost its route is disconnected or else stranded. Those are only tested.

**What you give it**
- A network has just the links that were added. Each node has each of its neighbors once, in the order that their links first came.
- `Scenario.new` fails exactly when the destination, the order or a mark names an unknown node, or the order leaves out a node other than the destination.
- A node is steady exactly if it's marked.

**When a node acts**
- It takes its best usable offer, by rank and then by length, or has no route if there's none. An offer is usable if it's shared, doesn't loop, and has a rank.
- Of those that tie, it takes the earliest link's, unless it's steady and already holds one of them.
- A steady node whose whole route is still a usable offer only leaves it for one that's ranked better, or ranked the same and shorter.

**A settled result**
- No node is offered a usable path that it ranks better than its route, and a node that's offered one has a route.
- No route visits a node twice. Each ends at the destination, and continues along the route that its next hop holds and shares with it.
- A node's losers are its neighbors but its next hop, each once and with a true reason. Only a steady node gives `:kept_route`.
- The routes are the ones that activating the nodes in the given order leads to.

**An oscillation**
- Its `start` is reached by the run and isn't settled. It was also the state `period` rounds earlier, `period` more rounds lead back to it, and no shorter period would do.
- `changes` lists exactly the switches of that period, in order.
- `replay` accepts its `start` and `period`, makes the same changes, and ends at `start`.
- `drivers()` has each node of its `disputes` once, and no others.

**When a run stops**
- It stops exactly at the first round that changes nothing, or that ends with the same routes as an earlier one.
- It fails with `OutOfRounds` only if none of the first `max_rounds` rounds was such a round. An outcome's `rounds` is never more than `max_rounds`.

**A replay**
- It accepts a start exactly when each route in it is a loop-free path along links from its node to the destination. The start may leave out any node, even the destination, and an empty one replays a run from its beginning.
- Its `changes` and `end` are what activating the nodes in order leads to from there.
- With links down, it accepts the same starts, even those that cross such a link, and plays over the links that are up. It refuses to take down a pair that isn't a link.

**An outage**
- It's refused exactly when a step names a pair that isn't a link, or takes a link both down and up. The step and the pair that it names have that flaw.
- Its baseline is what a run finds, and if that settles there's a result for each step.
- A link is down in a step exactly if that step takes it down, or it was down and the step doesn't bring it up.
- Each step begins from where the last one ended. Over the links that are up, it keeps the rules above for a settled result and an oscillation, and it stops at its first round that changes nothing or repeats a state. Its repeat replays with its links down.
- No route in a settled step, or anywhere in a repeat, crosses a link that's down.
- A settled step's moved nodes are exactly those whose route differs from the baseline's, each once and with both routes. It's wedged exactly if every link is up and some node moved.
- A step lists a node as disconnected or stranded exactly if it had a route in the baseline, and has none once the step settles, or has none at the repeat's start and never switches in the repeat. No node is in both lists.
- The `rounds` of the baseline and of each step are never more than `max_rounds`.
- The baseline runs out of rounds only if it hasn't settled or repeated by then. For a step, that's only tested.

**A survey**
- If the baseline settles, every link is tried: from the baseline with just that link down, and then from there with it up.
- A step is reported as settled or oscillating just as activating the nodes turns out. It's undecided exactly if it neither settles nor repeats within `max_rounds`, and only then is a trial cut short.
- A settled step's moved nodes are exactly those whose route differs from the baseline's. It's wedged exactly if the link is back up and some node moved.
- A step that settles or oscillates lists the nodes that lost their route by the same rule as an outage's.
- All of this also holds of a step that the survey skips to the end of.

## What's only tested
These are checked on examples, and on thousands of random networks beside a plain model.
- A run always ends, with no panic of its own.
- There's always a dispute, and each driver really chose its preferred path while its fallback was on offer, for the reason that it gives.
- A node is named exactly when its preference is on a loop of cause and effect, so none that only relays or follows is. The model traces causes by the same rule as the package, so these checks do without it:
  - Every node that changes depends on a named driver.
  - Marks make no difference to any of a run's answers if no two paths tie.
  - A steady node that's knocked off its route before each of its turns is named as if it weren't steady.
  - With no marks, two networks side by side have the drivers of both.
  - With no marks, a route that no other node sees makes no difference to who's named.
  - With no marks, a ring that can't settle is still named if another dispute only changes its fallback, as long as the ring is seen to pass that fallback over.
- A node's losers are in the order that their links were added.
- Which of the nodes that lost their route are disconnected and which are stranded, that each is listed once, and that they and the moved nodes are in the network's order.
- A survey's trials and a step's links have each link once, in the order that they were added.
- A survey finds what an outage of each link does, with the same drivers, and runs out of rounds in the same steps.
- A whole step can be replayed, and ends with the same routes.
- `rank` sees only loop-free paths of two or more nodes.
- Texts as nodes and tuples as ranks give a run with no marks the same outcomes as Ints.

The scripts in test/ time large networks, and check that the time of a survey or a repeat's report stays in proportion to what changes.

The printed reports and messages, which node a failure names, and that a bad step is refused before anything is played, are tested on examples alone. A rank of NaN is caught at run time, by a panic.
