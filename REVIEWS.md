# Reviews

## 2027-01-09, at 1901310
One bug, of speed. I found no wrong answer, and no panic of the package's own.

### Bug: a survey of a large network takes half an hour, where seconds would do
- **Input.** The network and policies of test/scale.stet: `internet().survey(customers_first, share_for_pay)`. That's 75,000 nodes and 524,588 links, the size that README.md says settles in under a second.
- **The right answer** is the same one, in seconds. There's little to work out: 449,589 of the links move nobody when they go down, no step takes more than 11 rounds, and the whole survey has under 800,000 switches. A throwaway C program played the same steps in 3 seconds. It got the same counts of trials, of links that move nobody, and of moved nodes.
- **What it did.** It took 1,788 seconds. No step oscillates or wanders, so this isn't the slow case that README.md warns of. README.md and the survey's ticket give times only for 2,000 nodes, and those are met.

Smaller networks of the same shape show it sooner. The switches grow in step with the network, but the time grows with its square or worse.

| Nodes | Links | Switches | `survey` | The C program |
|-|-|-|-|-|
| 2,000 | 13,744 | 15,966 | 0.5 s | 0.03 s |
| 8,000 | 55,681 | 72,074 | 10 s | 0.14 s |
| 24,000 | 167,642 | 248,213 | 159 s | 0.6 s |
| 75,000 | 524,588 | 781,364 | 1,788 s | 3.2 s |

### For the owner to decide
README.md or NOTES.md names each of these gaps. The destination is 0.

1. **A step that oscillates doesn't say who's cut off.** Take the links 0-1, 0-2, 0-3, 0-4, 1-2, 2-3, 3-1, 1-4 and 4-5, one by one in the order 4, 1, 2, 3, 5. The policy is `dormant` from tests/policies.tests, and node 5 also accepts 5>4>0. With 0-4 and 1-4 down, nodes 4 and 5 have no way to the destination, but the step's report never mentions losing them. A survey says of 0-4 only "oscillates; driven by 1, 2, 3", though 4 and 5 lose their routes. Should such a step list the nodes that have no route anywhere in its repeat?
2. **A steady node changes its next hop for a tie, if that hop changes its own path.** Take the links 0-4, 0-5, 1-4, 2-5, 2-4, 1-3 and 2-3, one by one in the order 5, 2, 3, 4, 1, with equal ranks and node 3 steady. The baseline has 3>2>5>0. With 2-5 down, node 2 offers 3>2>4>0, which is just as good, but node 3 goes to 3>1>4>0. It stays there after the repair, so that step is wedged. A planner whose routers keep their next hop is told of a move that won't happen. This goes with the first open question in NOTES.md.
3. **Cutting the destination off gets slow quickly.** Take the same shape of network as in the bug, rank by length, share everything, and give the destination a single link. An outage of that link takes 2 seconds at 2,000 nodes, and 22 seconds at 4,000 (2,297 rounds). `max_rounds` stops it, but then nothing says that everyone is disconnected. With the policies of test/scale.stet it takes 2 seconds at 75,000 nodes.
4. **A report can say that a node prefers A to B, and also B to A.** That happened in 15 of 331,490 random oscillations with steady nodes. Nothing in the report says that these were ties, so a user may look for the fault in `rank`. This is the second open question in NOTES.md.

### What I tried
- 21 million random networks of up to 12 nodes, with many ties and steady nodes, uneven orders, and up to six steps of outage each. In their 3 million oscillations there was always a dispute, and each was a true circle. Every driver had really chosen its preferred path over its fallback, and every node that changed depended on a driver.
- On 331,490 oscillations, I tripled the order, added idle turns, and reversed and repeated the nodes of each group. The drivers never changed. In 80 of them, removing the marks kept the repeat but changed the drivers. I looked at three, and they seem to follow from the rules for ties in NOTES.md.
- Large and awkward shapes: 50,000 separate disputes, a hub with 50,000 spokes, a ring of 100,000, grids full of ties, and steady nodes in orders of 200,000 turns. Each took seconds at most. A ring of 3,001, one by one, takes 20 seconds and 3.8 GB for its 18 million changes, which NOTES.md allows.
- A separate program that adds the package by `stet add`. README.md's three examples print what they say. It also tried records as nodes and as ranks, -0.0 against 0.0, infinite ranks, an empty name, and a lone destination with an empty order. A NaN inside a list inside a tuple panics, as README.md says.
- I read each sentence that README.md calls proved against its claims. The one on replays with links down read as if a start couldn't cross them, and the one on `max_rounds` spoke of rounds played where the claim is about the `rounds` reported. I reworded those and a few others.

## 2027-01-09, again, at 53df71d
One more bug, of speed. I found no wrong answer and no panic. The code is as the last review found it, so its bug is still open.

### Bug: a run of 50 nodes takes two minutes to report its oscillation, despite `max_rounds`
- **Input.** 50 nodes and 138 links, with no marks and everything shared. Each node has an arbitrary taste in paths of up to seven nodes. The limit is the one that README.md advises for policies that you don't trust.

  ```stet
  fn rank(path: [Int]) -> Int? {
    if path.size > 7 { return none }
    var x = 0
    for node in path { x = ((x + 1000 * node).pow(2) + 12_345) % 1_000_003 }
    x
  }

  // In main, with `import random`, and `share_all` as in tests/policies.tests:
  var rng = random.new(858), network = Network<Int>.new()
  for node in 1..50 {
    for _ in 0..3 { network.add_link(node, rng.below(node)) }
  }

  outcome = Scenario.new(network, 0, :all_at_once).run(rank, share_all, max_rounds: 10_000)
  ```
- **The right answer** is the same one, in seconds: it oscillates after 8,608 rounds, with a period of 7,653 and 49 drivers. A replay of all those rounds and of one more period takes 0.3 seconds. A throwaway copy of the package, changed by some 20 lines, gave a report of the same size and checksum in 7 seconds.
- **What it did.** It took 116 seconds, and 121 on a second try. With `max_rounds: 8_607` it fails in 0.2 seconds, so the time goes after the repeat is found, where the limit is no help. NOTES.md sets no limit on work, but the only quadratic time that it warns of is for colliding fingerprints, and README.md warns only that `max_rounds` doesn't limit memory.

Other seeds show the time growing with about the square of the period. Periods like these are rare: 5 of 12,000 seeds had one of over 6,000 within that limit. It also happens one by one, where a like network of 100 nodes took 26 seconds for a period of 3,110.

| Seed | Period | Changes | `run` | The replay | The throwaway copy |
|-|-|-|-|-|-|
| 21 | 2,509 | 98,580 | 5 s | 0.1 s | 0.7 s |
| 1494 | 5,303 | 200,047 | 20 s | 0.2 s | 2 s |
| 858 | 7,653 | 339,115 | 116 s | 0.3 s | 7 s |
| 1628, with a limit of 30,000 | 13,878 | 572,676 | 151 s | 0.6 s | 14 s |

Naming a node again in one group makes it worse, though the node acts only once. Seed 21 takes 9 seconds if its order is one group of both ends of every link. A random network of 87 nodes, in one group that named its nodes many times over, took 97 seconds for a period of 295. That's 1,900 times as long as its replay.

### For the owner to decide
1. **A tangled oscillation names everyone, in thousands of disputes.** The run above names all 49 nodes but the destination, in 4,139 disputes. Its report is 28 MB, and the disputes come after 339,115 lines of changes. That follows the rules, but gives a user nowhere to begin. Should the report lead with the drivers, or put the disputes in some order of weight?
2. **A long outage of a large network fills memory.** On a network like the 75,000 nodes of test/scale.stet, each step keeps 29 MB and takes 0.2 seconds, even if nobody moves. 100 steps took 2.9 GB, so a log of 1,000 link failures and repairs would need about 29 GB. NOTES.md allows it, and the ticket asks for all of a run's results in each step, but README.md warns only of long periods.
3. **Long routes make a survey of 2,000 nodes slow too.** With shortest paths, a ring takes 18 seconds and a chain 29, where README.md gives half a second for random links. A grid and a map of near neighbors take 1 second.

### What I tried
- Over a million random networks, most of them small, but with tens of thousands of up to 100 nodes, and some of up to 1,000. They had long paths, ties, steady nodes and uneven orders. In their 150,000 oscillations, each repeat replayed, each dispute was a true circle, and no driver preferred a worse path. Timing each run against its replay found the bug.
- The blamed preferences never changed when I split a group where its nodes aren't neighbors. Nor did they when I began the order at another turn, in the 20,000 cases where that gave the same repeat.
- Input with a known answer: 103,000 surveys of networks that put customers first, with some nodes planted that prefer their providers. With none planted, every step settled. Each of the 7,900 oscillations named a planted node.
- 750,000 steps of surveys on up to 43 nodes, beside an outage of the same link. They agreed, and a separate search agreed on who's disconnected and who's stranded.
- Variants, optionals, lists, tuples and the extreme Ints as nodes, and Texts, floats and records as ranks, in a separate program that also passes `stet release`. Names are printed as they are, so one with " > " or a line break in it makes a report hard to read.
- A full mesh of 5,000 nodes (4 seconds), 75,000 nodes with Texts as names (2 seconds, with its 55 MB report), and 75,000 nodes with thousands of disputes (1 second).
