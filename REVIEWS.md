# Reviews

## 2027-01-09, at 1901310
One bug, of speed. I found no wrong answer, and no panic of the package's own.

### Bug: a survey of a large network takes half an hour, where seconds would do
- **Input.** The network and policies of test/scale.stet: `internet().survey(customers_first, share_for_pay)`. That's 75,000 nodes and 524,588 links, the size that README.md says settles in under a second.
- **The right answer** is the same one, in seconds. There's little to work out: 449,589 of the links move nobody when they go down, no step takes more than 11 rounds, and the whole survey has under 800,000 switches. A throwaway C program played the same steps in 3 seconds. It got the same counts of trials, of links that move nobody, and of moved nodes.
- **What it did.** It took 1,788 seconds. No step oscillates or wanders, so this isn't the slow case that README.md warns of. README.md and the survey's ticket give times only for 2,000 nodes, and those are met.

Smaller networks of the same shape show it sooner. The switches grow in step with the network, but the time grows with its square or worse.

| Nodes | Links | Switches | `survey` | The C program |
|-|-|-|-|-|
| 2,000 | 13,744 | 15,966 | 0.5 s | 0.03 s |
| 8,000 | 55,681 | 72,074 | 10 s | 0.14 s |
| 24,000 | 167,642 | 248,213 | 159 s | 0.6 s |
| 75,000 | 524,588 | 781,364 | 1,788 s | 3.2 s |

### For the owner to decide
README.md or NOTES.md names each of these gaps. The destination is 0.

1. **A step that oscillates doesn't say who's cut off.** Take the links 0-1, 0-2, 0-3, 0-4, 1-2, 2-3, 3-1, 1-4 and 4-5, one by one in the order 4, 1, 2, 3, 5. The policy is `dormant` from tests/policies.tests, and node 5 also accepts 5>4>0. With 0-4 and 1-4 down, nodes 4 and 5 have no way to the destination, but the step's report never mentions losing them. A survey says of 0-4 only "oscillates; driven by 1, 2, 3", though 4 and 5 lose their routes. Should such a step list the nodes that have no route anywhere in its repeat?
2. **A steady node changes its next hop for a tie, if that hop changes its own path.** Take the links 0-4, 0-5, 1-4, 2-5, 2-4, 1-3 and 2-3, one by one in the order 5, 2, 3, 4, 1, with equal ranks and node 3 steady. The baseline has 3>2>5>0. With 2-5 down, node 2 offers 3>2>4>0, which is just as good, but node 3 goes to 3>1>4>0. It stays there after the repair, so that step is wedged. A planner whose routers keep their next hop is told of a move that won't happen. This goes with the first open question in NOTES.md.
3. **Cutting the destination off gets slow quickly.** Take the same shape of network as in the bug, rank by length, share everything, and give the destination a single link. An outage of that link takes 2 seconds at 2,000 nodes, and 22 seconds at 4,000 (2,297 rounds). `max_rounds` stops it, but then nothing says that everyone is disconnected. With the policies of test/scale.stet it takes 2 seconds at 75,000 nodes.
4. **A report can say that a node prefers A to B, and also B to A.** That happened in 15 of 331,490 random oscillations with steady nodes. Nothing in the report says that these were ties, so a user may look for the fault in `rank`. This is the second open question in NOTES.md.

### What I tried
- 21 million random networks of up to 12 nodes, with many ties and steady nodes, uneven orders, and up to six steps of outage each. In their 3 million oscillations there was always a dispute, and each was a true circle. Every driver had really chosen its preferred path over its fallback, and every node that changed depended on a driver.
- On 331,490 oscillations, I tripled the order, added idle turns, and reversed and repeated the nodes of each group. The drivers never changed. In 80 of them, removing the marks kept the repeat but changed the drivers. I looked at three, and they seem to follow from the rules for ties in NOTES.md.
- Large and awkward shapes: 50,000 separate disputes, a hub with 50,000 spokes, a ring of 100,000, grids full of ties, and steady nodes in orders of 200,000 turns. Each took seconds at most. A ring of 3,001, one by one, takes 20 seconds and 3.8 GB for its 18 million changes, which NOTES.md allows.
- A separate program that adds the package by `stet add`. README.md's three examples print what they say. It also tried records as nodes and as ranks, -0.0 against 0.0, infinite ranks, an empty name, and a lone destination with an empty order. A NaN inside a list inside a tuple panics, as README.md says.
- I read each sentence that README.md calls proved against its claims. The one on replays with links down read as if a start couldn't cross them, and the one on `max_rounds` spoke of rounds played where the claim is about the `rounds` reported. I reworded those and a few others.
