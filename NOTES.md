# Notes

## Open questions about the spec
- **Can nodes be activated at the same moment?** The spec says only "a given order". Some disputes show only when nodes act at once, so an order may group nodes.
- **What is "a whole state"?** It's taken to be every node's route and the place in the order. The same routes at another place in the order can go on differently, so states are compared between rounds.
- **Which nodes "drive" an oscillation?** Those whose choice between two offers is part of a loop of cause and effect. A node that only passes changes on, or only follows them, isn't named.
- **Should a dispute be named if another keeps overruling it?** Today it isn't, since all its switches trace back to the other. Say that rings 1-2-3 and 4-5-6 each chase themselves, and node 1 likes `1 > 4 > 0` best of all. Only 4, 5 and 6 are named, and the first ring shows once they're mended. Naming every circle of preferences in the repeat would find more of these, but would also blame some that would settle by themselves.
- **Should there be a limit on work or memory?** `max_rounds` limits only rounds. Every change of a period is kept, at about 250 bytes each. And policies that are chosen to make fingerprints collide can have the run played again after every round, so that its time grows with the square of the rounds. The answer is still right. A limit on changes would bound both, but would refuse some honest networks.

## Rules that must always hold
1. In a settled result, every node holds its favorite among the routes actually offered to it.
2. In a settled result, no route visits a node twice, and each continues along its next hop's own route to the destination.
3. The reason given for each losing offer is true, and no neighbor is left out or listed twice.
4. An oscillation is reported only with a repeat that the run reaches, and that can be replayed with the same changes.
5. A node is blamed for an oscillation only if its own preference helps to keep it going, by being on a loop of cause and effect. Every such node is blamed, and there always are some.
6. A run stops at the first round that changes nothing or that repeats a state. It fails with `OutOfRounds` only if no such round comes within `max_rounds`.

## Other rules
- Adding a node or a link that's already there changes nothing.
- A node can't be linked to itself.
- `share` is asked before the test for a loop, so it may be given a neighbor that's already on the route. If it says no, the reason is `:withheld`.
- While rounds are played, a node chooses again only when a neighbor's route has changed. Its policy is also asked for the losers' reasons, and while a repeat is confirmed and recorded, so how often it's asked isn't fixed.
- A node that's named twice in one group acts once. Activating the destination does nothing.
- `max_rounds` counts the round that gives the verdict, but not the rounds that are played again to confirm a repeat and record its changes.
- A route that a node takes and leaves again before a neighbor looks is never the cause of that neighbor's switch.
- If a node loses its route just as a better one comes, both count as causes of its switch, as long as it chooses between those two routes at some time in the repeat.
- A driver's preference may come from a tie-break, and not from its `rank`. Each preference that isn't in an earlier dispute is reported in the shortest circle of drivers that it's on.
- `replay` refuses a starting route that isn't a loop-free path along links from its node to the destination. It accepts one that's out of date or that the policy would reject.
