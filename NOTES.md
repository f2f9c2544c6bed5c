# Notes

## Open questions about the spec
None.

## Rules that must always hold
Rules 1 to 6 hold of a run, and of each step of an outage or a survey, over the links that are up. A step's rounds and states count from its own beginning.

1. In a settled result, every node holds its favorite among the routes actually offered to it.
2. In a settled result, no route visits a node twice, and each continues along its next hop's own route to the destination.
3. The reason given for each losing offer is true, and no neighbor is left out or listed twice.
4. An oscillation is reported only with a repeat that the run reaches, and that can be replayed with the same changes.
5. A node is blamed for an oscillation only if its own preference helps to keep it going, by being on a loop of cause and effect. Every such node is blamed, and there always are some.
6. A run stops at the first round that changes nothing or that repeats a state. It runs out of rounds only if no such round comes within `max_rounds`.
7. No route in a settled step or in a repeat crosses a link that's down.
8. A settled step's moved nodes are exactly those whose route differs from the baseline's.
9. A node that isn't steady takes its best offer by rank, then length, then the link that was added first, whatever route it holds.
10. With no node marked steady, every answer is what it was before there were marks.
11. A step lists a node as disconnected or stranded exactly when it had a route in the baseline, and has none once the step settles or at any time in its repeat.
12. The reason given for each driver's preference is true.

## Other rules
- An order may group nodes, which then act at the same moment.
- A whole state is every node's route and the place in the order, so states are compared between rounds.
- A node drives an oscillation if its choice between two offers is part of a loop of cause and effect. One that only passes changes on, or only follows them, isn't named.
- A dispute that another keeps overruling needn't be named. It shows once the other is mended.
- There's no limit on work or memory. `max_rounds` limits only rounds. Every change of a period is kept, and policies that make fingerprints collide can make the time grow with the square of the rounds.
- Adding a node or a link that's already there changes nothing.
- A node can't be linked to itself.
- `share` is asked before the test for a loop, so it may be given a neighbor that's already on the route. If it says no, the reason is `:withheld`.
- While rounds are played, a node chooses again only when a neighbor's route has changed. Its policy is also asked for the losers' reasons, and while a repeat is confirmed and recorded, so how often it's asked isn't fixed.
- A node that's named twice in one group acts once. Activating the destination does nothing.
- `max_rounds` counts the round that gives the verdict, but not the rounds that are played again to confirm a repeat and record its changes.
- A route that a node takes and leaves again before a neighbor looks is never the cause of that neighbor's switch, unless it left a steady node on the other side of a tie.
- If a node loses its route just as a better one comes, both count as causes of its switch, as long as it chooses between those two routes at some time in the repeat.
- A driver's preference may come from a tie-break, and not from its `rank`. Each preference that isn't in an earlier dispute is reported in the shortest circle of drivers that it's on.
- `replay` refuses a starting route that isn't a loop-free path along links from its node to the destination. It accepts one that's out of date, that the policy would reject, or that crosses a link that's down.

### Steady nodes
- A steady node keeps its route if that route is still on offer, and no offer beats it in rank or length. Otherwise it chooses as any node does.
- It keeps a whole route, and not a next hop, and only while that very route is on offer. If that neighbor offers another path, it's a new offer, and a tie goes to the link that was added first.
- An offer that ties with a steady node's route loses as `:kept_route` if its link was added earlier than the route's, and as `:later_link` if later.
- The marks belong to the scenario, so they apply to its runs, replays, outages and surveys. A replay's starting routes count as held.
- A steady node that stays off its baseline route has moved, and makes the step wedged once every link is up.
- A mark for a node that isn't in the network is refused, and the first such node is named. Marking a node twice, or marking the destination, changes nothing.
- Staying put is a tie-break, and can be blamed for an oscillation. So a report may say that a steady node prefers A to B and also B to A, each with its reason.
- An offer that only ties is never by itself the cause of a steady node's leaving its route. Something has to withdraw that route or beat it, if only for a moment.

### Outages and surveys
- A link that's down carries no offer either way, so no policy is asked about it. It keeps its place in ties, and its reason comes before all the others.
- A step begins from the last one's routes, or from its repeat's start, and at the order's first turn. A node holds and offers its old route until it next acts.
- If the baseline oscillates, no step is played.
- A node that rule 11 lists is disconnected if no chain of working links joins it to the destination, and otherwise it's stranded.
- A settled step is wedged if every link is up and some node has moved. A step that oscillates has no moved nodes, and isn't wedged.
- Either end of a link may be named first. Taking down a link that's down, bringing up one that's up, or naming one twice in the same list changes nothing.
- A result names a link the way round that it was first added, and lists links in the order that they were added.
- Steps are numbered from 0, as rounds and turns are, so a step's number is its index.
- Steps are checked before anything is played, so a bad one is refused even if the baseline would oscillate or run out of rounds. The first bad step is named, with the pair as the caller wrote it. Within a step, a pair that isn't a link comes before a link that goes both down and up.
- `max_rounds` applies to the baseline and to each step separately. A survey fails only if its baseline runs out. A step that does is undecided, and ends that link's trial.
- A survey tries each link from the baseline, whatever the trial before it left. If going down oscillates, coming up begins from the repeat's start.
- A survey needn't play a step whose link disconnects some nodes, so their policies may never be asked about the old routes that would wander there. A policy that would panic on one of those then doesn't.
