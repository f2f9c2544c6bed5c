# Notes

## Open questions about the spec
None.

## Rules that must always hold
These hold of a run, and of each step of an outage or a survey, over the links that are up. A step's rounds and states count from its own beginning.

1. In a settled result, every node holds its favorite among the routes actually offered to it. A node that isn't steady chooses by rank, then length, then the link that was added first, whatever route it holds.
2. In a settled result, no route visits a node twice, and each continues along its next hop's own route to the destination.
3. No route in a settled step or in a repeat crosses a link that's down.
4. The reason given for each losing offer, and for each driver's preference, is true. No neighbor is left out of a node's losers or listed twice.
5. A run stops at the first round that changes nothing, or that ends with the same routes as an earlier round. It runs out of rounds only if no such round comes within `max_rounds`.
6. An oscillation is reported only with a repeat that the run reaches, and that can be replayed with the same changes.
7. A node is blamed for an oscillation exactly if its choice between two offers is on a loop of cause and effect, and there always are such nodes. One that only passes changes on, or only follows them, isn't blamed.
8. A settled step's moved nodes are exactly those whose route differs from the baseline's.
9. A step lists a node as disconnected or stranded exactly when it had a route in the baseline, and has none once the step settles or at any time in its repeat.

## Other rules
SPEC.md and README.md give the rest.

### Networks and runs
- Saying something twice changes nothing. That goes for adding a node or a link, marking a node as steady, naming a node in one group, and naming a link in one list of a step. Nor does activating or marking the destination, taking down a link that's down, or bringing up one that's up.
- A node can't be linked to itself.
- A steady mark for a node that isn't in the network fails with `:unknown_node`, which names the first such node.
- A replay accepts a starting route that's out of date, or that the policy would reject. It fails with `InvalidRoute` for a route that it refuses, and with `NotALink` for a pair that isn't one.
- `max_rounds` counts the round that gives the verdict, but not the rounds that are played again to confirm a repeat and record its changes.
- Policies that make fingerprints collide can make a run's time grow with the square of its rounds.

### Asking a policy
- `share` is asked before the test for a loop, so it may be given a neighbor that's already on the route. If it says no, the reason is `:withheld`.
- How often a policy is asked isn't fixed. While rounds are played, a node chooses again only when a neighbor's route has changed, but its policy is also asked for the losers' reasons, and while a repeat is confirmed and recorded.
- No policy is asked about a link that's down, or about the old routes that would wander in a step that a survey skips. So a policy that would panic on one of those doesn't.

### Who's blamed
- A route that a node takes and leaves again before a neighbor looks is never the cause of that neighbor's switch, unless it left a steady node on the other side of a tie.
- If a node loses its route just as a better one comes, both count as causes of its switch, as long as it chooses between those two routes at some time in the repeat.
- An offer that only ties is never by itself the cause of a steady node's leaving its route. Something has to withdraw that route or beat it, if only for a moment.
- A driver's reason is the one that a settled node would give if it held the preferred path and was offered the fallback. The report says when the two paths tie.
- Each preference that isn't in an earlier dispute is reported in the shortest circle of drivers that it's on.

### Steady nodes
- A steady node keeps a whole route, and not a next hop. If that neighbor offers another path, it's a new offer.
- A report may say that a steady node prefers A to B and also B to A, each with its reason.

### Outages and surveys
- A link that's down carries no offer either way, and keeps its place in ties.
- Either end of a link may be named first. A result names a link the way round that it was first added.
- A step begins at the order's first turn. In a survey, if going down oscillates, coming up begins from the repeat's start.
- A bad step is refused even if the baseline would oscillate or run out of rounds. The first bad step is named, with the pair as the caller wrote it. Within a step, a pair that isn't a link comes before a link that goes both down and up.
- A survey fails only if its baseline runs out of rounds.
