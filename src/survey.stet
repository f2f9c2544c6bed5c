// Tries each link by itself: down, and then up.
//
// Most links matter to few nodes. So one state is kept throughout, a step wakes only the two ends
// of its link, and no losers are worked out.

part of routes

pub type Survey<N: Key> =
  // A trial for each link, in the order that they were added.
  | tried(List<Trial<N>>)
  // The baseline oscillates, so no link was tried.
  | oscillating(Oscillation<N>)

pub data Trial<N> {
  link: (N, N),
  down: Finding<N>,
  // None if going down was undecided, which ends the trial.
  up: Finding<N>?,
}

// How one step of a trial ended.
pub type Finding<N> =
  | settled(Impact<N>)
  // These nodes drive it.
  | oscillating(List<N>)
  // It ran out of rounds.
  | undecided

// Finds what an outage would, for each link going down from the baseline and then coming up.
// `max_rounds` applies to the baseline and to each step, but only the baseline can make this fail.
pub fn Scenario.survey<N, R: Ordered + Owned>(
  self,
  rank: pure fn([N]) -> R?,
  share: pure fn([N], N) -> Bool,
  max_rounds: Size? = none,
) -> Survey<N> fails OutageOutOfRounds {
  baseline = match @baseline(rank, share, max_rounds) {
    :settled(found) => @network.routes_in(found.routes)
    :oscillating(found) => return :oscillating(found)
  }

  at_rest = @network.state_of(baseline)
  var scenario = copy self, state = copy at_rest, trials = List<Trial<N>>()
  for link in @network.links {
    state.return_to(at_rest)
    scenario.set_link(edit state, link, is_down: true)
    down = scenario.finding(edit state, baseline, baseline, rank, share, max_rounds)

    var up: Finding<N>? = none
    scenario.set_link(edit state, link, is_down: false)
    if down is not :undecided {
      first = copy state.routes
      up = scenario.finding(edit state, first, baseline, rank, share, max_rounds)
    }

    trials.push(Trial { link: @network.named(link), down, up })
  }

  :tried(trials)
}

// Puts back routes that no node would leave, so none is due. Only those that differ are copied.
fn State.return_to<N: Key + Copy + Owned>(edit self, stable: State<N>) {
  for node, held in stable.routes {
    if @routes[node] != held { @routes[node] = held }
    @hashes[node] = stable.hashes[node]
    @is_due[node] = false
  }
}

fn Scenario.set_link(edit self, edit state: State<N>, link: (Size, Size), is_down: Bool) {
  key = link_key(link.0, link.1)
  if is_down { @down.add(key) } else { @down.swap_remove(key) }
  state.is_due[link.0] = true
  state.is_due[link.1] = true
}

// Plays one step from `state`, whose routes are `first`.
fn Scenario.finding<N, R: Ordered + Owned>(
  self,
  edit state: State<N>,
  first: [List<N>?],
  baseline: [List<N>?],
  rank: pure fn([N]) -> R?,
  share: pure fn([N], N) -> Bool,
  max_rounds: Size?,
) -> Finding<N> {
  verdict = @play_to_verdict(edit state, first, rank, share, max_rounds) catch _ {
    return :undecided
  }

  period = verdict.period else return :settled(@impact(baseline, state.routes))
  :oscillating(@oscillation(edit state, verdict.rounds, period, rank, share).drivers())
}
