// Tries each link by itself: down, and then up.
//
// Most links matter to few nodes. So one state is kept throughout, a step wakes only the two ends
// of its link, and no losers are worked out. Nothing in a trial may visit every node.

part of routes

pub type Survey<N: Key> =
  // A trial for each link, in the order that they were added.
  | tried(List<Trial<N>>)
  // The baseline oscillates, so no link was tried.
  | oscillating(Oscillation<N>)

pub data Trial<N> {
  link: (N, N),
  down: Finding<N>,
  // None if going down was undecided, which ends the trial.
  up: Finding<N>?,
}

// How one step of a trial ended.
pub type Finding<N> =
  | settled(Impact<N>)
  | oscillating(Unrest<N>)
  // It ran out of rounds.
  | undecided

// Finds what an outage would, for each link going down from the baseline and then coming up.
// `max_rounds` applies to the baseline and to each step, but only the baseline can make this fail.
pub fn Scenario.survey<N, R: Ordered + Owned>(
  self,
  rank: pure fn([N]) -> R?,
  share: pure fn([N], N) -> Bool,
  max_rounds: Size? = none,
) -> Survey<N> fails OutageOutOfRounds {
  claim if fails problem {
    problem.step is none
      and max_rounds is some(limit)
      and @has_no_verdict(@first_routes(), limit, rank, share)
  }

  claim if succeeds and result is :oscillating(found) {
    @is_true_outcome(:oscillating(found), @first_routes(), rank, share)
  }

  // Every link is tried, from the routes that a run settles on.
  claim if succeeds and result is :tried(trials) {
    trials.size == @network.links.size and any baseline: List<List<N>?> {
      (any rounds: Size {
        @is_true_verdict(rounds, none, @first_routes(), baseline, rank, share)
      })
        and every i, trial in trials {
          trial.link == @network.named(@network.links[i])
            and if @with_links_down([trial.link]) returns down {
              @is_true_trial(trial, down, baseline, rank, share, max_rounds)
            }
        }
    }
  }

  settled = match @baseline(rank, share, max_rounds) {
    :settled(found) => @network.routes_by_position(found.routes)
    :oscillating(found) => return :oscillating(found)
  }

  // No caller can reach this, since only the package's own copies of a Scenario have links down.
  // But those copies keep the type from claiming it, so this test is how the proof knows it.
  if not @down.is_empty() { panic("a caller's Scenario has every link up") }

  spec baseline = settled
  var broken = copy self, state = @state_of(settled), trials = List<Trial<N>>()
  for done, link in @network.links {
    invariant trials.size == done and every i, trial in trials {
      trial.link == @network.named(@network.links[i])
        and if @with_links_down([trial.link]) returns down {
          @is_true_trial(trial, down, baseline, rank, share, max_rounds)
        }
    }

    invariant identical(broken, Scenario { ..self, down: broken.down })
    invariant @is_ready_for_first_turn(state, rank, share)
      and state.routes == baseline
      and state.origin == baseline

    // This does what `with_links_down` would, without copying the whole network for each link.
    broken.down = @network.keys_of([@network.named(link)])
    trials.push(@trial(broken, link, edit state, rank, share, max_rounds))

    // An empty snapshot is the state's origin, so this goes back to the baseline.
    spec tried = state
    @restore(edit state, Map())
    proof waking_keeps_a_state_ready(self, tried, state, rank, share)
  }

  :tried(trials)
}

// `broken` is this scenario with the link down. The state begins at its origin, the baseline.
fn Scenario.trial<N, R: Ordered + Owned>(
  self,
  broken: Scenario<N>,
  link: (Size, Size),
  edit state: State<N>,
  rank: pure fn([N]) -> R?,
  share: pure fn([N], N) -> Bool,
  max_rounds: Size?,
) -> Trial<N> {
  spec baseline = old state.origin

  proved require @is_intact_form_of(broken) and broken.has_only_down(link)
  proved require @is_ready_for_first_turn(state, rank, share) and state.routes == state.origin
  proved require @are_simple(state.routes) and @is_stable(state.routes, rank, share)
  claim @is_ready_for_first_turn(state, rank, share)
  claim result.link == @network.named(link)
  claim @is_true_trial(result, broken, baseline, rank, share, max_rounds)

  proof only_the_ends_notice(self, broken, link, state.routes, rank, share)
  state.wake_ends(link)
  down = @take_link_down(broken, link, edit state, rank, share, max_rounds)

  proof only_the_ends_notice(self, broken, link, state.routes, rank, share)
  state.wake_ends(link)
  if down is :undecided { return Trial { link: @network.named(link), down, up: none } }
  Trial { link: @network.named(link), down, up: @finding(edit state, rank, share, max_rounds) }
}

// Returns the finding of a trial's first step. If the link cuts nodes off, that's known without
// playing it (cuts.stet).
fn Scenario.take_link_down<N, R: Ordered + Owned>(
  self,
  broken: Scenario<N>,
  link: (Size, Size),
  edit state: State<N>,
  rank: pure fn([N]) -> R?,
  share: pure fn([N], N) -> Bool,
  max_rounds: Size?,
) -> Finding<N> {
  spec baseline = old state.routes

  proved require @is_intact_form_of(broken) and broken.has_only_down(link)
  proved require broken.is_ready_for_first_turn(state, rank, share)
  proved require state.routes == state.origin
    and broken.are_simple(state.routes)
    and @is_stable(state.routes, rank, share)
  claim broken.is_ready_for_first_turn(state, rank, share)
  claim broken.is_true_finding(result, baseline, state.routes, baseline, rank, share, max_rounds)
  claim result is :undecided or broken.are_simple(state.routes)

  part = broken.cut_off_by(link, state.routes)
    else return broken.finding(edit state, rank, share, max_rounds)

  // Old routes are gone within a round for each node that's cut off, and one more round shows that.
  // With a lower limit, only playing the step can tell whether it's undecided.
  if max_rounds is some(limit) and limit <= part.size {
    return broken.finding(edit state, rank, share, max_rounds)
  }

  impact = broken.abandon(edit state, part)

  // The state is ready for the next step, and playing this one would have led to the same routes.
  proof waking_keeps_a_state_ready(broken, old state, state, rank, share)
  proof a_cut_settles(self, broken, part, baseline, state.routes, rank, share)
  :settled(impact)
}

// When a link goes down or comes up, only its two ends have cause to choose again.
fn State.wake_ends(edit self, link: (Size, Size)) {
  proved require link.0 < @agenda.is_due.size and link.1 < @agenda.is_due.size

  @agenda.wake(link.0)
  @agenda.wake(link.1)
}

// Plays one step from `state`, whose origin is the baseline.
fn Scenario.finding<N, R: Ordered + Owned>(
  self,
  edit state: State<N>,
  rank: pure fn([N]) -> R?,
  share: pure fn([N], N) -> Bool,
  max_rounds: Size?,
) -> Finding<N> {
  spec first = old state.routes

  proved require @is_ready_for_first_turn(state, rank, share) and @are_simple(state.routes)
  claim @is_ready_for_first_turn(state, rank, share)
  claim @is_true_finding(result, first, state.routes, state.origin, rank, share, max_rounds)
  claim result is :undecided or @are_simple(state.routes)

  verdict = @play_to_verdict(edit state, rank, share, max_rounds) catch _ { return :undecided }

  proof rounds_keep_routes_simple(self, first, verdict.rounds, rank, share)
  suspects = state.suspects()
  period = verdict.period else return :settled(@impact(suspects, state.origin, state.routes))

  changes = @play(edit state, period, rank, share)
  drivers = drivers_in(@disputes(changes, period, rank))
  (disconnected, stranded) = @losses(suspects, state.origin, state.routes, changes)
  :oscillating(Unrest { drivers, disconnected, stranded })
}
