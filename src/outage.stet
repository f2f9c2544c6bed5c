// Takes links down and brings them up, step by step, and lets the routes react to each step.

part of routes

// Links that go down and come up at one moment. Either end of a link may be named first.
pub data Step<N> { down: List<(N, N)> = [], up: List<(N, N)> = [] }

pub type Outage<N: Key> =
  // The baseline, and a result for each step.
  | played(Settlement<N>, List<StepResult<N>>)
  // The baseline oscillates, so no step was played.
  | oscillating(Oscillation<N>)

pub data StepResult<N: Key> {
  // Every link that's down during the step, as they were added to the network.
  down: List<(N, N)>,
  // Its rounds are counted from the step.
  outcome: Outcome<N>,
  // The rest are as in an Impact. If the step oscillates, nobody has moved and it isn't wedged, and
  // a node has only lost its route if it has none at any time in the repeat.
  moved: List<Move<N>> = [],
  disconnected: List<N> = [],
  stranded: List<N> = [],
  is_wedged: Bool = false,
}

// A node's route in the baseline, and after a step. None means that it has no route.
pub data Move<N> { node: N, baseline: List<N>?, route: List<N>? }

// `step` is an index into the steps, and `pair` is as that step names it.
pub data InvalidStep<N> { step: Size, pair: (N, N), flaw: StepFlaw }
pub type StepFlaw = not_a_link | both_down_and_up

// Like OutOfRounds, with the index of the step that ran out. That's none if the baseline did.
pub data OutageOutOfRounds { step: Size?, max_rounds: Size }

// Runs the scenario for a baseline, and then plays each step from where the last one ended, or from
// its repeat's start. `max_rounds` applies to the baseline and to each step separately.
pub fn Scenario.outage<N, R: Ordered + Owned>(
  self,
  rank: pure fn([N]) -> R?,
  share: pure fn([N], N) -> Bool,
  steps: [Step<N>],
  max_rounds: Size? = none,
) -> Outage<N> fails InvalidStep<N> | OutageOutOfRounds {
  claim (fails InvalidStep) == any step in steps { not @network.is_valid_step(step) }
  claim if fails InvalidStep { step, pair, flaw } {
    step < steps.size and @network.is_true_flaw(steps[step], pair, flaw)
  }

  claim if max_rounds is none { never fails OutageOutOfRounds }
  claim if fails OutageOutOfRounds { step: none, .. } {
    max_rounds is some(limit) and @has_no_verdict(@first_routes(), limit, rank, share)
  }

  claim if succeeds and max_rounds is some(limit) {
    match result {
      :oscillating(found) => found.rounds <= limit
      :played(baseline, results) => baseline.rounds <= limit
        and every step in results { step.outcome.rounds() <= limit }
    }
  }

  // The baseline is what `run` finds.
  claim if succeeds and result is :oscillating(found) {
    @is_true_outcome(:oscillating(found), @first_routes(), rank, share)
  }

  claim if succeeds and result is :played(baseline, _) {
    @is_true_outcome(:settled(baseline), @first_routes(), rank, share)
  }

  // Each step has the right links down, and goes on from where the one before it ended.
  claim if succeeds and result is :played(baseline, results) {
    results.size == steps.size and every i, step in results {
      @network.is_down_after(step.down, steps[i], down_before(i, results))
        and if @with_links_down(step.down) returns broken {
          broken.is_true_step(
            step,
            routes_before(i, results, baseline.routes),
            baseline.routes,
            rank,
            share,
          )
        }
    }
  }

  for index, step in steps {
    invariant every done in 0..index { @network.is_valid_step(steps[done]) }

    @network.check_step(step, index)
  }

  baseline = match @baseline(rank, share, max_rounds) {
    :settled(found) => found
    :oscillating(found) => return :oscillating(found)
  }

  var results = List<StepResult<N>>(), down = List<(N, N)>()
  var routes = @network.routes_by_position(baseline.routes)
  for index, step in steps {
    invariant @can_begin_with(routes) and results.size == index
    invariant if max_rounds is some(limit) {
      every done in results { done.outcome.rounds() <= limit }
    }

    invariant down == down_before(index, results)
    invariant routes == @network.by_position(routes_before(index, results, baseline.routes))
    invariant every i, done in results {
      @network.is_down_after(done.down, steps[i], down_before(i, results))
        and if @with_links_down(done.down) returns broken {
          broken.is_true_step(
            done,
            routes_before(i, results, baseline.routes),
            baseline.routes,
            rank,
            share,
          )
        }
    }

    down = @network.down_after(step, down)
    scenario = @with_links_down(down)
    outcome = scenario.run_from(routes, rank, share, max_rounds) catch e {
      fail OutageOutOfRounds { step: index, max_rounds: e.max_rounds }
    }

    routes = @network.routes_by_position(outcome.last_routes())
    results.push(scenario.step_result(down, outcome, baseline.routes))
  }

  :played(baseline, results)
}

fn Network.check_step(self, step: Step<N>, index: Size) fails InvalidStep<N> {
  claim succeeds == @is_valid_step(step)
  claim if fails problem {
    problem.step == index and @is_true_flaw(step, problem.pair, problem.flaw)
  }

  if (@first_non_link(step.down) else @first_non_link(step.up)) is some(pair) {
    fail InvalidStep { step: index, pair, flaw: :not_a_link }
  }

  falling = @keys_of(step.down)
  if step.up.first_where(link => falling.has(@key_of(link))) is some(pair) {
    fail InvalidStep { step: index, pair, flaw: :both_down_and_up }
  }
}

fn Scenario.baseline<N, R: Ordered + Owned>(
  self,
  rank: pure fn([N]) -> R?,
  share: pure fn([N], N) -> Bool,
  max_rounds: Size?,
) -> Outcome<N> fails OutageOutOfRounds {
  @run(rank, share, max_rounds) catch e {
    fail OutageOutOfRounds { step: none, max_rounds: e.max_rounds }
  }
}

// Returns the links that are down after a step, given those that were down before it.
fn Network.down_after(self, step: Step<N>, before: [(N, N)]) -> List<(N, N)> {
  claim @is_down_after(result, step, before)

  down = @keys_of(before).union(@keys_of(step.down)).difference(@keys_of(step.up))
  @links.filter(link => down.has(link_key(link.0, link.1))).map(link => @named(link))
}

fn Scenario.step_result(
  self,
  take down: List<(N, N)>,
  take outcome: Outcome<N>,
  baseline: Map<N, List<N>>,
) -> StepResult<N> {
  proved require @down.is_empty() == down.is_empty()
  claim identical(result.down, old down) and identical(result.outcome, old outcome)
  claim @network.has_true_moves(result, baseline) and @network.has_true_losses(result, baseline)

  everyone = List.filled_by(@network.nodes.size, node => Size(node))
  before = @network.routes_by_position(baseline)
  after = @network.routes_by_position(outcome.last_routes())
  match outcome {
    :settled(found) => {
      Impact { moved, disconnected, stranded, is_wedged } = @impact(everyone, before, after)
      moves = moved.map(node => Move {
        node,
        baseline: baseline.get(node),
        route: found.routes.get(node),
      })

      StepResult { down, outcome, moved: moves, disconnected, stranded, is_wedged }
    }
    :oscillating(found) => {
      (disconnected, stranded) = @losses(everyone, before, after, found.changes)
      StepResult { down, outcome, disconnected, stranded }
    }
  }
}
