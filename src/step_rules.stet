// What outages and surveys guarantee of each step. None of this is compiled.

part of routes

spec fn Network.is_valid_step(self, step: Step<N>) -> Bool {
  (every pair in step.down { @has_link(pair.0, pair.1) }) and every pair in step.up {
    @has_link(pair.0, pair.1) and not joins(step.down, pair.0, pair.1)
  }
}

// The step names this pair, and it has this flaw.
spec fn Network.is_true_flaw(self, step: Step<N>, pair: (N, N), flaw: StepFlaw) -> Bool {
  match flaw {
    :not_a_link => (step.down.has(pair) or step.up.has(pair)) and not @has_link(pair.0, pair.1)
    :both_down_and_up => step.up.has(pair) and joins(step.down, pair.0, pair.1)
  }
}

// The links in `after` are those that the step takes down, and those that it leaves down.
spec fn Network.is_down_after(self, after: [(N, N)], step: Step<N>, before: [(N, N)]) -> Bool {
  opaque

  (every pair in after { @has_link(pair.0, pair.1) }) and every a, list in @neighbors {
    every b in list {
      joins(after, @nodes[a], @nodes[b])
        == ((joins(step.down, @nodes[a], @nodes[b]) or joins(before, @nodes[a], @nodes[b]))
          and not joins(step.up, @nodes[a], @nodes[b]))
    }
  }
}

// All that's promised of a step that begins with the routes in `first`.
spec fn Scenario.is_true_step<N, R: Ordered + Owned>(
  self,
  result: StepResult<N>,
  first: Map<N, List<N>>,
  baseline: Map<N, List<N>>,
  rank: pure fn([N]) -> R?,
  share: pure fn([N], N) -> Bool,
) -> Bool {
  opaque

  @is_true_outcome(result.outcome, @network.by_position(first), rank, share)
    and @network.has_true_moves(result, baseline)
    and @network.has_true_losses(result, baseline)
}

spec fn Network.has_true_moves(self, result: StepResult<N>, baseline: Map<N, List<N>>) -> Bool {
  opaque

  :settled(found) = result.outcome else return result.moved.is_empty() and not result.is_wedged
  (every node in @nodes {
    (any move in result.moved { move.node == node })
      == (found.routes.get(node) != baseline.get(node))
  })
    and result.moved.all_distinct(move => move.node)
    and (every move in result.moved {
      @nodes.has(move.node)
        and move.baseline == baseline.get(move.node)
        and move.route == found.routes.get(move.node)
    })
    and result.is_wedged == (result.down.is_empty() and not result.moved.is_empty())
}

spec fn Network.has_true_losses(self, result: StepResult<N>, baseline: Map<N, List<N>>) -> Bool {
  opaque

  lists = (result.disconnected, result.stranded)
  match result.outcome {
    :settled(found) =>
      @are_true_losses(lists, @by_position(baseline), @by_position(found.routes), [])
    :oscillating(found) =>
      @are_true_losses(lists, @by_position(baseline), @by_position(found.start), found.changes)
  }
}

// A node is in one of the two lists exactly if it had a route in the baseline, has none in
// `routes`, and makes none of the changes that follow. It's never in both.
spec fn Network.are_true_losses(
  self,
  lists: (List<N>, List<N>),
  baseline: [List<N>?],
  routes: [List<N>?],
  changes: [Change<N>],
) -> Bool {
  opaque

  (disconnected, stranded) = lists
  baseline.size == @nodes.size
    and routes.size == baseline.size
    and (every node, name in @nodes {
      (disconnected.has(name) or stranded.has(name))
        == (baseline[node] is not none
          and routes[node] is none
          and every change in changes { change.node != name })
    })
    and (every name in disconnected { @nodes.has(name) and not stranded.has(name) })
    and every name in stranded { @nodes.has(name) }
}

// The moved nodes are exactly those whose route differs from the baseline's, each once.
spec fn Scenario.is_true_impact(
  self,
  impact: Impact<N>,
  baseline: [List<N>?],
  routes: [List<N>?],
) -> Bool {
  baseline.size == @network.nodes.size
    and routes.size == baseline.size
    and (every node, name in @network.nodes {
      impact.moved.has(name) == (routes[node] != baseline[node])
    })
    and (every name in impact.moved { @network.nodes.has(name) })
    and impact.moved.all_distinct(name => name)
    and impact.is_wedged == (@down.is_empty() and not impact.moved.is_empty())
    and @network.are_true_losses((impact.disconnected, impact.stranded), baseline, routes, [])
}

// The links that were down just before the step with this index.
spec fn down_before<N: Key + Copy + Owned>(index: Int, results: [StepResult<N>]) -> [(N, N)] {
  if results.get(index - 1) is some(previous) { previous.down } else { [] }
}

// The routes that the step with this index begins with.
spec fn routes_before<N: Key + Copy + Owned>(
  index: Int,
  results: [StepResult<N>],
  baseline: Map<N, List<N>>,
) -> Map<N, List<N>> {
  previous = results.get(index - 1) else return baseline
  match previous.outcome {
    :settled(found) => found.routes
    :oscillating(found) => found.start
  }
}

// A step that begins with the routes in `first` has this finding, and ends with those in `last`.
spec fn Scenario.is_true_finding<N, R: Ordered + Owned>(
  self,
  finding: Finding<N>,
  first: [List<N>?],
  last: [List<N>?],
  baseline: [List<N>?],
  rank: pure fn([N]) -> R?,
  share: pure fn([N], N) -> Bool,
  max_rounds: Size?,
) -> Bool {
  opaque

  if finding is :undecided {
    return first.size == @network.nodes.size
      and max_rounds is some(limit)
      and @has_no_verdict(first, limit, rank, share)
  }

  (if finding is :settled(impact) { @is_true_impact(impact, baseline, last) })
    and any verdict: Verdict {
      @is_true_verdict(verdict.rounds, verdict.period, first, last, rank, share)
        and (verdict.period is none) == (finding is :settled(_))
        and (if max_rounds is some(limit) { verdict.rounds <= limit })
        and if finding is :oscillating(unrest) and verdict.period is some(period) {
          fit_in_memory(last)
            and @network.are_true_losses(
              (unrest.disconnected, unrest.stranded),
              baseline,
              last,
              @changes_in_rounds(last, period, rank, share),
            )
        }
    }
}

// Going down is played from the baseline in `broken`, and coming up from wherever that ended.
spec fn Scenario.is_true_trial<N, R: Ordered + Owned>(
  self,
  trial: Trial<N>,
  broken: Scenario<N>,
  baseline: [List<N>?],
  rank: pure fn([N]) -> R?,
  share: pure fn([N], N) -> Bool,
  max_rounds: Size?,
) -> Bool {
  opaque

  (trial.up is none) == (trial.down is :undecided) and any middle: List<List<N>?> {
    broken.is_true_finding(trial.down, baseline, middle, baseline, rank, share, max_rounds)
      and if trial.up is some(up) {
        any last: List<List<N>?> {
          @is_true_finding(up, middle, last, baseline, rank, share, max_rounds)
        }
      }
  }
}
