// Unwraps the package's results. Each of these fails its test if the result is of the other kind.

import routes {
  Network, Order, Oscillation, Outage, Outcome, Scenario, Settlement, StepResult, Survey, Trial,
}
import ./policies { share_all }

pub fn settled<N: Key + Copy + Owned>(outcome: Outcome<N>) -> Settlement<N> {
  :settled(found) = outcome else panic("it should settle")
  found
}

pub fn oscillating<N: Key + Copy + Owned>(outcome: Outcome<N>) -> Oscillation<N> {
  :oscillating(found) = outcome else panic("it should oscillate")
  found
}

// Returns the baseline, and the result of each step.
pub fn played(outage: Outage<Int>) -> (Settlement<Int>, List<StepResult<Int>>) {
  :played(baseline, results) = outage else panic("the baseline should settle")
  (baseline, results)
}

pub fn tried(survey: Survey<Int>) -> List<Trial<Int>> {
  :tried(trials) = survey else panic("the baseline should settle")
  trials
}

// Runs a network that shares everything. If it oscillates, this checks that the repeat replays.
pub fn run(links: [(Int, Int)], order: Order<Int>, rank: pure fn([Int]) -> Int?) -> Outcome<Int> {
  scenario = Scenario.new(Network.of(links), 0, order)
  outcome = scenario.run(rank, share_all)
  if outcome is :oscillating(found) {
    replay = scenario.replay(rank, share_all, found.start, found.period)
    expect replay.changes == found.changes and replay.end == found.start
  }

  outcome
}
