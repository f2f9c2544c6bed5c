// What `rank` is asked, and what it may answer.

import routes { Network, Scenario }
import sim
import tasks
import ./policies { share_all, shortest }

test "a policy is never asked to rank the destination's own route" {
  scenario = Scenario.new(Network<Int>.of([(0, 1)]), 0, :all_at_once)
  expect scenario.run(path => some(path[1]), share_all) is :settled(_)
}

test "a rank may be a tuple or a float" {
  scenario = Scenario.new(Network<Int>.of([(0, 1), (0, 2), (1, 2)]), 0, :all_at_once)
  expected = scenario.run(shortest, share_all)
  expect scenario.run(path => some((false, path.size)), share_all) == expected
  expect scenario.run(path => some(F64(path.size) / 3.0), share_all) == expected
}

test "a rank of NaN panics, since no offer could be the favorite" {
  sim.allow_panics(1)
  scenario = Scenario.new(Network<Int>.of([(0, 1)]), 0, :all_at_once)
  expect tasks.isolated(
    () => scenario.run(_ => some(0.0 / 0.0), share_all)
  ) fails tasks.StopReport { .. }
}

test "a rank panics if it's a tuple with a NaN inside" {
  sim.allow_panics(1)
  scenario = Scenario.new(Network<Int>.of([(0, 1)]), 0, :all_at_once)
  expect tasks.isolated(
    () => scenario.run(_ => some((1, 0.0 / 0.0)), share_all)
  ) fails tasks.StopReport { .. }
}
