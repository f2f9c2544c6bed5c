// Copying a name such as a Text is what makes it cost more than a number.

import random
import routes { Network, Scenario, Step }
import sim
import ./policies { all_equal, share_all }
import ./results { settled }

// This is long enough that all other memory hardly counts.
const name_size = 2_000

fn name(node: Int) -> Text { "{node}".pad_start(name_size) }

fn names_copied(scenario: Scenario<Text>, step: Step<Text>) -> Int {
  sim.bytes_allocated(() => { _ = scenario.outage(all_equal, share_all, [step]) }) / name_size
}

test "names are copied once for a route that's taken, and not for each offer" {
  var rng = random.new(each(0..5)), network = Network<Text>.of([(name(0), name(1))])
  for node in 2..60 {
    for _ in 0..4 { network.add_link(name(node), name(rng.between(1, node - 1))) }
  }

  // Once the destination is cut off, old routes wander, and grow long.
  cut = [(name(0), name(1))]
  scenario = Scenario.new(network, name(0), each(:all_at_once, :one_by_one(network.nodes)))
  baseline = settled(scenario.run(all_equal, share_all))
  replay = scenario.replay_with_links_down(all_equal, share_all, baseline.routes, 60, cut)
  taken = replay.changes.sum(change => Int(change.after?.size else 0))

  copied = names_copied(scenario, Step { down: cut }) - names_copied(scenario, Step {})
  expect copied <= taken * 3 / 2
}
