// Checks that a job's time stays in proportion to the routes that change in it. Each is timed
// beside another that has about as much to do, so the speed of the machine doesn't matter.
import routes { Network, Order, Scenario }
import ./common/shapes

fn share_all(_route: [Int], _neighbor: Int) -> Bool { true }

fn timed<T: Owned, E>(work: fn() -> T fails E) -> (T, Duration) fails E {
  start = Clock.monotonic()
  result = work()
  (result, Clock.monotonic() - start)
}

// The extra second allows for a busy machine.
fn check_ratio(title: Str, time: Duration, yardstick: Duration, most: Int) {
  Console.print("{title}: {time}, against {yardstick}")
  if time > yardstick * most + 1s { panic("it took too long") }
}

// Finding whom to blame for a repeat takes no more than a fixed multiple of playing it, whatever
// its period, and however often the order names a node.
fn check_repeats(title: Str, order_of: fn([Int]) -> Order<Int>) {
  var reporting = 0s, playing = 0s, longest = 0
  for seed in 0..100 {
    network = Network.of(shapes.sparse_links(seed, 50))
    scenario = Scenario.new(network, 0, order_of(network.nodes))
    (outcome, time) = timed(
      () => scenario.run(shapes.arbitrary, share_all, max_rounds: 5_000)
    ) catch _ {
      continue
    }

    :oscillating(found) = outcome else continue
    reporting += time
    playing += timed(
      () => scenario.replay(shapes.arbitrary, share_all, Map(), found.rounds + found.period)
    ).1
    longest = max(longest, found.period)
  }

  if longest < 500 { panic("some period should be long") }
  check_ratio("repeats, {title}", reporting, playing, 10)
}

fn main() {
  check_repeats("all at once", _ => :all_at_once)
  check_repeats("twice a round", nodes => :in_groups([nodes, nodes]))
  check_repeats("with each node named ten times in one group", nodes => {
    :in_groups([nodes.flat_map(node => List.filled(10, node))])
  })
}
