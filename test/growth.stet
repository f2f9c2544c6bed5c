// Checks that a job's time stays in proportion to the routes that change in it. Each is timed
// beside another that has about as much to do, so the speed of the machine doesn't matter.
import routes { Network, Order, Scenario, Survey, Trial }
import ./common/shapes { share_all }
import ./common/timing { timed }

// The extra second allows for a busy machine.
fn check_ratio(title: Str, time: Duration, yardstick: Duration, most: Int) {
  Console.print("{title}: {time}, against {yardstick}")
  if time > yardstick * most + 1s { panic("it took too long") }
}

// Finding whom to blame for a repeat takes no more than a fixed multiple of playing it, whatever
// its period, and however often the order names a node.
fn check_repeats(title: Str, order_of: fn([Int]) -> Order<Int>) {
  var reporting = 0s, playing = 0s, longest = 0
  for seed in 0..100 {
    network = Network.of(shapes.sparse_links(seed, 50))
    scenario = Scenario.new(network, 0, order_of(network.nodes))
    (outcome, time) = timed(
      () => scenario.run(shapes.arbitrary, share_all, max_rounds: 5_000)
    ) catch _ {
      continue
    }

    :oscillating(found) = outcome else continue
    reporting += time
    playing += timed(
      () => scenario.replay(shapes.arbitrary, share_all, Map(), found.rounds + found.period)
    ).1
    longest = max(longest, found.period)
  }

  if longest < 500 { panic("some period should be long") }
  check_ratio("repeats, {title}", reporting, playing, 10)
}

// The nodes of each piece below are in a hundred of their own, apart from the destination.
fn local_taste(path: [Int]) -> Int? { shapes.arbitrary(path.map(node => node % 100)) }

fn survey(links: [(Int, Int)], order_of: fn([Int]) -> Order<Int>) -> Survey<Int> {
  network = Network<Int>.of(links)
  Scenario.new(network, 0, order_of(network.nodes)).survey(local_taste, share_all)
}

// A step of a survey takes no time for the nodes that it doesn't reach, however it ends. So small
// networks that only share their destination take as long to survey together as apart.
fn check_surveys(title: Str, order_of: fn([Int]) -> Order<Int>) {
  var links = List<(Int, Int)>(), expected = List<Trial<Int>>(), apart = 0s
  for seed in 0..2_000 {
    piece = (shapes.sparse_links(seed, 9) + [(9, 8)]).map(((a, b)) => {
      (a + 100 * seed, if b == 0 { 0 } else { b + 100 * seed })
    })

    (found, time) = timed(() => survey(piece, order_of))
    :tried(trials) = found else continue
    links.extend(piece)
    expected.extend(trials)
    apart += time
  }

  if expected.count(trial => trial.down is :oscillating(_)) < 100
      or expected.count(trial => trial.down is :settled(it) and not it.disconnected.is_empty())
        < 100
      or expected.count(trial => trial.down is :settled(it) and not it.stranded.is_empty()) < 100 {
    panic("steps should end in every way")
  }

  (found, together) = timed(() => survey(links, order_of))
  if found != :tried(expected) { panic("the pieces should have the same trials together") }
  check_ratio("surveys, {title}", together, apart, 3)
}

// A link that cuts off a well-linked part of the network doesn't make a survey slow, wherever it
// is. The yardstick has a second link beside it, so that no old route can wander.
fn check_cuts(title: Str, core_size: Size, max_rounds: Size?) {
  part = shapes.random_links(core_size, 1_000, has_one_way_in: true)
    .map(((a, b)) => (if a == 0 { core_size - 1 } else { a + core_size }, b + core_size))
  links = shapes.sparse_links(1, core_size) + part
  times = [links, links + [(core_size - 1, core_size + 2)]].map(version => {
    scenario = shapes.named_scenario(version)
    timed(() => scenario.survey(_ => some(0), share_all, max_rounds)).1
  })

  check_ratio("a cut {title}", times[0], times[1], 3)
}

fn main() {
  check_repeats("all at once", _ => :all_at_once)
  check_repeats("twice a round", nodes => :in_groups([nodes, nodes]))
  check_repeats("with each node named ten times in one group", nodes => {
    :in_groups([nodes.flat_map(node => List.filled(10, node))])
  })

  check_surveys("all at once", _ => :all_at_once)
  check_surveys("one by one", nodes => :one_by_one(nodes))
  check_surveys("there and back", nodes => :one_by_one(nodes + nodes.reversed()))

  check_cuts("next to the destination", 1, none)
  check_cuts("further out, with a limit on rounds", 200, 10_000)
}
