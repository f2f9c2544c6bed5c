// Puts the preferences that keep an oscillation going into circles of drivers. causes.stet finds
// those preferences.

part of routes

// A node that was offered both of these paths at once, and holds each at some point in the repeat.
pub data Driver<N> {
  node: N,
  preferred: List<N>,
  fallback: List<N>,
  // Why the fallback lost, as a settled node would give it: `:ranked_worse`, `:longer`,
  // `:later_link` or `:kept_route`.
  reason: Reason,
}

// Preferences that chase each other, which are also known as a dispute wheel. Each driver's
// preferred path ends with the next driver's fallback, and the last one's ends with the first's.
pub data Dispute<N> { drivers: List<Driver<N>> }

// Returns the nodes whose preferences drive the oscillation, each once.
pub fn Oscillation.drivers<N: Key + Copy + Owned>(self) -> List<N> {
  claim result.all_distinct(node => node)
  claim every node: N {
    result.has(node) == any dispute in @disputes {
      any driver in dispute.drivers { driver.node == node }
    }
  }

  drivers_in(@disputes)
}

fn drivers_in<N: Key + Copy + Owned>(disputes: [Dispute<N>]) -> List<N> {
  Set.of(disputes.flat_map(dispute => dispute.drivers.map(driver => driver.node))).keys()
}

// Puts each driver in the shortest circle of drivers that it's on, unless it's in an earlier one.
fn Scenario.disputes<N, R: Ordered + Owned>(
  self,
  changes: [Change<N>],
  period: Size,
  rank: pure fn([N]) -> R?,
) -> List<Dispute<N>> {
  drivers = @timeline(changes, period).preferences(rank).map(wish => @driver(wish, rank))
  wants = who_wants_whose_fallback(drivers)
  var disputes = List<Dispute<N>>(), is_reported = List.filled(drivers.size, false)
  for start in 0..drivers.size {
    if is_reported[start] { continue }
    way_round = wants.shortest_path(start, other => other == start)
      else panic("a driver is on a loop of drivers")
    for member in way_round { is_reported[member] = true }

    wheel = way_round[1..].map(member => drivers[member])
    first =
      wheel.find_min_by(driver => @network.positions[driver.node]) else panic("a wheel has drivers")
    disputes.push(Dispute { drivers: wheel[first..] + wheel[..first] })
  }

  disputes
}

fn Scenario.driver<N, R: Ordered + Owned>(
  self,
  wish: Preference<N>,
  rank: pure fn([N]) -> R?,
) -> Driver<N> {
  Preference { preferred, fallback } = wish
  winner = as_offer(preferred, rank) else panic("a driver's paths were both offers")
  loser = as_offer(fallback, rank) else panic("a driver's paths were both offers")
  is_later_link = @network.first_link(preferred) < @network.first_link(fallback)
  Driver {
    node: preferred[0],
    preferred,
    fallback,
    reason: loser.why_beaten_by(winner, is_later_link),
  }
}

// Returns where a path's first link comes among those of its node.
fn Network.first_link(self, path: [N]) -> Size {
  @neighbors[@positions[path[0]]].find(@positions[path[1]]) else panic("a route goes along links")
}

// Leads from each driver to those whose fallback its preferred path ends with.
fn who_wants_whose_fallback<N: Key + Copy + Owned>(drivers: [Driver<N>]) -> Graph {
  var by_fallback = Map<List<N>, List<Int>>()
  for index, driver in drivers { by_fallback.get_or_insert(driver.fallback, []).push(index) }

  Graph.of(drivers, (edges, driver) => {
    for hop in 1..driver.preferred.size {
      if by_fallback.get(driver.preferred[hop..]) is some(others) { edges.add_all(others) }
    }
  })
}
