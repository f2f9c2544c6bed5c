// Works out where routes settle when each node ranks and filters its neighbors' offers by its own
// policy, and exposes preferences that chase each other forever.

pub module

import bitset { BitSet }
import graph { Graph }
import splitmix

part src/network
part src/positions
part src/scenario
part src/links
part src/offers
part src/choice
part src/agenda
part src/state
part src/rounds
part src/replay
part src/run
part src/losers
part src/timeline
part src/contrasts
part src/causes
part src/disputes
part src/outage
part src/impact
part src/cuts
part src/survey
part src/report
part src/rules
part src/step_rules
part src/model
part src/lemmas
part src/flushing
part src/wandering
part src/fingerprints
