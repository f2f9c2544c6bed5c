// Works out where routes settle when each node ranks and filters its neighbors' offers by its own
// policy, and exposes preferences that chase each other forever.

pub module

import bitset { BitSet }
import graph { Graph }
import splitmix

// What a caller gives.
part src/network
part src/positions
part src/scenario
part src/links

// Playing rounds.
part src/offers
part src/choice
part src/agenda
part src/state
part src/fingerprints
part src/rounds
part src/replay
part src/run

// Explaining an outcome.
part src/losers
part src/timeline
part src/contrasts
part src/causes
part src/disputes
part src/report

// Links that fail.
part src/outage
part src/impact
part src/cuts
part src/survey

// The definitions that claims rest on.
part src/model
part src/rules
part src/step_rules

// Lemmas, which only help to prove those claims.
part src/lemmas/choices
part src/lemmas/skipping
part src/lemmas/simple_routes
part src/lemmas/stable_routes
part src/lemmas/flushing
part src/lemmas/wandering
