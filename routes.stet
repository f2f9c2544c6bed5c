// Works out where routes settle when each node ranks and filters its neighbors' offers by its own
// policy, and exposes preferences that chase each other forever.

pub module

import splitmix

part src/network, src/scenario, src/choice, src/rounds, src/replay, src/run, src/losers
