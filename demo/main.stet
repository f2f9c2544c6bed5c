// Three networks are linked to a hub. They settle while each takes its shortest path, and never
// do once each would rather go through the next. Then their links fail.
import routes { Network, Scenario, Step }

const links: List<(Text, Text)> = [
  ("ash", "hub"),
  ("birch", "hub"),
  ("cedar", "hub"),
  ("ash", "birch"),
  ("birch", "cedar"),
  ("cedar", "ash"),
  ("shop", "ash"),
]

// Each network's wishes, best first. It rejects any other path.
const wishes: List<List<Text>> = [
  ["ash", "birch", "hub"],
  ["ash", "hub"],
  ["birch", "cedar", "hub"],
  ["birch", "hub"],
  ["cedar", "ash", "hub"],
  ["cedar", "hub"],
  ["shop", "ash", "hub"],
  ["shop", "ash", "birch", "hub"],
]

fn by_length(path: [Text]) -> Int? { path.size }

fn by_wishes(path: [Text]) -> Int? { wishes.find_where(wish => wish == path) }

fn share_all(_route: [Text], _neighbor: Text) -> Bool { true }

fn hide_cedar_from_birch(route: [Text], neighbor: Text) -> Bool {
  not (route[0] == "cedar" and neighbor == "birch")
}

fn main() {
  order: List<Text> = ["ash", "birch", "cedar", "shop"]
  scenario = Scenario.new(Network.of(links), "hub", :one_by_one(order))

  Console.print("== Shortest paths")
  Console.print("{scenario.run(by_length, share_all)}")

  Console.print("\n== Each would rather go through the next")
  outcome = scenario.run(by_wishes, share_all)
  Console.print("{outcome}")
  if outcome is :oscillating(found) {
    replay = scenario.replay(by_wishes, share_all, found.start, found.period)
    Console.print("A replay ends where it began: {replay.end == found.start}")
  }

  Console.print("\n== The same, but cedar stops sharing with birch")
  Console.print("{scenario.run(by_wishes, hide_cedar_from_birch)}")

  Console.print("\n== With shortest paths, ash loses its link to the hub")
  steps = [Step<Text> { down: [("ash", "hub")] }]
  Console.print("{scenario.outage(by_length, share_all, steps)}")

  Console.print("\n== Each link fails and comes back, while cedar doesn't share with birch")
  Console.print("{scenario.survey(by_wishes, hide_cedar_from_birch)}")
}
