// Puts outcomes and failures into words, for nodes that can be printed.

part of routes

Reason is Shown {
  fn text(self) -> Text {
    match self {
      :link_down => "the link is down"
      :no_route => "it has no route"
      :withheld => "it doesn't share its route"
      :loops => "its route would loop"
      :filtered => "the path is filtered out"
      :ranked_worse => "the path is ranked worse"
      :longer => "the path ties in rank, but is longer"
      :later_link => "the path ties in rank and length, but the link was added later"
      :kept_route => "the path ties in rank and length, but the node keeps the route it had"
    }
  }
}

Outcome<N: Key + Shown> is Shown {
  fn text(self) -> Text {
    match self {
      :settled(settlement) => "{settlement}"
      :oscillating(oscillation) => "{oscillation}"
    }
  }
}

Settlement<N: Key + Shown> is Shown {
  fn text(self) -> Text {
    var text = "Settled after {@rounds.with_noun("round", "rounds")}."
    for node, losers in @losers {
      text.add("\n{node}: {route_text<N>(@routes.get(node))}")
      for loser in losers { text.add("\n  not via {loser.neighbor}: {loser.reason}") }
    }

    text
  }
}

Oscillation<N: Key + Shown> is Shown {
  fn text(self) -> Text {
    var text = "After {@rounds.with_noun("round", "rounds")}, this repeats forever:"
    for change in @changes { text.add("\n  {change}") }
    for dispute in @disputes {
      text.add("\nThese preferences chase each other:")
      for driver in dispute.drivers { text.add("\n  {driver}") }
    }

    text
  }
}

Change<N: Shown> is Shown {
  fn text(self) -> Text {
    switch = "from {route_text<N>(@before)} to {route_text<N>(@after)}"
    "round {@round}, turn {@turn}: {@node} goes {switch}"
  }
}

Driver<N: Shown> is Shown {
  fn text(self) -> Text {
    choice = "{@node} prefers {path_text(@preferred)} to {path_text(@fallback)}"
    match @reason {
      :longer => "{choice} (they tie in rank, but it's shorter)"
      :later_link => "{choice} (they tie in rank and length, but its link was added first)"
      :kept_route => "{choice} (they tie in rank and length, but it's the route that the node had)"
      :ranked_worse | :link_down | :no_route | :withheld | :loops | :filtered => choice
    }
  }
}

Outage<N: Key + Shown> is Shown {
  fn text(self) -> Text {
    match self {
      :oscillating(baseline) => "The baseline oscillates, so no step was played.\n{baseline}"
      :played(baseline, results) => {
        var text = "Baseline:\n{baseline}"
        for index, result in results { text.add("\n\nStep {index}:\n{result}") }
        text
      }
    }
  }
}

StepResult<N: Key + Shown> is Shown {
  fn text(self) -> Text {
    down = @down.map(link => link_text(link)).join(", ")
    var text = if @down.is_empty() { "Every link is up." } else { "Links down: {down}" }
    if @outcome is :settled(_) and @moved.is_empty() { text.add("\nNobody moved.") }
    if not @moved.is_empty() { text.add("\nMoved from the baseline:") }
    for move in @moved { text.add("\n  {move}") }
    if not @disconnected.is_empty() { text.add("\nDisconnected: {nodes_text(@disconnected)}") }
    if not @stranded.is_empty() { text.add("\nStranded by policy: {nodes_text(@stranded)}") }
    if @is_wedged {
      text.add("\nWedged: the baseline's routes haven't come back.")
    }

    "{text}\n{@outcome}"
  }
}

Move<N: Shown> is Shown {
  fn text(self) -> Text {
    "{@node} from {route_text<N>(@baseline)} to {route_text<N>(@route)}"
  }
}

Survey<N: Key + Shown> is Shown {
  fn text(self) -> Text {
    match self {
      :oscillating(baseline) => "The baseline oscillates, so no link was tried.\n{baseline}"
      :tried(trials) => {
        var text = "Tried {trials.size.with_noun("link", "links")}.", quiet = 0
        for trial in trials {
          if trial.is_quiet() { quiet += 1 } else { text.add("\n{trial}") }
        }

        left_out = quiet.with_noun("link", "links")
        "{text}\nLeft out {left_out} where both steps settled with nobody moved."
      }
    }
  }
}

fn Trial.is_quiet(self) -> Bool { @down.is_quiet() and @up is some(up) and up.is_quiet() }

fn Finding.is_quiet(self) -> Bool { self is :settled(impact) and impact.moved.is_empty() }

Trial<N: Shown> is Shown {
  fn text(self) -> Text {
    var text = "{link_text(@link)}\n  down: {@down}"
    if @up is some(up) { text.add("\n  up: {up}") }
    text
  }
}

Finding<N: Shown> is Shown {
  fn text(self) -> Text {
    match self {
      :settled(impact) => "settled; {impact}"
      :oscillating(unrest) => "oscillates; {unrest}"
      :undecided => "undecided; it ran out of rounds"
    }
  }
}

Impact<N: Shown> is Shown {
  fn text(self) -> Text {
    var text = if @moved.is_empty() { "nobody moved" } else { "moved: {nodes_text(@moved)}" }
    text.add(losses_text(@disconnected, @stranded))
    if @is_wedged { text.add("; wedged") }
    text
  }
}

Unrest<N: Shown> is Shown {
  fn text(self) -> Text {
    "driven by {nodes_text(@drivers)}{losses_text(@disconnected, @stranded)}"
  }
}

fn losses_text<N: Shown>(disconnected: [N], stranded: [N]) -> Text {
  var text = ""
  if not disconnected.is_empty() { text.add("; disconnected: {nodes_text(disconnected)}") }
  if not stranded.is_empty() { text.add("; stranded: {nodes_text(stranded)}") }
  text
}

fn nodes_text<N: Shown>(nodes: [N]) -> Text { nodes.map(node => "{node}").join(", ") }

fn route_text<N: Shown>(route: [N]?) -> Text { path_text(route else return "no route") }

fn path_text<N: Shown>(path: [N]) -> Text { path.map(node => "{node}").join(" > ") }

fn link_text<N: Shown>(link: (N, N)) -> Text { "{link.0} - {link.1}" }

SelfLink<N: Shown> is Shown {
  fn text(self) -> Text { "{@node} can't be linked to itself" }
}

ScenarioError<N: Shown> is Shown {
  fn text(self) -> Text {
    match self {
      :unknown_node(node) => "{node} isn't in the network"
      :never_activated(node) => "the order never activates {node}"
    }
  }
}

InvalidRoute<N: Shown> is Shown {
  fn text(self) -> Text {
    "the route of {@node} isn't a loop-free path along links from it to the destination"
  }
}

NotALink<N: Shown> is Shown {
  fn text(self) -> Text { "{link_text(@pair)} isn't a link" }
}

InvalidStep<N: Shown> is Shown {
  fn text(self) -> Text {
    match @flaw {
      :not_a_link => "step {@step} names {link_text(@pair)}, which isn't a link"
      :both_down_and_up => "step {@step} takes {link_text(@pair)} both down and up"
    }
  }
}

OutOfRounds is Shown {
  fn text(self) -> Text {
    "the routes neither settled nor repeated in max_rounds ({@max_rounds})"
  }
}

OutageOutOfRounds is Shown {
  fn text(self) -> Text {
    part = if @step is some(step) { "step {step}" } else { "the baseline" }
    "in {part}, {OutOfRounds { max_rounds: @max_rounds }}"
  }
}
