// Keeps track of who has to choose again, and when they next act. A round then takes time for those
// nodes, and hardly any for the rest of the order.

part of routes

// An order, laid out in one list. A slot is one mention of a node in it.
type Timetable {
  // By slot.
  nodes: List<Size>,
  turns: List<Size>,
  // Each turn's first slot, and then the number of slots.
  starts: List<Size>,
  // Each node's slots.
  slots: List<List<Size>>,
}
  claim @turns.size == @nodes.size
  claim @starts.size > 0 and @starts[0] == 0 and @starts[@starts.size - 1] == @nodes.size
  claim every j in 0..@starts.size {
    every i in 0..j { @starts[i] <= @starts[j] }
  }
  claim every slot, turn in @turns {
    turn + 1 < @starts.size and @starts[turn] <= slot < @starts[turn + 1]
  }
  claim every slot, node in @nodes { node < @slots.size and @slots[node].has(slot) }
  claim every node, own in @slots {
    every slot in own { slot < @nodes.size and @nodes[slot] == node }
  }
  claim every own in @slots { own.is_sorted() }

fn Timetable.of(groups: [List<Size>], node_count: Size) -> Timetable {
  proved require every group in groups {
    every node in group { node < node_count }
  }

  claim result.lays_out(groups) and result.slots.size == node_count

  var nodes = List<Size>(), turns = List<Size>(), starts: List<Size> = [0]
  for turn, group in groups {
    nodes.extend(group)
    turns.grow_by(group.size, turn)
    starts.push(nodes.size)
  }

  var slots = List.filled(node_count, List<Size>())
  for slot, node in nodes { slots[node].push(slot) }

  Timetable { nodes, turns, starts, slots }
}

// Returns the first of a node's slots from this one on, or else its first in the next round.
fn Timetable.next_slot(self, node: Size, from: Size) -> Size? {
  proved require node < @slots.size
  claim match result {
    some(next) => @is_next_slot(next, node, from)
    none => not @nodes.has(node)
  }

  own = @slots[node]
  own.get(own.partition_point(slot => slot < from)) else own.first()
}

// Returns the turns in which a node acts, each once and in order.
fn Timetable.turns_of(self, node: Size) -> List<Size> {
  var turns = @slots[node].map(slot => @turns[slot])
  turns.dedup()
  turns
}

type Agenda {
  timetable: Frozen<Timetable>,
  // Whether a neighbor has switched since the node last chose. If not, it would only choose the
  // same route again, so its policy isn't asked.
  is_due: List<Bool>,
  // The first turn of this round that hasn't been played.
  turn: Size,
  // The next slot of each node that's due.
  booked: BitSet,
}
  claim @is_due.size == @timetable.slots.size and @turn < @timetable.starts.size
  claim every slot: Size {
    if @booked.has(slot) {
      @timetable.nodes.get(slot) is some(node)
        and @is_due[node]
        and @timetable.is_next_slot(slot, node, @timetable.starts[@turn])
    }
  }
  claim every node in @timetable.nodes {
    if @is_due[node] {
      any slot in @timetable.slots[node] { @booked.has(slot) }
    }
  }

// At first every node is due.
fn Agenda.new(take timetable: Frozen<Timetable>) -> Agenda {
  claim identical(result.timetable, old timetable) and result.turn == 0
  claim every is_due in result.is_due { is_due }

  is_due = List.filled(timetable.slots.size, false)
  var agenda = Agenda { timetable, is_due, turn: 0, booked: BitSet.new() }
  for node in 0..is_due.size { agenda.wake(node) }
  agenda
}

fn Agenda.wake(edit self, node: Size) {
  proved require node < @is_due.size
  claim @is_due == (old @is_due).with_item_at(node, true)

  if @is_due[node] { return }
  @is_due[node] = true
  if @timetable.next_slot(node, @timetable.starts[@turn]) is some(slot) { @booked.add(slot) }
}

// Returns the next turn of this round in which anyone is due.
fn Agenda.next_turn(self) -> Size? {
  claim if result is some(turn) { turn + 1 < @timetable.starts.size }
  claim @is_idle_until(result else (@timetable.starts.size - 1))

  @timetable.turns[try @booked.first_from(@timetable.starts[@turn])]
}

// Moves on past a turn, and returns the nodes that were due in it. They no longer are.
fn Agenda.take_turn(edit self, turn: Size) -> List<Size> {
  spec group = (old @timetable).group(turn)

  proved require turn + 1 < @timetable.starts.size and @is_idle_until(turn)
  claim @turn == turn + 1 and result == due_among(group, old @is_due)
  claim every node, is_due in @is_due { is_due == (old @is_due[node] and not group.has(node)) }

  spec start = @timetable.starts[turn]
  proof booked_where_first_due(self, turn)
  var due = List<Size>(), from = @timetable.starts[turn]
  while @booked.first_from(from) is some(slot) and slot < @timetable.starts[turn + 1] {
    invariant start <= from <= start + group.size
    invariant due == due_among(group[..from - start], old @is_due)
    invariant @is_due.size == old @is_due.size
      and every node, is_due in @is_due { is_due == (old @is_due[node] and not due.has(node)) }
    invariant every other: Size {
      @booked.has(other) == ((old @booked).has(other) and not (start <= other < from))
    }

    proof nobody_new_is_due(group, old @is_due, from - start, slot - start)
    node = @timetable.nodes[slot]
    @booked.remove(slot)
    @is_due[node] = false
    due.push(node)
    from = slot + 1
  }

  proof nobody_new_is_due(group, old @is_due, from - start, group.size)
  @turn = turn + 1
  due
}

fn Agenda.end_round(edit self) {
  proved require @is_idle_until(@timetable.starts.size - 1)

  @turn = 0
}

// Whether nobody is due in the turns of this round that come before this one.
spec fn Agenda.is_idle_until(self, turn: Int) -> Bool {
  @turn <= turn < @timetable.starts.size
    and every slot in @timetable.starts[@turn]..@timetable.starts[turn] {
      not @is_due[@timetable.nodes[slot]]
    }
}

// The nodes of a group that are due, each where it's first named.
spec fn due_among(group: [Size], is_due: [Bool]) -> [Size] {
  claim every node: Size {
    result.has(node) == (group.has(node) and is_due.get(node) == true)
  }

  claim result.all_distinct(node => node)

  last = group.last() else return []
  others = due_among(group[..group.size - 1], is_due)
  if others.has(last) or is_due.get(last) != true { others } else { others + [last] }
}

spec fn Timetable.lays_out(self, groups: [List<Size>]) -> Bool {
  @starts.size == groups.size + 1 and every turn, group in groups { @group(turn) == group }
}

spec fn Timetable.group(self, turn: Int) -> [Size] {
  require 0 <= turn < @starts.size - 1

  @nodes[@starts[turn]..@starts[turn + 1]]
}

// Whether this is the node's first slot from `from` on, counting on into the next round.
spec fn Timetable.is_next_slot(self, next: Size, node: Size, from: Size) -> Bool {
  next < @nodes.size and @nodes[next] == node and every slot, other in @nodes {
    if other == node {
      if from <= next { slot < from or next <= slot } else { next <= slot < from }
    }
  }
}

proof fn booked_where_first_due(agenda: Agenda, turn: Size) {
  require turn + 1 < agenda.timetable.starts.size, agenda.is_idle_until(turn)
  claim every i, node in agenda.timetable.group(turn) {
    agenda.booked.has(agenda.timetable.starts[turn] + i)
      == (agenda.is_due[node] and not agenda.timetable.group(turn)[..i].has(node))
  }
}

proof fn nobody_new_is_due(group: [Size], is_due: [Bool], from: Int, to: Int) {
  require 0 <= from <= to <= group.size
  require every i in from..to { is_due.get(group[i]) != true or group[..i].has(group[i]) }
  claim due_among(group[..to], is_due) == due_among(group[..from], is_due)

  if from < to { nobody_new_is_due(group, is_due, from, to - 1) }
}
