// What plans, pins and edits all do with a list of switches, and what their claims say of one.
// agenda.stet puts a plan's switches in order, and drag.stet those of a pin or an edit.

import ./graph { Direction, Graph, Mode, Switch, is_sound }

// Makes the switches, one after another.
pub fn make(edit graph: Graph, switches: [Switch]) {
  proved require is_allowed_order(graph, switches)
  claim graph.modes == after(old graph.modes, switches)
  claim graph.inputs == old graph.inputs and graph.pins == old graph.pins
  claim graph.ranks == old graph.ranks

  for switch in switches {
    graph.apply(switch) catch _ { panic("the switches are in a safe order, and break no pin") }
  }
}

// Which neighbors have to be in this mode whenever a value is.
pub table pull(mode: Mode) -> Direction {
  :eager     => :to_inputs
  :on_demand => :to_dependents
}

// The modes once these switches have been made.
pub spec fn after(modes: [Mode], switches: [Switch]) -> [Mode] {
  claim result.size == modes.size

  last = switches.last() else return modes
  before = after(modes, switches[..switches.size - 1])
  if last.value < before.size { before.with_item_at(last.value, last.to) } else { before }
}

// The modes once each of `values` is in its other mode.
pub spec fn flipped(modes: [Mode], values: [Size]) -> List<Mode> {
  claim result.size == modes.size
  claim every value, mode in modes {
    result[value] == if values.has(value) { mode.other } else { mode }
  }

  range_list(0, modes.size)
    .map(value => if values.has(value) { modes[value].other } else { modes[value] })
}

// After each step, every input of an eager value is eager too.
pub spec fn is_safe_order(inputs: [List<Size>], modes: [Mode], switches: [Switch]) -> Bool {
  every done in 0..=switches.size { is_sound(inputs, after(modes, switches[..done])) }
}

// The switches are in a safe order, and none is of a pinned value.
pub spec fn is_allowed_order(graph: Graph, switches: [Switch]) -> Bool {
  is_safe_order(graph.inputs, graph.modes, switches) and every switch in switches {
    switch.value < graph.size() and graph.pins[switch.value] is none
  }
}

// Each switch takes a different value out of the mode that it starts in, so none is wasted.
pub spec fn is_direct(modes: [Mode], switches: [Switch]) -> Bool {
  switches.all_distinct(switch => switch.value)
    and every switch in switches { modes.get(switch.value) == switch.to.other }
}

pub proof fn only_switches_change_modes(modes: [Mode], switches: [Switch], value: Size) {
  require value < modes.size
  claim after(modes, switches)[value] == modes[value] or switches.map(each => each.value).has(value)
}
