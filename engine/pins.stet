// Pins a value to a mode that it may not be in yet. That can drag others along: an eager value
// needs its inputs to be eager, and an on-demand one needs its dependents to be on demand.

import ./graph { Graph, Mode, Pinned, Switch, is_sound }
import ./order { after, flipped, is_safe_order, switches_for }

// Returns the switches that put a value in a mode, or fails with a pinned value that's in the way.
pub fn switches_to(graph: Graph, value: Size, mode: Mode) -> List<Switch> fails Pinned {
  require value < graph.size()
  claim if fails {
    every modes: List<Mode> { not graph.allows(modes) or modes[value] != mode }
  }

  claim if succeeds {
    is_allowed_order(graph, result) and after(graph.modes, result)[value] == mode
  }

  claim if succeeds { takes_at_least(graph, value, mode, result.size) }

  values = dragged(graph, value, mode)
  for other in values {
    if graph.pins[other] is not none { fail Pinned { value: other } }
  }

  switches = switches_for(graph, values)
  proof dragged_values_must_switch(graph, value, mode, switches)
  switches
}

// Puts a value in a mode and pins it there. Returns the switches that it made.
pub fn pin(edit graph: Graph, value: Size, mode: Mode) -> List<Switch> fails Pinned {
  require value < graph.size()
  claim graph.inputs == old graph.inputs
  claim if fails {
    graph == old graph
      and every modes: List<Mode> { not graph.allows(modes) or modes[value] != mode }
  }

  claim if succeeds {
    graph.pins == (old graph.pins).with_item_at(value, some(mode))
      and is_allowed_order(old graph, result)
      and graph.modes == after(old graph.modes, result)
  }

  claim succeeds == switches_to(old graph, value, mode) succeeds
  claim if succeeds { result == switches_to(old graph, value, mode) }

  switches = switches_to(graph, value, mode)
  for at, switch in switches {
    invariant graph.modes == after(old graph.modes, switches[..at])

    graph.apply(switch) catch _ { panic("the switches are in a safe order, and break no pin") }
  }

  graph.pin_in_place(value)
  switches
}

// The values that have to switch if this one is to be in this mode. The search stops at those that
// are in it already, so a pin costs no more in a large graph than in a small one.
fn dragged(graph: Graph, value: Size, mode: Mode) -> List<Size> {
  require value < graph.size()
  claim every other in result { is_dragged(graph, value, mode, other) }
  claim result.all_distinct(other => other)
  claim flipped(graph.modes, result)[value] == mode
  claim is_sound(graph.inputs, flipped(graph.modes, result))

  if graph.modes[value] == mode { return [] }
  var found: List<Size> = [value], seen = Set.of([value]), done: Size = 0
  while done < found.size {
    invariant found.has(value) and done <= found.size
    invariant found.all_distinct(each => each)
    invariant every other: Size { seen.has(other) == found.has(other) }
    invariant every other in found { is_dragged(graph, value, mode, other) }
    invariant every at in 0..done {
      every other in followers(graph, found[at], mode) {
        graph.modes[other] == mode or seen.has(other)
      }
    }

    next = followers(graph, found[done], mode)
    spec found_before = found
    for place, other in next {
      invariant found_before.is_prefix_of(found)
      invariant found.all_distinct(each => each)
      invariant every each: Size { seen.has(each) == found.has(each) }
      invariant every each in found { is_dragged(graph, value, mode, each) }
      invariant every each in next[..place] { graph.modes[each] == mode or seen.has(each) }

      if graph.modes[other] != mode and seen.add(other) { found.push(other) }
    }

    done += 1
  }

  found
}

// The neighbors that have to be in this mode whenever this value is.
fn followers(graph: Graph, value: Size, mode: Mode) -> [Size] {
  match mode {
    :eager => graph.inputs[value]
    :on_demand => graph.dependents[value]
  }
}

// Whether `other` isn't in this mode, but has to be whenever `value` is.
spec fn is_dragged(graph: Graph, value: Size, mode: Mode, other: Size) -> Bool {
  other < graph.size() and graph.modes[other] != mode and every modes: List<Mode> {
    not is_sound(graph.inputs, modes) or modes[value] != mode or modes[other] == mode
  }
}

// The switches are in a safe order, and none is of a pinned value.
pub spec fn is_allowed_order(graph: Graph, switches: [Switch]) -> Bool {
  is_safe_order(graph.inputs, graph.modes, switches) and every switch in switches {
    switch.value < graph.size() and graph.pins[switch.value] is none
  }
}

// Any safe way to put this value in this mode has at least `count` switches.
pub spec fn takes_at_least(graph: Graph, value: Int, mode: Mode, count: Int) -> Bool {
  every rival: List<Switch> {
    if is_safe_order(graph.inputs, graph.modes, rival)
        and after(graph.modes, rival).get(value) == mode {
      count <= rival.size
    }
  }
}

// Any rival has to switch each of these values too, so it can't be shorter.
proof fn dragged_values_must_switch(graph: Graph, value: Size, mode: Mode, switches: [Switch]) {
  require value < graph.size() and switches.all_distinct(switch => switch.value)
  require every switch in switches { is_dragged(graph, value, mode, switch.value) }
  claim takes_at_least(graph, value, mode, switches.size)

  prove every rival: List<Switch> {
    if is_safe_order(graph.inputs, graph.modes, rival)
        and after(graph.modes, rival).get(value) == mode {
      switches.size <= rival.size
    }
  } by {
    prove every switch in switches { rival.map(each => each.value).has(switch.value) } by {
      only_switches_change_modes(graph.modes, rival, switch.value)
    }

    pigeonhole(switches, switch => switch.value, rival.map(each => each.value))
  }
}

proof fn only_switches_change_modes(modes: [Mode], switches: [Switch], value: Size) {
  require value < modes.size
  claim after(modes, switches)[value] == modes[value] or switches.map(each => each.value).has(value)
}
