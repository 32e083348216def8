// Pins a value to a mode that it may not be in yet. That can drag others along: an eager value
// needs its inputs to be eager, and an on-demand one needs its dependents to be on demand.

part lemmas/pins

import ./graph {
  Graph, Mode, Pinned, Switch, eager_all_the_way, is_sound, reaches, reaches_its_neighbors,
}
import ./order { switches_for }
import ./switches {
  after, flipped, is_allowed_order, is_direct, is_safe_order, make, only_switches_change_modes,
  pull,
}

// Returns the switches that put a value in a mode, or fails with a pinned value that's in the way.
pub fn switches_to(graph: Graph, value: Size, mode: Mode) -> List<Switch> fails Pinned {
  require value < graph.size()
  claim if fails {
    every modes: List<Mode> { not graph.allows(modes) or modes[value] != mode }
  }

  claim if succeeds {
    is_allowed_order(graph, result) and after(graph.modes, result)[value] == mode
  }

  claim if succeeds { takes_at_least(graph, value, mode, result.size) }

  prove every other in 0..graph.size() {
    if follows(graph, [value], mode, other) { must_follow(graph, value, mode, other) }
  } by {
    follower_has_no_choice(graph, value, mode, other)
  }

  switches = switches_to_all(graph, [value], mode)
  proof dragged_values_must_switch(graph, value, mode, switches)
  switches
}

// The same for several values at once.
pub fn switches_to_all(graph: Graph, values: [Size], mode: Mode) -> List<Switch> fails Pinned {
  require every value in values { value < graph.size() }
  claim if fails pin { is_in_the_way(graph, values, mode, pin.value) }
  claim if succeeds {
    not is_forbidden(graph, values, mode)
      and is_allowed_order(graph, result)
      and is_direct(graph.modes, result)
      and after(graph.modes, result) == dragged_modes(graph, values, mode)
  }

  claim if succeeds {
    every switch in result { follows(graph, values, mode, switch.value) }
  }

  switching = dragged(graph, values, mode)
  prove every other in 0..graph.size() {
    if follows(graph, values, mode, other) { flipped(graph.modes, switching)[other] == mode }
  } by {
    followers_share_the_mode(graph, flipped(graph.modes, switching), values, mode, other)
  }

  for other in switching {
    if graph.pins[other] is not none { fail Pinned { value: other } }
  }

  switches_for(graph, switching)
}

// Puts a value in a mode and pins it there. Returns the switches that it made.
pub fn pin(edit graph: Graph, value: Size, mode: Mode) -> List<Switch> fails Pinned {
  require value < graph.size()
  claim graph.inputs == old graph.inputs
  claim if fails {
    graph == old graph
      and every modes: List<Mode> { not graph.allows(modes) or modes[value] != mode }
  }

  claim if succeeds {
    graph.pins == (old graph.pins).with_item_at(value, some(mode))
      and is_allowed_order(old graph, result)
      and graph.modes == after(old graph.modes, result)
  }

  claim succeeds == switches_to(old graph, value, mode) succeeds
  claim if succeeds { result == switches_to(old graph, value, mode) }

  switches = switches_to(graph, value, mode)
  make(edit graph, switches)
  graph.pin_in_place(value)
  switches
}

// The values that have to switch if these are to be in this mode. The search stops at those that
// are in it already, so a pin costs no more in a large graph than in a small one.
fn dragged(graph: Graph, values: [Size], mode: Mode) -> List<Size> {
  require every value in values { value < graph.size() }
  claim every other in result {
    graph.modes.get(other) == mode.other and follows(graph, values, mode, other)
  }

  claim result.all_distinct(other => other)
  claim every value in values { flipped(graph.modes, result)[value] == mode }
  claim is_sound(graph.inputs, flipped(graph.modes, result))

  var seen = Set.of(values.filter(value => graph.modes[value] != mode))
  var found = seen.keys(), done: Size = 0
  while done < found.size {
    invariant done <= found.size
    invariant every value in values { graph.modes[value] == mode or found.has(value) }
    invariant found.all_distinct(each => each)
    invariant every other: Size { seen.has(other) == found.has(other) }
    invariant every other in found {
      graph.modes.get(other) == mode.other and follows(graph, values, mode, other)
    }

    invariant every at in 0..done {
      every other in graph.neighbors(pull(mode), found[at]) {
        graph.modes[other] == mode or seen.has(other)
      }
    }

    next = graph.neighbors(pull(mode), found[done])
    proof neighbors_follow(graph, values, mode, found[done])
    spec found_before = found
    for place, other in next {
      invariant found_before.is_prefix_of(found)
      invariant found.all_distinct(each => each)
      invariant every each: Size { seen.has(each) == found.has(each) }
      invariant every each in found {
        graph.modes.get(each) == mode.other and follows(graph, values, mode, each)
      }

      invariant every each in next[..place] { graph.modes[each] == mode or seen.has(each) }

      if graph.modes[other] != mode and seen.add(other) { found.push(other) }
    }

    done += 1
  }

  found
}

// All that an eager value depends on is eager, and all that depends on an on-demand one is on
// demand.
pub spec fn follows(graph: Graph, values: [Size], mode: Mode, other: Int) -> Bool {
  any value in values {
    if mode == :eager { graph.depends_on(value, other) } else { graph.depends_on(other, value) }
  }
}

// The modes once these values and all that follow them are in this mode, and nothing else has
// switched.
pub spec fn dragged_modes(graph: Graph, values: [Size], mode: Mode) -> [Mode] {
  range_list(0, graph.size())
    .map(other => if follows(graph, values, mode, other) { mode } else { graph.modes[other] })
}

// `other` would have to follow these values, but it's pinned to the other mode.
pub spec fn is_in_the_way(graph: Graph, values: [Size], mode: Mode, other: Int) -> Bool {
  0 <= other < graph.size()
    and graph.pins[other] == mode.other
    and follows(graph, values, mode, other)
}

pub spec fn is_forbidden(graph: Graph, values: [Size], mode: Mode) -> Bool {
  any other in 0..graph.size() { is_in_the_way(graph, values, mode, other) }
}

// Whether `other` isn't in this mode, but has to be whenever `value` is.
spec fn is_dragged(graph: Graph, value: Size, mode: Mode, other: Size) -> Bool {
  other < graph.size() and graph.modes[other] != mode and must_follow(graph, value, mode, other)
}

spec fn must_follow(graph: Graph, value: Size, mode: Mode, other: Size) -> Bool {
  every modes: List<Mode> {
    not is_sound(graph.inputs, modes) or modes.get(value) != mode or modes.get(other) == mode
  }
}

// Any safe way to put this value in this mode has at least `count` switches.
pub spec fn takes_at_least(graph: Graph, value: Int, mode: Mode, count: Int) -> Bool {
  every rival: List<Switch> {
    if is_safe_order(graph.inputs, graph.modes, rival)
        and after(graph.modes, rival).get(value) == mode {
      count <= rival.size
    }
  }
}

// Any rival has to switch each of these values too, so it can't be shorter.
proof fn dragged_values_must_switch(graph: Graph, value: Size, mode: Mode, switches: [Switch]) {
  require value < graph.size() and switches.all_distinct(switch => switch.value)
  require every switch in switches { is_dragged(graph, value, mode, switch.value) }
  claim takes_at_least(graph, value, mode, switches.size)

  prove every rival: List<Switch> {
    if is_safe_order(graph.inputs, graph.modes, rival)
        and after(graph.modes, rival).get(value) == mode {
      switches.size <= rival.size
    }
  } by {
    prove every switch in switches { rival.map(each => each.value).has(switch.value) } by {
      only_switches_change_modes(graph.modes, rival, switch.value)
    }

    pigeonhole(switches, switch => switch.value, rival.map(each => each.value))
  }
}
