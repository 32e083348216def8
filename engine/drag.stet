// Finds the switches that a pin or an edit forces, and puts them in order. A value drags others
// along: an eager one needs its inputs to be eager, and an on-demand one needs its dependents to be
// on demand.

part lemmas/drag

import ./graph {
  Graph, Mode, Pinned, Switch, eager_all_the_way, is_sound, reaches, reaches_its_neighbors,
  sorted_by_key,
}
import ./switches { after, flipped, is_allowed_order, is_direct, is_safe_order, pull }

// Returns the switches that put these values in a mode, or fails with a pinned value that's in the
// way.
pub fn switches_to_all(graph: Graph, values: [Size], mode: Mode) -> List<Switch> fails Pinned {
  require every value in values { value < graph.size() }
  claim if fails pin { is_in_the_way(graph, values, mode, pin.value) }
  claim if succeeds {
    not is_forbidden(graph, values, mode)
      and is_allowed_order(graph, result)
      and is_direct(graph.modes, result)
      and after(graph.modes, result) == dragged_modes(graph, values, mode)
  }

  claim if succeeds {
    every switch in result { follows(graph, values, mode, switch.value) }
  }

  switching = dragged(graph, values, mode)
  prove every other in 0..graph.size() {
    if follows(graph, values, mode, other) { flipped(graph.modes, switching)[other] == mode }
  } by {
    followers_share_the_mode(graph, flipped(graph.modes, switching), values, mode, other)
  }

  for other in switching {
    if graph.pins[other] is not none { fail Pinned { value: other } }
  }

  in_safe_order(graph, switching, mode)
}

// The values that have to switch if these are to be in this mode. The search stops at those that
// are in it already, so it costs no more in a large graph than in a small one.
fn dragged(graph: Graph, values: [Size], mode: Mode) -> List<Size> {
  require every value in values { value < graph.size() }
  claim every other in result {
    graph.modes.get(other) == mode.other and follows(graph, values, mode, other)
  }

  claim result.all_distinct(other => other)
  claim every value in values { flipped(graph.modes, result)[value] == mode }
  claim is_sound(graph.inputs, flipped(graph.modes, result))

  var seen = Set.of(values.filter(value => graph.modes[value] != mode))
  var found = seen.keys(), done: Size = 0
  while done < found.size {
    invariant done <= found.size
    invariant every value in values { graph.modes[value] == mode or found.has(value) }
    invariant found.all_distinct(each => each)
    invariant every other: Size { seen.has(other) == found.has(other) }
    invariant every other in found {
      graph.modes.get(other) == mode.other and follows(graph, values, mode, other)
    }

    invariant every at in 0..done {
      every other in graph.neighbors(pull(mode), found[at]) {
        graph.modes[other] == mode or seen.has(other)
      }
    }

    next = graph.neighbors(pull(mode), found[done])
    proof neighbors_follow(graph, values, mode, found[done])
    spec found_before = found
    for place, other in next {
      invariant found_before.is_prefix_of(found)
      invariant found.all_distinct(each => each)
      invariant every each: Size { seen.has(each) == found.has(each) }
      invariant every each in found {
        graph.modes.get(each) == mode.other and follows(graph, values, mode, each)
      }

      invariant every each in next[..place] { graph.modes[each] == mode or seen.has(each) }

      if graph.modes[other] != mode and seen.add(other) { found.push(other) }
    }

    done += 1
  }

  found
}

// Returns the switches that put each of `values` in this mode. Inputs turn eager before their
// dependents, and go on demand after them. Prices play no part, as they do in a plan's order.
fn in_safe_order(graph: Graph, values: [Size], mode: Mode) -> List<Switch> {
  require every value in values { value < graph.size() }
  proved require values.all_distinct(value => value)
  proved require every value in values { graph.modes[value] != mode }
  proved require is_sound(graph.inputs, flipped(graph.modes, values))
  claim is_safe_order(graph.inputs, graph.modes, result)
  claim after(graph.modes, result) == flipped(graph.modes, values)
  claim is_direct(graph.modes, result) and every switch in result { values.has(switch.value) }

  var ordered = sorted_by_key(copy values, graph.ranks)
  if mode == :on_demand { ordered.reverse() }
  prove ordered.all_distinct(value => value)
  prove every value: Size { ordered.has(value) == values.has(value) }
  prove every at, value in ordered {
    every other in graph.neighbors(pull(mode), value) {
      ordered[..at].has(other) == values.has(other)
    }
  }

  var switches = List<Switch>()
  for at, value in ordered {
    invariant switches.size == at
      and every done in 0..at { switches[done] == Switch { value: ordered[done], to: mode } }

    // Every switch so far was safe, and they have put just the values before this one in the mode.
    invariant is_safe_order(graph.inputs, graph.modes, switches)
    invariant every other in 0..graph.size() {
      after(graph.modes, switches)[other]
        == if ordered[..at].has(other) { mode } else { graph.modes[other] }
    }

    // The neighbors that it needs are in the mode by now, so its switch is safe.
    spec so_far = after(graph.modes, switches)
    prove every other in graph.neighbors(pull(mode), value) { so_far[other] == mode }
    prove is_sound(graph.inputs, after(graph.modes, switches[..switches.size]))
    prove is_sound(graph.inputs, so_far.with_item_at(value, mode))

    switches.push(Switch { value, to: mode })
  }

  switches
}

// All that an eager value depends on is eager, and all that depends on an on-demand one is on
// demand.
pub spec fn follows(graph: Graph, values: [Size], mode: Mode, other: Int) -> Bool {
  any value in values {
    if mode == :eager { graph.depends_on(value, other) } else { graph.depends_on(other, value) }
  }
}

// The modes once these values and all that follow them are in this mode, and nothing else has
// switched.
pub spec fn dragged_modes(graph: Graph, values: [Size], mode: Mode) -> [Mode] {
  range_list(0, graph.size())
    .map(other => if follows(graph, values, mode, other) { mode } else { graph.modes[other] })
}

// `other` would have to follow these values, but it's pinned to the other mode.
pub spec fn is_in_the_way(graph: Graph, values: [Size], mode: Mode, other: Int) -> Bool {
  0 <= other < graph.size()
    and graph.pins[other] == mode.other
    and follows(graph, values, mode, other)
}

pub spec fn is_forbidden(graph: Graph, values: [Size], mode: Mode) -> Bool {
  any other in 0..graph.size() { is_in_the_way(graph, values, mode, other) }
}
