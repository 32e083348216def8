// Puts a plan's switches in order, so that the best come as early as they safely can.

part lemmas/agenda

import ./graph { Graph, Mode, Switch, is_sound }
import ./switches { after, flipped, is_direct, is_safe_order, pull }

// A switch's gain is what it saves less what it costs. The serial says when its value was added.
pub data Priority { gain: Int, serial: Int }

// The greatest gain goes first, and among equal gains the value that was added first.
fn Priority.is_behind(self, other: Priority) -> Bool {
  (other.gain, @serial) > (@gain, other.serial)
}

// Returns the switches that put each of `values` in its other mode. They go by priority, except
// that just before each come any others that it waits for, listed in the same way.
pub fn best_first(graph: Graph, values: [Size], priorities: [Priority]) -> List<Switch> {
  require priorities.size == graph.size(), every value in values { value < graph.size() }
  proved require is_sound(graph.inputs, flipped(graph.modes, values))
  spec target = flipped(graph.modes, values)

  claim is_safe_order(graph.inputs, graph.modes, result)
  claim after(graph.modes, result) == target
  claim is_direct(graph.modes, result) and every switch in result { values.has(switch.value) }
  claim goes_by_priority(graph, priorities, target, result)

  var is_left = List.filled(graph.size(), false)
  for value in values { is_left[value] = true }

  // Each value on the path waits for the next. A chain may be too long for recursion. The first
  // queue has all the switches, and each other has those that a value on the path waits for.
  var switches = List<Switch>(), path = List<Size>()
  var queues: List<List<Size>> = [best_last(values, is_left, priorities)]
  loop {
    invariant are_taken(graph, priorities, target, switches, is_left)
    invariant are_queues(graph, priorities, is_left, path, queues)

    // The path is the one that the claim asks for, and taking its last value leaves the rest so.
    invariant is_path(graph, priorities, is_left, path) and descends(graph, path)

    if queues[path.size].last() is some(next) {
      if is_left[next] {
        proof path_goes_on(graph, priorities, target, switches, is_left, path, queues, next)
        path.push(next)
        queues.push(best_last(awaited(graph, next), is_left, priorities))
      } else {
        _ = queues[path.size].pop()
      }
    } else {
      spec before = path
      value = path.pop() else break
      proof end_of_path_is_taken(graph, priorities, target, switches, is_left, before, value)
      _ = queues.pop()
      switches.push(Switch { value, to: graph.modes[value].other })
      is_left[value] = false
    }
  }

  switches
}

// A switch to eager waits for those of the value's inputs, and one to on demand for those of its
// dependents.
inline fn awaited(graph: Graph, value: Size) -> [Size] {
  graph.neighbors(pull(graph.modes[value].other), value)
}

fn best_last(values: [Size], is_left: [Bool], priorities: [Priority]) -> List<Size> {
  require priorities.size == is_left.size, every value in values { value < is_left.size }
  claim is_best_last(priorities, result)
  claim every value: Size { result.has(value) == (values.has(value) and is_left[value]) }

  var queue = values.filter(value => is_left[value])
  queue.sort_with((a, b) => priorities[a].is_behind(priorities[b]))
  queue
}

// The README's rule, for one step at a time. To find it, start from the best that's left, and keep
// going to the best that's left of those that it waits for, until there's none.
pub spec fn goes_by_priority(
  graph: Graph,
  priorities: [Priority],
  target: [Mode],
  switches: [Switch],
) -> Bool {
  every at, switch in switches {
    comes_next(
      graph,
      priorities,
      differing(after(graph.modes, switches[..at]), target),
      switch.value,
    )
  }
}

spec fn differing(modes: [Mode], target: [Mode]) -> [Bool] {
  claim result.size == modes.size
  claim every value, mode in modes { result[value] == (target.get(value) != mode) }

  range_list(0, modes.size).map(value => target.get(value) != modes[value])
}

spec fn comes_next(graph: Graph, priorities: [Priority], is_left: [Bool], value: Size) -> Bool {
  (every other, left in is_left { not left or not waits_for(graph, value, other) })
    and any path: List<Size> {
      is_path(graph, priorities, is_left, path) and path.last() == value
    }
}

spec fn is_path(graph: Graph, priorities: [Priority], is_left: [Bool], path: [Size]) -> Bool {
  priorities.size == is_left.size and every at, value in path {
    is_left.get(value) == true
      and may_follow(graph, path.get(at - 1), value)
      and every other, left in is_left {
        not (left and may_follow(graph, path.get(at - 1), other))
          or is_as_good(priorities[value], priorities[other])
      }
  }
}

spec fn is_as_good(ours: Priority, theirs: Priority) -> Bool {
  ours.gain > theirs.gain or (ours.gain == theirs.gain and ours.serial <= theirs.serial)
}

// Any value may start a path.
spec fn may_follow(graph: Graph, previous: Size?, value: Int) -> Bool {
  if previous is some(waiter) { waits_for(graph, waiter, value) } else { true }
}

spec fn waits_for(graph: Graph, value: Int, other: Int) -> Bool {
  0 <= value < graph.size() and 0 <= other < graph.size() and match graph.modes[value] {
    :on_demand => graph.inputs[value].has(other)
    :eager => graph.inputs[other].has(value)
  }
}
