// Why following the queues finds each next switch, and why that switch is safe.

part of agenda

// These switches are right so far, and leave just these values to go.
spec fn are_taken(
  graph: Graph,
  priorities: [Priority],
  target: [Mode],
  switches: [Switch],
  is_left: [Bool],
) -> Bool {
  modes = after(graph.modes, switches)
  is_sound(graph.inputs, target)
    and is_left == differing(modes, target)
    and (every value, left in is_left { not left or modes[value] == graph.modes[value] })
    and (every switch in switches {
      is_left.get(switch.value) == false and target.get(switch.value) == switch.to
    })
    and is_safe_order(graph.inputs, graph.modes, switches)
    and is_direct(graph.modes, switches)
    and goes_by_priority(graph, priorities, target, switches)
}

// The path only goes one way through the ranks, so no value is on it twice.
spec fn descends(graph: Graph, path: [Size]) -> Bool {
  every later, value in path {
    value < graph.size() and every earlier in 0..later {
      path[earlier] < graph.size()
        and graph.modes[path[earlier]] == graph.modes[value]
        and graph.is_beyond(
          if graph.modes[value] == :eager { :to_dependents } else { :to_inputs },
          value,
          path[earlier],
        )
    }
  }
}

spec fn is_best_last(priorities: [Priority], queue: [Size]) -> Bool {
  (every value in queue { value < priorities.size }) and every later in 0..queue.size {
    every earlier in 0..later {
      is_as_good(priorities[queue[later]], priorities[queue[earlier]])
    }
  }
}

// The queue has all that are left to follow this value.
spec fn is_queue(
  graph: Graph,
  priorities: [Priority],
  is_left: [Bool],
  previous: Size?,
  queue: [Size],
) -> Bool {
  is_best_last(priorities, queue)
    and (every value in queue { may_follow(graph, previous, value) })
    and every value, left in is_left {
      not (left and may_follow(graph, previous, value)) or queue.has(value)
    }
}

spec fn are_queues(
  graph: Graph,
  priorities: [Priority],
  is_left: [Bool],
  path: [Size],
  queues: [List<Size>],
) -> Bool {
  queues.size == path.size + 1 and every at, queue in queues {
    is_queue(graph, priorities, is_left, path.get(at - 1), queue)
  }
}

proof fn path_goes_on(
  graph: Graph,
  priorities: [Priority],
  target: [Mode],
  switches: [Switch],
  is_left: [Bool],
  path: [Size],
  queues: [List<Size>],
  next: Size,
) {
  require are_taken(graph, priorities, target, switches, is_left)
  require is_path(graph, priorities, is_left, path), descends(graph, path)
  require are_queues(graph, priorities, is_left, path, queues)
  require queues[path.size].last() == next, is_left.get(next) == true
  claim is_path(graph, priorities, is_left, path + [next])
  claim descends(graph, path + [next])

  prove is_queue(graph, priorities, is_left, path.get(path.size - 1), queues[path.size])
  prove is_sound(graph.inputs, after(graph.modes, switches[..switches.size]))
}

proof fn end_of_path_is_taken(
  graph: Graph,
  priorities: [Priority],
  target: [Mode],
  switches: [Switch],
  is_left: [Bool],
  path: [Size],
  value: Size,
) {
  require are_taken(graph, priorities, target, switches, is_left)
  require is_path(graph, priorities, is_left, path), descends(graph, path), path.last() == value
  require every other, left in is_left { not left or not waits_for(graph, value, other) }

  spec rest = is_left.with_item_at(value, false)
  spec more = switches + [Switch { value, to: graph.modes[value].other }]
  claim are_taken(graph, priorities, target, more, rest)
  claim is_path(graph, priorities, rest, path[..path.size - 1])

  prove is_sound(graph.inputs, after(graph.modes, switches[..switches.size]))
  prove is_sound(graph.inputs, after(graph.modes, more))
  prove is_safe_order(graph.inputs, graph.modes, more)
  prove goes_by_priority(graph, priorities, target, more)
}
