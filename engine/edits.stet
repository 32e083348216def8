// Gives a value other inputs, after the switches that keep every input of an eager value eager.

import ./graph { Graph, Mode, Pinned, Switch }
import ./loops { Loop, closes_a_loop, is_loop, move_for }
import ./order { after, is_direct }
import ./pins { dragged_modes, is_allowed_order, is_forbidden, is_in_the_way }

// Returns the switches that `set_inputs` would make, or fails as it would.
pub fn preview(graph: Graph, value: Size, inputs: [Size]) -> List<Switch> fails Loop | Pinned {
  require value < graph.size(), every input in inputs { input < graph.size() }

  _ = move_for(graph, value, inputs)
  switches_for_inputs(graph, value, inputs)
}

// Returns the switches that it made.
pub fn set_inputs(edit graph: Graph, value: Size, inputs: [Size]) -> List<Switch>
    fails Loop | Pinned {
  require value < graph.size(), every input in inputs { input < graph.size() }
  claim graph.pins == old graph.pins
  claim if succeeds {
    graph.inputs == (old graph.inputs).with_item_at(value, inputs)
      and graph.modes == after(old graph.modes, result)
  } else {
    identical(graph, old graph)
  }

  move = move_for(graph, value, inputs)
  switches = switches_for_inputs(graph, value, inputs)
  graph.move(move.direction, move.values)
  pins.make(edit graph, switches)
  graph.rewire(value, copy inputs)
  switches
}

fn switches_for_inputs(graph: Graph, value: Size, inputs: [Size]) -> List<Switch> fails Pinned {
  require value < graph.size(), every input in inputs { input < graph.size() }
  claim if succeeds {
    is_allowed_order(graph, result)
      and is_direct(graph.modes, result)
      and modes_for(graph, value, inputs) == after(graph.modes, result)
  }

  claim if fails pin {
    modes_for(graph, value, inputs) is none and is_in_the_way(graph, [value], :on_demand, pin.value)
  }

  if graph.modes[value] == :on_demand { return [] }
  pins.switches_to_all(graph, inputs, :eager) catch _ {
    pins.switches_to_all(graph, [value], :on_demand)
  }
}

// The modes once the value has these inputs, or none if pins forbid both ways.
pub spec fn modes_for(graph: Graph, value: Size, inputs: [Size]) -> [Mode]? {
  if graph.modes.get(value) == :on_demand
      or every input in inputs { graph.modes.get(input) == :eager } {
    graph.modes
  } else if not is_forbidden(graph, inputs, :eager) {
    dragged_modes(graph, inputs, :eager)
  } else if not is_forbidden(graph, [value], :on_demand) {
    dragged_modes(graph, [value], :on_demand)
  } else {
    none
  }
}
