// Gives a value other inputs, after the switches that keep every input of an eager value eager.

part lemmas/edits

import ./drag { dragged_modes, is_forbidden, is_in_the_way }
import ./graph { Graph, Mode, Pinned, Switch, is_sound, keeps_pins }
import ./loops { Loop, Move, closes_a_loop, is_loop, move_for }
import ./switches { after, is_allowed_order, is_direct, make }

// All that it takes to give a value these inputs.
pub data Edit { value: Size, inputs: List<Size>, switches: List<Switch>, move: Move }

// Works out an edit, without making it.
pub fn prepare(graph: Graph, value: Size, inputs: [Size]) -> Edit fails Loop | Pinned {
  proved require value < graph.size(), every input in inputs { input < graph.size() }
  claim succeeds
    == (not closes_a_loop(graph, value, inputs) and modes_for(graph, value, inputs) is not none)
  claim if succeeds {
    result.value == value and result.inputs == inputs and result.suits(graph)
  }

  claim if fails Loop(found) { is_loop(graph, value, inputs, found.values) }
  claim if fails Pinned(pin) {
    not closes_a_loop(graph, value, inputs) and is_in_the_way(graph, [value], :on_demand, pin.value)
  }

  claim if fails Pinned(_) { not could_keep_pins(graph, value, inputs) }

  move = move_for(graph, value, inputs)
  proof no_third_way(graph, value, inputs)
  Edit { value, inputs: copy inputs, switches: switches_for_inputs(graph, value, inputs), move }
}

pub fn Edit.make(self, edit graph: Graph) {
  proved require @suits(graph)
  claim graph.inputs == (old graph.inputs).with_item_at(@value, @inputs)
  claim graph.modes == after(old graph.modes, @switches) and graph.pins == old graph.pins

  graph.move(@move.direction, @move.values)
  make(edit graph, @switches)
  graph.rewire(@value, @inputs)
}

fn switches_for_inputs(graph: Graph, value: Size, inputs: [Size]) -> List<Switch> fails Pinned {
  require value < graph.size(), every input in inputs { input < graph.size() }
  claim if succeeds {
    is_allowed_order(graph, result)
      and is_direct(graph.modes, result)
      and modes_for(graph, value, inputs) == after(graph.modes, result)
  }

  claim if fails pin {
    modes_for(graph, value, inputs) is none and is_in_the_way(graph, [value], :on_demand, pin.value)
  }

  if graph.modes[value] == :on_demand { return [] }

  // All that an eager input depends on is eager already.
  prove every other in 0..graph.size() {
    if (every input in inputs { graph.modes[input] == :eager })
        and drag.follows(graph, inputs, :eager, other) {
      graph.modes[other] == :eager
    }
  } by {
    drag.followers_share_the_mode(graph, graph.modes, inputs, :eager, other)
  }

  drag.switches_to_all(graph, inputs, :eager) catch _ {
    drag.switches_to_all(graph, [value], :on_demand)
  }
}

// The switches are safe in this graph, and lead to the modes that the new inputs call for.
pub spec fn Edit.suits(self, graph: Graph) -> Bool {
  @value < graph.size()
    and (every input in @inputs { input < graph.size() })
    and @move.makes_room(graph, @value, @inputs)
    and is_allowed_order(graph, @switches)
    and is_direct(graph.modes, @switches)
    and modes_for(graph, @value, @inputs) == after(graph.modes, @switches)
}

// The modes once the value has these inputs, or none if pins forbid both ways.
pub spec fn modes_for(graph: Graph, value: Size, inputs: [Size]) -> [Mode]? {
  if graph.modes.get(value) == :on_demand
      or every input in inputs { graph.modes.get(input) == :eager } {
    graph.modes
  } else if not is_forbidden(graph, inputs, :eager) {
    dragged_modes(graph, inputs, :eager)
  } else if not is_forbidden(graph, [value], :on_demand) {
    dragged_modes(graph, [value], :on_demand)
  } else {
    none
  }
}

// Once the value has these inputs, some boundary would keep every pin.
pub spec fn could_keep_pins(graph: Graph, value: Size, inputs: [Size]) -> Bool {
  value < graph.size() and any modes: List<Mode> {
    is_sound(graph.inputs.with_item_at(value, inputs), modes) and keeps_pins(graph.pins, modes)
  }
}
