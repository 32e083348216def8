// Small random graphs, and slow, obvious ways to check what's done with them.

import random
import ./graph { Graph, Mode, Switch }

// A graph in which each pair of values may be joined, and some are eager or pinned.
pub fn random_graph(edit rng: random.Rng, size: Size) -> Graph {
  density = rng.float() * rng.float()
  var graph = Graph.new()
  for value in 0..size {
    var inputs = List<Size>()
    for input in 0..value {
      if rng.chance(density) { inputs.push(input) }
    }

    can_be_eager = inputs.all(input => graph.modes[input] == :eager)
    graph.add(inputs)
    if can_be_eager and rng.chance(0.6) {
      graph.apply(Switch { value, to: :eager }) catch _ { panic("its inputs are eager") }
    }

    if rng.chance(0.1) { graph.pin_in_place(value) }
  }

  graph
}

// Every choice of modes in which the inputs of eager values are eager.
pub fn sound_boundaries(graph: Graph) -> List<List<Mode>> {
  var found = List<List<Mode>>()
  for bits in 0..1 << graph.size() {
    modes = List.filled_by(graph.size(), value => if (bits >> value) % 2 == 1 {
      Mode.eager
    } else {
      :on_demand
    })

    if has_only_eager_inputs(graph, modes) { found.push(modes) }
  }

  found
}

// Those of them that keep every pin.
pub fn allowed_boundaries(graph: Graph) -> List<List<Mode>> {
  var found = sound_boundaries(graph)
  for value, pin in graph.pins {
    if pin is some(mode) { found.retain(modes => modes[value] == mode) }
  }

  found
}

// Makes the switches one at a time, and expects each to be safe and to change something.
pub fn follow(graph: Graph, switches: [Switch]) -> List<Mode> {
  var modes = copy graph.modes
  for switch in switches {
    expect modes[switch.value] == graph.modes[switch.value] and modes[switch.value] != switch.to
    modes[switch.value] = switch.to
    expect has_only_eager_inputs(graph, modes)
  }

  modes
}

fn has_only_eager_inputs(graph: Graph, modes: [Mode]) -> Bool {
  for value, inputs in graph.inputs {
    if modes[value] == :eager and inputs.any(input => modes[input] != :eager) { return false }
  }

  true
}
