// Small random graphs, and slow, obvious ways to check what's done with them.

import random
import ./graph { Graph, Mode, Switch }

// A graph in which each pair of values may be joined, and some are eager or pinned.
pub fn random_graph(edit rng: random.Rng, size: Size) -> Graph {
  density = rng.float() * rng.float()
  var graph = Graph.new()
  for value in 0..size {
    var inputs = List<Size>()
    for input in 0..value {
      if rng.chance(density) { inputs.push(input) }
    }

    can_be_eager = inputs.all(input => graph.modes[input] == :eager)
    graph.add(inputs)
    if can_be_eager and rng.chance(0.6) {
      graph.apply(Switch { value, to: :eager }) catch _ { panic("its inputs are eager") }
    }

    if rng.chance(0.1) { graph.pin_in_place(value) }
  }

  graph
}

// Returns the same graph with its numbers in any order, as edits leave them, and each new number.
pub fn shuffled(graph: Graph, edit rng: random.Rng) -> (Graph, List<Size>) {
  var numbers = graph.in_order(), mixed = Graph.new()
  rng.shuffle(edit numbers)
  for _ in numbers { mixed.add([]) }
  for value in graph.in_order() {
    number = numbers[value]
    mixed.move(:to_dependents, Set.of([number]))
    mixed.rewire(number, graph.inputs[value].map(input => numbers[input]))
    mixed.apply(Switch { value: number, to: graph.modes[value] }) catch _ { panic("it was sound") }
    if graph.pins[value] is not none { mixed.pin_in_place(number) }
  }

  (mixed, numbers)
}

// A random graph, which is shuffled half of the time.
pub fn any_graph(edit rng: random.Rng, size: Size) -> Graph {
  graph = random_graph(edit rng, size)
  if rng.chance(0.5) { shuffled(graph, edit rng).0 } else { graph }
}

// Puts each item at its value's new number.
pub fn renumbered<T: Copy>(items: [T], numbers: [Size]) -> List<T> {
  var moved = copy items
  for value, item in items { moved[numbers[value]] = item }
  moved
}

// Every choice of modes in which the inputs of eager values are eager.
pub fn sound_boundaries(graph: Graph) -> List<List<Mode>> {
  var found = List<List<Mode>>()
  for bits in 0..1 << graph.size() {
    modes = List.filled_by(graph.size(), value => if (bits >> value) % 2 == 1 {
      Mode.eager
    } else {
      :on_demand
    })

    if has_only_eager_inputs(graph, modes) { found.push(modes) }
  }

  found
}

// Those of them that keep every pin.
pub fn allowed_boundaries(graph: Graph) -> List<List<Mode>> {
  var found = sound_boundaries(graph)
  for value, pin in graph.pins {
    if pin is some(mode) { found.retain(modes => modes[value] == mode) }
  }

  found
}

// Makes the switches one at a time, and expects each to be safe and to change something.
pub fn follow(graph: Graph, switches: [Switch]) -> List<Mode> {
  var modes = copy graph.modes
  for switch in switches {
    expect modes[switch.value] == graph.modes[switch.value] and modes[switch.value] != switch.to
    modes[switch.value] = switch.to
    expect has_only_eager_inputs(graph, modes)
  }

  modes
}

fn has_only_eager_inputs(graph: Graph, modes: [Mode]) -> Bool {
  for value, inputs in graph.inputs {
    if modes[value] == :eager and inputs.any(input => modes[input] != :eager) { return false }
  }

  true
}
