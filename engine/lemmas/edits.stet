// Why no modes would do, if pins forbid both ways.

part of edits

proof fn no_third_way(graph: Graph, value: Size, inputs: [Size]) {
  require value < graph.size(), every input in inputs { input < graph.size() }
  require not closes_a_loop(graph, value, inputs)
  claim if modes_for(graph, value, inputs) is none { not could_keep_pins(graph, value, inputs) }

  prove every modes: List<Mode> {
    if is_sound(graph.inputs.with_item_at(value, inputs), modes) and keeps_pins(graph.pins, modes) {
      modes_for(graph, value, inputs) is not none
    }
  } by {
    one_way_is_open(graph, value, inputs, modes)
  }
}

// The value is either eager or on demand in these modes, and then no pin forbids that way.
proof fn one_way_is_open(graph: Graph, value: Size, inputs: [Size], modes: [Mode]) {
  require value < graph.size(), every input in inputs { input < graph.size() }
  require not closes_a_loop(graph, value, inputs)
  require is_sound(graph.inputs.with_item_at(value, inputs), modes), keeps_pins(graph.pins, modes)
  claim not is_forbidden(graph, inputs, :eager) or not is_forbidden(graph, [value], :on_demand)

  if modes[value] == :eager {
    prove every input in inputs {
      every other in 0..graph.size() {
        if graph.depends_on(input, other) { modes[other] == :eager }
      }
    } by {
      chain_outlasts_the_edit(graph, value, inputs, modes, input, other)
    }
  } else {
    prove every other in 0..graph.size() {
      if graph.depends_on(other, value) { modes[other] == :on_demand }
    } by {
      chain_outlasts_the_edit(graph, value, inputs, modes, other, value)
    }
  }
}

// A chain of inputs is still there after an edit, unless it passes through the edited value.
proof fn chain_outlasts_the_edit(
  graph: Graph,
  edited: Size,
  inputs: [Size],
  modes: [Mode],
  value: Size,
  other: Size,
) {
  require edited < graph.size(), value < graph.size(), other < graph.size()
  require is_sound(graph.inputs.with_item_at(edited, inputs), modes)
  require other == edited or not graph.depends_on(value, edited)
  decreases graph.ranks[value] - graph.min_rank
  claim if graph.depends_on(value, other) { modes[value] == :on_demand or modes[other] == :eager }

  if value != other
      and graph.inputs[value].first_where(input => graph.depends_on(input, other)) is some(next) {
    chain_outlasts_the_edit(graph, edited, inputs, modes, next, other)
  }
}
