// Twenty separate chains, which were added side by side.
fn has_shallow_chains(length: Size, direction: Direction) -> Bool {
  var graph = Graph.new()
  for value in 0..20 * length {
    graph.add(if value < 20 { [] } else { [value - 20] })
  }

  is_shallow(graph, direction, graph.heading(direction))
}

test has_shallow_chains {
  0, :to_inputs      => true
  33, :to_inputs     => true
  33, :to_dependents => true
  34, :to_inputs     => false
  34, :to_dependents => false
}
