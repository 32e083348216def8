// What carries along a chain of inputs, and why there's only one order by rank.

part of graph

pub proof fn reaches_its_neighbors(graph: Graph, direction: Direction, origin: Size, value: Size) {
  require origin < graph.size(), value < graph.size()
  claim if reaches(graph, direction, origin, value) {
    every other in graph.neighbors(direction, value) { reaches(graph, direction, origin, other) }
  }

  if direction == :to_inputs { depends_on_its_inputs(graph, origin, value) }
}

proof fn depends_on_its_inputs(graph: Graph, value: Size, other: Size) {
  require value < graph.size(), other < graph.size()
  decreases graph.ranks[value] - graph.min_rank
  claim if graph.depends_on(value, other) {
    every input in graph.inputs[other] { graph.depends_on(value, input) }
  }

  if value != other
      and graph.inputs[value].first_where(input => graph.depends_on(input, other)) is some(next) {
    depends_on_its_inputs(graph, next, other)
  }
}

// `depends_on` follows a chain from one end. This follows it from the other.
pub proof fn depends_by_a_dependent(graph: Graph, value: Size, other: Size) {
  require value < graph.size(), other < graph.size()
  decreases graph.ranks[value] - graph.min_rank
  claim (value != other and graph.depends_on(value, other))
    == any dependent in graph.dependents[other] { graph.depends_on(value, dependent) }

  prove every input in graph.inputs[value] {
    (input != other and graph.depends_on(input, other))
      == any dependent in graph.dependents[other] { graph.depends_on(input, dependent) }
  } by {
    depends_by_a_dependent(graph, input, other)
  }
}

// A set that no edge leads out of has all that its members reach.
pub proof fn closed_set_has_the_chain(
  graph: Graph,
  direction: Direction,
  values: Set<Size>,
  value: Size,
  other: Size,
) {
  require graph.is_closed(direction, values)
  decreases (graph.ranks.get(value) else graph.min_rank) - graph.min_rank
  claim if graph.depends_on(value, other) {
    if direction == :to_inputs {
      not values.has(value) or values.has(other)
    } else {
      not values.has(other) or values.has(value)
    }
  }

  if value != other
      and value < graph.size()
      and graph.inputs[value].first_where(input => graph.depends_on(input, other)) is some(next) {
    closed_set_has_the_chain(graph, direction, values, next, other)
  }
}

pub proof fn eager_all_the_way(graph: Graph, modes: [Mode], value: Size, other: Size) {
  require value < graph.size(), other < graph.size(), is_sound(graph.inputs, modes)
  decreases graph.ranks[value] - graph.min_rank
  claim if graph.depends_on(value, other) { modes[value] == :on_demand or modes[other] == :eager }

  if value != other
      and graph.inputs[value].first_where(input => graph.depends_on(input, other)) is some(next) {
    eager_all_the_way(graph, modes, next, other)
  }
}

proof fn any_stable_sort_will_do(sorted: [Size], values: [Size], keys: [Int]) {
  require sorted.sorted((a, b) => (keys.get(a) else 0) < (keys.get(b) else 0))
  require keeps_ties(sorted, values, (a, b) => (keys.get(a) else 0) < (keys.get(b) else 0))
  claim sorted == by_key(values, keys)

  stable_sorts_agree(
    sorted,
    by_key(values, keys),
    values,
    (a, b) => (keys.get(a) else 0) < (keys.get(b) else 0),
  )
}
