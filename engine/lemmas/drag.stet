// Why the values that are dragged are just those that follow.

part of drag

proof fn neighbors_follow(graph: Graph, values: [Size], mode: Mode, other: Size) {
  require other < graph.size(), every value in values { value < graph.size() }
  require follows(graph, values, mode, other)
  claim every next in graph.neighbors(pull(mode), other) { follows(graph, values, mode, next) }

  if values.first_where(value => reaches(graph, pull(mode), value, other)) is some(value) {
    reaches_its_neighbors(graph, pull(mode), value, other)
  }
}

pub proof fn followers_share_the_mode(
  graph: Graph,
  modes: [Mode],
  values: [Size],
  mode: Mode,
  other: Size,
) {
  require other < graph.size(), is_sound(graph.inputs, modes)
  require every value in values { modes.get(value) == mode }
  claim if follows(graph, values, mode, other) { modes[other] == mode }

  if values.first_where(value => reaches(graph, pull(mode), value, other)) is some(value) {
    eager_all_the_way(graph, modes, value, other)

    // For on demand, the chain runs the other way.
    eager_all_the_way(graph, modes, other, value)
  }
}
