// Why the value whose turn is first already has every bit that will reach it.

part of wave

proof fn first_in_turn_is_delivered(
  before: Wave,
  after: Wave,
  graph: Graph,
  direction: Direction,
  value: Size,
) {
  require value < graph.size(), before.bits.size == graph.size(), after.bits.size == graph.size()
  require before.held(value) != 0
  require every other in 0..graph.size() {
    before.held(other) == 0 or not graph.is_beyond(direction, value, other)
  }

  require every other in 0..graph.size() {
    after.held(other)
      == if other == value {
        0
      } else if graph.neighbors(direction, value).has(other) {
        before.held(other) | before.held(value)
      } else {
        before.held(other)
      }
  }

  claim after.has_delivered(before, graph, direction, value, before.held(value))

  // Whatever else holds bits comes later, so none of those can get here.
  prove every other in 0..graph.size() {
    before.held(other) == 0 or other == value or not reaches(graph, direction, other, value)
  }

  prove every other in 0..graph.size() {
    every bit in 0..64 {
      after.will_bring(graph, direction, bit, other)
        == (other != value and before.will_bring(graph, direction, bit, other))
    }
  } by {
    reaches_by_a_target(graph, direction, value, other)
  }
}

proof fn reaches_by_a_target(graph: Graph, direction: Direction, origin: Size, value: Size) {
  require origin < graph.size(), value < graph.size()
  claim every target in graph.neighbors(direction, origin) {
    target < graph.size() and target != origin
  }

  claim (origin != value and reaches(graph, direction, origin, value))
    == any target in graph.neighbors(direction, origin) { reaches(graph, direction, target, value) }

  if direction == :to_dependents { depends_by_a_dependent(graph, value, origin) }
}

// `depends_on` follows a chain from one end. This follows it from the other.
proof fn depends_by_a_dependent(graph: Graph, value: Size, other: Size) {
  require value < graph.size(), other < graph.size()
  decreases graph.ranks[value] - graph.min_rank
  claim (value != other and graph.depends_on(value, other))
    == any dependent in graph.dependents[other] { graph.depends_on(value, dependent) }

  prove every input in graph.inputs[value] {
    (input != other and graph.depends_on(input, other))
      == any dependent in graph.dependents[other] { graph.depends_on(input, dependent) }
  } by {
    depends_by_a_dependent(graph, input, other)
  }
}
