// Why the value whose turn is first already has every bit that will reach it.

part of wave

proof fn first_in_turn_is_delivered(
  before: Wave,
  after: Wave,
  graph: Graph,
  direction: Direction,
  value: Size,
) {
  require value < graph.size(), before.bits.size == graph.size(), after.bits.size == graph.size()
  require before.bits_at(value) != 0, before.turns.suit(graph, direction)
  require every other in 0..graph.size() {
    before.bits_at(other) == 0 or before.turns.of[value] <= before.turns.of[other]
  }

  require every other in 0..graph.size() {
    after.bits_at(other)
      == if other == value {
        0
      } else if graph.neighbors(direction, value).has(other) {
        before.bits_at(other) | before.bits_at(value)
      } else {
        before.bits_at(other)
      }
  }

  claim after.has_delivered(before, graph, direction, value, before.bits_at(value))

  // Whatever else has bits comes later, so none of those can get here.
  prove every other in 0..graph.size() {
    before.bits_at(other) == 0 or other == value or not reaches(graph, direction, other, value)
  } by {
    turns_rise_along_a_chain(graph, direction, before.turns, other, value)
  }

  prove every other in 0..graph.size() {
    every bit in 0..64 {
      after.will_bring(graph, direction, bit, other)
        == (other != value and before.will_bring(graph, direction, bit, other))
    }
  } by {
    reaches_by_a_target(graph, direction, value, other)
  }
}

proof fn reaches_by_a_target(graph: Graph, direction: Direction, origin: Size, value: Size) {
  require origin < graph.size(), value < graph.size()
  claim every target in graph.neighbors(direction, origin) {
    target < graph.size() and target != origin
  }

  claim (origin != value and reaches(graph, direction, origin, value))
    == any target in graph.neighbors(direction, origin) { reaches(graph, direction, target, value) }

  if direction == :to_dependents { depends_by_a_dependent(graph, value, origin) }
}

proof fn turns_rise_along_a_chain(
  graph: Graph,
  direction: Direction,
  turns: Turns,
  value: Size,
  other: Size,
) {
  require turns.suit(graph, direction), value < graph.size(), other < graph.size()
  decreases graph.ranks[value] - graph.min_rank
  claim if value != other and graph.depends_on(value, other) {
    if direction == :to_inputs {
      turns.of[value] < turns.of[other]
    } else {
      turns.of[other] < turns.of[value]
    }
  }

  if value != other
      and graph.inputs[value].first_where(input => graph.depends_on(input, other)) is some(next) {
    turns_rise_along_a_chain(graph, direction, turns, next, other)
  }
}
