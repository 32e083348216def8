// The graph as a wave sees it. Each value has a turn, and each edge leads to a later one. The edges
// are copied out in that order, so that a wave is as quick however the values are numbered.

import ./graph { Direction, Graph }

pub type Turns {
  // Whose each turn is, and each value's turn.
  pub readonly values: List<Size>,
  pub readonly of: List<Size>,
  // The turns that the edges lead to, and where each turn's edges start among them.
  targets: List<Size>,
  starts: List<Size>,
}

// The values take their turns in the order given.
pub fn Turns.new(graph: Graph, direction: Direction, take values: List<Size>) -> Turns {
  proved require graph.is_heading(direction, values)
  claim result.suit(graph, direction)

  var of = List<Size>.filled(graph.size(), 0)
  for turn, value in values {
    invariant of.size == graph.size() and every done in 0..turn { of[values[done]] == done }

    of[value] = turn
  }

  prove every value, turn in of { turn < graph.size() and values[turn] == value }

  var targets = List<Size>(), starts: List<Size> = [0]
  for turn, value in values {
    invariant starts.size == turn + 1 and starts[turn] == targets.size

    neighbors = graph.neighbors(direction, value)
    for neighbor in neighbors { targets.push(of[neighbor]) }

    starts.push(targets.size)
  }

  Turns { values, of, targets, starts }
}

// The turns of the neighbors of the value that has this one.
pub inline fn Turns.targets_of(self, turn: Size) -> [Size] {
  @targets[@starts[turn]..@starts[turn + 1]]
}

// Each value has one turn, its neighbors have later ones, and the edges are the graph's.
pub spec fn Turns.suit(self, graph: Graph, direction: Direction) -> Bool {
  is_schedule(graph, direction, @values, @of)
    and @starts.size == graph.size() + 1
    and every turn, value in @values {
      has_run(@targets, @starts[turn], @starts[turn + 1], graph.neighbors(direction, value), @of)
    }
}

spec fn is_schedule(graph: Graph, direction: Direction, values: [Size], of: [Size]) -> Bool {
  values.size == graph.size()
    and of.size == graph.size()
    and (every turn, value in values { value < graph.size() and of[value] == turn })
    and (every value, turn in of { turn < graph.size() and values[turn] == value })
    and every value in 0..graph.size() {
      every other in graph.neighbors(direction, value) {
        other < graph.size() and of[value] < of[other]
      }
    }
}

// This part of `targets` has the turns of these values.
spec fn has_run(targets: [Size], start: Int, end: Int, values: [Size], of: [Size]) -> Bool {
  0 <= start <= end <= targets.size
    and end - start == values.size
    and every at, value in values { of.get(value) == targets[start + at] }
}
