// Chooses the order in which a wave takes the values. Any dependency order gives the same answers,
// but a wave is about twice as quick if the values that it visits are close together in memory.

import random
import ./batches { is_shallow }
import ./graph { Direction, Graph, by_key, sorted_by_key }

// About one value in this many is a landmark.
const spacing = 64

// A landmark that nearly all values reach tells few apart, so there are several draws.
const draws = 3

// Landmarks have numbers below this, which stands for none.
const no_landmark = 65_535

// Returns every value, before its neighbors, and with those that reach the same landmarks together.
// The seed is fixed, so the same graph always gives the same order.
pub fn laid_out(graph: Graph, direction: Direction) -> List<Size> {
  claim graph.is_heading(direction, result)

  values = graph.heading(direction)
  if is_shallow(graph, direction, values) { return values }
  var keys = List.filled(graph.size(), 0), rng = random.new(0)
  for _ in 0..draws {
    // A value reaches every landmark that its neighbors do.
    invariant never_fall(graph, direction, keys)

    lowest = lowest_landmarks(graph, direction, values, edit rng)
    keys = List.filled_by(graph.size(), value => keys[value] * (no_landmark + 1) + lowest[value])
  }

  proof stable_sort_keeps_the_heading(graph, direction, values, keys)
  sorted_by_key(values, keys)
}

// Draws some landmarks, and returns the lowest number that each value reaches.
fn lowest_landmarks(
  graph: Graph,
  direction: Direction,
  values: [Size],
  edit rng: random.Rng,
) -> List<Int> {
  proved require graph.is_heading(direction, values)
  claim never_fall(graph, direction, result)

  var lowest = List.filled(graph.size(), no_landmark)
  for _ in 0..graph.size() / spacing { lowest[rng.below(graph.size())] = rng.below(no_landmark) }
  for at, value in reverse values {
    invariant lowest.size == graph.size() and every done in at..values.size {
      every neighbor in graph.neighbors(direction, values[done]) {
        lowest[values[done]] <= lowest[neighbor]
      }
    }

    neighbors = graph.neighbors(direction, value)
    var least = lowest[value]
    for place, neighbor in neighbors {
      invariant every each in neighbors[..place] { least <= lowest[each] }

      least = min(least, lowest[neighbor])
    }

    lowest[value] = least
  }

  lowest
}

// No value's key is above a neighbor's.
spec fn never_fall(graph: Graph, direction: Direction, keys: [Int]) -> Bool {
  keys.size == graph.size() and every value in 0..graph.size() {
    every neighbor in graph.neighbors(direction, value) {
      neighbor < keys.size and keys[value] <= keys[neighbor]
    }
  }
}

// A neighbor either has a higher key, or ties and stays later.
proof fn stable_sort_keeps_the_heading(
  graph: Graph,
  direction: Direction,
  values: [Size],
  keys: [Int],
) {
  require graph.is_heading(direction, values), never_fall(graph, direction, keys)
  claim graph.is_heading(direction, by_key(values, keys))
}
