// Chooses the order in which a wave takes the values. Any dependency order gives the same answers,
// but a wave is about twice as quick if the values that it visits are close together in memory.

import random
import ./graph { Direction, Graph, sorted_by_key }

// About one value in this many is a landmark.
const spacing = 64

// A landmark that nearly all values reach tells few apart, so there are several draws.
const draws = 3

// Landmarks have numbers below this, which stands for none.
const no_landmark = 65_535

// Returns every value, before its neighbors, and with those that reach the same landmarks together.
// The seed is fixed, so the same graph always gives the same order.
pub fn laid_out(graph: Graph, direction: Direction) -> List<Size> {
  values = graph.heading(direction)
  var keys = List.filled(graph.size(), 0), rng = random.new(0)
  for _ in 0..draws {
    lowest = lowest_landmarks(graph, direction, values, edit rng)
    for value, edit key in keys { key = key * (no_landmark + 1) + lowest[value] }
  }

  // No value's key is above a neighbor's, and a tie keeps the order that it had.
  sorted_by_key(values, keys)
}

// Draws some landmarks, and returns the lowest number that each value reaches.
fn lowest_landmarks(
  graph: Graph,
  direction: Direction,
  values: [Size],
  edit rng: random.Rng,
) -> List<Int> {
  var lowest = List.filled(graph.size(), no_landmark)
  for _ in 0..graph.size() / spacing { lowest[rng.below(graph.size())] = rng.below(no_landmark) }
  for value in reverse values {
    for neighbor in graph.neighbors(direction, value) {
      lowest[value] = min(lowest[value], lowest[neighbor])
    }
  }

  lowest
}
