// Chooses the order in which a wave takes the values. Any dependency order gives the same answers,
// but a wave is about twice as quick if the values that it visits are close together in memory.

import ./graph { Direction, Graph, by_key, sorted_by_key }
import ./reach { Draws, is_carried_back }

// In each draw, about one value in this many has a number low enough to make it a landmark.
const spacing = 64

// Landmarks are numbered below this, which stands for none.
const no_landmark = 65_535

// Returns every value, before its neighbors, and with those that reach the same landmarks together.
pub fn laid_out(
  graph: Graph,
  direction: Direction,
  take heading: List<Size>,
  lowest: [Draws],
) -> List<Size> {
  proved require graph.is_heading(direction, heading), is_carried_back(graph, direction, lowest)
  claim graph.is_heading(direction, result)

  keys = lowest.map(numbers => landmarks(numbers))
  proof stable_sort_keeps_the_heading(graph, direction, heading, keys)
  sorted_by_key(heading, keys)
}

// The lowest landmarks that a value reaches, as one key. A landmark that nearly all values reach
// tells few apart, so this takes three draws. It leaves out the first, in which value 0 always
// wins.
fn landmarks(lowest: Draws) -> Int {
  base = no_landmark + 1
  (landmark(lowest[1]) * base + landmark(lowest[2])) * base + landmark(lowest[3])
}

// Spreads the numbers that are low enough over the 16 bits of a landmark.
fn landmark(number: u32) -> Int { min((Int(number) * spacing) >> 16, no_landmark) }

// No value's key is above a neighbor's.
spec fn never_fall(graph: Graph, direction: Direction, keys: [Int]) -> Bool {
  keys.size == graph.size() and every value in 0..graph.size() {
    every neighbor in graph.neighbors(direction, value) {
      neighbor < keys.size and keys[value] <= keys[neighbor]
    }
  }
}

// A neighbor either has a higher key, or ties and stays later.
proof fn stable_sort_keeps_the_heading(
  graph: Graph,
  direction: Direction,
  values: [Size],
  keys: [Int],
) {
  require graph.is_heading(direction, values), never_fall(graph, direction, keys)
  claim graph.is_heading(direction, by_key(values, keys))
}
