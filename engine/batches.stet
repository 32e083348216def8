// Chooses which origins share a wave. A wave goes wherever any of its origins leads, so 64 from one
// chain cost no more than the first does, while 64 from separate chains cost 64 times as much. The
// order of adding says nothing about which is which, so this goes by the edges.

import ./graph { Direction, Graph, by_key, sorted_by_key }
import ./reach { Draws, lowest_in_reach }

// Returns the values in an order in which those near each other tend to reach the same ones. Any
// order would give the same rates apart from rounding, so a change here changes their last digits.
pub fn by_reach(
  graph: Graph,
  direction: Direction,
  heading: [Size],
  lowest: [Draws],
  take values: List<Size>,
) -> List<Size> {
  proved require graph.is_heading(direction, heading), lowest.size == graph.size()
  proved require every value in values { value < graph.size() }
  claim never panics
  claim terminates
  claim is_permutation(result, old values)

  // One origin that reaches far more than the rest of its batch would make them all as slow, so
  // the values go by the scale of their reach first.
  scarcity = scarcities(lowest)
  places = places_in_walk(graph, direction, heading, scarcity)
  scales = List<Int>.filled_by(graph.size(), value => scarcity[value].bit_width())

  // Sorting only moves the values around, so each is still there once.
  proof sorting_twice_loses_nothing(values, places, scales)
  sorted_by_key(sorted_by_key(values, places), scales)
}

// For each value, a number that's about inversely proportional to how many values it reaches. A
// count of paths won't do, since a moving average has far more of those than a much larger ledger
// has.
fn scarcities(lowest: [Draws]) -> List<Size> {
  claim result.size == lowest.size

  lowest.map(numbers => Size(numbers.sum(number => Int(number))))
}

// Each value hangs from the neighbor that seems to reach the most, and reaches all that it does.
// Returns each one's place in a depth-first walk of that forest, which takes one chain at a time.
fn places_in_walk(
  graph: Graph,
  direction: Direction,
  heading: [Size],
  scarcity: [Size],
) -> List<Int> {
  proved require graph.is_heading(direction, heading), scarcity.size == graph.size()
  claim result.size == graph.size()

  // A tie goes to the neighbor that fewer values lead to, since a shared one would mix their
  // chains.
  back = direction.opposite
  scarcity_behind = scarcities(lowest_in_reach(graph, back, graph.heading(back)))

  // The walk is a linked list, in which each value is put just after its parent.
  var first: Size? = none, next = List<Size?>.filled(graph.size(), none)
  for value in reverse heading {
    invariant next.size == graph.size()
      and is_below(first, graph.size())
      and every each in next { is_below(each, graph.size()) }

    neighbors = graph.neighbors(direction, value)
    next[value] = match neighbors.min_by(
      neighbor => (scarcity[neighbor], -scarcity_behind[neighbor])
    ) {
      some(parent) => replace(edit next[parent], value)
      none => replace(edit first, value)
    }
  }

  var places = List.filled(graph.size(), 0), walker = first
  for place in 0..graph.size() {
    value = walker else break
    places[value] = place
    walker = next[value]
  }

  places
}

spec fn is_below(value: Size?, size: Int) -> Bool { (value else -1) < size }

proof fn sorting_twice_loses_nothing(values: [Size], first: [Int], second: [Int]) {
  claim is_permutation(by_key(by_key(values, first), second), values)
}
