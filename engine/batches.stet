// Chooses which origins share a wave. A wave goes wherever any of its origins leads, so 64 from one
// chain cost no more than the first does, while 64 from separate chains cost 64 times as much. The
// order of adding says nothing about which is which, so this goes by the edges.

import ./graph { Direction, Graph, by_key, sorted_by_key }

// Following this many paths for each value takes about as long as finding a better order would.
const few_paths = 16

// How many scrambled numbers each value has. With these, an estimate is off by about a third.
const draws = 8

// Returns every value, in an order in which those near each other tend to reach the same values.
// Any order would give the same rates, apart from rounding.
pub fn by_reach(graph: Graph, direction: Direction) -> List<Size> {
  claim never panics
  claim terminates
  claim is_permutation(result, range_list(0, graph.size()))

  heading = graph.heading(direction)
  values = List<Size>.filled_by(graph.size(), value => value)
  prove values == range_list(0, graph.size())
  if is_shallow(graph, direction, heading) { return values }

  // One origin that reaches far more than the rest of its batch would make them all as slow, so
  // the values go by the scale of their reach first.
  scarcity = scarcities(graph, direction, heading)
  places = places_in_walk(graph, direction, heading, scarcity)
  scales = List<Int>.filled_by(graph.size(), value => scarcity[value].bit_width())
  proof sorting_twice_loses_nothing(values, places, scales)
  sorted_by_key(sorted_by_key(values, places), scales)
}

// Whether the graph has so few paths that its waves are quick in any order.
pub fn is_shallow(graph: Graph, direction: Direction, heading: [Size]) -> Bool {
  proved require graph.is_heading(direction, heading)
  claim never panics

  var paths = List<Size>.filled(graph.size(), 1), spare: Size = few_paths * graph.size()
  for value in reverse heading {
    neighbors = graph.neighbors(direction, value)
    prove every neighbor in neighbors { neighbor < graph.size() }
    for neighbor in neighbors {
      invariant every each in paths { each + spare <= few_paths * graph.size() + 1 }

      if paths[neighbor] > spare { return false }
      spare -= paths[neighbor]
      paths[value] += paths[neighbor]
    }
  }

  true
}

// For each value, a number that's about inversely proportional to how many values it reaches. Every
// value has some scrambled numbers, and this adds up the lowest in reach. A count of paths won't
// do, since a moving average has far more of those than a much larger ledger has.
fn scarcities(graph: Graph, direction: Direction, heading: [Size]) -> List<Size> {
  proved require graph.is_heading(direction, heading)
  claim result.size == graph.size()

  var lowest = List.filled_by(graph.size(), value => scrambled(value))
  for value in reverse heading {
    neighbors = graph.neighbors(direction, value)
    prove every neighbor in neighbors { neighbor < graph.size() }
    for neighbor in neighbors {
      for at in 0..draws {
        lowest[value][at] = min(lowest[value][at], lowest[neighbor][at])
      }
    }
  }

  lowest.map(numbers => Size(numbers.sum(number => Int(number))))
}

fn scrambled(value: Size) -> [u32; draws] {
  var numbers = [u32(0); draws]
  for at in 0..draws {
    var number = (u32.wrap(value) *% draws +% u32(at)) *% 0x9e37_79b9
    number = (number ^ (number >> 16)) *% 0x85eb_ca6b
    numbers[at] = (number ^ (number >> 13)) *% 0xc2b2_ae35
  }

  numbers
}

// Each value hangs from the neighbor that seems to reach the most, and reaches all that it does.
// Returns each one's place in a depth-first walk of that forest, which takes one chain at a time.
fn places_in_walk(
  graph: Graph,
  direction: Direction,
  heading: [Size],
  scarcity: [Size],
) -> List<Int> {
  proved require graph.is_heading(direction, heading), scarcity.size == graph.size()
  claim result.size == graph.size()

  // A tie goes to the neighbor that fewer values lead to, since a shared one would mix their
  // chains.
  scarcity_behind = scarcities(graph, direction.opposite, graph.heading(direction.opposite))

  // The walk is a linked list, in which each value is put just after its parent.
  var first: Size? = none, next = List<Size?>.filled(graph.size(), none)
  for value in reverse heading {
    invariant next.size == graph.size()
      and is_below(first, graph.size())
      and every each in next { is_below(each, graph.size()) }

    neighbors = graph.neighbors(direction, value)
    next[value] = match neighbors.min_by(
      neighbor => (scarcity[neighbor], -scarcity_behind[neighbor])
    ) {
      some(parent) => replace(edit next[parent], value)
      none => replace(edit first, value)
    }
  }

  var places = List.filled(graph.size(), 0), walker = first
  for place in 0..graph.size() {
    value = walker else break
    places[value] = place
    walker = next[value]
  }

  places
}

spec fn is_below(value: Size?, size: Int) -> Bool { (value else -1) < size }

proof fn sorting_twice_loses_nothing(values: [Size], first: [Int], second: [Int]) {
  claim is_permutation(by_key(by_key(values, first), second), values)
}
