// Chooses which origins share a wave. A wave goes wherever any of its origins leads, so 64 from one
// chain cost no more than the first does, while 64 from separate chains cost 64 times as much. The
// order of adding says nothing about which is which, so this goes by the edges.

import ./graph { Direction, Graph, sorted_by_key }

// Following this many paths for each value takes about as long as finding a better order would.
const few_paths = 16

// Returns every value, in an order in which those near each other tend to reach the same values.
// Any order would give the same rates, apart from rounding.
pub fn by_reach(graph: Graph, direction: Direction) -> List<Size> {
  claim never panics
  claim terminates
  claim is_permutation(result, range_list(0, graph.size()))

  heading = graph.heading(direction)
  values = List<Size>.filled_by(graph.size(), value => value)
  if is_shallow(graph, direction, heading) { return values }

  // One origin that reaches far more than the rest of its batch would make them all as slow, so
  // the values go by the scale of their reach first.
  forest = Forest.new(graph, direction, heading)
  scales = forest.reaches.map(reach => reach.bit_width())
  sorted_by_key(sorted_by_key(values, forest.places()), scales)
}

// Whether the graph has so few paths that its waves are quick in any order.
pub fn is_shallow(graph: Graph, direction: Direction, heading: [Size]) -> Bool {
  proved require graph.is_heading(direction, heading)

  var paths = List<Size>.filled(graph.size(), 1), spare: Size = few_paths * graph.size()
  for value in reverse heading {
    neighbors = graph.neighbors(direction, value)
    prove every neighbor in neighbors { neighbor < graph.size() }
    for neighbor in neighbors {
      invariant every each in paths { each + spare <= few_paths * graph.size() + 1 }

      if paths[neighbor] > spare { return false }
      spare -= paths[neighbor]
      paths[value] += paths[neighbor]
    }
  }

  true
}

// Each value hangs from the neighbor that seems to reach the most, and reaches all that it does. A
// depth-first walk of that forest goes along one chain at a time.
type Forest {
  // Each value reaches no more values than it has paths, or than there are.
  reaches: List<Size>,
  // The walk, as a linked list.
  first: Size?,
  next: List<Size?>,
}
  claim is_below(@first, @next.size) and every value in @next { is_below(value, @next.size) }

fn Forest.new(graph: Graph, direction: Direction, heading: [Size]) -> Forest {
  proved require graph.is_heading(direction, heading)
  claim result.reaches.size == graph.size() and result.next.size == graph.size()

  // A tie goes to the neighbor that fewer values share, since a shared one would mix their chains.
  sharing = List.filled_by(
    graph.size(),
    value => graph.neighbors(direction.opposite, value).size.bit_width(),
  )
  var reaches = List<Size>.filled(graph.size(), 1)
  var first: Size? = none, next = List<Size?>.filled(graph.size(), none)
  for value in reverse heading {
    neighbors = graph.neighbors(direction, value)
    prove every neighbor in neighbors { neighbor < graph.size() }
    for neighbor in neighbors {
      reaches[value] = min(reaches[value] + reaches[neighbor], graph.size())
    }

    next[value] = match neighbors.max_by(neighbor => (reaches[neighbor], -sharing[neighbor])) {
      some(parent) => replace(edit next[parent], value)
      none => replace(edit first, value)
    }
  }

  Forest { reaches, first, next }
}

// Each value's place in the walk.
fn Forest.places(self) -> List<Int> {
  var places = List.filled(@next.size, 0), walker = @first
  for place in 0..@next.size {
    value = walker else break
    places[value] = place
    walker = @next[value]
  }

  places
}

spec fn is_below(value: Size?, size: Int) -> Bool { (value else -1) < size }
