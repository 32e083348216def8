// Groups values by what they reach, so that waves are quick however the values were added. That
// takes two orders, which are made from the same sample (reach.stet) but ask different things of
// it.

import ./batches { by_reach }
import ./graph { Direction, Graph }
import ./layout { laid_out }
import ./reach { lowest_in_reach }

// Following this many paths for each value takes about as long as finding a better order would.
const few_paths = 16

pub data Grouping {
  // Which origins share a wave, so that it visits few values. This goes by how low a value's
  // sampled numbers are, which says how much it reaches. It needn't follow the edges, but it
  // decides how rates round.
  batch_order: List<Size>,
  // The order in which a wave visits values, so that those are close in memory. This goes by which
  // numbers they are, since values that share one reach the same place. It has to follow the edges,
  // but it changes no answer.
  layout: List<Size>,
}

pub fn Grouping.new(graph: Graph, direction: Direction) -> Grouping {
  claim never panics
  claim terminates
  claim is_permutation(result.batch_order, range_list(0, graph.size()))
  claim graph.is_heading(direction, result.layout)

  heading = graph.heading(direction)
  values = List<Size>.filled_by(graph.size(), value => value)
  if is_shallow(graph, direction, heading) {
    return Grouping { batch_order: values, layout: heading }
  }

  lowest = lowest_in_reach(graph, direction, heading)
  batch_order = by_reach(graph, direction, heading, lowest, values)
  Grouping { batch_order, layout: laid_out(graph, direction, heading, lowest) }
}

// Whether the graph has so few paths that its waves are quick in any order.
fn is_shallow(graph: Graph, direction: Direction, heading: [Size]) -> Bool {
  proved require graph.is_heading(direction, heading)
  claim never panics

  var paths = List<Size>.filled(graph.size(), 1), spare: Size = few_paths * graph.size()
  for value in reverse heading {
    neighbors = graph.neighbors(direction, value)
    for neighbor in neighbors {
      invariant every each in paths { each + spare <= few_paths * graph.size() + 1 }

      if paths[neighbor] > spare { return false }
      spare -= paths[neighbor]
      paths[value] += paths[neighbor]
    }
  }

  true
}
