// Carries rates through the graph. Adding up each value's neighbors would count a rate once for
// each path, which doubles it at every diamond. So this tracks which origins reach each value, 64
// of them at a time, with a bit for each.

import ./graph { Graph }
import ./subsets { SubsetSums, batch_size }
import ./wave { Direction, Wave }

// For each value, the sum of its own rate and those of all that it depends on.
pub fn to_dependents(graph: Graph, rates: [F64]) -> List<F64> {
  spread(graph, :to_dependents, rates)
}

// For each value, the sum of its own rate and those of all that depend on it.
pub fn to_inputs(graph: Graph, rates: [F64]) -> List<F64> { spread(graph, :to_inputs, rates) }

inline fn spread(graph: Graph, direction: Direction, rates: [F64]) -> List<F64> {
  require rates.size == graph.size()

  var origins = List<Size>()
  for value, rate in rates {
    if rate > 0.0 { origins.push(value) }
  }

  var totals = List.filled(rates.size, 0.0), wave = Wave.new(graph)
  for first in 0..origins.size by batch_size {
    invariant wave.is_still(graph)

    batch = origins[first..min(first + batch_size, origins.size)]
    sums = SubsetSums.of(batch.map(origin => rates[origin]))
    wave.start(graph, direction, batch)
    while wave.advance(graph, direction) is some((value, bits)) {
      invariant wave.is_tidy(graph, direction)

      totals[value] += sums.sum(bits)
    }
  }

  totals
}
