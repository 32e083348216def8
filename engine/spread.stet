// Carries rates through the graph. Adding up each value's neighbors would count a rate once for
// each path, which doubles it at every diamond. So this tracks which origins reach each value, 64
// of them at a time, with a bit for each.

import bitset { BitSet }
import ./graph { Graph }
import ./subsets { SubsetSums, batch_size }

// For each value, the sum of its own rate and those of all that it depends on.
pub fn to_dependents(graph: Graph, rates: [F64]) -> List<F64> {
  spread(graph.dependents, rates, value => value)
}

// For each value, the sum of its own rate and those of all that depend on it.
pub fn to_inputs(graph: Graph, rates: [F64]) -> List<F64> {
  spread(graph.inputs, rates, value => graph.size() - 1 - value)
}

// `turn` says when each value is visited. It has to be its own inverse, and each edge has to lead
// to a later turn, so that all of a value's bits have arrived by then.
inline fn spread(edges: [List<Size>], rates: [F64], turn: fn(Size) -> Size) -> List<F64> {
  require rates.size == edges.size

  var origins = List<Size>()
  for value, rate in rates {
    if rate > 0.0 { origins.push(value) }
  }

  var totals = List.filled(rates.size, 0.0), reached_by = List.filled(rates.size, u64(0))
  var waiting = BitSet.new()
  for batch in origins.chunks(batch_size) {
    sums = SubsetSums.of(batch.map(origin => rates[origin]))
    for bit, origin in batch {
      reached_by[origin] = u64(1) << bit
      waiting.add(turn(origin))
    }

    var from: Size = 0
    while waiting.first_from(from) is some(next) {
      value = turn(next)
      bits = replace(edit reached_by[value], 0)
      totals[value] += sums.sum(bits)
      for target in edges[value] {
        if reached_by[target] == 0 { waiting.add(turn(target)) }
        reached_by[target] |= bits
      }

      waiting.remove(next)
      from = next
    }
  }

  totals
}
