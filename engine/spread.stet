// Carries rates through the graph. Adding up each value's neighbors would count a rate once for
// each path, which doubles it at every diamond. So this tracks which origins reach each value, 64
// of them at a time, with a bit for each.

part lemmas/spread

import ./graph { Direction, Graph, reaches }
import ./grouping { Grouping }
import ./subsets { SubsetSums, batch_size, lookups_add_the_terms }
import ./sums { are_floats_of, float_sum, is_amount, sum_of_batches, sum_of_runs, sum_of_terms }
import ./wave { Wave }

// For each value, the sum of its own rate and those of all that it depends on.
pub fn to_dependents(graph: Graph, rates: [F64]) -> List<F64> {
  claim result.size == graph.size() and every value, total in result {
    identical(total, total_reaching(graph, :to_dependents, rates, value))
  }

  spread(graph, :to_dependents, rates)
}

// For each value, the sum of its own rate and those of all that depend on it.
pub fn to_inputs(graph: Graph, rates: [F64]) -> List<F64> {
  claim result.size == graph.size() and every value, total in result {
    identical(total, total_reaching(graph, :to_inputs, rates, value))
  }

  spread(graph, :to_inputs, rates)
}

inline fn spread(graph: Graph, direction: Direction, rates: [F64]) -> List<F64> {
  require rates.size == graph.size()
  claim result.size == graph.size() and every value, total in result {
    identical(total, total_reaching(graph, direction, rates, value))
  }

  Grouping { batch_order, layout } = Grouping.new(graph, direction)
  origins = batch_order.filter(value => rates[value] > 0.0)
  prove origins == with_a_rate(graph, direction, rates)
  var totals = List.filled(rates.size, 0.0), wave = Wave.new(graph, direction, layout)
  for number in 0..origins.size.ceil_div(batch_size) {
    // Each total has the terms of the batches so far.
    invariant every value in 0..graph.size() {
      identical(totals[value], sum_of_batches(arriving(graph, direction, rates, value), number))
    }

    first = number * batch_size
    batch = origins[first..min(first + batch_size, origins.size)]
    batch_rates = batch.map(origin => rates[origin])
    table = SubsetSums.of(batch_rates)
    wave.start(graph, direction, batch)
    spec var visited = List<Size>()
    while wave.advance(graph, direction) is some((value, bits)) {
      // A value is either still waiting for all of this batch's bits, or has had their terms added.
      invariant every other in 0..graph.size() {
        every bit in 0..64 {
          wave.will_bring(graph, direction, bit, other)
            == (not visited.has(other) and is_reached(graph, direction, batch, bit, other))
        }
      }

      invariant every other in 0..graph.size() {
        identical(
          totals[other],
          sum_of_batches(
            arriving(graph, direction, rates, other),
            if visited.has(other) { number + 1 } else { number },
          ),
        )
      }

      prove not visited.has(value)
      proof lookups_add_the_terms(
        table,
        bits,
        batch_rates,
        arriving(graph, direction, rates, value),
        first,
        8,
      )
      totals[value] += table.sum(bits)
      spec visited = visited + [value]
    }

    prove every value in 0..graph.size() {
      if not visited.has(value) {
        identical(
          totals[value],
          sum_of_batches(arriving(graph, direction, rates, value), number + 1),
        )
      }
    } by {
      batch_adds_nothing(graph, direction, rates, number, batch, value)
    }
  }

  totals
}

// The sum has one term for each origin that reaches the value, however many paths lead there.
pub spec fn total_reaching(graph: Graph, direction: Direction, rates: [F64], value: Int) -> F64 {
  float_sum(arriving(graph, direction, rates, value))
}

// Each origin's rate if it reaches this value, and otherwise zero.
spec fn arriving(graph: Graph, direction: Direction, rates: [F64], value: Int) -> [F64] {
  with_a_rate(graph, direction, rates)
    .map(origin => if reaches(graph, direction, origin, value) { rates[origin] } else { 0.0 })
}

spec fn with_a_rate(graph: Graph, direction: Direction, rates: [F64]) -> [Int] {
  claim every origin in result { 0 <= origin < rates.size and rates[origin] > 0.0 }

  Grouping.new(graph, direction).batch_order.filter(value => (rates.get(value) else 0.0) > 0.0)
}

// With whole numbers nothing is rounded, so a total is the ordinary sum over all that reach the
// value.
pub proof fn each_counts_once(
  graph: Graph,
  direction: Direction,
  rates: [F64],
  counts: [Size],
  value: Int,
) {
  require are_floats_of(rates, counts), rates.size == graph.size()
  claim total_reaching(graph, direction, rates, value)
    == F64(range_list(0, counts.size)
      .sum(origin => if reaches(graph, direction, origin, value) { counts[origin] } else { 0 }))

  spec parts = with_a_rate(graph, direction, rates)
    .map(origin => count_reaching(graph, direction, counts, origin, value))
  spec order = Grouping.new(graph, direction).batch_order
  origins_have_every_count(graph, direction, rates, counts, value, order)
  permutation_sum(
    order,
    range_list(0, counts.size),
    origin => count_reaching(graph, direction, counts, origin, value),
  )
  reaching_is_at_most_all(graph, direction, counts, value, counts.size)
  prove parts.sum() == range_list(0, counts.size)
    .sum(origin => count_reaching(graph, direction, counts, origin, value))
  prove parts.sum() <= counts.sum()
  sums.whole_numbers_add_exactly(arriving(graph, direction, rates, value), parts)
}
