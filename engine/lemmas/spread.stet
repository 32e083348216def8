// Why adding up each batch's bits gives the sum of the rates that reach a value.

part of spread

// These are the origins in the batch with this number.
spec fn is_batch(
  graph: Graph,
  direction: Direction,
  rates: [F64],
  number: Int,
  batch: [Size],
) -> Bool {
  origins = with_a_rate(graph, direction, rates)
  number >= 0
    and batch.size == min(64, origins.size - 64 * number)
    and every bit in 0..batch.size { batch[bit] == origins[64 * number + bit] }
}

spec fn is_reached(
  graph: Graph,
  direction: Direction,
  batch: [Size],
  bit: Int,
  value: Int,
) -> Bool {
  0 <= bit < batch.size and reaches(graph, direction, batch[bit], value)
}

// The wave never visits a value that none of the batch reaches.
proof fn batch_adds_nothing(
  graph: Graph,
  direction: Direction,
  rates: [F64],
  number: Int,
  batch: [Size],
  value: Int,
) {
  require is_batch(graph, direction, rates, number, batch)
  require every bit in 0..64 { not is_reached(graph, direction, batch, bit, value) }

  spec terms = arriving(graph, direction, rates, value)
  claim identical(sum_of_batches(terms, number + 1), sum_of_batches(terms, number))

  runs_of_zeros(terms, 64 * number, 8)
  sums.batches_are_an_amount(terms, number)
}

proof fn runs_of_zeros(terms: [F64], first: Int, count: Int) {
  require every at in first..first + 8 * count { identical(terms.get(at) else 0.0, 0.0) }
  claim identical(sum_of_runs(terms, first, count), 0.0)

  if count > 0 {
    runs_of_zeros(terms, first, count - 1)
    terms_of_zero(terms, first + 8 * (count - 1), 8)
  }
}

proof fn terms_of_zero(terms: [F64], first: Int, count: Int) {
  require every at in first..first + count { identical(terms.get(at) else 0.0, 0.0) }
  claim identical(sum_of_terms(terms, first, count), 0.0)

  if count > 0 {
    terms_of_zero(terms, first, count - 1)
    zero_adds_nothing(sum_of_terms(terms, first, count - 1), terms.get(first + count - 1) else 0.0)
  }
}

proof fn zero_adds_nothing(total: F64, term: F64) {
  require is_amount(total), identical(term, 0.0)
  claim identical(total + term, total)
}

spec fn count_reaching(
  graph: Graph,
  direction: Direction,
  counts: [Size],
  origin: Int,
  value: Int,
) -> Size {
  if reaches(graph, direction, origin, value) { counts.get(origin) else 0 } else { 0 }
}

proof fn origins_have_every_count(
  graph: Graph,
  direction: Direction,
  rates: [F64],
  counts: [Size],
  value: Int,
  origins: [Int],
) {
  require are_floats_of(rates, counts)
  claim origins
      .filter(origin => (rates.get(origin) else 0.0) > 0.0)
      .map(origin => count_reaching(graph, direction, counts, origin, value))
      .sum()
    == origins.sum(origin => count_reaching(graph, direction, counts, origin, value))

  if origins.last() is some(last) {
    origins_have_every_count(graph, direction, rates, counts, value, origins[..origins.size - 1])
    prove (rates.get(last) else 0.0) > 0.0 or (counts.get(last) else 0) == 0
  }
}

proof fn reaching_is_at_most_all(
  graph: Graph,
  direction: Direction,
  counts: [Size],
  value: Int,
  end: Int,
) {
  require 0 <= end <= counts.size
  claim range_list(0, end).sum(origin => count_reaching(graph, direction, counts, origin, value))
    <= counts[..end].sum()

  if end > 0 {
    reaching_is_at_most_all(graph, direction, counts, value, end - 1)
  }
}
