// What the claims mean by a sum of floats. Each addition rounds, so a claim has to say which terms
// are added first. The lemmas show that this grouping leaves none out, and adds none twice.

// Adds up the terms in runs of 8, the runs in batches of 8, and then the batches.
pub spec fn float_sum(terms: [F64]) -> F64 { sum_of_batches(terms, (terms.size + 63) / 64) }

pub spec fn sum_of_batches(terms: [F64], count: Int) -> F64 {
  if count <= 0 { return 0.0 }
  sum_of_batches(terms, count - 1) + sum_of_runs(terms, 64 * (count - 1), 8)
}

pub spec fn sum_of_runs(terms: [F64], first: Int, count: Int) -> F64 {
  if count <= 0 { return 0.0 }
  sum_of_runs(terms, first, count - 1) + sum_of_terms(terms, first + 8 * (count - 1), 8)
}

pub spec fn sum_of_terms(terms: [F64], first: Int, count: Int) -> F64 {
  if count <= 0 { return 0.0 }
  sum_of_terms(terms, first, count - 1) + (terms.get(first + count - 1) else 0.0)
}

// It isn't negative, NaN or -0.0, so adding 0.0 leaves it exactly as it is.
pub spec fn is_amount(number: F64) -> Bool { number > 0.0 or identical(number, 0.0) }

// Where nothing has to be rounded, it's the ordinary sum.
pub proof fn whole_numbers_add_exactly(terms: [F64], counts: [Size]) {
  require are_floats_of(terms, counts)
  claim float_sum(terms) == F64(counts.sum())

  batches_add_exactly(terms, counts, (terms.size + 63) / 64)
}

// The terms are these whole numbers, whose total a float can hold exactly.
pub spec fn are_floats_of(terms: [F64], counts: [Size]) -> Bool {
  terms.size == counts.size
    and counts.sum() <= 1 << 52
    and every at in 0..counts.size { terms[at] == F64(counts[at]) }
}

spec fn sum_before(counts: [Size], end: Int) -> Int {
  claim 0 <= result <= counts.sum()

  counts[..end.clamp(0, counts.size)].sum()
}

proof fn batches_add_exactly(terms: [F64], counts: [Size], count: Int) {
  require are_floats_of(terms, counts), count >= 0
  claim sum_of_batches(terms, count) == F64(sum_before(counts, 64 * count))

  if count > 0 {
    batches_add_exactly(terms, counts, count - 1)
    runs_add_exactly(terms, counts, 64 * (count - 1), 8)
    adds_exactly(
      sum_of_batches(terms, count - 1),
      sum_of_runs(terms, 64 * (count - 1), 8),
      sum_before(counts, 64 * (count - 1)),
      sum_before(counts, 64 * count),
    )
  }
}

proof fn runs_add_exactly(terms: [F64], counts: [Size], first: Int, count: Int) {
  require are_floats_of(terms, counts), first >= 0, count >= 0
  claim sum_before(counts, first) <= sum_before(counts, first + 8 * count)
  claim sum_of_runs(terms, first, count)
    == F64(sum_before(counts, first + 8 * count) - sum_before(counts, first))

  if count > 0 {
    runs_add_exactly(terms, counts, first, count - 1)
    spec last = first + 8 * (count - 1)
    terms_add_exactly(terms, counts, last, 8)
    adds_exactly(
      sum_of_runs(terms, first, count - 1),
      sum_of_terms(terms, last, 8),
      sum_before(counts, last) - sum_before(counts, first),
      sum_before(counts, last + 8) - sum_before(counts, first),
    )
  }
}

proof fn terms_add_exactly(terms: [F64], counts: [Size], first: Int, count: Int) {
  require are_floats_of(terms, counts), first >= 0, count >= 0
  claim sum_before(counts, first) <= sum_before(counts, first + count)
  claim sum_of_terms(terms, first, count)
    == F64(sum_before(counts, first + count) - sum_before(counts, first))

  if count > 0 {
    spec last = first + count - 1
    terms_add_exactly(terms, counts, first, count - 1)
    adds_exactly(
      sum_of_terms(terms, first, count - 1),
      terms.get(last) else 0.0,
      sum_before(counts, last) - sum_before(counts, first),
      sum_before(counts, last + 1) - sum_before(counts, first),
    )
  }
}

proof fn adds_exactly(left: F64, right: F64, part: Int, whole: Int) {
  require 0 <= part <= whole <= 1 << 52
  require left == F64(part), right == F64(whole - part)
  claim left + right == F64(whole)

  spec rest = whole - part
  prove F64(part) + F64(rest) == F64(part + rest)
}

pub proof fn batches_are_an_amount(terms: [F64], count: Int) {
  require every term in terms { is_amount(term) }
  claim is_amount(sum_of_batches(terms, count))

  if count > 0 {
    batches_are_an_amount(terms, count - 1)
    runs_are_an_amount(terms, 64 * (count - 1), 8)
  }
}

proof fn runs_are_an_amount(terms: [F64], first: Int, count: Int) {
  require every term in terms { is_amount(term) }
  claim is_amount(sum_of_runs(terms, first, count))

  if count > 0 {
    runs_are_an_amount(terms, first, count - 1)
    terms_are_an_amount(terms, first + 8 * (count - 1), 8)
  }
}

pub proof fn terms_are_an_amount(terms: [F64], first: Int, count: Int) {
  require every term in terms { is_amount(term) }
  claim is_amount(sum_of_terms(terms, first, count))

  if count > 0 { terms_are_an_amount(terms, first, count - 1) }
}
