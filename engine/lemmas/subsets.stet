// Why a subset's eight lookups add up just the rates whose bits are set.

part of subsets

pub proof fn lookups_add_the_terms(
  table: SubsetSums,
  bits: u64,
  rates: [F64],
  terms: [F64],
  first: Int,
  count: Int,
) {
  require table.is_of(rates), picks(bits, rates, terms, first), 0 <= count <= 8
  claim identical(table.sum_of_bytes(bits, count), sum_of_runs(terms, first, count))

  if count > 0 {
    spec at = count - 1
    spec byte = bits.le_bytes()[at]
    lookups_add_the_terms(table, bits, rates, terms, first, at)
    unused_bits_are_clear(byte, bits_in_use(rates.size, at))
    subset_adds_the_terms(
      byte,
      rates,
      8 * at,
      terms,
      first + 8 * at,
      bits_in_use(rates.size, at),
      8,
    )
  }
}

proof fn unused_bits_are_clear(byte: u8, used: Int) {
  require 0 <= used <= 8, every bit in used..8 { not has_bit(byte, bit) }
  claim byte < 1 << used and low_bits(byte, used) == byte
}

spec fn low_bits(byte: u8, count: Int) -> Int {
  require 0 <= count <= 8

  byte % (1 << count)
}

proof fn one_more_bit(byte: u8, count: Int) {
  require 0 <= count < 8
  claim 0 <= low_bits(byte, count) < 1 << count
  claim low_bits(byte, count + 1)
    == low_bits(byte, count) + if has_bit(byte, count) { 1 << count } else { 0 }
}

proof fn subset_adds_the_terms(
  byte: u8,
  rates: [F64],
  start: Int,
  terms: [F64],
  first: Int,
  used: Int,
  count: Int,
) {
  require 0 <= count <= 8, 0 <= used <= 8, every term in terms { is_amount(term) }
  require every bit in used..8 { not has_bit(byte, bit) }
  require every bit in 0..8 {
    identical(
      terms.get(first + bit) else 0.0,
      if has_bit(byte, bit) { rates.get(start + bit) else 0.0 } else { 0.0 },
    )
  }

  claim identical(
    subset_sum(rates, start, min(used, count), low_bits(byte, min(used, count))),
    sum_of_terms(terms, first, count),
  )

  if count > 0 {
    subset_adds_the_terms(byte, rates, start, terms, first, used, count - 1)
    one_more_bit(byte, count - 1)
    sums.terms_are_an_amount(terms, first, count - 1)
    spec before = sum_of_terms(terms, first, count - 1)
    if not has_bit(byte, count - 1) { prove identical(sum_of_terms(terms, first, count), before) }
  }
}
