// Adds up any subset of a batch's rates in eight lookups, one for each byte of the subset's bits.

part lemmas/subsets

import ./sums { is_amount, sum_of_runs, sum_of_terms }

pub const batch_size = 64

pub type SubsetSums { by_byte: [[F64; 256]; 8] }

pub fn SubsetSums.of(rates: [F64]) -> SubsetSums {
  require rates.size <= batch_size
  claim result.is_of(rates)

  var by_byte = [[0.0; 256]; 8]
  for at, rate in rates {
    invariant every byte in 0..8 {
      is_row(by_byte[byte], rates, 8 * byte, bits_in_use(at, byte))
    }

    edit row = by_byte[at / 8]
    bit = 1 << (at % 8)
    spec before = row
    for lower_bits in 0..bit {
      invariant every bits in 0..bit { identical(row[bits], before[bits]) }
      invariant every bits in bit..bit + lower_bits {
        identical(row[bits], before[bits - bit] + rate)
      }

      row[bit + lower_bits] = row[lower_bits] + rate
    }
  }

  SubsetSums { by_byte }
}

pub fn SubsetSums.sum(self, bits: u64) -> F64 {
  claim identical(result, @sum_of_bytes(bits, 8))

  var total = 0.0
  for at, byte in bits.le_bytes() { total += @by_byte[at][byte] }

  total
}

pub spec fn SubsetSums.is_of(self, rates: [F64]) -> Bool {
  rates.size <= 64 and every byte in 0..8 {
    is_row(@by_byte[byte], rates, 8 * byte, bits_in_use(rates.size, byte))
  }
}

pub spec fn SubsetSums.sum_of_bytes(self, bits: u64, count: Int) -> F64 {
  if count <= 0 or count > 8 { return 0.0 }
  @sum_of_bytes(bits, count - 1) + @by_byte[count - 1][bits.le_bytes()[count - 1]]
}

// How many of the first `count` bits are in this byte.
spec fn bits_in_use(count: Int, byte: Int) -> Int { (count - 8 * byte).clamp(0, 8) }

// The row has the sum of each subset of the `count` rates that start at `first`.
spec fn is_row(row: [F64], rates: [F64], first: Int, count: Int) -> Bool {
  0 <= count <= 8
    and row.size == 256
    and every bits in 0..1 << count { identical(row[bits], subset_sum(rates, first, count, bits)) }
}

spec fn subset_sum(rates: [F64], first: Int, count: Int, bits: Int) -> F64 {
  if count <= 0 { return 0.0 }
  top = 1 << (count - 1)
  if bits < top { return subset_sum(rates, first, count - 1, bits) }
  subset_sum(rates, first, count - 1, bits - top) + (rates.get(first + count - 1) else 0.0)
}

// The batch of terms that starts at `first` has the rates whose bits are set, and otherwise zeros.
pub spec fn picks(bits: u64, rates: [F64], terms: [F64], first: Int) -> Bool {
  (every term in terms { is_amount(term) }) and every bit in 0..64 {
    if has_bit(bits, bit) {
      bit < rates.size and identical(terms.get(first + bit) else 0.0, rates[bit])
    } else {
      identical(terms.get(first + bit) else 0.0, 0.0)
    }
  }
}
