// Why exp2 never falls as its exponent rises, in spite of its rounding.
//
// Take two drops, and the first bit at which they differ. The larger drop's mantissa is multiplied
// by that bit's factor, and falls behind. All the later factors together come to less of a cut than
// that one, by more than their rounding can make up, so it never catches up.

part of base2

// Multiplies the mantissa by factor k, if that bit of the drop's fraction is set.
spec fn next_product(mantissa: u32, drop: u64, k: Int) -> u32 {
  require 0 <= k < fraction_bits

  scaled = u32((u64(mantissa) * u64(factors[k]) + (1 << 31)) >> 32)
  if (drop & (u64(1) << (fraction_bits - 1 - k))) != 0 { scaled } else { mantissa }
}

// The mantissa once the first k fraction bits have been applied.
pub spec fn product(drop: Drop, k: Int) -> u32 {
  require 0 <= k <= fraction_bits

  if k == 0 { mantissa_one } else { next_product(product(drop, k - 1), drop, k - 1) }
}

pub spec fn power(exponent: Int) -> u32 {
  shift_into_range(product(drop_of(exponent), fraction_bits), drop_of(exponent))
}

// Whether `low` is so far behind after k bits that it stays behind even if `high` gets all the
// other factors. Each step uses up 6 units of margin on rounding.
spec fn is_behind(low: Int, high: Int, k: Int) -> Bool {
  require 0 <= k <= fraction_bits

  low * (1 << 32) <= high * (if k == 0 { 1 << 31 } else { Int(factors[k - 1]) + 6 * k })
}

proof fn stays_behind(low: u32, high: u32, drop: u64, k: Int) {
  require 0 <= k < fraction_bits, low >= 1 << 30, is_behind(low, high, k)
  claim is_behind(low, next_product(high, drop, k), k + 1)
}

proof fn product_is_in_range(drop: Drop, k: Int) {
  require 0 <= k <= fraction_bits
  claim is_behind(1 << 30, product(drop, k), k)
  claim 1 << 30 <= product(drop, k) <= 1 << 31

  if k > 0 {
    product_is_in_range(drop, k - 1)
    stays_behind(1 << 30, product(drop, k - 1), drop, k - 1)
  }
}

spec fn top_bits(drop: Drop, k: Int) -> u64 {
  require 0 <= k <= fraction_bits

  drop >> (fraction_bits - k)
}

proof fn products_keep_order(a: Drop, b: Drop, k: Int) {
  require 0 <= k <= fraction_bits, a <= b, top_bits(a, 0) == top_bits(b, 0)
  claim if top_bits(a, k) == top_bits(b, k) {
    product(a, k) == product(b, k)
  } else {
    is_behind(product(b, k), product(a, k), k)
  }

  if k > 0 {
    products_keep_order(a, b, k - 1)
    product_is_in_range(b, k - 1)
    if top_bits(a, k - 1) == top_bits(b, k - 1) {
      first_difference(product(a, k - 1), a, b, k - 1)
    } else {
      prove top_bits(a, k) != top_bits(b, k) by bits
      stays_behind(product(b, k - 1), product(a, k - 1), a, k - 1)
    }
  }
}

proof fn first_difference(mantissa: u32, a: Drop, b: Drop, k: Int) {
  require 0 <= k < fraction_bits, mantissa >= 1 << 30, a <= b, top_bits(a, k) == top_bits(b, k)
  claim if top_bits(a, k + 1) == top_bits(b, k + 1) {
    next_product(mantissa, a, k) == next_product(mantissa, b, k)
  } else {
    is_behind(next_product(mantissa, b, k), next_product(mantissa, a, k), k + 1)
  }
}

pub proof fn power_rises(low: Int, high: Int) {
  // When a program that adds the package proves this again, its Ints have no limits of their own.
  require Int.min_value() <= low <= high <= Int.max_value()
  claim power(low) <= power(high)

  spec a = drop_of(high)
  spec b = drop_of(low)

  // Mantissas stay between a half and 1, so a drop with a larger whole part can't come out ahead.
  product_is_in_range(a, fraction_bits)
  if top_bits(a, 0) == top_bits(b, 0) { products_keep_order(a, b, fraction_bits) }
  shifts_keep_order(product(a, fraction_bits), a, product(b, fraction_bits), b)
}

proof fn shifts_keep_order(high: u32, a: Drop, low: u32, b: Drop) {
  require a <= b, 1 << 30 <= high <= 1 << 31, low <= 1 << 31
  require low <= high or top_bits(a, 0) != top_bits(b, 0)
  claim shift_into_range(low, b) <= shift_into_range(high, a) by bits
}
