// How an amount follows from a local amount, and a tax from an amount.

// Whether `whole` is `parts / parts_per_unit` to the nearest unit, with halves away from zero.
pub spec fn is_rounded(whole: Int, parts: Int, parts_per_unit: Int) -> Bool {
  twice_the_error = 2 * (whole * parts_per_unit - parts)
  if parts >= 0 {
    -parts_per_unit < twice_the_error <= parts_per_unit
  } else {
    -parts_per_unit <= twice_the_error < parts_per_unit
  }
}

// Both return none if the answer is too large to work out, which no rate in range can cause.
pub fn converted(local_amount: Int, rate: Int) -> Int? {
  claim if result is some(amount) { is_rounded(amount, local_amount * rate, 1_000_000_000) }
  claim if i32.of(local_amount) is not none and 0 <= rate <= 1_000_000_000_000_000 {
    result is not none
  }

  local_amount.mul_div(rate, 1_000_000_000, :half_up)
}

pub fn tax_on(amount: Int, millionths: Int) -> Int? {
  claim if result is some(tax) { is_rounded(tax, amount * millionths, 1_000_000) }
  claim if i32.of(amount) is not none and 0 <= millionths <= 1_000_000 { result is not none }

  amount.mul_div(millionths, 1_000_000, :half_up)
}

test converted {
  1000, 920_000_000                    => 920
  1, 499_999_999                       => 0
  1, 500_000_000                       => 1
  5, 500_000_000                       => 3
  -5, 500_000_000                      => -3
  2_147_483_647, 1_000_000_000_000_000 => 2_147_483_647_000_000
}

test tax_on {
  1000, 88_750 => 89
  25, 100_000  => 3
  -25, 100_000 => -3
  24, 100_000  => 2
}
