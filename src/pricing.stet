// How an amount follows from a local amount, and a tax from an amount.

// Both return none if the answer is too large to work out, which no rate in range can cause.
pub fn converted(local_amount: Int, rate: Int) -> Int? {
  local_amount.mul_div(rate, 1_000_000_000, :half_up)
}

pub fn tax_on(amount: Int, millionths: Int) -> Int? {
  amount.mul_div(millionths, 1_000_000, :half_up)
}

test converted {
  1000, 920_000_000                    => 920
  1, 499_999_999                       => 0
  1, 500_000_000                       => 1
  5, 500_000_000                       => 3
  -5, 500_000_000                      => -3
  2_147_483_647, 1_000_000_000_000_000 => 2_147_483_647_000_000
}

test tax_on {
  1000, 88_750 => 89
  25, 100_000  => 3
  -25, 100_000 => -3
  24, 100_000  => 2
}
