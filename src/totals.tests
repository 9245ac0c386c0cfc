import ./record { group, number, raw }

fn charge(amount: Int, taxes: [Int]) -> Record {
  tax_groups = taxes.map(tax => group(:tax, [number(:tax_amount, tax)]))
  group(:charge, [number(:local_amount, 999), number(:amount, amount)] + tax_groups)
}

test "totals count credits, go past 32 bits, and leave out an amount that can't be read" {
  calls = [
    group(:call, [charge(2_000_000_000, [7, 3]), charge(-50, [-10])]),
    group(:call, [charge(2_000_000_000, [1])]),
    group(:call, [group(:charge, [raw(Kind.amount.tag, [5])])]),
  ]
  expect of(calls) == Totals { calls: 3, charges: 4, amount: 3_999_999_950, tax: 1 }
}
