import ./batch
import ./builders { batch_of, call, charge, cutoff, exchange_rate, tax, tax_rate, time_offset }
import ./record { group, number, raw }
import ./sample
import ./totals { Totals }

fn entries() -> List<Record> {
  [
    exchange_rate(1, 500_000_000),
    exchange_rate(2, 0),
    tax_rate(1, 100_000),
    time_offset(1, 60),
    time_offset(2, -60),
  ]
}

fn checked(made: Batch) -> Report { report(batch.read(made.bytes())) }

fn brief(faults: [Fault]) -> Text {
  faults.map(found => "{found.path} {found.reason}").join(", ")
}

test "each rule about a call spoils that call alone" {
  sound = charge(49, 1, 25, [tax(1, 3)])
  cases: List<(Record, Str)> = [
    (call(1, [sound, charge(-49, 1, -25, [tax(1, -3)])]), ""),
    (call(1, [sound, charge(49, 1, 24)]), "/call[2]/charge[2]/amount wrong_amount"),
    (
      call(1, [charge(49, 1, 25, [tax(1, 3), tax(1, 2)])]),
      "/call[2]/charge[1]/tax[2]/tax_amount wrong_tax",
    ),
    (call(1, [charge(49, 2, 25)]), "/call[2]/charge[1]/rate_code bad_entry"),
    (
      call(1, [charge(49, 1, 25, [tax(2, 3)])]),
      "/call[2]/charge[1]/tax[1]/tax_code undefined_code",
    ),
    (call(3, [sound], start: cutoff * 2), "/call[2]/offset_code undefined_code"),
    (call(1, [sound], start: cutoff + 3600), ""),
    (call(1, [sound], start: cutoff + 3601), "/call[2]/start after_cutoff"),
    (call(2, [sound], start: cutoff - 3599), "/call[2]/start after_cutoff"),
    (call(1, [sound], start: Int.min_value()), "/call[2]/start bad_value"),
    (call(1, [charge(49, 1, 25, [number(:amount, 7)])]), "/call[2]/charge[1]/amount[2] repeated"),
  ]
  for (tried, expected) in cases {
    calls = [call(1, [sound], start: 1), tried, call(1, [sound], start: 2)]
    found = checked(batch_of(entries(), calls))
    expect found.call_faults.map(faults => brief(faults)) == ["", expected, ""]
    expect brief(found.entry_faults) == "/header/exchange_rate[2]/rate bad_value"
    expect [0, 1, 2].map(index => found.returns_call(index)) == [false, expected != "", false]
  }
}

test "the largest amount at the largest rate is a fault, and no overflow" {
  huge = call(1, [charge(i32.min_value(), 9, i32.max_value())])
  found = checked(batch_of(entries() + [exchange_rate(9, Int(10).pow(15))], [huge]))
  expect brief(found.call_faults[0]) == "/call[1]/charge[1]/amount wrong_amount"
}

test "each wrong total spoils the batch" {
  right = Totals { calls: 1, charges: 2, amount: 30, tax: 3 }
  cases: List<(Totals, Str)> = [
    (right, ""),
    (Totals { ..right, calls: 2 }, "/trailer/call_count wrong_total"),
    (Totals { ..right, charges: 1 }, "/trailer/charge_count wrong_total"),
    (Totals { ..right, amount: 31 }, "/trailer/total_amount wrong_total"),
    (Totals { ..right, tax: -3 }, "/trailer/total_tax wrong_total"),
  ]
  made = batch_of(entries(), [call(1, [charge(49, 1, 25, [tax(1, 3)]), charge(10, 1, 5)])])
  for (stated, expected) in cases {
    found = checked(Batch { ..made, trailer: stated.trailer() })
    expect brief(found.batch_faults) == expected
    expect found.returns_call(0) == (expected != "")
  }
}

test "a fault in the header's or the trailer's own fields spoils the batch" {
  made = batch_of([number(:sequence, 2)], [])
  trailer = group(:trailer, made.trailer.children()[1..] + [raw(0x7f01, [])])
  expect brief(checked(Batch { ..made, trailer }).batch_faults)
    == "/header/sequence[2] repeated, /trailer/call_count missing"
}

test "a sample has no faults" (seed: Int) {
  found = report(batch.read(sample.build(20, seed)))
  expect found.batch_faults + found.entry_faults == []
    and found.call_faults.all(faults => faults.is_empty())
}
