import ./builders { batch_of, call, charge, exchange_rate, header, tax, tax_rate, time_offset }
import ./layout { Kind }
import ./record { group, number, raw }

test "unused entries go, and each table is numbered from 1 in its own order" {
  rebuilt = with_calls(
    header([
      exchange_rate(30, 3),
      exchange_rate(20, 2),
      exchange_rate(1, 9),
      tax_rate(1, 5),
      time_offset(-4, 60),
      time_offset(30, 0),
    ]),
    [call(30, [charge(0, 1, 7), charge(0, 30, 8)])],
  )
  expect rebuilt == batch_of(
    [exchange_rate(1, 3), exchange_rate(2, 9), time_offset(1, 0)],
    [call(1, [charge(0, 2, 7), charge(0, 1, 8)])],
  )
}

test "a bad entry stays bad, a duplicate stays one, and a code with no entry doesn't gain one" {
  no_code = group(:tax_rate, [number(:millionths, 1)])
  rebuilt = with_calls(
    header([exchange_rate(7, 0), tax_rate(5, 1), no_code, tax_rate(5, 2), time_offset(8, 0)]),
    [call(1, [charge(0, 7, 0, [tax(5, 0)])]), call(8, [charge(0, 1, 0)])],
  )
  expect rebuilt == batch_of(
    [exchange_rate(1, 0), tax_rate(1, 1), tax_rate(1, 2), time_offset(1, 0)],
    [call(2, [charge(0, 1, 0, [tax(1, 0)])]), call(1, [charge(0, 2, 0)])],
  )
}

test "an unknown field stays where it was, even if it looks like a code inside" {
  unknown = raw(0x7f01, [0, u8(Kind.rate_code.tag), 0, 0, 0, 4, 0, 0, 0, 9])
  rebuilt = with_calls(header([unknown, exchange_rate(9, 1)]), [
    call(9, [unknown, charge(0, 9, 0, [unknown])]),
  ])
  expect rebuilt
    == batch_of([unknown, exchange_rate(1, 1)], [call(1, [unknown, charge(0, 1, 0, [unknown])])])
}
