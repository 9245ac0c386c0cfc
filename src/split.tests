import ./builders { batch_of, call, charge, exchange_rate, time_offset }
import ./record { group, number, text }
import ./wire

fn fault_of(
  scope: Str,
  reason: Str,
  path: Str,
  offset: Int,
  detail: Str,
  more: [Record] = [],
) -> Record {
  own: List<Record> = [
    text(:scope, scope),
    text(:reason, reason),
    text(:path, path),
    number(:offset, offset),
    text(:detail, detail),
  ]
  group(:fault, own + more)
}

fn return_file_of(returned: Batch, faults: List<Record>) -> List<u8> {
  wire.encode([returned.header] + faults + returned.calls + [returned.trailer], "RRET")
}

test "a bad entry returns just the call that uses it" {
  original = batch_of(
    [exchange_rate(10, 0), exchange_rate(20, 2_000_000_000), time_offset(30, 0)],
    [call(30, [charge(1, 20, 2)]), call(30, [charge(5, 10, 7)]), call(30, [charge(-4, 20, -8)])],
  )
  outcome = run(original.bytes())
  expect outcome.accepted_file
    == batch_of(
      [exchange_rate(1, 2_000_000_000), time_offset(1, 0)],
      [call(1, [charge(1, 1, 2)]), call(1, [charge(-4, 1, -8)])],
    ).bytes()

  expect outcome.return_file
    == return_file_of(
      batch_of([exchange_rate(1, 0), time_offset(1, 0)], [call(1, [charge(5, 1, 7)])]),
      [
        fault_of(
          "entry",
          "bad_value",
          "/header/exchange_rate[1]/rate",
          90,
          "0 isn't from 1 to 1000000000000000",
        ),
        fault_of(
          "call",
          "bad_entry",
          "/call[2]/charge[1]/rate_code",
          325,
          "the exchange_rate with code 10 is faulty",
          [number(:returned_call, 1)],
        ),
      ],
    )
}

test "a wrong trailer returns every call, with the true totals" {
  right =
    batch_of([exchange_rate(1, 1_000_000_000), time_offset(1, 0)], [call(1, [charge(5, 1, 5)])])
  trailer = Totals { calls: 1, charges: 1, amount: 6, tax: 0 }.trailer()
  outcome = run(Batch { ..right, trailer }.bytes())
  expect outcome.accepted_file is none
  expect outcome.return_file == return_file_of(right, [
    fault_of("batch", "wrong_total", "/trailer/total_amount", 252, "is 6, but the calls come to 5"),
  ])
}

test "a file that can't be read goes back whole, in pieces" {
  file = List.filled(1 << 20, u8(7)) + [8]
  outcome = run(file)
  expect outcome.accepted_file is none and outcome.balance is none
  expect outcome.return_file == wire.encode(
    [
      fault_of("batch", "not_a_batch", "/", 0, "doesn't begin with RBAT"),
      text(:original, file[..1 << 20]),
      text(:original, [8]),
    ],
    "RRET",
  )
}

test "a batch with no calls is accepted, and nothing is returned" {
  outcome = run(batch_of([time_offset(1, 0)], []).bytes())
  expect outcome.accepted_file == batch_of([], []).bytes()
  expect outcome.return_file == return_file_of(batch_of([], []), [])
}
