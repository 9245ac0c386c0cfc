// Separates a batch into the calls that are accepted and those that are returned.
import ./batch { Batch }
import ./check { Report }
import ./codes { each_differs_only_in_codes, each_points_to_the_same }
import ./rebuild
import ./record { Record }
import ./returns
import ./totals { Totals, states_totals_of, sum_over }

pub data Parts { accepted: Batch, returned: Batch }

// The calls that a report sends back, or those that it doesn't, in their order.
spec fn calls_where(calls: [Record], report: Report, is_returned: Bool) -> [Record] {
  last = calls.last() else return []
  is_faulty = report.call_faults.get(calls.size - 1) is some(faults) and faults.size > 0
  earlier = calls_where(calls[..calls.size - 1], report, is_returned)
  if (is_faulty or report.batch_faults.size > 0) == is_returned {
    earlier + [last]
  } else {
    earlier
  }
}

pub fn divide(take original: Batch, report: Report) -> Parts {
  require report.call_faults.size == original.calls.size

  // No money appears or vanishes.
  claim sum_over(result.accepted.calls, :amount) + sum_over(result.returned.calls, :amount)
    == sum_over(old original.calls, :amount)
  claim sum_over(result.accepted.calls, :tax_amount) + sum_over(result.returned.calls, :tax_amount)
    == sum_over(old original.calls, :tax_amount)

  // Every call is in exactly one part, in order, and changed in nothing but its codes.
  claim result.accepted.calls.size + result.returned.calls.size == (old original.calls).size
  claim each_differs_only_in_codes(
    calls_where(old original.calls, report, false),
    result.accepted.calls,
  )
  claim each_differs_only_in_codes(
    calls_where(old original.calls, report, true),
    result.returned.calls,
  )

  // Every code finds the same entries in its part's header as it did in the original.
  claim each_points_to_the_same(
    calls_where(old original.calls, report, false),
    old original.header,
    result.accepted.calls,
    result.accepted.header,
  )
  claim each_points_to_the_same(
    calls_where(old original.calls, report, true),
    old original.header,
    result.returned.calls,
    result.returned.header,
  )

  claim states_totals_of(result.accepted.trailer, result.accepted.calls)
  claim states_totals_of(result.returned.trailer, result.returned.calls)

  var accepted = List<Record>(), returned = List<Record>()
  for index, call in take original.calls {
    invariant accepted == calls_where((old original.calls)[..index], report, false)
    invariant returned == calls_where((old original.calls)[..index], report, true)

    if report.returns_call(index) { returned.push(call) } else { accepted.push(call) }
  }

  Parts {
    accepted: rebuild.with_calls(original.header, accepted),
    returned: rebuild.with_calls(original.header, returned),
  }
}

pub data Balance { original: Totals, accepted: Totals, returned: Totals }

pub data Outcome {
  report: Report,
  balance: Balance?,         // none if the file can't be read
  accepted_file: List<u8>?,  // none if the batch is spoiled
  return_file: List<u8>,
}

pub fn run(file: [u8]) -> Outcome {
  original = batch.read(file) catch fault {
    return_file = returns.file_of_unreadable(file, fault)
    return Outcome {
      report: check.unreadable(fault),
      balance: none,
      accepted_file: none,
      return_file,
    }
  }

  report = check.report(original)
  original_totals = totals.of(original.calls)
  parts = divide(take original, report)
  balance = Balance {
    original: original_totals,
    accepted: totals.of(parts.accepted.calls),
    returned: totals.of(parts.returned.calls),
  }

  accepted_file = if report.is_spoiled() { none } else { some(parts.accepted.bytes()) }
  return_file = returns.file_of(parts.returned, report)
  Outcome { report, balance, accepted_file, return_file }
}
