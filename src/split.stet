// Separates a batch into the calls that are accepted and those that are returned.
import ./batch { Batch }
import ./check { Report }
import ./rebuild
import ./record { Record }
import ./returns
import ./totals { Totals }

pub data Parts { accepted: Batch, returned: Batch }

pub fn divide(take original: Batch, report: Report) -> Parts {
  require report.call_faults.size == original.calls.size

  var accepted = List<Record>(), returned = List<Record>()
  for index, call in take original.calls {
    if report.returns_call(index) { returned.push(call) } else { accepted.push(call) }
  }

  Parts {
    accepted: rebuild.with_calls(original.header, accepted),
    returned: rebuild.with_calls(original.header, returned),
  }
}

pub data Balance { original: Totals, accepted: Totals, returned: Totals }

pub data Outcome {
  report: Report,
  balance: Balance?,         // none if the file can't be read
  accepted_file: List<u8>?,  // none if the batch is spoiled
  return_file: List<u8>,
}

pub fn run(file: [u8]) -> Outcome {
  original = batch.read(file) catch fault {
    return_file = returns.file_of_unreadable(file, fault)
    return Outcome {
      report: check.unreadable(fault),
      balance: none,
      accepted_file: none,
      return_file,
    }
  }

  report = check.report(original)
  original_totals = totals.of(original.calls)
  parts = divide(take original, report)
  balance = Balance {
    original: original_totals,
    accepted: totals.of(parts.accepted.calls),
    returned: totals.of(parts.returned.calls),
  }

  accepted_file = if report.is_spoiled() { none } else { some(parts.accepted.bytes()) }
  return_file = returns.file_of(parts.returned, report)
  Outcome { report, balance, accepted_file, return_file }
}
