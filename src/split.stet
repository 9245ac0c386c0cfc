// Separates a batch into the calls that are accepted and those that are returned.
import ./batch { Batch }
import ./check { Report }
import ./encoding
import ./fault { Fault }
import ./history { History }
import ./layout { Kind }
import ./rebuild { is_as_sent, is_made_of }
import ./record { Record }
import ./returns
import ./sequencing { Sequence, sequence_of, with_sequence }
import ./strays
import ./totals { Totals, sum_over }
import ./wire

pub data Parts { accepted: Batch, returned: Batch }

// The calls that a report sends back, or those that it doesn't, in their order.
pub spec fn calls_where(calls: [Record], report: Report, is_returned: Bool) -> [Record] {
  claim every call in result { calls.has(call) }

  last = calls.last() else return []
  is_faulty = report.call_faults.get(calls.size - 1) is some(faults) and faults.size > 0
  earlier = calls_where(calls[..calls.size - 1], report, is_returned)
  if (is_faulty or report.batch_faults.size > 0) == is_returned {
    earlier + [last]
  } else {
    earlier
  }
}

// Whether each call is in exactly one part, in its order, and no money has appeared or vanished.
pub spec fn Parts.make_up(self, original: Batch, report: Report, sequence: Sequence?) -> Bool {
  sent_back = calls_where(original.calls, report, true)
  kept = calls_where(original.calls, report, false)
  is_made_of(@accepted, with_sequence(original.header, sequence), kept)
    and (if strays.all_in(original.records()).size > 0 {
      is_as_sent(@returned, original, sent_back)
    } else {
      is_made_of(@returned, original.header, sent_back)
    })
    and @accepted.calls.size + @returned.calls.size == original.calls.size
    and @share(original, :amount)
    and @share(original, :tax_amount)
}

pub spec fn Parts.share(self, original: Batch, kind: Kind) -> Bool {
  sum_over(@accepted.calls, kind) + sum_over(@returned.calls, kind)
    == sum_over(original.calls, kind)
}

pub fn divide(take original: Batch, report: Report) -> Parts {
  require report.call_faults.size == original.calls.size

  claim result.make_up(old original, report, none)
  claim if (old original).is_parsed() {
    result.accepted.is_parsed() and result.returned.is_parsed()
  }

  has_strays = strays.are_in(original)
  var accepted = List<Record>(), returned = List<Record>()
  for index, call in take original.calls {
    invariant accepted == calls_where((old original.calls)[..index], report, false)
    invariant returned == calls_where((old original.calls)[..index], report, true)
    invariant accepted.size + returned.size == index

    if report.returns_call(index) { returned.push(call) } else { accepted.push(call) }
  }

  Parts {
    accepted: rebuild.with_calls(original.header, accepted),
    returned: if has_strays {
      rebuild.as_sent(original.header, returned, original.trailer)
    } else {
      rebuild.with_calls(original.header, returned)
    },
  }
}

pub data Balance { original: Totals, accepted: Totals, returned: Totals }

// The accepted file, and the partner's number that's saved beside it.
pub data Accepted { file: List<u8>, sent_sequence: Sequence }

pub data Outcome {
  report: Report,
  balance: Balance?,    // none if the file can't be read
  accepted: Accepted?,  // none if the batch is spoiled
  return_file: List<u8>,
}

// Whether an outcome's files are these parts, and its balance has their totals.
pub spec fn Outcome.holds(self, parts: Parts, original: Batch, sequence: Sequence?) -> Bool {
  parts.make_up(original, @report, sequence)
    and parts.accepted.is_parsed()
    and parts.returned.is_parsed()
    and (if @accepted is some(passed_on) {
      parts.accepted.is_written_as(passed_on.file)
        and passed_on.sent_sequence == sequence_of(original)
    } else {
      parts.accepted.calls.size == 0
    })
    and encoding.spells(
      @return_file,
      wire.return_magic.bytes,
      returns.records_of(parts.returned, @report),
    )
    and @balance is some(balance)
    and balance.original.are_those_of(original.calls)
    and balance.accepted.are_those_of(parts.accepted.calls)
    and balance.returned.are_those_of(parts.returned.calls)
}

pub spec fn Outcome.is_split_of(
  self,
  original: Batch,
  history: History,
  sequence: Sequence?,
) -> Bool {
  @report.judges(original, history)
    and (@accepted is not none) == (check.is_usable(original) and not history.has_sequence)
    and any parts: Parts { @holds(parts, original, sequence) }
}

pub spec fn Outcome.sends_back(self, file: [u8], fault: Fault) -> Bool {
  @report.batch_faults == [fault]
    and @accepted is none
    and @return_file
      == wire.return_magic.bytes + encoding.bytes_of_all(returns.records_of_unreadable(file, fault))
}

// `sequence` is the number to give the accepted batch, in place of the one that was sent.
pub fn run(file: [u8], history: History = History.empty(), sequence: Sequence? = none) -> Outcome {
  claim if batch.read(file) returns found { result.is_split_of(found, history, sequence) }
  claim if batch.read(file) fails fault { result.sends_back(file, fault) }

  original = batch.read(file) catch fault {
    return_file = returns.file_of_unreadable(file, fault)
    return Outcome { report: check.unreadable(fault), balance: none, accepted: none, return_file }
  }

  report = check.report(original, history)
  original_totals = totals.of(original.calls)
  sent_sequence = sequencing.of(original)
  proof if not report.is_spoiled() { sequencing.is_in_sound_header(original) }
  spec whole = original
  var parts = divide(take original, report)
  proof if report.is_spoiled() { spoiled_batch_has_nothing_accepted(whole.calls, report) }
  balance = Balance {
    original: original_totals,
    accepted: totals.of(parts.accepted.calls),
    returned: totals.of(parts.returned.calls),
  }

  if sequence is some(number) {
    proof {
      sequencing.stays_parsed(parts.accepted.header, number)
      sequencing.stays_made_of(
        parts.accepted,
        whole.header,
        calls_where(whole.calls, report, false),
        number,
      )
    }

    parts.accepted.header = sequencing.set_in(parts.accepted.header, number)
  }

  // Only a spoiled batch can lack a sequence number.
  accepted = if not report.is_spoiled() and sent_sequence is some(number) {
    some(Accepted { file: parts.accepted.bytes(), sent_sequence: number })
  } else {
    none
  }

  return_file = returns.file_of(parts.returned, report)
  outcome = Outcome { report, balance, accepted, return_file }
  prove parts.make_up(whole, outcome.report, sequence)
  outcome
}

proof fn spoiled_batch_has_nothing_accepted(calls: [Record], report: Report) {
  require report.batch_faults.size > 0
  claim calls_where(calls, report, false).size == 0
}
