// Why the rules hold of a split's files.
part of rules

proof fn returned_calls_are_counted(calls: [Record], report: Report) {
  require calls.size <= report.call_faults.size
  claim calls_where(calls, report, true).size == returns.returned_among(report, calls.size)

  if calls.size > 0 { returned_calls_are_counted(calls[..calls.size - 1], report) }
}

proof fn return_file_reads_back(file: [u8], returned: Batch, report: Report, kind: Kind) {
  require returned.is_parsed()
  require encoding.spells(file, wire.return_magic.bytes, returns.records_of(returned, report))
  claim wire.decode(file, wire.return_magic) never fails
  claim if wire.decode(file, wire.return_magic) returns found {
    sum_over(calls_among(found), kind) == sum_over(returned.calls, kind)
  }

  spec records = returns.records_of(returned, report)
  returns.notices_are_parsed(report)
  prove are_parsed(records, layout.top_level)
  wire.reads_back(file, wire.return_magic, records)
  only_the_calls_are_calls(returned, returns.notices(report))
  if wire.decode(file, wire.return_magic) returns found {
    alike_have_alike_calls(records, found)
    totals.all_alike_have_the_same_sum(returned.calls, calls_among(found), kind)
  }
}

proof fn only_the_calls_are_calls(returned: Batch, notices: [Record]) {
  require returned.has_outline(), every notice in notices { notice.is_group(:fault) }
  claim calls_among([returned.header] + notices + returned.calls + [returned.trailer])
    == returned.calls

  prove calls_among(notices).size == 0
  prove calls_among(returned.calls) == returned.calls
}

proof fn alike_have_alike_calls(first: [Record], second: [Record]) {
  require are_alike(first, second)
  claim are_alike(calls_among(first), calls_among(second))

  if first.size > 0 {
    last = first.size - 1
    alike_have_alike_calls(first[..last], second[..last])
    prove first[last].is_group(:call) == second[last].is_group(:call)
  }
}
