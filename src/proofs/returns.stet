// Why a return file's faults can be read back.
part of returns

pub spec fn are_faults(records: [Record]) -> Bool {
  every record in records {
    record.is_group(:fault) and encoding.is_parsed(record, layout.top_level)
  }
}

proof fn notice_is_parsed(fault: Fault, scope: Scope, returned_call: Int?) {
  claim notice(fault, scope, returned_call).is_group(:fault)
  claim encoding.is_parsed(notice(fault, scope, returned_call), layout.top_level)
}

proof fn list_is_parsed(faults: [Fault], scope: Scope, returned_call: Int?) {
  claim are_faults(notices_of(faults, scope, returned_call))

  prove every fault in faults { are_faults([notice(fault, scope, returned_call)]) } by {
    notice_is_parsed(fault, scope, returned_call)
  }
}

proof fn call_notices_are_parsed(report: Report, count: Int) {
  claim are_faults(call_notices(report, count))

  if 0 < count <= report.call_faults.size {
    call_notices_are_parsed(report, count - 1)
    list_is_parsed(report.call_faults[count - 1], :call, returned_among(report, count))
  }
}

pub proof fn notices_are_parsed(report: Report) {
  claim are_faults(notices(report))

  list_is_parsed(report.batch_faults, :batch, none)
  list_is_parsed(report.entry_faults, :entry, none)
  call_notices_are_parsed(report, report.call_faults.size)
}
