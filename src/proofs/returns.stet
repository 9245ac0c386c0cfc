// Why a return file's faults can be read back.
part of returns

pub spec fn are_faults(records: [Record]) -> Bool {
  every record in records {
    record.is_group(:fault) and encoding.is_parsed(record, layout.top_level)
  }
}

pub proof fn notices_are_parsed(report: Report) { claim are_faults(notices(report)) }
