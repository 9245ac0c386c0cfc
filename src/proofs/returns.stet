// Why a return file's faults can be read back.
part of returns

pub spec fn are_faults(records: [Record]) -> Bool {
  every record in records {
    record.is_group(:fault)
      and encoding.is_parsed(record, layout.top_level)
      and every field in record.children() { field.body is :text(_, _) | :number(_, _) }
  }
}

pub proof fn notices_are_parsed(report: Report) { claim are_faults(notices(report)) }
