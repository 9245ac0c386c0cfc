// Why a file that has a batch's outline is never refused.
part of batch

spec fn is_outline(records: [Record]) -> Bool {
  records.size >= 2
    and records[0].is_group(:header)
    and (every i in 1..records.size - 1 { records[i].is_group(:call) })
    and records[records.size - 1].is_group(:trailer)
}

proof fn outline_is_found(file: [u8], written: Batch, found: [Record]) {
  require written.has_outline(), written.is_written_as(file)
  require encoding.spells(file, wire.batch_magic.bytes, found),
    encoding.are_parsed(found, layout.top_level)
  claim is_outline(found)

  encoding.cuts_agree(written.records(), found)
  prove every i in 0..found.size { found[i].tag() == written.records()[i].tag() }
  has_kind(found[0], :header)
  prove every i in 1..found.size - 1 { found[i].is_group(:call) } by { has_kind(found[i], :call) }
  has_kind(found[found.size - 1], :trailer)
}

proof fn has_kind(record: Record, kind: Kind) {
  require kind is :header | :call | :trailer
  require encoding.is_parsed(record, layout.top_level), record.tag() == kind.tag
  claim record.is_group(kind)
}
