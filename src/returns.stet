// Writes return files.
part proofs/returns

import ./batch { Batch }
import ./check { Report }
import ./encoding { all_fit, bytes_of_all, spells }
import ./fault { Fault, Scope }
import ./layout { Kind }
import ./record { Record, group, number, text }
import ./wire

const piece_size = 1 << 20

// A return file's records, which list every fault of the report.
pub spec fn records_of(returned: Batch, report: Report) -> [Record] {
  [returned.header] + notices(report) + returned.calls + [returned.trailer]
}

pub spec fn notices(report: Report) -> [Record] {
  notices_of(report.batch_faults, :batch, none)
    + notices_of(report.entry_faults, :entry, none)
    + call_notices(report, report.call_faults.size)
}

// The notices for a report's first `count` calls.
spec fn call_notices(report: Report, count: Int) -> [Record] {
  if count <= 0 or count > report.call_faults.size { return [] }
  call_notices(report, count - 1)
    + notices_of(report.call_faults[count - 1], :call, returned_among(report, count))
}

// How many of a report's first `count` calls are returned.
pub spec fn returned_among(report: Report, count: Int) -> Int {
  require 0 <= count <= report.call_faults.size
  claim 0 <= result <= count

  if report.batch_faults.size > 0 { return count }
  report.call_faults[..count].count(faults => faults.size > 0)
}

spec fn notices_of(faults: [Fault], scope: Scope, returned_call: Int?) -> [Record] {
  faults.map(fault => notice(fault, scope, returned_call))
}

pub spec fn notice(fault: Fault, scope: Scope, returned_call: Int?) -> Record {
  always = [
    Record { body: :text(:scope, scope.name.bytes) },
    Record { body: :text(:reason, fault.reason.name.bytes) },
    Record { body: :text(:path, fault.path.bytes) },
    Record { body: :number(:offset, fault.offset) },
    Record { body: :text(:detail, fault.detail.bytes) },
  ]
  position = returned_call else return Record { body: :group(:fault, always) }
  Record { body: :group(:fault, always + [Record { body: :number(:returned_call, position) }]) }
}

// `returned` has the calls that `report` returns.
pub fn file_of(returned: Batch, report: Report) -> List<u8> {
  claim spells(result, wire.return_magic.bytes, records_of(returned, report))

  var file = wire.encode([returned.header], wire.return_magic)
  write_faults(edit file, report.batch_faults, :batch)
  write_faults(edit file, report.entry_faults, :entry)
  write_call_faults(edit file, report)
  wire.write_records(edit file, returned.calls)
  wire.write_record(edit file, returned.trailer)
  file
}

fn write_call_faults(edit file: List<u8>, report: Report) {
  spec written = call_notices(report, report.call_faults.size)
  claim file == old file + bytes_of_all(written) and all_fit(written)

  var position = 0
  for index, faults in report.call_faults {
    invariant position == returned_among(report, index)
    invariant all_fit(call_notices(report, index))

    if report.returns_call(index) { position += 1 }
    write_faults(edit file, faults, :call, position)
  }
}

fn write_faults(edit file: List<u8>, faults: [Fault], scope: Scope, returned_call: Int? = none) {
  spec written = notices_of(faults, scope, returned_call)
  claim file == old file + bytes_of_all(written) and all_fit(written)

  for fault in faults {
    wire.write_record(edit file, fault_record(fault, scope, returned_call))
  }
}

// Some bytes as `original` records, of which all but the last are full.
pub spec fn pieces_of(bytes: [u8]) -> [Record] {
  if bytes.size == 0 { return [] }
  size = min(bytes.size, piece_size)
  [Record { body: :text(:original, bytes[..size]) }] + pieces_of(bytes[size..])
}

pub spec fn records_of_unreadable(original: [u8], fault: Fault) -> [Record] {
  [notice(fault, :batch, none)] + pieces_of(original)
}

// Sends back, untouched, a file that can't be taken apart.
pub fn file_of_unreadable(original: [u8], fault: Fault) -> List<u8> {
  spec written = records_of_unreadable(original, fault)
  claim result == wire.return_magic.bytes + bytes_of_all(written)

  var file = wire.encode([fault_record(fault, :batch)], wire.return_magic), at = 0
  while at < original.size {
    invariant 0 <= at <= original.size
    invariant file + bytes_of_all(pieces_of(original[at..]))
      == wire.return_magic.bytes + bytes_of_all(written)

    piece = original[at..].first_items(piece_size)
    wire.write_record(edit file, text(:original, piece))
    at += piece.size
  }

  file
}

// The pieces have every byte of the file, in order.
pub proof fn pieces_join_up(bytes: [u8]) {
  claim pieces_of(bytes).flat_map(piece => encoding.content_of(piece)) == bytes
  claim all_fit(pieces_of(bytes))

  if bytes.size > 0 { pieces_join_up(bytes[min(bytes.size, piece_size)..]) }
}

fn fault_record(fault: Fault, scope: Scope, returned_call: Int? = none) -> Record {
  claim result == notice(fault, scope, returned_call)

  var fields: List<Record> = [
    text(:scope, scope.name),
    text(:reason, fault.reason.name),
    text(:path, fault.path),
    number(:offset, fault.offset),
    text(:detail, fault.detail),
  ]
  if returned_call is some(position) { fields.push(number(:returned_call, position)) }
  group(:fault, fields)
}
