// Writes return files.
import ./batch { Batch }
import ./check { Report }
import ./fault { Fault, Scope }
import ./record { Record, group, number, text }
import ./wire

const piece_size = 1 << 20

// `returned` has the calls that `report` returns.
pub fn file_of(returned: Batch, report: Report) -> List<u8> {
  var file = wire.encode([returned.header], wire.return_magic)
  for fault in report.batch_faults { wire.write_record(edit file, fault_record(fault, :batch)) }
  for fault in report.entry_faults { wire.write_record(edit file, fault_record(fault, :entry)) }

  var position = 0
  for index, faults in report.call_faults {
    if report.returns_call(index) { position += 1 }
    for fault in faults {
      wire.write_record(edit file, fault_record(fault, :call, position))
    }
  }

  for call in returned.calls { wire.write_record(edit file, call) }
  wire.write_record(edit file, returned.trailer)
  file
}

// Sends back, untouched, a file that can't be taken apart.
pub fn file_of_unreadable(original: [u8], fault: Fault) -> List<u8> {
  var file = wire.encode([fault_record(fault, :batch)], wire.return_magic)
  for piece in original.chunks(piece_size) { wire.write_record(edit file, text(:original, piece)) }
  file
}

fn fault_record(fault: Fault, scope: Scope, returned_call: Int? = none) -> Record {
  var fields: List<Record> = [
    text(:scope, scope.name),
    text(:reason, fault.reason.name),
    text(:path, fault.path),
    number(:offset, fault.offset),
    text(:detail, fault.detail),
  ]
  if returned_call is some(position) { fields.push(number(:returned_call, position)) }
  group(:fault, fields)
}
