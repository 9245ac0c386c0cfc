// A batch whose outline is sound: a header, calls and a trailer.
import ./encoding
import ./fault { Fault }
import ./layout { Kind }
import ./record { Record }
import ./wire

pub data Batch { header: Record, calls: List<Record>, trailer: Record }

pub spec fn Batch.records(self) -> [Record] { [@header] + @calls + [@trailer] }

pub spec fn Batch.has_outline(self) -> Bool {
  @header.is_group(:header)
    and (every call in @calls { call.is_group(:call) })
    and @trailer.is_group(:trailer)
}

// Fails with a Fault if the file can't be taken apart into those three.
pub fn read(file: [u8]) -> Batch {
  claim if succeeds {
    result.has_outline() and encoding.spells(file, wire.batch_magic.bytes, result.records())
  }

  var records = wire.decode(file, wire.batch_magic)
  if records.is_empty() { fail missing(:header, file.size) }
  for index, record in records {
    is_last = index == records.size - 1
    if index == 0 and not record.is_group(:header) {
      fail misplaced(records, index, "a batch begins with its header")
    }

    if index > 0 and not record.is_group(:call) and not (is_last and record.is_group(:trailer)) {
      fail misplaced(records, index, "only calls follow the header, and then one trailer")
    }
  }

  if not records[records.size - 1].is_group(:trailer) { fail missing(:trailer, file.size) }
  trailer = records.remove(records.size - 1)
  header = records.remove(0)
  Batch { header, calls: records, trailer }
}

fn missing(kind: Kind, offset: Int) -> Fault {
  Fault { reason: :missing, path: "/{kind.name}", offset, detail: "the file ends without one" }
}

fn misplaced(records: [Record], index: Int, detail: Str) -> Fault {
  record = records[index]
  earlier = records[..index].count(other => other.tag() == record.tag())
  path = layout.path_step(record.tag(), earlier)
  Fault { reason: :misplaced, path, offset: record.offset, detail }
}

pub fn Batch.bytes(self) -> List<u8> {
  claim encoding.spells(result, wire.batch_magic.bytes, @records())

  var file = wire.encode([@header], wire.batch_magic)
  wire.write_records(edit file, @calls)
  wire.write_record(edit file, @trailer)
  file
}
