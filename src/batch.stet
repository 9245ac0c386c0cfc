// A batch whose outline is sound: a header, calls and a trailer.
part proofs/batch

import ./encoding
import ./fault { Fault }
import ./layout { Kind }
import ./record { Record }
import ./wire { Head }

pub data Batch { header: Record, calls: List<Record>, trailer: Record }

pub spec fn Batch.records(self) -> [Record] { [@header] + @calls + [@trailer] }

pub spec fn Batch.has_outline(self) -> Bool {
  @header.is_group(:header)
    and (every call in @calls { call.is_group(:call) })
    and @trailer.is_group(:trailer)
}

// Whether a batch is as `read` would return it, apart from its offsets.
pub spec fn Batch.is_parsed(self) -> Bool {
  is_header(@header)
    and are_calls(@calls)
    and @trailer.is_group(:trailer)
    and encoding.is_parsed(@trailer, layout.top_level)
}

pub spec fn is_header(record: Record) -> Bool {
  record.is_group(:header) and encoding.is_parsed(record, layout.top_level)
}

pub spec fn are_calls(records: [Record]) -> Bool {
  (every record in records { record.is_group(:call) })
    and encoding.are_parsed(records, layout.top_level)
}

pub spec fn Batch.is_written_as(self, file: [u8]) -> Bool {
  encoding.spells(file, wire.batch_magic.bytes, @records())
}

// Whether a file is a header, calls and a trailer, with no bad length outside its table entries.
pub spec fn is_readable_as(file: [u8], written: Batch) -> Bool {
  written.has_outline()
    and written.is_written_as(file)
    and encoding.is_readable(file[wire.batch_magic.size..], layout.top_level)
}

pub spec fn Batch.is_like(self, other: Batch) -> Bool {
  encoding.is_alike(@header, other.header)
    and encoding.are_alike(@calls, other.calls)
    and encoding.is_alike(@trailer, other.trailer)
}

// Fails with the file's first Fault if it can't be taken apart into those three.
pub fn read(file: [u8]) -> Batch {
  claim never panics except ["deep recursion"]
  claim terminates
  claim if succeeds { result.is_written_as(file) and result.is_parsed() }
  claim every written: Batch {
    if is_readable_as(file, written) { succeeds }
  }

  var records = wire.decode(file, wire.batch_magic) catch fault {
    // A misplaced record comes first, if it's before the bad length or holds it.
    misplaced = first_misplaced(wire.heads(file, wire.batch_magic)) else fail fault
    fail if misplaced.offset < fault.offset { misplaced } else { fault }
  }

  prove every written: Batch {
    if is_readable_as(file, written) { is_outline(records) }
  } by {
    outline_is_found(file, written, records)
  }

  if records.is_empty() { fail missing(:header, file.size) }
  heads = records.map(record => Head { tag: record.tag(), offset: record.offset })
  if first_misplaced(heads) is some(misplaced) { fail misplaced }
  if not records[records.size - 1].is_group(:trailer) { fail missing(:trailer, file.size) }
  trailer = records.remove(records.size - 1)
  header = records.remove(0)
  Batch { header, calls: records, trailer }
}

// The records may stop short of a whole batch.
fn first_misplaced(heads: [Head]) -> Fault? {
  claim never panics
  claim terminates
  claim (result is none) == every index in 0..heads.size { order_problem(heads, index) is none }

  for index, head in heads {
    detail = order_problem(heads, index) else continue
    earlier = heads[..index].count(other => other.tag == head.tag)
    path = layout.path_step(head.tag, earlier)
    return Fault { reason: :misplaced, path, offset: head.offset, detail }
  }

  none
}

fn order_problem(heads: [Head], index: Int) -> Str? {
  require 0 <= index < heads.size

  tag = heads[index].tag
  if index == 0 {
    return if tag == Kind.header.tag { none } else { "a batch begins with its header" }
  }

  if heads[index - 1].tag == Kind.trailer.tag { return "nothing follows the trailer" }
  precedes_call = heads.get(index + 1)?.tag == Kind.call.tag
  if tag == Kind.call.tag or (tag == Kind.trailer.tag and not precedes_call) { return none }
  "only calls follow the header, and then one trailer"
}

fn missing(kind: Kind, offset: Int) -> Fault {
  Fault { reason: :missing, path: "/{kind.name}", offset, detail: "the file ends without one" }
}

pub fn Batch.bytes(self) -> List<u8> {
  claim @is_written_as(result)

  var file = wire.encode([@header], wire.batch_magic)
  wire.write_records(edit file, @calls)
  wire.write_record(edit file, @trailer)
  file
}

// A batch that was written is read back the same.
pub proof fn reads_back(file: [u8], written: Batch) {
  require written.is_written_as(file), written.is_parsed()
  claim read(file) never fails
  claim if read(file) returns found { written.is_like(found) }

  encoding.all_parsed_are_readable(written.records(), layout.top_level)
  if read(file) returns found {
    encoding.all_readings_agree(written.records(), found.records(), layout.top_level)
  }
}
