// Turns bytes into records and back.
import ./encoding {
  all_fit, are_parsed, bytes_of, bytes_of_all, content_of, fits, is_parsed, is_readable, spells,
}
import ./fault { Fault }
import ./layout { Kind }
import ./record { Body, Record }

pub const batch_magic = "RBAT"
pub const return_magic = "RRET"

const head_size = 6  // A tag and a length.

// Reads the records that follow `magic`. Fails if that's missing, or at the first bad length.
pub fn decode(file: [u8], magic: Str) -> List<Record> {
  claim never panics except ["deep recursion"]
  claim terminates
  claim succeeds == (file.starts_with(magic) and is_readable(file[magic.size..], layout.top_level))
  claim if succeeds {
    spells(file, magic.bytes, result) and are_parsed(result, layout.top_level)
  }

  if not file.starts_with(magic) {
    fail Fault { reason: :not_a_batch, path: "/", offset: 0, detail: "doesn't begin with {magic}" }
  }

  read_records(file[magic.size..], magic.size, layout.top_level) catch fault {
    fail Fault { ..fault, path: if fault.path.is_empty() { "/" } else { fault.path } }
  }
}

// Reads all of `bytes`, which were at `base` in the file, and looks into the records that are among
// `members`. A Fault's path is relative, and each level adds its own step.
fn read_records(bytes: [u8], base: Int, members: [Kind]) -> List<Record> fails Fault {
  require 0 <= base <= Size.largest() - bytes.size
  decreases (bytes.size, 0)
  claim succeeds == is_readable(bytes, members)
  claim if succeeds {
    bytes == bytes_of_all(result) and all_fit(result) and are_parsed(result, members)
  }

  var records = List<Record>(), at = 0
  while at < bytes.size {
    invariant 0 <= at <= bytes.size and bytes[..at] == bytes_of_all(records)
    invariant is_readable(bytes, members) == is_readable(bytes[at..], members)

    offset = base + at
    (some(tag), some(length)) = (bytes.be16(at), bytes.be32(at + 2))
      else fail bad_length(offset, "a tag and a length need {head_size} bytes", bytes.size - at)

    start = at + head_size
    body = {
      content = bytes.slice(start, start + length)
        else fail bad_length(offset, "states a length of {length}", bytes.size - start)
      read_body(tag, content, offset + head_size, members)
    } catch fault {
      step = layout.path_step(tag, records.count(earlier => earlier.tag() == tag))
      fail Fault { ..fault, path: step + fault.path }
    }

    records.push(Record { body, offset })
    at = start + length
  }

  records
}

fn read_body(tag: u16, content: [u8], base: Int, members: [Kind]) -> Body fails Fault {
  require 0 <= base <= Size.largest() - content.size
  decreases (content.size, 1)
  claim if succeeds {
    Record { body: result }.tag() == tag and content_of(Record { body: result }) == content
  }

  claim succeeds == encoding.is_readable_content(tag, content, members)
  claim if succeeds { is_parsed(Record { body: result }, members) }
  claim if succeeds and content.size < 1 << 32 { fits(Record { body: result }) }

  kind = layout.find(members, tag) else return :raw(tag, copy content)
  match kind.form {
    :group => Body.group(kind, read_records(content, base, layout.members(kind))) catch fault {
      // A table entry holds no money, so the batch can be read without it. It's reported later.
      if layout.is_entry_tag(tag) { Body.raw(tag, copy content) } else { fail fault }
    }
    :text => :text(kind, copy content)
    :int32 if content.size == 4 => :number(kind, i32.wrap(content.load_be32(0)))
    :int64 if content.size == 8 => :number(kind, Int.wrap(content.load_be64(0)))
    :int32 | :int64 => :raw(tag, copy content)
  }
}

fn bad_length(offset: Int, needed: Str, left: Int) -> Fault {
  Fault { reason: :bad_length, path: "", offset, detail: "{needed}, with only {left} left" }
}

// A record that hasn't been looked into.
pub data Head { tag: u16, offset: Int }

// Lists the top-level records as far as they're whole, even in a file that `decode` refuses.
pub fn heads(file: [u8], magic: Str) -> List<Head> {
  claim never panics
  claim terminates

  if not file.starts_with(magic) { return [] }
  var found = List<Head>(), offset: Int = magic.size
  while offset < file.size {
    (some(tag), some(length)) = (file.be16(offset), file.be32(offset + 2)) else break
    end = offset + head_size + length
    if end > file.size { break }
    found.push(Head { tag, offset })
    offset = end
  }

  found
}

pub fn encode(records: [Record], magic: Str) -> List<u8> {
  claim spells(result, magic.bytes, records)

  var file = copy magic.bytes
  write_records(edit file, records)
  file
}

pub fn write_records(edit file: List<u8>, records: [Record]) {
  claim file == old file + bytes_of_all(records) and all_fit(records)

  for record in records { write_record(edit file, record) }
}

pub fn write_record(edit file: List<u8>, record: Record) {
  claim file == old file + bytes_of(record) and fits(record)

  file.put_be16(record.tag())
  file.put_be32(0)  // The length is filled in below.
  start = file.size
  write_content(edit file, record)
  file.store_be32(start - 4, u32(file.size - start))
}

fn write_content(edit file: List<u8>, record: Record) {
  claim file == old file + content_of(record)
  claim if content_of(record).size < 1 << 32 { fits(record) }

  match record.body {
    :group(_, children) => write_records(edit file, children)
    :number(kind, value) if kind.form == :int32 => file.put_be32(u32.wrap(i32(value)))
    :number(_, value) => file.put_be64(u64.wrap(value))
    :text(_, bytes) | :raw(_, bytes) => file.extend(bytes)
  }
}

// What was written is read back the same, whatever wrote it.
pub proof fn reads_back(file: [u8], magic: Str, records: [Record]) {
  require spells(file, magic.bytes, records), are_parsed(records, layout.top_level)
  claim decode(file, magic) never fails
  claim if decode(file, magic) returns found { encoding.are_alike(records, found) }

  encoding.all_parsed_are_readable(records, layout.top_level)
  if decode(file, magic) returns found {
    encoding.all_readings_agree(records, found, layout.top_level)
  }
}
