// What FORMAT.md says about a file's bytes, as terms for the claims. Nothing here is ever run.
import ./record { Record }

pub spec fn bytes_of(record: Record) -> [u8] {
  content = content_of(record)
  big_endian_bytes(Int(record.tag()), 2) + big_endian_bytes(content.size, 4) + content
}

pub spec fn content_of(record: Record) -> [u8] {
  match record.body {
    :group(_, children) => children.flat_map(child => bytes_of(child))
    :number(kind, value) if kind.form == :int32 => big_endian_bytes(Int(u32.wrap(value)), 4)
    :number(_, value) => big_endian_bytes(Int(u64.wrap(value)), 8)
    :text(_, bytes) | :raw(_, bytes) => bytes
  }
}

pub spec fn bytes_of_all(records: [Record]) -> [u8] { records.flat_map(record => bytes_of(record)) }

// Whether each length and each number in a record fits in its bytes, so that none is cut short.
pub spec fn fits(record: Record) -> Bool {
  content_of(record).size < 1 << 32 and match record.body {
    :group(_, children) => every child in children { fits(child) }
    :number(kind, value) => kind.form != :int32 or -(1 << 31) <= value < 1 << 31
    :text(_, _) | :raw(_, _) => true
  }
}

// Whether `file` is `magic` and then these records, with nothing lost or added.
pub spec fn spells(file: [u8], magic: [u8], records: [Record]) -> Bool {
  file == magic + bytes_of_all(records) and every record in records { fits(record) }
}
