// What FORMAT.md says about a file's bytes, as terms for the claims. Nothing here is ever run.
part proofs/encoding

import ./layout { Kind }
import ./record { Record }

pub spec fn bytes_of(record: Record) -> [u8] {
  content = content_of(record)
  big_endian_bytes(Int(record.tag()), 2) + big_endian_bytes(content.size, 4) + content
}

pub spec fn content_of(record: Record) -> [u8] {
  match record.body {
    :group(_, children) => children.flat_map(child => bytes_of(child))
    :number(kind, value) if kind.form == :int32 => big_endian_bytes(Int(u32.wrap(value)), 4)
    :number(_, value) => big_endian_bytes(Int(u64.wrap(value)), 8)
    :text(_, bytes) | :raw(_, bytes) => bytes
  }
}

pub spec fn bytes_of_all(records: [Record]) -> [u8] { records.flat_map(record => bytes_of(record)) }

// Whether each length and each number in a record fits in its bytes, so that none is cut short.
pub spec fn fits(record: Record) -> Bool {
  content_of(record).size < 1 << 32 and match record.body {
    :group(_, children) => every child in children { fits(child) }
    :number(kind, value) => kind.form != :int32 or -(1 << 31) <= value < 1 << 31
    :text(_, _) | :raw(_, _) => true
  }
}

pub spec fn all_fit(records: [Record]) -> Bool {
  every record in records { fits(record) }
}

// Whether `file` is `magic` and then these records, with nothing lost or added.
pub spec fn spells(file: [u8], magic: [u8], records: [Record]) -> Bool {
  file == magic + bytes_of_all(records) and all_fit(records)
}

// Whether `bytes` are whole records, with no bad length in any that has to be looked into.
pub spec fn is_readable(bytes: [u8], members: [Kind]) -> Bool {
  decreases (bytes.size, 0)

  if bytes.size < 6 { return bytes.size == 0 }
  end = 6 + big_endian(bytes[2..6])
  end <= bytes.size
    and is_readable_content(u16(big_endian(bytes[..2])), bytes[6..end], members)
    and is_readable(bytes[end..], members)
}

// Nothing inside a table entry can make a file unreadable.
pub spec fn is_readable_content(tag: u16, content: [u8], members: [Kind]) -> Bool {
  decreases (content.size, 1)

  kind = layout.find(members, tag) else return true
  kind.form != :group or layout.is_entry_tag(tag) or is_readable(content, layout.members(kind))
}

// Whether a record is looked into just as far as it should be, in a group with these members. So no
// amount or code hides in a raw record, and nothing that's unknown or misplaced is taken for one.
pub spec fn is_parsed(record: Record, members: [Kind]) -> Bool {
  kind = layout.find(members, record.tag()) else return record.body is :raw(_, _)
  match record.body {
    :group(found, children) => found == kind
      and kind.form == :group
      and every child in children { is_parsed(child, layout.members(kind)) }
    :number(found, _) => found == kind and kind.form is :int32 | :int64
    :text(found, _) => found == kind and kind.form == :text
    :raw(tag, bytes) => match kind.form {
      :group => layout.is_entry_tag(tag) and not is_readable(bytes, layout.members(kind))
      :int32 => bytes.size != 4
      :int64 => bytes.size != 8
      :text => false
    }
  }
}

pub spec fn are_parsed(records: [Record], members: [Kind]) -> Bool {
  every record in records { is_parsed(record, members) }
}

// Whether two records are the same in everything but where they were in their files.
pub spec fn is_alike(first: Record, second: Record) -> Bool {
  :group(kind, fields) = first.body else return second.body == first.body
  second.body is :group(other_kind, others)
    and other_kind == kind
    and others.size == fields.size
    and every i in 0..fields.size { is_alike(fields[i], others[i]) }
}

pub spec fn are_alike(first: [Record], second: [Record]) -> Bool {
  second.size == first.size and every i in 0..first.size { is_alike(first[i], second[i]) }
}
