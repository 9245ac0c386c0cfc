// Why records that are written can be read back, and in only one way.
part of encoding

// The first record's tag, length and content can be picked out of a list's bytes.
proof fn first_record(records: [Record]) {
  require records.size > 0, fits(records[0])

  spec bytes = bytes_of_all(records)
  spec content = content_of(records[0])
  claim bytes.size >= 6 + content.size
  claim big_endian(bytes[..2]) == records[0].tag() and big_endian(bytes[2..6]) == content.size
  claim bytes[6..6 + content.size] == content
  claim bytes[6 + content.size..] == bytes_of_all(records[1..])

  prove records == [records[0]] + records[1..]
}

pub proof fn list_is_readable(records: [Record], members: [Kind]) {
  require all_fit(records)
  require every record in records {
    is_readable_content(record.tag(), content_of(record), members)
  }

  claim is_readable(bytes_of_all(records), members)

  if records.size > 0 {
    first_record(records)
    list_is_readable(records[1..], members)
  }
}

pub proof fn parsed_is_readable(record: Record, members: [Kind]) {
  require fits(record), is_parsed(record, members)
  claim is_readable_content(record.tag(), content_of(record), members)

  if record.body is :group(kind, children) {
    prove every child in children {
      is_readable_content(child.tag(), content_of(child), layout.members(kind))
    } by {
      parsed_is_readable(child, layout.members(kind))
    }

    list_is_readable(children, layout.members(kind))
  }
}

pub proof fn all_parsed_are_readable(records: [Record], members: [Kind]) {
  require all_fit(records), are_parsed(records, members)
  claim is_readable(bytes_of_all(records), members)

  prove every record in records {
    is_readable_content(record.tag(), content_of(record), members)
  } by {
    parsed_is_readable(record, members)
  }

  list_is_readable(records, members)
}

pub spec fn have_same_bytes(first: Record, second: Record) -> Bool {
  first.tag() == second.tag() and content_of(first) == content_of(second)
}

// Bytes can be cut into records in only one way.
pub proof fn cuts_agree(first: [Record], second: [Record]) {
  require all_fit(first), all_fit(second), bytes_of_all(first) == bytes_of_all(second)
  claim first.size == second.size
    and every i in 0..first.size { have_same_bytes(first[i], second[i]) }

  if first.size > 0 { first_record(first) }
  if second.size > 0 { first_record(second) }
  if first.size > 0 and second.size > 0 { cuts_agree(first[1..], second[1..]) }
}

// A record's bytes can be parsed in only one way.
pub proof fn readings_agree(first: Record, second: Record, members: [Kind]) {
  require fits(first), fits(second), have_same_bytes(first, second)
  require is_parsed(first, members), is_parsed(second, members)
  claim is_alike(first, second)

  if first.body is :group(kind, fields) { all_parsed_are_readable(fields, layout.members(kind)) }
  if second.body is :group(kind, fields) { all_parsed_are_readable(fields, layout.members(kind)) }
  if first.body is :group(kind, fields) and second.body is :group(_, others) {
    cuts_agree(fields, others)
    prove every i in 0..fields.size { is_alike(fields[i], others[i]) } by {
      readings_agree(fields[i], others[i], layout.members(kind))
    }
  }
}

pub proof fn all_readings_agree(first: [Record], second: [Record], members: [Kind]) {
  require all_fit(first), all_fit(second), bytes_of_all(first) == bytes_of_all(second)
  require are_parsed(first, members), are_parsed(second, members)
  claim are_alike(first, second)

  cuts_agree(first, second)
  prove every i in 0..first.size { is_alike(first[i], second[i]) } by {
    readings_agree(first[i], second[i], members)
  }
}
