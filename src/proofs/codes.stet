// What stays the same when a record changes only in its codes.
part of codes

pub proof fn stays_parsed(before: Record, after: Record, members: [Kind]) {
  require differ_only_in_codes(before, after), encoding.is_parsed(before, members)
  claim encoding.is_parsed(after, members)

  if before.body is :group(kind, fields) and after.body is :group(_, new_fields) {
    prove every i in 0..fields.size { encoding.is_parsed(new_fields[i], layout.members(kind)) } by {
      stays_parsed(fields[i], new_fields[i], layout.members(kind))
    }
  }
}

pub proof fn all_stay_parsed(before: [Record], after: [Record], members: [Kind]) {
  require each_differs_only_in_codes(before, after), encoding.are_parsed(before, members)
  claim encoding.are_parsed(after, members)

  prove every i in 0..before.size { encoding.is_parsed(after[i], members) } by {
    stays_parsed(before[i], after[i], members)
  }
}

// The fields that aren't entries stay in step.
pub proof fn own_fields_follow(before: [Record], after: [Record]) {
  require each_differs_only_in_codes(before, after)
  claim each_differs_only_in_codes(
    before.filter(field => not is_entry(field)),
    after.filter(field => not is_entry(field)),
  )

  if before.size > 0 {
    last = before.size - 1
    own_fields_follow(before[..last], after[..last])
  }
}

// The rest of a header makes no difference to what a code points to.
pub proof fn only_entries_are_pointed_to(
  before: Record,
  old_header: Record,
  after: Record,
  new_header: Record,
  other_old: Record,
  other_new: Record,
) {
  require point_to_the_same(before, old_header, after, new_header)
  require have_same_entries(old_header, other_old), have_same_entries(new_header, other_new)
  claim point_to_the_same(before, other_old, after, other_new)

  if before.body is :group(_, fields) and after.body is :group(_, new_fields) {
    prove every i in 0..fields.size {
      point_to_the_same(fields[i], other_old, new_fields[i], other_new)
    } by {
      only_entries_are_pointed_to(
        fields[i],
        old_header,
        new_fields[i],
        new_header,
        other_old,
        other_new,
      )
    }
  }
}

// ## Offsets make no difference

pub proof fn alike_differ_only_in_codes(before: Record, after: Record, reread: Record) {
  require differ_only_in_codes(before, after), encoding.is_alike(after, reread)
  claim differ_only_in_codes(before, reread)

  if before.body is :group(_, fields)
      and after.body is :group(_, new_fields)
      and reread.body is :group(_, others) {
    prove every i in 0..fields.size { differ_only_in_codes(fields[i], others[i]) } by {
      alike_differ_only_in_codes(fields[i], new_fields[i], others[i])
    }
  }
}

pub proof fn all_alike_differ_only_in_codes(before: [Record], after: [Record], reread: [Record]) {
  require each_differs_only_in_codes(before, after), encoding.are_alike(after, reread)
  claim each_differs_only_in_codes(before, reread)

  prove every i in 0..before.size { differ_only_in_codes(before[i], reread[i]) } by {
    alike_differ_only_in_codes(before[i], after[i], reread[i])
  }
}

proof fn is_unchanged(record: Record) { claim differ_only_in_codes(record, record) }

pub proof fn alike_are_unchanged(first: [Record], second: [Record]) {
  require encoding.are_alike(first, second)
  claim each_differs_only_in_codes(first, second)

  prove every record in first { differ_only_in_codes(record, record) } by { is_unchanged(record) }

  all_alike_differ_only_in_codes(first, first, second)
}

proof fn alike_have_the_same_codes(first: [Record], second: [Record]) {
  require encoding.are_alike(first, second)
  claim first.filter_map(field => code_at(field)) == second.filter_map(field => code_at(field))

  if first.size > 0 {
    last = first.size - 1
    alike_have_the_same_codes(first[..last], second[..last])
  }
}

pub proof fn alike_define_the_same(first: Record, second: Record) {
  require encoding.is_alike(first, second)
  claim first.tag() == second.tag() and defined_by(first) == defined_by(second)

  alike_have_the_same_codes(first.children(), second.children())
}

proof fn alike_have_alike_entries(first: [Record], second: [Record], code: Code) {
  require encoding.are_alike(first, second)
  claim encoding.are_alike(entries_for(first, code), entries_for(second, code))

  if first.size > 0 {
    last = first.size - 1
    alike_have_alike_entries(first[..last], second[..last], code)
    alike_define_the_same(first[last], second[last])
  }
}

pub proof fn alike_have_alike_own_fields(first: [Record], second: [Record]) {
  require encoding.are_alike(first, second)
  claim encoding.are_alike(
    first.filter(field => not is_entry(field)),
    second.filter(field => not is_entry(field)),
  )

  if first.size > 0 {
    last = first.size - 1
    alike_have_alike_own_fields(first[..last], second[..last])
  }
}

pub proof fn alike_use_the_same(first: Record, second: Record, code: Code) {
  require encoding.is_alike(first, second)
  claim is_used_in(first, code) == is_used_in(second, code)

  if first.body is :group(_, fields) and second.body is :group(_, others) {
    prove every i in 0..fields.size {
      is_used_in(fields[i], code) == is_used_in(others[i], code)
    } by {
      alike_use_the_same(fields[i], others[i], code)
    }
  }
}

pub proof fn alike_point_to_the_same(
  before: Record,
  old_header: Record,
  after: Record,
  new_header: Record,
  reread: Record,
  reread_header: Record,
) {
  require point_to_the_same(before, old_header, after, new_header)
  require encoding.is_alike(after, reread),
    encoding.are_alike(new_header.children(), reread_header.children())
  claim point_to_the_same(before, old_header, reread, reread_header)

  if code_at(before) is some(code) and code_at(after) is some(new_code) {
    alike_have_alike_entries(new_header.children(), reread_header.children(), new_code)
    all_alike_differ_only_in_codes(
      entries_for(old_header.children(), code),
      entries_for(new_header.children(), new_code),
      entries_for(reread_header.children(), new_code),
    )
  }

  if before.body is :group(_, fields)
      and after.body is :group(_, new_fields)
      and reread.body is :group(_, others) {
    prove every i in 0..fields.size {
      point_to_the_same(fields[i], old_header, others[i], reread_header)
    } by {
      alike_point_to_the_same(
        fields[i],
        old_header,
        new_fields[i],
        new_header,
        others[i],
        reread_header,
      )
    }
  }
}

pub proof fn alike_have_no_spare_entries(
  header: Record,
  calls: [Record],
  reread_header: Record,
  reread: [Record],
) {
  require has_no_spare_entries(header, calls)
  require encoding.are_alike(header.children(), reread_header.children()),
    encoding.are_alike(calls, reread)
  claim has_no_spare_entries(reread_header, reread)

  prove every code: Code {
    if is_used_by_any(calls, code) { is_used_by_any(reread, code) }
  } by {
    prove every i in 0..calls.size {
      is_used_in(calls[i], code) == is_used_in(reread[i], code)
    } by {
      alike_use_the_same(calls[i], reread[i], code)
    }
  }

  prove every i, field in reread_header.children() {
    field.tag() == header.children()[i].tag()
      and defined_by(field) == defined_by(header.children()[i])
  } by {
    alike_define_the_same(header.children()[i], field)
  }
}

pub proof fn alike_entries_are_the_same(
  record: Record,
  header: Record,
  moved: Record,
  other_header: Record,
) {
  require encoding.is_alike(record, moved), finds_alike_entries(record, header, other_header)
  claim point_to_the_same(record, header, moved, other_header)

  if code_at(record) is some(code) {
    alike_are_unchanged(
      entries_for(header.children(), code),
      entries_for(other_header.children(), code),
    )
  }

  if record.body is :group(_, fields) and moved.body is :group(_, others) {
    prove every i in 0..fields.size {
      point_to_the_same(fields[i], header, others[i], other_header)
    } by {
      alike_entries_are_the_same(fields[i], header, others[i], other_header)
    }
  }
}
