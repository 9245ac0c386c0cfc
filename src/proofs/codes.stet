// What stays the same when a record changes only in its codes.
part of codes

pub proof fn stays_parsed(before: Record, after: Record, members: [Kind]) {
  require differ_only_in_codes(before, after), encoding.is_parsed(before, members)
  claim encoding.is_parsed(after, members)

  if before.body is :group(kind, fields) and after.body is :group(_, new_fields) {
    prove every i in 0..fields.size { encoding.is_parsed(new_fields[i], layout.members(kind)) } by {
      stays_parsed(fields[i], new_fields[i], layout.members(kind))
    }
  }
}

pub proof fn all_stay_parsed(before: [Record], after: [Record], members: [Kind]) {
  require each_differs_only_in_codes(before, after), encoding.are_parsed(before, members)
  claim encoding.are_parsed(after, members)

  prove every i in 0..before.size { encoding.is_parsed(after[i], members) } by {
    stays_parsed(before[i], after[i], members)
  }
}

// The fields that aren't entries stay in step.
pub proof fn own_fields_follow(before: [Record], after: [Record]) {
  require each_differs_only_in_codes(before, after)
  claim each_differs_only_in_codes(
    before.filter(field => not is_entry(field)),
    after.filter(field => not is_entry(field)),
  )

  if before.size > 0 {
    last = before.size - 1
    own_fields_follow(before[..last], after[..last])
    prove before[last].tag() == after[last].tag()
  }
}
