// Why records that differ only in their offsets or codes have the same totals.
part of totals

pub proof fn all_alike_have_the_same_sum(first: [Record], second: [Record], kind: Kind) {
  require encoding.are_alike(first, second)
  claim sum_over(first, kind) == sum_over(second, kind)
}

pub proof fn all_alike_have_as_many_charges(first: [Record], second: [Record]) {
  require encoding.are_alike(first, second)
  claim charge_count(first) == charge_count(second)

  prove every i in 0..first.size {
    first[i].children().count(child => child.is_group(:charge))
      == second[i].children().count(child => child.is_group(:charge))
  }
}

pub proof fn amounts_follow(before: Record, after: Record) {
  require codes.differ_only_in_codes(before, after)
  claim sum_in(after, :amount) == sum_in(before, :amount)

  if before.body is :group(_, fields) and after.body is :group(_, new_fields) {
    prove every i in 0..fields.size {
      sum_in(new_fields[i], :amount) == sum_in(fields[i], :amount)
    } by {
      amounts_follow(fields[i], new_fields[i])
    }
  }
}

pub proof fn alike_state_the_same(
  trailer: Record,
  calls: [Record],
  reread_trailer: Record,
  reread: [Record],
) {
  require states_totals_of(trailer, calls)
  require encoding.is_alike(trailer, reread_trailer), encoding.are_alike(calls, reread)
  claim states_totals_of(reread_trailer, reread)

  all_alike_have_the_same_sum(calls, reread, :amount)
  all_alike_have_as_many_charges(calls, reread)
}
