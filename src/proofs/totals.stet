// Why records that differ only in their offsets have the same totals.
part of totals

pub proof fn all_alike_have_the_same_sum(first: [Record], second: [Record], kind: Kind) {
  require encoding.are_alike(first, second)
  claim sum_over(first, kind) == sum_over(second, kind)
}

pub proof fn all_alike_have_as_many_charges(first: [Record], second: [Record]) {
  require encoding.are_alike(first, second)
  claim charge_count(first) == charge_count(second)

  prove every i in 0..first.size {
    first[i].children().count(child => child.is_group(:charge))
      == second[i].children().count(child => child.is_group(:charge))
  }
}

pub proof fn alike_state_the_same(
  trailer: Record,
  calls: [Record],
  reread_trailer: Record,
  reread: [Record],
) {
  require states_totals_of(trailer, calls)
  require encoding.is_alike(trailer, reread_trailer), encoding.are_alike(calls, reread)
  claim states_totals_of(reread_trailer, reread)

  all_alike_have_the_same_sum(calls, reread, :amount)
  all_alike_have_as_many_charges(calls, reread)
}
