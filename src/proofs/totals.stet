// Why records that differ only in their offsets have the same totals.
part of totals

proof fn alike_have_the_same_sum(first: Record, second: Record, kind: Kind) {
  require encoding.is_alike(first, second)
  claim sum_in(first, kind) == sum_in(second, kind)

  if first.body is :group(_, fields) and second.body is :group(_, others) {
    prove every i in 0..fields.size { sum_in(fields[i], kind) == sum_in(others[i], kind) } by {
      alike_have_the_same_sum(fields[i], others[i], kind)
    }
  }
}

pub proof fn all_alike_have_the_same_sum(first: [Record], second: [Record], kind: Kind) {
  require encoding.are_alike(first, second)
  claim sum_over(first, kind) == sum_over(second, kind)

  prove every i in 0..first.size { sum_in(first[i], kind) == sum_in(second[i], kind) } by {
    alike_have_the_same_sum(first[i], second[i], kind)
  }
}

proof fn alike_have_as_many_charges(first: [Record], second: [Record]) {
  require encoding.are_alike(first, second)
  claim first.count(child => child.is_group(:charge))
    == second.count(child => child.is_group(:charge))

  prove every i in 0..first.size { first[i].is_group(:charge) == second[i].is_group(:charge) }
}

pub proof fn all_alike_have_as_many_charges(first: [Record], second: [Record]) {
  require encoding.are_alike(first, second)
  claim charge_count(first) == charge_count(second)

  prove every i in 0..first.size {
    first[i].children().count(child => child.is_group(:charge))
      == second[i].children().count(child => child.is_group(:charge))
  } by {
    alike_have_as_many_charges(first[i].children(), second[i].children())
  }
}

pub proof fn alike_state_the_same(
  trailer: Record,
  calls: [Record],
  reread_trailer: Record,
  reread: [Record],
) {
  require states_totals_of(trailer, calls)
  require encoding.is_alike(trailer, reread_trailer), encoding.are_alike(calls, reread)
  claim states_totals_of(reread_trailer, reread)

  all_alike_have_the_same_sum(calls, reread, :amount)
  all_alike_have_the_same_sum(calls, reread, :tax_amount)
  all_alike_have_as_many_charges(calls, reread)
  prove every i in 0..4 {
    reread_trailer.children()[i].body == trailer.children()[i].body
  }
}
