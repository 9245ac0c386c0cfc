// Why a call's verdict depends only on the entries that it uses.
part of calls

spec fn agree_on(record: Record, first: Record, second: Record) -> Bool {
  every code: Code {
    if codes.is_used_in(record, code) { meaning_in(first, code) == meaning_in(second, code) }
  }
}

proof fn codes_agree(record: Record, first: Record, second: Record) {
  require agree_on(record, first, second)
  claim has_only_good_codes(record, first) == has_only_good_codes(record, second)

  if record.body is :group(_, children) {
    prove every child in children {
      has_only_good_codes(child, first) == has_only_good_codes(child, second)
    } by {
      codes_agree(child, first, second)
    }
  }
}

proof fn values_agree(group: Record, table: Table, first: Record, second: Record) {
  require agree_on(group, first, second)
  claim value_of_code(group, table, first) == value_of_code(group, table, second)
}

proof fn verdicts_agree(call: Record, first: Record, second: Record, cutoff: Int?) {
  require agree_on(call, first, second)
  claim agrees_with_tables(call, first, cutoff) == agrees_with_tables(call, second, cutoff)

  codes_agree(call, first, second)
  values_agree(call, :time_offsets, first, second)
  prove every charge in call.children() {
    is_priced_right(charge, first) == is_priced_right(charge, second)
  } by {
    prices_agree(charge, first, second)
  }
}

proof fn prices_agree(charge: Record, first: Record, second: Record) {
  require agree_on(charge, first, second)
  claim is_priced_right(charge, first) == is_priced_right(charge, second)

  prove every tax in charge.children() {
    value_of_code(tax, :tax_rates, first) == value_of_code(tax, :tax_rates, second)
  } by {
    values_agree(tax, :tax_rates, first, second)
  }
}

proof fn bad_code_is_found(record: Record, header: Record, code: Code) {
  require meaning_in(header, code) is :bad | :undefined
  claim not (codes.is_used_in(record, code) and has_only_good_codes(record, header))

  if record.body is :group(_, children) {
    prove every child in children {
      not (codes.is_used_in(child, code) and has_only_good_codes(child, header))
    } by {
      bad_code_is_found(child, header, code)
    }
  }
}
