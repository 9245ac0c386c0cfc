// Why a call's verdict depends only on the entries that it uses.
part of calls

spec fn agree_on(record: Record, first: Record, second: Record) -> Bool {
  every code: Code {
    if codes.is_used_in(record, code) { meaning_in(first, code) == meaning_in(second, code) }
  }
}

proof fn codes_agree(record: Record, first: Record, second: Record) {
  require agree_on(record, first, second)
  claim has_only_good_codes(record, first) == has_only_good_codes(record, second)

  if record.body is :group(_, children) {
    prove every child in children {
      has_only_good_codes(child, first) == has_only_good_codes(child, second)
    } by {
      codes_agree(child, first, second)
    }
  }
}

proof fn values_agree(group: Record, table: Table, first: Record, second: Record) {
  require agree_on(group, first, second)
  claim value_of_code(group, table, first) == value_of_code(group, table, second)
}

proof fn verdicts_agree(call: Record, first: Record, second: Record, cutoff: Int?) {
  require agree_on(call, first, second)
  claim agrees_with_tables(call, first, cutoff) == agrees_with_tables(call, second, cutoff)

  codes_agree(call, first, second)
  values_agree(call, :time_offsets, first, second)
  prove every charge in call.children() {
    is_priced_right(charge, first) == is_priced_right(charge, second)
  } by {
    prices_agree(charge, first, second)
  }
}

proof fn prices_agree(charge: Record, first: Record, second: Record) {
  require agree_on(charge, first, second)
  claim is_priced_right(charge, first) == is_priced_right(charge, second)

  prove every tax in charge.children() {
    value_of_code(tax, :tax_rates, first) == value_of_code(tax, :tax_rates, second)
  } by {
    values_agree(tax, :tax_rates, first, second)
  }
}

pub proof fn only_entries_and_cutoff_matter(call: Record, first: Record, second: Record) {
  require codes.have_same_entries(first, second)
  require fields.number_in(first.children(), :cutoff)
    == fields.number_in(second.children(), :cutoff)
  claim is_sound(call, first) == is_sound(call, second)
  claim value_of_code(call, :time_offsets, first) == value_of_code(call, :time_offsets, second)

  verdicts_agree(call, first, second, fields.number_in(first.children(), :cutoff))
}

proof fn bad_code_is_found(record: Record, header: Record, code: Code) {
  require meaning_in(header, code) is :bad | :undefined
  claim not (codes.is_used_in(record, code) and has_only_good_codes(record, header))

  if record.body is :group(_, children) {
    prove every child in children {
      not (codes.is_used_in(child, code) and has_only_good_codes(child, header))
    } by {
      bad_code_is_found(child, header, code)
    }
  }
}

// ## Why a sound call is still sound after renumbering

spec fn is_renumbered(
  before: Record,
  old_header: Record,
  after: Record,
  new_header: Record,
) -> Bool {
  codes.differ_only_in_codes(before, after)
    and codes.point_to_the_same(before, old_header, after, new_header)
    and has_only_good_codes(before, old_header)
}

proof fn code_follows(before: Record, old_header: Record, after: Record, new_header: Record) {
  require is_renumbered(before, old_header, after, new_header)
  claim if codes.code_at(after) is some(new_code) {
    codes.code_at(before) is some(code)
      and meaning_in(new_header, new_code) == meaning_in(old_header, code)
  }

  if codes.code_at(before) is some(code) and codes.code_at(after) is some(new_code) {
    tables.meaning_follows(old_header, code, new_header, new_code)
  }
}

proof fn codes_stay_good(before: Record, old_header: Record, after: Record, new_header: Record) {
  require is_renumbered(before, old_header, after, new_header)
  claim has_only_good_codes(after, new_header)

  code_follows(before, old_header, after, new_header)
  if before.body is :group(_, old_fields) and after.body is :group(_, new_fields) {
    prove every i in 0..old_fields.size { has_only_good_codes(new_fields[i], new_header) } by {
      codes_stay_good(old_fields[i], old_header, new_fields[i], new_header)
    }
  }
}

proof fn value_follows(
  before: Record,
  old_header: Record,
  after: Record,
  new_header: Record,
  table: Table,
) {
  require is_renumbered(before, old_header, after, new_header)
  claim if value_of_code(after, table, new_header) is some(value) {
    value_of_code(before, table, old_header) == value
  }

  fields.number_follows(before.children(), after.children(), table.code)
  if fields.number_in(before.children(), table.code) is some(number)
      and fields.number_in(after.children(), table.code) is some(new_number) {
    prove every i in 0..before.children().size {
      if before.children()[i].body == :number(table.code, number)
          and after.children()[i].body == :number(table.code, new_number) {
        meaning_in(new_header, Code { table, number: new_number })
          == meaning_in(old_header, Code { table, number })
      }
    } by {
      code_follows(before.children()[i], old_header, after.children()[i], new_header)
    }
  }
}

proof fn tax_stays_right(
  before: Record,
  old_header: Record,
  after: Record,
  new_header: Record,
  amount: Int,
) {
  require is_renumbered(before, old_header, after, new_header),
    has_right_tax(before, amount, old_header)
  claim has_right_tax(after, amount, new_header)

  fields.number_follows(before.children(), after.children(), :tax_amount)
  value_follows(before, old_header, after, new_header, :tax_rates)
}

proof fn price_stays_right(before: Record, old_header: Record, after: Record, new_header: Record) {
  require is_renumbered(before, old_header, after, new_header), is_priced_right(before, old_header)
  claim is_priced_right(after, new_header)

  fields.number_follows(before.children(), after.children(), :amount)
  fields.number_follows(before.children(), after.children(), :local_amount)
  value_follows(before, old_header, after, new_header, :exchange_rates)
  if fields.number_in(before.children(), :amount) is some(amount) {
    prove every i in 0..before.children().size {
      has_right_tax(after.children()[i], amount, new_header)
    } by {
      tax_stays_right(before.children()[i], old_header, after.children()[i], new_header, amount)
    }
  }
}

pub proof fn stays_sound(before: Record, old_header: Record, after: Record, new_header: Record) {
  require is_sound(before, old_header), codes.differ_only_in_codes(before, after)
  require codes.point_to_the_same(before, old_header, after, new_header)

  spec cutoff = fields.number_in(old_header.children(), :cutoff)

  require fields.number_in(new_header.children(), :cutoff) == cutoff

  claim is_sound(after, new_header)

  fields.stays_deeply_sound(before, after)
  codes_stay_good(before, old_header, after, new_header)
  fields.number_follows(before.children(), after.children(), :start)
  value_follows(before, old_header, after, new_header, :time_offsets)
  prove every i in 0..before.children().size {
    is_priced_right(after.children()[i], new_header)
  } by {
    price_stays_right(before.children()[i], old_header, after.children()[i], new_header)
  }
}

pub proof fn its_codes_are_good(call: Record, header: Record, code: Code) {
  require is_sound(call, header), codes.is_used_in(call, code)
  claim meaning_in(header, code) is :good(_)

  if meaning_in(header, code) is :bad | :undefined { bad_code_is_found(call, header, code) }
}

// ## Why no rule is skipped for a sound call

spec fn is_sound_group(group: Record, kind: Kind, header: Record) -> Bool {
  group.is_group(kind)
    and encoding.are_parsed(group.children(), layout.members(kind))
    and fields.is_deeply_sound(group)
    and has_only_good_codes(group, header)
}

proof fn has_its_value(group: Record, kind: Kind, table: Table, header: Record) {
  require is_sound_group(group, kind, header), layout.members(kind).has(table.code)
  claim value_of_code(group, table, header) is not none

  fields.has_its_number(group.children(), kind, table.code)
  prove codes.table_of(table.code) == table
}

proof fn tax_is_fair(tax: Record, amount: Int, header: Record) {
  require is_sound_group(tax, :tax, header), has_right_tax(tax, amount, header)
  claim is_fair_tax(tax, amount, header)

  fields.has_its_number(tax.children(), :tax, :tax_amount)
  has_its_value(tax, :tax, :tax_rates, header)
}

proof fn charge_is_fair(charge: Record, header: Record) {
  require is_sound_group(charge, :charge, header), is_priced_right(charge, header)
  claim is_fair_charge(charge, header)

  fields.has_its_number(charge.children(), :charge, :amount)
  has_its_value(charge, :charge, :exchange_rates, header)
  if fields.number_in(charge.children(), :amount) is some(amount) {
    prove every tax in charge.children() {
      if tax.is_group(:tax) { is_fair_tax(tax, amount, header) }
    } by {
      tax_is_fair(tax, amount, header)
    }
  }
}

// A sound call keeps its time offset when it's renumbered.
pub proof fn offset_follows(before: Record, old_header: Record, after: Record, new_header: Record) {
  require is_sound(before, old_header), codes.differ_only_in_codes(before, after)
  require codes.point_to_the_same(before, old_header, after, new_header)
  require is_sound(after, new_header),
    after.is_group(:call),
    encoding.is_parsed(after, layout.top_level)
  claim value_of_code(after, :time_offsets, new_header)
    == value_of_code(before, :time_offsets, old_header)

  has_its_value(after, :call, :time_offsets, new_header)
  value_follows(before, old_header, after, new_header, :time_offsets)
}
