// Why a renumbered code still finds the same entries.
part of renumbering

// Renumbering a list of fields renumbers the codes among them, one for one.
proof fn codes_follow(renumbering: Renumbering, before: [Record], after: [Record]) {
  require after.size == before.size
  require every i in 0..before.size { renumbering.turns(before[i], after[i]) }

  spec old_codes = before.filter_map(field => codes.code_at(field))
  spec new_codes = after.filter_map(field => codes.code_at(field))
  claim new_codes.size == old_codes.size
  claim every i in 0..old_codes.size { renumbering.gives(old_codes[i], new_codes[i]) }

  if before.size > 0 {
    last = before.size - 1
    codes_follow(renumbering, before[..last], after[..last])
    prove before == before[..last] + [before[last]] and after == after[..last] + [after[last]]
  }
}

// A renumbered entry defines a new code exactly if it defined the old one.
proof fn definition_follows(
  renumbering: Renumbering,
  before: Record,
  after: Record,
  code: Code,
  new_code: Code,
) {
  require renumbering.turns(before, after), renumbering.gives(code, new_code)
  claim (codes.defined_by(before) == code) == (codes.defined_by(after) == new_code)

  codes_follow(renumbering, before.children(), after.children())
}

proof fn renumbering_keeps_entries(
  renumbering: Renumbering,
  before: [Record],
  after: [Record],
  code: Code,
  new_code: Code,
) {
  require renumbering.gives(code, new_code), codes.each_differs_only_in_codes(before, after)
  require every i in 0..before.size { renumbering.turns(before[i], after[i]) }
  claim codes.each_differs_only_in_codes(
    codes.entries_for(before, code),
    codes.entries_for(after, new_code),
  )

  if before.size > 0 {
    last = before.size - 1
    renumbering_keeps_entries(renumbering, before[..last], after[..last], code, new_code)
    definition_follows(renumbering, before[last], after[last], code, new_code)
  }
}

proof fn filtering_keeps_entries(renumbering: Renumbering, fields: [Record], code: Code) {
  require renumbering.numbers.has(code)
  claim codes.entries_for(fields.filter(field => renumbering.keeps(field)), code)
    == codes.entries_for(fields, code)
}

pub proof fn Renumbering.keeps_meanings(
  self,
  before: Record,
  old_header: Record,
  after: Record,
  new_header: Record,
) {
  require @turns(before, after), @keeps_entries(old_header, new_header)
  claim codes.point_to_the_same(before, old_header, after, new_header)

  if before.body is :group(_, fields) and after.body is :group(_, new_fields) {
    prove every i in 0..fields.size {
      codes.point_to_the_same(fields[i], old_header, new_fields[i], new_header)
    } by {
      @keeps_meanings(fields[i], old_header, new_fields[i], new_header)
    }
  }
}

proof fn filtering_keeps_own_fields(renumbering: Renumbering, fields: [Record]) {
  claim fields.filter(field => renumbering.keeps(field)).filter(field => not codes.is_entry(field))
    == fields.filter(field => not codes.is_entry(field))
}

proof fn kept_entries_are_renumbered(renumbering: Renumbering, before: [Record], after: [Record]) {
  require after.size == before.size
  require every i in 0..before.size {
    renumbering.keeps(before[i]) and renumbering.turns(before[i], after[i])
  }

  claim renumbering.numbers_each_entry(after)

  prove every i in 0..before.size {
    if codes.is_entry(after[i]) {
      codes.defined_by(after[i]) is some(new_code) and renumbering.gives_out(new_code)
    }
  } by {
    if codes.defined_by(before[i]) is some(code) and renumbering.numbers.get(code) is some(number) {
      definition_follows(renumbering, before[i], after[i], code, Code { table: code.table, number })
    }
  }
}

proof fn use_follows(
  renumbering: Renumbering,
  before: Record,
  after: Record,
  code: Code,
  new_code: Code,
) {
  require renumbering.turns(before, after), renumbering.gives(code, new_code)
  claim if codes.is_used_in(before, code) { codes.is_used_in(after, new_code) }

  if before.body is :group(_, fields) and after.body is :group(_, new_fields) {
    prove every i in 0..fields.size {
      if codes.is_used_in(fields[i], code) { codes.is_used_in(new_fields[i], new_code) }
    } by {
      use_follows(renumbering, fields[i], new_fields[i], code, new_code)
    }
  }
}

pub proof fn Renumbering.leaves_no_spare_entries(
  self,
  before: [Record],
  after: [Record],
  new_header: Record,
) {
  require after.size == before.size, every i in 0..before.size { @turns(before[i], after[i]) }
  require every code: Code {
    if @has(code) { codes.is_used_by_any(before, code) }
  }

  require @numbers_each_entry(new_header.children())
  claim codes.has_no_spare_entries(new_header, after)

  prove every code, number in @numbers {
    codes.is_used_by_any(after, Code { table: code.table, number })
  } by {
    prove every i in 0..before.size {
      if codes.is_used_in(before[i], code) {
        codes.is_used_in(after[i], Code { table: code.table, number })
      }
    } by {
      use_follows(self, before[i], after[i], code, Code { table: code.table, number })
    }
  }
}
