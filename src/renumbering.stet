// Gives the codes that one file uses new numbers, from 1 in each table.
part proofs/renumbering

import ./codes { Code, Table }
import ./encoding
import ./layout
import ./record { Record }
import ./totals

pub type Renumbering { numbers: Map<Code, Int> = Map(), highest: Map<Table, Int> = Map() }
  claim every code, number in @numbers { number <= (@highest.get(code.table) else 0) }

  // Two codes of one table never get the same number.
  claim every first, a in @numbers {
    every second, b in @numbers {
      if first.table == second.table and a == b { first == second }
    }
  }

// Numbers the codes in the order of their first appearance.
pub fn Renumbering.new(used: [Code]) -> Renumbering {
  claim every code: Code { result.has(code) == used.has(code) }

  var renumbering = Renumbering {}
  for code in used { renumbering.add(code) }
  renumbering
}

pub spec fn Renumbering.has(self, code: Code) -> Bool { @numbers.has(code) }

fn Renumbering.add(edit self, code: Code) {
  if @numbers.has(code) { return }
  next = (@highest.get(code.table) else 0) + 1
  @highest[code.table] = next
  @numbers[code] = next
}

// Whether `after` is `before` with each code replaced by its new number.
pub spec fn Renumbering.turns(self, before: Record, after: Record) -> Bool {
  if codes.code_at(before) is some(code) {
    return codes.code_at(after) is some(new_code) and @gives(code, new_code)
  }

  :group(kind, fields) = before.body else return after.body == before.body
  after.body is :group(new_kind, new_fields)
    and new_kind == kind
    and new_fields.size == fields.size
    and every i in 0..fields.size { @turns(fields[i], new_fields[i]) }
}

spec fn Renumbering.gives(self, code: Code, new_code: Code) -> Bool {
  new_code.table == code.table and @numbers.get(code) == new_code.number
}

// Returns a record with the new number in each of its code fields, at any depth.
pub fn Renumbering.apply(self, record: Record) -> Record {
  claim @turns(record, result)
  claim codes.differ_only_in_codes(record, result)
  claim totals.sum_in(result, :amount) == totals.sum_in(record, :amount)
  claim totals.sum_in(result, :tax_amount) == totals.sum_in(record, :tax_amount)

  match record.body {
    :group(kind, children) => Record {
      body: :group(kind, children.map(child => @apply(child))),
      offset: record.offset,
    }
    :number(kind, _) if codes.code_at(record) is some(code) => {
      number = @numbers.get(code) else panic("every code that's kept has been numbered")
      Record { body: :number(kind, number), offset: record.offset }
    }
    else => record
  }
}

// Returns a header with just the entries whose codes are renumbered here, under their new numbers.
pub fn Renumbering.apply_to_header(self, header: Record) -> Record {
  claim result.is_group(:header)
  claim @keeps_entries(header, result) and @numbers_each_entry(result.children())
  claim codes.each_differs_only_in_codes(codes.own_fields(header), codes.own_fields(result))
  claim if encoding.are_parsed(header.children(), layout.members(:header)) {
    encoding.are_parsed(result.children(), layout.members(:header))
  }

  kept = header.children().filter(field => @keeps(field))
  renumbered = kept.map(field => @apply(field))
  prove every code, number in @numbers {
    codes.each_differs_only_in_codes(
      codes.entries_for(header.children(), code),
      codes.entries_for(renumbered, Code { table: code.table, number }),
    )
  } by {
    filtering_keeps_entries(self, header.children(), code)
    renumbering_keeps_entries(self, kept, renumbered, code, Code { table: code.table, number })
  }

  proof {
    kept_entries_are_renumbered(self, kept, renumbered)
    filtering_keeps_own_fields(self, header.children())
    codes.own_fields_follow(kept, renumbered)
    if encoding.are_parsed(header.children(), layout.members(:header)) {
      codes.all_stay_parsed(kept, renumbered, layout.members(:header))
    }
  }

  record.group(:header, renumbered)
}

fn Renumbering.keeps(self, field: Record) -> Bool {
  not codes.is_entry(field) or (codes.defined_by(field) is some(code) and @numbers.has(code))
}

// Whether each new number finds the entries that its code found.
pub spec fn Renumbering.keeps_entries(self, old_header: Record, new_header: Record) -> Bool {
  every code, number in @numbers {
    codes.each_differs_only_in_codes(
      codes.entries_for(old_header.children(), code),
      codes.entries_for(new_header.children(), Code { table: code.table, number }),
    )
  }
}

// Whether each entry among these fields defines one of the new numbers.
pub spec fn Renumbering.numbers_each_entry(self, fields: [Record]) -> Bool {
  every field in fields {
    if codes.is_entry(field) {
      codes.defined_by(field) is some(new_code) and @gives_out(new_code)
    }
  }
}

spec fn Renumbering.gives_out(self, new_code: Code) -> Bool {
  any code, _ in @numbers { @gives(code, new_code) }
}
