// The codes by which calls refer to the header's tables.
part proofs/codes

import ./encoding
import ./layout { Kind }
import ./record { Record }

// The kinds of record that are a table's entries, its codes, and the values that those stand for.
pub table Table  | entry: Kind    | code: Kind   | value: Kind {
  exchange_rates | :exchange_rate | :rate_code   | :rate
  tax_rates      | :tax_rate      | :tax_code    | :millionths
  time_offsets   | :time_offset   | :offset_code | :minutes
}

pub data Code { table: Table, number: Int }

pub table table_of(kind: Kind) -> Table? {
  :rate_code   => :exchange_rates
  :tax_code    => :tax_rates
  :offset_code => :time_offsets
  else         => none
}

// Returns the code that a record holds, if it's a code field.
pub fn code_at(record: Record) -> Code? {
  :number(kind, number) = record.body else return none
  Code { table: try table_of(kind), number }
}

// Returns every code in a record, at any depth.
pub fn all_in(record: Record) -> List<Code> {
  claim every code in result { is_used_in(record, code) }

  if code_at(record) is some(code) { return [code] }
  record.children().flat_map(child => all_in(child))
}

pub spec fn is_used_in(record: Record, code: Code) -> Bool {
  :group(_, fields) = record.body else return code_at(record) == code
  any field in fields { is_used_in(field, code) }
}

// Whether two records are the same in everything but the numbers in their code fields.
pub spec fn differ_only_in_codes(before: Record, after: Record) -> Bool {
  match before.body {
    :group(kind, fields) => after.body is :group(new_kind, new_fields)
      and new_kind == kind
      and new_fields.size == fields.size
      and every i in 0..fields.size { differ_only_in_codes(fields[i], new_fields[i]) }
    :number(kind, _) if kind is :rate_code | :tax_code | :offset_code =>
      after.body is :number(new_kind, _) and new_kind == kind
    else => after.body == before.body
  }
}

pub spec fn each_differs_only_in_codes(before: [Record], after: [Record]) -> Bool {
  after.size == before.size
    and every i in 0..before.size { differ_only_in_codes(before[i], after[i]) }
}

pub spec fn entries_for(header_fields: [Record], code: Code) -> [Record] {
  header_fields.filter(field => defined_by(field) == code)
}

// Whether each code in `after` finds the same entries in its header as the code in that place of
// `before` did in its own. That's none, if there were none.
pub spec fn point_to_the_same(
  before: Record,
  old_header: Record,
  after: Record,
  new_header: Record,
) -> Bool {
  if code_at(before) is some(code) {
    return code_at(after) is some(new_code)
      and each_differs_only_in_codes(
        entries_for(old_header.children(), code),
        entries_for(new_header.children(), new_code),
      )
  }

  :group(_, fields) = before.body else return true
  after.body is :group(_, new_fields)
    and new_fields.size == fields.size
    and every i in 0..fields.size {
      point_to_the_same(fields[i], old_header, new_fields[i], new_header)
    }
}

pub spec fn each_points_to_the_same(
  before: [Record],
  old_header: Record,
  after: [Record],
  new_header: Record,
) -> Bool {
  after.size == before.size and every i in 0..before.size {
    point_to_the_same(before[i], old_header, after[i], new_header)
  }
}

// Whether each code that a record uses has the same entries in both headers, apart from their
// offsets.
pub spec fn finds_alike_entries(record: Record, first: Record, second: Record) -> Bool {
  every code: Code {
    if is_used_in(record, code) {
      encoding.are_alike(entries_for(first.children(), code), entries_for(second.children(), code))
    }
  }
}

pub spec fn have_same_entries(first: Record, second: Record) -> Bool {
  every code: Code {
    entries_for(first.children(), code) == entries_for(second.children(), code)
  }
}

pub fn is_entry(record: Record) -> Bool { layout.is_entry_tag(record.tag()) }

// A header's fields other than its table entries, whether they're known or not.
pub spec fn own_fields(header: Record) -> [Record] {
  header.children().filter(field => not is_entry(field))
}

// Whether each entry in a header defines a code that one of these calls uses.
pub spec fn has_no_spare_entries(header: Record, calls: [Record]) -> Bool {
  every field in header.children() {
    if is_entry(field) {
      defined_by(field) is some(code) and is_used_by_any(calls, code)
    }
  }
}

pub spec fn is_used_by_any(calls: [Record], code: Code) -> Bool {
  any call in calls { is_used_in(call, code) }
}

// Returns the code that a table entry defines. One with no readable code, or several, defines none.
pub fn defined_by(record: Record) -> Code? {
  if not is_entry(record) { return none }
  found = record.children().filter_map(child => code_at(child))
  if found.size == 1 { found[0] } else { none }
}

test "the two tables above agree" {
  for table in Table.all {
    expect table_of(table.code) == table and is_entry(record.group(table.entry, []))
  }
}
