// The faults that spoil one call.
part proofs/calls

import ./codes { Code, Table }
import ./encoding
import ./fault { Fault }
import ./fields
import ./layout { Kind }
import ./pricing
import ./record { Record }
import ./tables { Tables, meaning_in }

// Returns a call's faults, for `fault.locate`. `cutoff` is none if the header has no sound one.
pub fn faults(call: Record, tables: Tables, cutoff: Int?) -> List<Fault> {
  claim result.is_empty()
    == (fields.is_deeply_sound(call) and agrees_with_tables(call, tables.header, cutoff))

  var found = fields.deep_faults(call) + code_faults(call, tables)
  if cutoff is some(latest) and time_fault(call, tables, latest) is some(late) { found.push(late) }
  found + call.children().flat_map(charge => charge_faults(charge, tables))
}

fn charge_faults(charge: Record, tables: Tables) -> List<Fault> {
  claim result.is_empty() == is_priced_right(charge, tables.header)

  amount = fields.sound_number(charge, :amount) else return []
  var found = charge.children().filter_map(tax => tax_fault(tax, amount.value, tables))
  if amount_fault(charge, tables) is some(wrong) { found.push(wrong) }
  found
}

fn code_faults(record: Record, tables: Tables) -> List<Fault> {
  claim result.is_empty() == has_only_good_codes(record, tables.header)

  code = codes.code_at(record)
    else return record.children().flat_map(child => code_faults(child, tables))
  entry = code.table.entry
  match tables.look_up(code) {
    :good(_) => []
    :bad => [fault.at(record.offset, :bad_entry, "the {entry} with code {code.number} is faulty")]
    :undefined => [fault.at(record.offset, :undefined_code, "no {entry} has code {code.number}")]
  }
}

// Returns the value that a group's code stands for, if both the code and its entry are sound.
pub fn value_for(group: Record, table: Table, tables: Tables) -> Int? {
  claim result == value_of_code(group, table, tables.header)

  code = try fields.sound_number(group, table.code)
  if tables.look_up(Code { table, number: code.value }) is :good(value) { value } else { none }
}

fn time_fault(call: Record, tables: Tables, cutoff: Int) -> Fault? {
  claim (result is none) == is_in_time(call, tables.header, cutoff)

  start = try fields.sound_number(call, :start)
  minutes = try value_for(call, :time_offsets, tables)
  seconds_late = start.value - minutes * 60 - cutoff
  if seconds_late <= 0 { return none }
  fault.at(start.offset, :after_cutoff, "is {seconds_late} s after the batch's cutoff")
}

fn amount_fault(charge: Record, tables: Tables) -> Fault? {
  claim (result is none) == has_right_amount(charge, tables.header)

  amount = try fields.sound_number(charge, :amount)
  local = try fields.sound_number(charge, :local_amount)
  rate = try value_for(charge, :exchange_rates, tables)
  due = pricing.converted(local.value, rate) else panic("a good entry's rate is in range")
  if amount.value == due { return none }
  fault.at(amount.offset, :wrong_amount, "is {amount.value}, but the rate gives {due}")
}

fn tax_fault(tax: Record, amount: Int, tables: Tables) -> Fault? {
  claim (result is none) == has_right_tax(tax, amount, tables.header)

  stated = try fields.sound_number(tax, :tax_amount)
  millionths = try value_for(tax, :tax_rates, tables)
  due = pricing.tax_on(amount, millionths) else panic("a good entry's tax rate is in range")
  if stated.value == due { return none }
  fault.at(stated.offset, :wrong_tax, "is {stated.value}, but the tax rate gives {due}")
}

// Whether a call has none of the faults that FORMAT.md lists, in a batch with this header.
pub spec fn is_sound(call: Record, header: Record) -> Bool {
  fields.is_deeply_sound(call)
    and agrees_with_tables(call, header, fields.number_in(header.children(), :cutoff))
}

pub spec fn agrees_with_tables(call: Record, header: Record, cutoff: Int?) -> Bool {
  has_only_good_codes(call, header)
    and is_in_time(call, header, cutoff)
    and every charge in call.children() { is_priced_right(charge, header) }
}

spec fn is_priced_right(charge: Record, header: Record) -> Bool {
  amount = fields.number_in(charge.children(), :amount) else return true
  has_right_amount(charge, header)
    and every tax in charge.children() { has_right_tax(tax, amount, header) }
}

spec fn has_only_good_codes(record: Record, header: Record) -> Bool {
  if codes.code_at(record) is some(code) { return meaning_in(header, code) is :good(_) }
  :group(_, children) = record.body else return true
  every child in children { has_only_good_codes(child, header) }
}

spec fn is_in_time(call: Record, header: Record, cutoff: Int?) -> Bool {
  latest = cutoff else return true
  start = fields.number_in(call.children(), :start) else return true
  minutes = value_of_code(call, :time_offsets, header) else return true
  start <= latest + 60 * minutes
}

spec fn has_right_amount(charge: Record, header: Record) -> Bool {
  amount = fields.number_in(charge.children(), :amount) else return true
  local = fields.number_in(charge.children(), :local_amount) else return true
  rate = value_of_code(charge, :exchange_rates, header) else return true
  pricing.is_rounded(amount, local * rate, 1_000_000_000)
}

spec fn has_right_tax(tax: Record, amount: Int, header: Record) -> Bool {
  stated = fields.number_in(tax.children(), :tax_amount) else return true
  millionths = value_of_code(tax, :tax_rates, header) else return true
  pricing.is_rounded(stated, amount * millionths, 1_000_000)
}

pub spec fn value_of_code(group: Record, table: Table, header: Record) -> Int? {
  number = try fields.number_in(group.children(), table.code)
  if meaning_in(header, Code { table, number }) is :good(value) { value } else { none }
}

// Whatever happens to the entries that a call doesn't use, its verdict stays the same.
pub proof fn other_entries_spoil_nothing(
  call: Record,
  header: Record,
  other_header: Record,
  cutoff: Int?,
) {
  require every code: Code {
    if codes.is_used_in(call, code) {
      codes.entries_for(header.children(), code) == codes.entries_for(other_header.children(), code)
    }
  }

  claim if Tables(header) returns tables and Tables(other_header) returns other_tables {
    if faults(call, tables, cutoff) returns found
        and faults(call, other_tables, cutoff) returns other_found {
      found.is_empty() == other_found.is_empty()
    }
  }

  verdicts_agree(call, header, other_header, cutoff)
}

// A sound call stays sound even if the change to those entries moves it, or the entries that it
// uses.
pub proof fn other_entries_may_move_it(
  call: Record,
  header: Record,
  moved: Record,
  other_header: Record,
) {
  require is_sound(call, header), encoding.is_alike(call, moved)
  require fields.number_in(other_header.children(), :cutoff)
    == fields.number_in(header.children(), :cutoff)
  require codes.finds_alike_entries(call, header, other_header)
  claim is_sound(moved, other_header)

  codes.alike_are_unchanged([call], [moved])
  codes.alike_entries_are_the_same(call, header, moved, other_header)
  stays_sound(call, header, moved, other_header)
}

// A call that uses a bad entry, or a code with no entry, is never taken for sound.
pub proof fn a_bad_code_spoils_its_call(call: Record, tables: Tables, cutoff: Int?, code: Code) {
  require codes.is_used_in(call, code), tables.look_up(code) is :bad | :undefined
  claim if faults(call, tables, cutoff) returns found { not found.is_empty() }

  bad_code_is_found(call, tables.header, code)
}

// Nobody pays for a call that wasn't really checked. The rules above let off a field that can't be
// read, but a sound call has none: it's in time, and each amount and tax is what its entry gives.
pub proof fn no_rule_is_skipped(call: Record, header: Record, cutoff: Int) {
  require call.is_group(:call), encoding.is_parsed(call, layout.top_level)
  require is_sound(call, header), fields.number_in(header.children(), :cutoff) == cutoff
  claim fields.number_in(call.children(), :start) is some(start)
    and value_of_code(call, :time_offsets, header) is some(minutes)
    and start - 60 * minutes <= cutoff
  claim every charge in call.children() {
    if charge.is_group(:charge) { is_fair_charge(charge, header) }
  }

  fields.has_its_number(call.children(), :call, :start)
  has_its_value(call, :call, :time_offsets, header)
  prove every charge in call.children() {
    if charge.is_group(:charge) { is_fair_charge(charge, header) }
  } by {
    charge_is_fair(charge, header)
  }
}

spec fn is_fair_charge(charge: Record, header: Record) -> Bool {
  fields.number_in(charge.children(), :amount) is some(amount)
    and fields.number_in(charge.children(), :local_amount) is some(local)
    and value_of_code(charge, :exchange_rates, header) is some(rate)
    and pricing.is_rounded(amount, local * rate, 1_000_000_000)
    and every tax in charge.children() {
      if tax.is_group(:tax) { is_fair_tax(tax, amount, header) }
    }
}

spec fn is_fair_tax(tax: Record, amount: Int, header: Record) -> Bool {
  fields.number_in(tax.children(), :tax_amount) is some(stated)
    and value_of_code(tax, :tax_rates, header) is some(millionths)
    and pricing.is_rounded(stated, amount * millionths, 1_000_000)
}
