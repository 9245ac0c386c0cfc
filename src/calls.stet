// The faults that spoil one call.
import ./codes { Code, Table }
import ./fault { Fault }
import ./fields
import ./pricing
import ./record { Record }
import ./tables { Tables }

// Returns a call's faults, for `fault.locate`. `cutoff` is none if the header has no sound one.
pub fn faults(call: Record, tables: Tables, cutoff: Int?) -> List<Fault> {
  var found = fields.deep_faults(call) + code_faults(call, tables)
  if cutoff is some(latest) and time_fault(call, tables, latest) is some(late) { found.push(late) }
  for charge in call.children() {
    if amount_fault(charge, tables) is some(wrong) { found.push(wrong) }
    for tax in charge.children() {
      if tax_fault(tax, charge, tables) is some(wrong) { found.push(wrong) }
    }
  }

  found
}

fn code_faults(record: Record, tables: Tables) -> List<Fault> {
  code = codes.code_at(record)
    else return record.children().flat_map(child => code_faults(child, tables))
  entry = code.table.entry
  match tables.look_up(code) {
    :good(_) => []
    :bad => [fault.at(record.offset, :bad_entry, "the {entry} with code {code.number} is faulty")]
    :undefined => [fault.at(record.offset, :undefined_code, "no {entry} has code {code.number}")]
  }
}

// Returns the value that a group's code stands for, if both the code and its entry are sound.
fn value_for(group: Record, table: Table, tables: Tables) -> Int? {
  code = try fields.sound_number(group, table.code)
  if tables.look_up(Code { table, number: code.value }) is :good(value) { value } else { none }
}

fn time_fault(call: Record, tables: Tables, cutoff: Int) -> Fault? {
  start = try fields.sound_number(call, :start)
  minutes = try value_for(call, :time_offsets, tables)
  seconds_late = start.value - minutes * 60 - cutoff
  if seconds_late <= 0 { return none }
  fault.at(start.offset, :after_cutoff, "is {seconds_late} s after the batch's cutoff")
}

fn amount_fault(charge: Record, tables: Tables) -> Fault? {
  amount = try fields.sound_number(charge, :amount)
  local = try fields.sound_number(charge, :local_amount)
  rate = try value_for(charge, :exchange_rates, tables)
  due = pricing.converted(local.value, rate) else panic("a good entry's rate is in range")
  if amount.value == due { return none }
  fault.at(amount.offset, :wrong_amount, "is {amount.value}, but the rate gives {due}")
}

fn tax_fault(tax: Record, charge: Record, tables: Tables) -> Fault? {
  stated = try fields.sound_number(tax, :tax_amount)
  amount = try fields.sound_number(charge, :amount)
  millionths = try value_for(tax, :tax_rates, tables)
  due = pricing.tax_on(amount.value, millionths) else panic("a good entry's tax rate is in range")
  if stated.value == due { return none }
  fault.at(stated.offset, :wrong_tax, "is {stated.value}, but the tax rate gives {due}")
}
