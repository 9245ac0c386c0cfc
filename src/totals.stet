// The control totals that a trailer states.
part proofs/totals

import ./codes
import ./encoding
import ./layout { Kind }
import ./record { Record }

pub data Totals { calls: Int, charges: Int, amount: Int, tax: Int }

// The sum of every number of this kind in a record, at any depth.
pub spec fn sum_in(record: Record, kind: Kind) -> Int {
  match record.body {
    :group(_, children) => children.sum(child => sum_in(child, kind))
    :number(found, value) => if found == kind { value } else { 0 }
    :text(_, _) | :raw(_, _) => 0
  }
}

pub spec fn sum_over(calls: [Record], kind: Kind) -> Int { calls.sum(call => sum_in(call, kind)) }

pub spec fn charge_count(calls: [Record]) -> Int {
  calls.sum(call => call.children().count(child => child.is_group(:charge)))
}

// Whether a trailer has the counts and totals of these calls, and nothing else.
pub spec fn states_totals_of(trailer: Record, calls: [Record]) -> Bool {
  trailer.body is :group(:trailer, fields) and are_totals_of(fields, calls)
}

pub spec fn are_totals_of(fields: [Record], calls: [Record]) -> Bool {
  fields is [first, second, third, fourth]
    and first.body is :number(:call_count, call_count)
    and call_count == calls.size
    and second.body is :number(:charge_count, charges)
    and charges == charge_count(calls)
    and third.body is :number(:total_amount, amount)
    and amount == sum_over(calls, :amount)
    and fourth.body is :number(:total_tax, tax)
    and tax == sum_over(calls, :tax_amount)
}

pub spec fn Totals.are_those_of(self, calls: [Record]) -> Bool {
  @calls == calls.size
    and @charges == charge_count(calls)
    and @amount == sum_over(calls, :amount)
    and @tax == sum_over(calls, :tax_amount)
}

pub fn of(calls: [Record]) -> Totals {
  claim result.are_those_of(calls)

  Totals {
    calls: calls.size,
    charges: calls.sum(call => call.children().count(child => child.is_group(:charge))),
    amount: add_up(calls, :amount),
    tax: add_up(calls, :tax_amount),
  }
}

// Amounts have 32 bits, so a sum can't overflow before there are four billion of them.
pub fn add_up(records: [Record], kind: Kind) -> Int {
  claim result == sum_over(records, kind)

  var total = 0
  for record in records {
    total += match record.body {
      :group(_, children) => add_up(children, kind)
      :number(found, value) if found == kind => value
      else => 0
    }
  }

  total
}

pub fn Totals.trailer(self) -> Record {
  claim encoding.is_parsed(result, layout.top_level)

  record.group(:trailer, [
    record.number(:call_count, @calls),
    record.number(:charge_count, @charges),
    record.number(:total_amount, @amount),
    record.number(:total_tax, @tax),
  ])
}
