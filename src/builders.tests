// Builds small batches by hand, for the tests.
import ./batch { Batch }
import ./record { Record, group, number, text }
import ./totals

pub const cutoff = 1_000_000

pub fn exchange_rate(code: Int, rate: Int) -> Record {
  group(:exchange_rate, [number(:rate_code, code), text(:currency, "USD"), number(:rate, rate)])
}

pub fn tax_rate(code: Int, millionths: Int) -> Record {
  group(:tax_rate, [number(:tax_code, code), number(:millionths, millionths)])
}

pub fn time_offset(code: Int, minutes: Int) -> Record {
  group(:time_offset, [number(:offset_code, code), number(:minutes, minutes)])
}

pub fn header(entries: [Record]) -> Record {
  own: List<Record> = [
    text(:sender, "VISIT"),
    text(:recipient, "HOME1"),
    number(:sequence, 1),
    text(:currency, "EUR"),
    number(:cutoff, cutoff),
  ]
  group(:header, own + entries)
}

pub fn tax(code: Int, amount: Int) -> Record {
  group(:tax, [number(:tax_code, code), number(:tax_amount, amount)])
}

pub fn charge(local_amount: Int, code: Int, amount: Int, more: [Record] = []) -> Record {
  own: List<Record> = [
    number(:local_amount, local_amount),
    number(:rate_code, code),
    number(:amount, amount),
  ]
  group(:charge, own + more)
}

pub fn call(offset_code: Int, more: [Record], start: Int = 0) -> Record {
  own: List<Record> = [
    text(:subscriber, "123456"),
    number(:start, start),
    number(:offset_code, offset_code),
    number(:duration, 60),
  ]
  group(:call, own + more)
}

// Returns a batch with the right trailer.
pub fn batch_of(entries: [Record], calls: [Record]) -> Batch {
  Batch { header: header(entries), calls, trailer: totals.of(calls).trailer() }
}

// Returns a group with this field at its end, in place of any with that tag.
pub fn with_field(original: Record, field: Record) -> Record {
  :group(kind, fields) = original.body else panic("only a group has fields")
  group(kind, fields.filter(other => other.tag() != field.tag()) + [field])
}

// The same, for a batch's header.
pub fn with_own(original: Batch, field: Record) -> Batch {
  Batch { ..original, header: with_field(original.header, field) }
}
