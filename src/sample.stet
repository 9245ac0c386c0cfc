// Makes up batches to try the other commands on.
import random
import ./batch { Batch }
import ./fault { Reason }
import ./layout { Kind }
import ./pricing
import ./record { Record, group, number, raw, text }
import ./totals

// The codes have gaps, so that renumbering shows.
table Currency | code: Int | letters: Str | rate: Int {
  dollar       | 10        | "USD"        | 921_500_000
  pound        | 20        | "GBP"        | 1_172_300_000
  yen          | 30        | "JPY"        | 618_400_000
  franc        | 40        | "CHF"        | 1_064_000_000
}

table Tax  | code: Int | millionths: Int {
  standard | 5         | 200_000
  reduced  | 15        | 77_000
  city     | 25        | 88_750
}

table Zone | code: Int | minutes: Int {
  new_york | 7         | -300
  london   | 8         | 0
  tokyo    | 9         | 540
}

const cutoff = 1_798_761_600  // The start of 2027.
const week = 7 * 86_400

// The same seed always gives the same batch. The faults are spread evenly over the calls.
pub fn build(
  call_count: Size,
  seed: Int,
  faults: [Reason] = [],
  sequence: Int = 1,
  is_credit: Bool = false,
) -> List<u8> {
  require faults.size <= call_count, not faults.has(:duplicate_batch)

  var rng = random.new(seed), header = make_header(sequence), calls = List<Record>()
  for _ in 0..call_count { calls.push(make_call(edit rng)) }
  if is_credit {
    for edit call in calls { negate(edit call) }
  }

  for index, reason in faults {
    at = (2 * index + 1) * call_count / (2 * faults.size)
    plant(reason, edit calls[at], edit header)
    if reason == :duplicate_call { calls.push(calls[at]) }
  }

  var stated = totals.of(calls)
  if faults.has(:wrong_total) { stated.amount += 1 }
  var file = Batch { header, calls, trailer: stated.trailer() }.bytes()
  if faults.has(:bad_length) { file.truncate(file.size - 1) }
  if faults.has(:not_a_batch) { file[0] = '?' }
  file
}

fn negate(edit call: Record) {
  for kind in [Kind.local_amount, Kind.amount, Kind.tax_amount] {
    set(edit call, kind, value => -value)
  }
}

fn plant(reason: Reason, edit call: Record, edit header: Record) {
  match reason {
    :missing => remove_field(edit call, :duration)
    :misplaced => add_field(edit call, number(:sequence, 1))
    :repeated => add_field(edit call, number(:duration, 1))
    :wrong_size => {
      remove_field(edit call, :duration)
      add_field(edit call, raw(Kind.duration.tag, [60]))
    }
    :bad_value => set(edit call, :duration, _ => -1)
    :undefined_code => set(edit call, :offset_code, _ => 99)
    :wrong_amount => set(edit call, :local_amount, amount => amount + 100)
    :wrong_tax => set(edit call, :tax_amount, amount => amount + 1)
    :after_cutoff => set(edit call, :start, start => start + 2 * week)
    :bad_entry => {
      code = header.children().size + 100
      set(edit call, :offset_code, _ => code)
      add_field(edit header, time_offset(code, 24 * 60))
    }
    :duplicate_code => {
      code = header.children().size + 100
      set(edit call, :offset_code, _ => code)
      for minutes in [60, 120] { add_field(edit header, time_offset(code, minutes)) }
    }
    // These aren't in any one call.
    :wrong_total | :bad_length | :not_a_batch | :duplicate_batch | :duplicate_call => {}
  }
}

// Changes every number of this kind, at any depth.
fn set(edit record: Record, kind: Kind, change: fn(Int) -> Int) {
  match edit record.body {
    :group(_, children) => for edit child in children { set(edit child, kind, change) }
    :number(found, value) if found == kind => value = change(value)
    else => {}
  }
}

fn add_field(edit record: Record, take field: Record) {
  if edit record.body is :group(_, children) { children.push(field) }
}

fn remove_field(edit record: Record, kind: Kind) {
  if edit record.body is :group(_, children) { children.retain(child => child.tag() != kind.tag) }
}

fn make_header(sequence: Int) -> Record {
  var fields: List<Record> = [
    text(:sender, "VISIT"),
    text(:recipient, "HOME1"),
    number(:sequence, sequence),
    text(:currency, "EUR"),
    number(:cutoff, cutoff),
  ]
  for currency in Currency.all {
    fields.push(group(:exchange_rate, [
      number(:rate_code, currency.code),
      text(:currency, currency.letters),
      number(:rate, currency.rate),
    ]))
  }

  for tax in Tax.all {
    fields.push(group(:tax_rate, [
      number(:tax_code, tax.code),
      number(:millionths, tax.millionths),
    ]))
  }

  for zone in Zone.all { fields.push(time_offset(zone.code, zone.minutes)) }
  group(:header, fields)
}

fn time_offset(code: Int, minutes: Int) -> Record {
  group(:time_offset, [number(:offset_code, code), number(:minutes, minutes)])
}

fn make_call(edit rng: random.Rng) -> Record {
  zone = pick(edit rng, Zone.all)
  currency = pick(edit rng, Currency.all)
  var fields: List<Record> = [
    text(:subscriber, "00101{rng.below(10_000_000_000).zero_pad(10)}"),
    number(:start, cutoff - rng.below(week) + zone.minutes * 60),
    number(:offset_code, zone.code),
    number(:duration, rng.below(1800)),
  ]
  if rng.below(4) == 0 { fields.push(raw(0x7f01, rng.bytes(4))) }
  for _ in 0..rng.between(1, 2) { fields.push(make_charge(edit rng, currency)) }
  group(:call, fields)
}

fn make_charge(edit rng: random.Rng, currency: Currency) -> Record {
  tax = pick(edit rng, Tax.all)
  local_amount = rng.between(1, 2000)
  amount = pricing.converted(local_amount, currency.rate) else panic("the rate is in range")
  tax_amount = pricing.tax_on(amount, tax.millionths) else panic("the tax rate is in range")
  group(:charge, [
    number(:local_amount, local_amount),
    number(:rate_code, currency.code),
    number(:amount, amount),
    group(:tax, [number(:tax_code, tax.code), number(:tax_amount, tax_amount)]),
  ])
}

fn pick<T: Copy>(edit rng: random.Rng, choices: [T]) -> T { choices[rng.below(choices.size)] }
