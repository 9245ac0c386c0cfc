import ./builders { tax_rate }
import ./codes { Table }
import ./record { group, number, raw, text }
import ./wire

fn mixed_header() -> Record {
  header = group(:header, [
    tax_rate(1, 100),
    tax_rate(2, -1),
    tax_rate(3, 100),
    tax_rate(3, 100),
    group(:tax_rate, [number(:tax_code, 1), number(:tax_code, 4), number(:millionths, 5)]),
    group(:time_offset, [number(:offset_code, 3), number(:minutes, 60), raw(0x7f01, [])]),
    group(:exchange_rate, [number(:rate_code, 1), text(:currency, "eur"), number(:rate, 1)]),
  ])
  wire.decode(wire.encode([header], wire.batch_magic), wire.batch_magic)[0]
}

fn meaning_in_mixed(table: Table, code: Int) -> Meaning {
  Tables(mixed_header()).look_up(Code { table, number: code })
}

test meaning_in_mixed {
  :tax_rates, 1      => :good(100)
  :tax_rates, 2      => :bad
  :tax_rates, 3      => :bad
  :tax_rates, 4      => :undefined
  :time_offsets, 3   => :good(60)
  :time_offsets, 1   => :undefined
  :exchange_rates, 1 => :bad
}

test "each bad entry is named" {
  expect entry_faults(mixed_header()).map(found => "{found.path} {found.offset} {found.reason}")
    == [
      "/header/tax_rate[2]/millionths 52 bad_value",
      "/header/tax_rate[3] 62 duplicate_code",
      "/header/tax_rate[4] 88 duplicate_code",
      "/header/tax_rate[5]/tax_code[2] 130 repeated",
      "/header/exchange_rate[1]/currency 198 bad_value",
    ]
}
