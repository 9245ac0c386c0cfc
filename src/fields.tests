import ./record { group, number, raw, text }
import ./wire

// Writes a record as a file's first, reads it back, and describes the faults in its fields.
fn faults_in(record: Record) -> List<Text> {
  reread = wire.decode(wire.encode([record], wire.batch_magic), wire.batch_magic)[0]
  fault.locate(deep_faults(reread), reread).map(found => found.line())
}

test "each kind of fault has its path and offset, and an unknown field is no fault" {
  call = group(:call, [
    text(:subscriber, "12345"),
    number(:start, 0),
    number(:start, -1),
    raw(Kind.offset_code.tag, [1]),
    number(:amount, 5),
    raw(0x7f01, []),
    group(:charge, [number(:local_amount, 1), number(:rate_code, 1), number(:amount, 1)]),
    group(:charge, [
      number(:local_amount, 1),
      number(:rate_code, 1),
      group(:tax, [number(:tax_code, 1)]),
    ]),
  ])
  expect faults_in(call) == [
    "/call[1]/duration at byte 4: missing: the call needs one",
    "/call[1]/subscriber at byte 10: bad_value: \"12345\" isn't 6 to 15 digits",
    "/call[1]/start[2] at byte 35: repeated: the call has one already",
    "/call[1]/start[2] at byte 35: bad_value: -1 isn't from 0 to 253402300799",
    "/call[1]/offset_code at byte 49: wrong_size: an int32 can't have a length of 1",
    "/call[1]/amount at byte 56: misplaced: doesn't belong in the call",
    "/call[1]/charge[2]/amount at byte 108: missing: the charge needs one",
    "/call[1]/charge[2]/tax[1]/tax_amount at byte 134: missing: the tax needs one",
  ]
}

test "a call needs a charge" {
  expect faults_in(group(:call, []))
    .has("/call[1]/charge[1] at byte 4: missing: the call needs one")
}

test "each range ends where FORMAT.md says" {
  limits: List<(Kind, Int, Int)> = [
    (:sequence, 1, 2_147_483_647),
    (:duration, 0, 2_147_483_647),
    (:cutoff, 0, 253_402_300_799),
    (:start, 0, 253_402_300_799),
    (:rate, 1, Int(10).pow(15)),
    (:millionths, 0, 1_000_000),
    (:minutes, -720, 840),
  ]
  for (kind, low, high) in limits {
    expect [low - 1, low, high, high + 1].map(value => is_in_range(kind, value))
      == [false, true, true, false]
  }
}

fn is_valid_text(kind: Kind, value: Str) -> Bool { text_problem(kind, value) is none }

test is_valid_text {
  :sender, "AB12Z"                => true
  :sender, "AB12"                 => false
  :recipient, "AB12z"             => false
  :recipient, "AB12ZZ"            => false
  :currency, "EUR"                => true
  :currency, "EU1"                => false
  :currency, ""                   => false
  :subscriber, "123456"           => true
  :subscriber, "123456789012345"  => true
  :subscriber, "1234567890123456" => false
  :subscriber, "12345x"           => false
}

test "a number is sound only if it's alone and in range" {
  one = number(:duration, 5)
  expect sound_number(group(:call, [one]), :duration)?.value == 5
  expect sound_number(group(:call, []), :duration) is none
  expect sound_number(group(:call, [one, raw(Kind.duration.tag, [])]), :duration) is none
  expect sound_number(group(:call, [number(:duration, -1)]), :duration) is none
}

test "a fault quotes only the beginning of a long text" {
  expect faults_in(group(:call, [text(:subscriber, "1".repeat(33))]))
    .has("/call[1]/subscriber at byte 10: bad_value: \"{"1".repeat(32)}\"... isn't 6 to 15 digits")
}
