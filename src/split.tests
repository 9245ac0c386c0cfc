import ./builders { batch_of, call, charge, exchange_rate, time_offset }
import ./damage
import ./judge { Finding }
import ./model
import ./record { group, number, raw, text }
import ./sample
import ./wire

fn fault_of(
  scope: Str,
  reason: Str,
  path: Str,
  offset: Int,
  detail: Str,
  more: [Record] = [],
) -> Record {
  own: List<Record> = [
    text(:scope, scope),
    text(:reason, reason),
    text(:path, path),
    number(:offset, offset),
    text(:detail, detail),
  ]
  group(:fault, own + more)
}

fn return_file_of(returned: Batch, faults: List<Record>) -> List<u8> {
  wire.encode([returned.header] + faults + returned.calls + [returned.trailer], "RRET")
}

test "a bad entry returns just the call that uses it" {
  original = batch_of(
    [exchange_rate(10, 0), exchange_rate(20, 2_000_000_000), time_offset(30, 0)],
    [call(30, [charge(1, 20, 2)]), call(30, [charge(5, 10, 7)]), call(30, [charge(-4, 20, -8)])],
  )
  outcome = run(original.bytes())
  expect outcome.accepted?.file
    == batch_of(
      [exchange_rate(1, 2_000_000_000), time_offset(1, 0)],
      [call(1, [charge(1, 1, 2)]), call(1, [charge(-4, 1, -8)])],
    ).bytes()

  expect outcome.return_file
    == return_file_of(
      batch_of([exchange_rate(1, 0), time_offset(1, 0)], [call(1, [charge(5, 1, 7)])]),
      [
        fault_of(
          "entry",
          "bad_value",
          "/header/exchange_rate[1]/rate",
          90,
          "0 isn't from 1 to 1000000000000000",
        ),
        fault_of(
          "call",
          "bad_entry",
          "/call[2]/charge[1]/rate_code",
          325,
          "the exchange_rate with code 10 is faulty",
          [number(:returned_call, 1)],
        ),
      ],
    )
}

test "a wrong trailer returns every call, with the true totals" {
  right =
    batch_of([exchange_rate(1, 1_000_000_000), time_offset(1, 0)], [call(1, [charge(5, 1, 5)])])
  trailer = Totals { calls: 1, charges: 1, amount: 6, tax: 0 }.trailer()
  outcome = run(Batch { ..right, trailer }.bytes())
  expect outcome.accepted is none
  expect outcome.return_file == return_file_of(right, [
    fault_of("batch", "wrong_total", "/trailer/total_amount", 252, "is 6, but the calls come to 5"),
  ])
}

test "a spoiled batch's return file has every fault, and counts its sound calls too" {
  entries = [exchange_rate(1, 1_000_000_000), exchange_rate(2, 0), time_offset(1, 0)]
  calls = [call(1, [charge(5, 1, 5)]), call(1, [charge(5, 1, 6)])]
  trailer = Totals { calls: 3, charges: 2, amount: 11, tax: 0 }.trailer()
  outcome = run(Batch { ..batch_of(entries, calls), trailer }.bytes())
  expect outcome.return_file == return_file_of(batch_of([entries[0], entries[2]], calls), [
    fault_of("batch", "wrong_total", "/trailer/call_count", 351, "is 3, but the calls come to 2"),
    fault_of(
      "entry",
      "bad_value",
      "/header/exchange_rate[2]/rate",
      129,
      "0 isn't from 1 to 1000000000000000",
    ),
    fault_of(
      "call",
      "wrong_amount",
      "/call[2]/charge[1]/amount",
      335,
      "is 6, but the rate gives 5",
      [number(:returned_call, 2)],
    ),
  ])
}

test "a file that can't be read goes back whole, in pieces" {
  file = List.filled(1 << 20, u8(7)) + [8]
  outcome = run(file)
  expect outcome.accepted is none and outcome.balance is none
  expect outcome.return_file == wire.encode(
    [
      fault_of("batch", "not_a_batch", "/", 0, "doesn't begin with RBAT"),
      text(:original, file[..1 << 20]),
      text(:original, [8]),
    ],
    "RRET",
  )
}

test "a batch with no calls is accepted, and nothing is returned" {
  outcome = run(batch_of([time_offset(1, 0)], []).bytes())
  expect outcome.accepted?.file == batch_of([], []).bytes()
  expect outcome.return_file == return_file_of(batch_of([], []), [])
}

// Checks NOTES.md's rules on the bytes of a split, given which calls it should have accepted.
fn expect_rules(file: [u8], outcome: Outcome, is_accepted: [Bool]) {
  var accepted = List<Text>(), returned = List<Text>()
  for index, call in model.meanings(file) {
    if is_accepted[index] { accepted.push(call) } else { returned.push(call) }
  }

  expect model.meanings(outcome.return_file) == returned
  expect judge.misplaced(outcome.return_file)
    == model.faults(outcome.return_file)
      .filter(fault => fault.reason == "misplaced")
      .sorted_by(fault => fault.offset)
      .map(fault => model.bytes_at(file, fault.offset))

  var sum = model.true_totals(outcome.return_file)
  expect model.stated_totals(outcome.return_file) == sum
  if outcome.accepted?.file is some(passed_on) {
    expect model.meanings(passed_on) == accepted
    expect model.stated_totals(passed_on) == model.true_totals(passed_on)
    expect_renumbered(passed_on)
    for index, total in model.true_totals(passed_on) { sum[index] += total }
    again = run(passed_on)
    expect again.report.fault_count() == 0 and again.accepted?.file == passed_on
  }

  expect sum == model.true_totals(file)
  if judge.forbids_renumbering(file) {
    expect_as_sent(file, outcome.return_file, is_accepted)
  } else {
    expect_renumbered(outcome.return_file)
  }

  expect_faults_point_at(file, outcome, is_accepted)
  listed = model.faults(outcome.return_file)
    .map(fault => Finding { offset: fault.offset, reason: fault.reason })
  expect judge.in_order(listed) == judge.faults(file)
}

fn expect_renumbered(part: [u8]) {
  expect model.is_renumbered(part)
  expect model.top(part, 0x03)[0].all().map(field => field.tag) == [0x80, 0x81, 0x82, 0x83]
}

fn expect_as_sent(file: [u8], return_file: [u8], is_accepted: [Bool]) {
  expect model.top(return_file, 0x01)[0].content == model.top(file, 0x01)[0].content

  var returned = List<List<u8>>()
  for index, call in model.top(file, 0x02) {
    if not is_accepted[index] { returned.push(call.content) }
  }

  expect model.top(return_file, 0x02).map(call => call.content) == returned

  stated = model.top(return_file, 0x03)[0].all()
  misplaced = model.top(file, 0x03)[0]
    .all()
    .filter(field => model.known_tags().has(field.tag) and field.tag is not 0x80..=0x83)
  expect stated[..4].map(field => field.tag) == [0x80, 0x81, 0x82, 0x83]
  expect stated[4..].map(field => model.bytes_at(return_file, field.offset))
    == misplaced.map(field => model.bytes_at(file, field.offset))
}

// Checks that each fault's path leads to its offset, and that its scope and its returned_call agree
// with that path. In a batch that isn't spoiled, each returned call has to be named.
fn expect_faults_point_at(file: [u8], outcome: Outcome, is_accepted: [Bool]) {
  faults = model.faults(outcome.return_file)
  expect faults.size == outcome.report.fault_count()
  expect faults.any(fault => fault.scope == "batch") == (outcome.accepted is none)
  for fault in faults {
    if fault.reason == "missing" {
      expect model.offset_at(file, fault.path) is none
      expect model.offset_at(file, fault.path.cut_last('/').0) == fault.offset
    } else {
      expect model.offset_at(file, fault.path) == fault.offset
    }

    is_in_entry = ["exchange_rate", "tax_rate", "time_offset"].any(
      entry => fault.path.starts_with("/header/{entry}[")
    )
    expect (fault.scope == "entry") == is_in_entry
    expect (fault.scope == "call") == fault.path.starts_with("/call[")
    expect (fault.scope == "call") == (fault.returned_call is not none)
  }

  var position = 0
  for index, is_passed_on in is_accepted {
    own = faults.filter(fault => fault.path.starts_with("/call[{index + 1}]"))
    if not is_passed_on { position += 1 }
    if outcome.accepted is not none { expect own.is_empty() == is_passed_on }
    expect own.all(fault => fault.returned_call == position)
  }
}

test "a split agrees with the model" (seed: Int) {
  set_time_limit(120s)
  made = model.make(seed)
  outcome = run(made.file)
  expect outcome.accepted is not none
  duplicates = judge.duplicate_calls(made.file)
  var is_accepted = copy made.is_sound
  for index, call in model.top(made.file, 0x02) {
    if duplicates.any(((offset, _)) => offset == call.offset) { is_accepted[index] = false }
  }

  expect_rules(made.file, outcome, is_accepted)
}

test "spoiling a batch returns every call, and loses no fault but a duplicate_call" (seed: Int) {
  set_time_limit(120s)
  made = model.make(seed)
  var file = copy made.file
  file[model.top(file, 0x03)[0].tagged(0x82)[0].offset + 6] ^= 1  // Makes total_amount wrong.
  outcome = run(file)
  expect outcome.accepted is none
  expect_rules(file, outcome, made.is_sound.map(_ => false))

  listed = model.faults(outcome.return_file)
  expect listed[0].scope == "batch" and listed[0].path == "/trailer/total_amount"
  expect listed[1..].map(fault => model.Listed { ..fault, returned_call: none })
    == model.faults(run(made.file).return_file)
      .filter(fault => fault.reason != "duplicate_call")
      .map(fault => model.Listed { ..fault, returned_call: none })
}

test "a sequence number changes four bytes of the accepted file, and nothing else" (
  seed: Int,
  sequence: Sequence,
  is_damaged: Bool,
) {
  set_time_limit(120s)
  made = model.make(seed, 41).file
  file = if is_damaged { damage.at_random(made, seed, 40) } else { made }
  plain = run(file)
  if plain.accepted is some(accepted) { expect accepted.sent_sequence == judge.sequence(file) }
  expect run(file, sequence: sequence) == Outcome {
    ..plain,
    accepted: plain.accepted.map(accepted => Accepted {
      ..accepted,
      file: model.with_sequence(accepted.file, sequence),
    }),
  }
}

test "the model makes both sound and faulty calls" {
  var verdicts = List<Bool>()
  for seed in 0..30 { verdicts += model.make(seed).is_sound }
  expect verdicts.count(is_sound => is_sound) > 20 and verdicts.count(is_sound => not is_sound) > 20
}

test "the model makes duplicates of both bills and credits" {
  var details = List<Text>()
  for seed in 0..200 {
    details += judge.duplicate_calls(model.make(seed).file).map(found => found.1)
  }

  for verb in ["billed", "credited"] { expect details.count(detail => detail.contains(verb)) >= 3 }
}

fn expect_rules_after_damage(file: [u8]) {
  outcome = run(file)
  first_fault = judge.first_fault(file)
  expect (outcome.balance is none) == (first_fault is not none)
  if first_fault is some(due) {
    expect model.faults(outcome.return_file) is [listed]
      and listed.scope == "batch"
      and Finding { offset: listed.offset, reason: listed.reason } == due
    expect outcome.accepted is none
    expect model.top(outcome.return_file, 0x05).flat_map(piece => piece.content) == file
    return
  }

  is_accepted =
    outcome.report.call_faults.map(faults => faults.is_empty() and outcome.accepted is not none)
  expect_rules(file, outcome, is_accepted)
}

test "the rules hold whichever bytes are damaged" (seed: Int, changes: List<(u16, u8)>) {
  set_time_limit(120s)
  var file = model.make(seed).file
  for (position, byte) in changes {
    file[Int(position) % file.size] = byte
    expect_rules_after_damage(file)
  }
}

// With its trailer mended, the batch is seldom spoiled, so its other calls have to be accepted.
fn expect_rules_with_either_trailer(file: [u8]) {
  expect_rules_after_damage(file)
  _ = batch.read(file) catch _ { return }
  expect_rules_after_damage(model.with_true_trailer(file))
}

test "the rules hold with any one field dropped, repeated, resized or changed" {
  change = each(damage.plain_changes)
  original = sample.build(1, 1)
  for offset in damage.fields(original) {
    expect_rules_with_either_trailer(damage.apply(original, Map.of_pairs([(offset, change)])))
  }
}

test "the rules hold with any one record copied into any group" {
  set_time_limit(120s)
  original = sample.build(1, 1)
  records = damage.records(original)
  for host in records.filter(node => model.is_group(node.tag)) {
    for stray in records {
      expect_rules_with_either_trailer(damage.copy_into(original, stray, host))
    }
  }
}

test "the rules hold with many fields changed at once" (seed: Int) {
  set_time_limit(120s)
  original = model.make(seed).file
  for one_in in [8, 40] {
    expect_rules_with_either_trailer(damage.at_random(original, seed, one_in))
  }
}

test "a batch that's cut short anywhere is spoiled" {
  file = model.make(1).file
  for size in 0..file.size {
    expect run(file[..size]).accepted is none
    expect_rules_after_damage(file[..size])
  }
}

// These changes turn a tag or a code into a neighboring one, which random bytes seldom do.
test "the rules hold with any one byte of a sample changed a little" {
  set_time_limit(120s)
  original = sample.build(2, 1)
  for position, byte in original {
    for changed in [byte +% 1, byte -% 1, byte +% 10, byte ^ 0x10] {
      var file = copy original
      file[position] = changed
      expect_rules_after_damage(file)
    }
  }
}

test "a bad length inside an entry returns just the call that uses it" {
  broken = record.raw(0x20, [0, 0x21, 0, 0, 0, 5, 0, 0, 0, 10])
  sound = [exchange_rate(1, 1_000_000_000), time_offset(1, 0)]
  calls = [call(1, [charge(1, 1, 1)]), call(1, [charge(5, 10, 7)])]
  outcome = run(batch_of([broken, sound[0], sound[1]], calls).bytes())
  expect outcome.accepted?.file == batch_of(sound, calls[..1]).bytes()
  expect outcome.report.entry_faults.map(fault => fault.line())
    == ["/header/exchange_rate[1] at byte 65: bad_length: a field runs past the end of the entry"]
  expect outcome.report.call_faults[1].map(fault => fault.reason) == [:undefined_code]
}

// A return file's bytes, apart from its faults.
fn without_faults(return_file: [u8]) -> List<u8> {
  records = wire.decode(return_file, "RRET").filter(record => not record.is_group(:fault))
  wire.encode(records, "RBAT")
}

test "a stray in an unused entry keeps the whole header, though no call is returned" {
  stray = each(number(:amount, 5), raw(Kind.offset_code.tag, [9]), raw(Kind.rate_code.tag, []))
  entries = [
    exchange_rate(7, 1_000_000_000),
    group(:time_offset, [stray, number(:minutes, 0)]),
    time_offset(8, 0),
  ]
  outcome = run(batch_of(entries, [call(8, [charge(5, 7, 5)])]).bytes())
  expect without_faults(outcome.return_file) == batch_of(entries, []).bytes()
  expect outcome.accepted?.file
    == batch_of([exchange_rate(1, 1_000_000_000), time_offset(1, 0)], [call(1, [charge(5, 1, 5)])])
      .bytes()
}

test "a wrong size that isn't a code's leaves the return file renumbered" {
  short = raw(Kind.amount.tag, [5])
  entries = [exchange_rate(6, 1), exchange_rate(7, 1), time_offset(8, 0)]
  outcome = run(batch_of(entries, [call(8, [charge(0, 7, 0, [short])])]).bytes())
  expect without_faults(outcome.return_file)
    == batch_of([exchange_rate(1, 1), time_offset(1, 0)], [call(1, [charge(0, 1, 0, [short])])])
      .bytes()
}

test "a trailer's misplaced records follow its new totals, and nothing else of it does" {
  right =
    batch_of([exchange_rate(7, 1_000_000_000), time_offset(8, 0)], [call(8, [charge(5, 7, 5)])])

  // The last one isn't looked into, so its bad length is no fault.
  misplaced = [number(:amount, 9), right.trailer, right.calls[0], raw(Kind.call.tag, [1])]
  trailer = group(:trailer, [
    misplaced[0],
    number(:call_count, 2),
    raw(0x7f01, [1]),
    misplaced[1],
    raw(Kind.total_tax.tag, [0]),
    misplaced[2],
    misplaced[3],
  ])
  outcome = run(Batch { ..right, trailer }.bytes())
  expect without_faults(outcome.return_file)
    == Batch { ..right, trailer: group(:trailer, right.trailer.children() + misplaced) }.bytes()
}
