import ./batch
import ./builders {
  batch_of, call, charge, exchange_rate, tax, tax_rate, time_offset, with_field, with_own,
}
import ./check
import ./history { history_of }
import ./record { Record, group, number, raw, text }

fn entries() -> List<Record> {
  [
    exchange_rate(1, 1_000_000_000),
    exchange_rate(2, 1_000_000_000),
    tax_rate(1, 1_000_000),
    time_offset(1, 0),
    time_offset(2, 60),
  ]
}

fn priced(amount: Int) -> Record { call(1, [charge(amount, 1, amount)]) }

// For each call, the detail of its duplicate_call, or the reason of any other fault.
fn verdicts(made: Batch, earlier: [Batch] = []) -> List<Text> {
  checked(made, earlier).1.call_faults.map(faults => {
    faults
      .map(fault => if fault.reason == :duplicate_call { fault.detail } else { "{fault.reason}" })
      .join(", ")
  })
}

fn verdicts_on(calls: [Record]) -> List<Text> { verdicts(batch_of(entries(), calls)) }

test "a call is known by its subscriber, its duration and its start in UTC" {
  same = "already billed in /call[1]"
  cases: List<(Record, Str)> = [
    (priced(5), same),
    (call(2, [charge(5, 1, 5)], start: 3600), same),
    (call(1, [charge(7, 2, 7), charge(1, 1, 1), raw(0x7f01, [1])]), same),
    (call(2, [charge(5, 1, 5)]), ""),
    (with_field(priced(5), number(:start, 1)), ""),
    (with_field(priced(5), number(:duration, 61)), ""),
    (with_field(priced(5), text(:subscriber, "123457")), ""),
    (with_field(priced(5), text(:subscriber, "0123456")), ""),
  ]
  for (second, expected) in cases { expect verdicts_on([priced(5), second]) == ["", expected] }
}

test "a call is a credit just if its amounts, without taxes, come to less than zero" {
  cases: List<(List<Record>, Bool)> = [
    ([charge(0, 1, 0)], false),
    ([charge(-1, 1, -1)], true),
    ([charge(-5, 1, -5, [tax(1, -5)]), charge(5, 1, 5)], false),
    ([charge(5, 1, 5, [tax(1, 5)]), charge(-6, 1, -6)], true),
  ]
  for (charges, is_credit) in cases {
    expect verdicts_on([priced(-9), call(1, charges)])
      == ["", if is_credit { "already credited in /call[1]" } else { "" }]
  }
}

test "bills and credits take turns, and a duplicate names the latest call that was accepted" {
  expect verdicts_on([5, 5, 5, -5, -5, 6, 5].map(amount => priced(amount))) == [
    "",
    "already billed in /call[1]",
    "already billed in /call[1]",
    "",
    "already credited in /call[4]",
    "",
    "already billed in /call[6]",
  ]
}

test "a call with another fault is no duplicate, and makes none" {
  wrong = call(1, [charge(5, 1, 6)])
  expect verdicts_on([wrong, priced(5), wrong]) == ["wrong_amount", "", "wrong_amount"]
}

test "a credit that's returned doesn't let a second bill through" {
  calls = [priced(5), call(1, [charge(-5, 3, -5)]), priced(6)]
  expect verdicts(batch_of(entries() + [exchange_rate(3, 0)], calls))
    == ["", "bad_entry", "already billed in /call[1]"]
}

test "a spoiled batch has no duplicate calls" {
  made = batch_of(entries(), [priced(5), priced(5)])
  expect verdicts(Batch { ..made, trailer: group(:trailer, []) }) == ["", ""]
}

// ## Against a history

// Returns how many earlier batches count, and the report.
fn checked(made: Batch, earlier: [Batch]) -> (Int, check.Report) {
  sent = batch.read(made.bytes())
  history = history_of(sent, earlier)
  (history.batch_count(), check.report(sent, history))
}

test "only a batch with the same sender and recipient counts, if they're sound" {
  plain = batch_of([], [])
  swapped = with_own(with_own(plain, text(:sender, "HOME1")), text(:recipient, "VISIT"))
  cases: List<(Batch, Int, List<Text>)> = [
    (plain, 1, ["duplicate_batch"]),
    (with_own(plain, number(:sequence, 2)), 1, []),
    (with_own(plain, text(:sender, "OTHER")), 0, []),
    (with_own(plain, text(:recipient, "OTHER")), 0, []),
    (swapped, 0, []),
    (with_own(plain, text(:sender, "visit")), 0, ["bad_value"]),
    (batch_of([text(:recipient, "HOME1")], []), 0, ["repeated"]),
    (batch_of([number(:sequence, 1)], []), 1, ["repeated"]),
  ]
  for (made, count, reasons) in cases {
    (found_count, report) = checked(made, [plain])
    expect found_count == count
    expect report.batch_faults.map(fault => "{fault.reason}") == reasons
  }
}

test "a duplicate batch is listed among the other faults, and has no duplicate calls" {
  made = batch_of(entries(), [priced(5), priced(5)])
  (_, report) = checked(with_own(made, text(:currency, "?")), [made])
  expect report.batch_faults.map(fault => fault.path) == ["/header/sequence", "/header/currency"]
  expect checked(made, [made]).1.call_faults == [[], []]
}

fn sent_with(sequence: Int, amounts: [Int]) -> Batch {
  with_own(batch_of(entries(), amounts.map(amount => priced(amount))), number(:sequence, sequence))
}

test "the history's counts say what a call was last, and its highest number says where" {
  cases: List<(List<Batch>, Str, Str)> = [
    ([], "", ""),
    ([sent_with(7, [5])], "already billed in batch 7", ""),
    ([sent_with(7, [-5])], "", "already credited in batch 7"),
    ([sent_with(7, [5]), sent_with(3, [-5])], "", "already credited in batch 3"),
    ([sent_with(7, [-5, 5])], "", "already credited in batch 7"),
    ([sent_with(7, [5]), sent_with(8, [-5]), sent_with(2, [5])], "already billed in batch 7", ""),
    ([sent_with(2, [5]), sent_with(8, [-5]), sent_with(7, [5])], "already billed in batch 7", ""),

    // An earlier version accepted both of these bills, so both count.
    ([sent_with(7, [5, 5]), sent_with(8, [-5])], "already billed in batch 7", ""),
    ([with_own(sent_with(7, [5]), text(:sender, "OTHER"))], "", ""),
  ]
  for (earlier, of_bill, of_credit) in cases {
    expect verdicts(sent_with(1, [6]), earlier) == [of_bill]
    expect verdicts(sent_with(1, [-6]), earlier) == [of_credit]
  }
}

test "a copy counts once, but a batch that differs in one byte is no copy" {
  bills = [sent_with(1, [5]), sent_with(3, [5])]
  credit = with_own(sent_with(2, [-5]), text(:currency, "EUR"))
  new = sent_with(4, [5])
  expect checked(new, bills + [credit, credit]).0 == 3
  expect verdicts(new, bills + [credit, credit]) == ["already billed in batch 3"]

  other_credit = with_own(credit, text(:currency, "EUS"))
  expect checked(new, bills + [credit, other_credit]).0 == 4
  expect verdicts(new, bills + [credit, other_credit]) == [""]
}

test "once a batch has accepted a call, that decides and not the history" {
  expect verdicts(sent_with(1, [5, 5, -5, 6, 6]), [sent_with(7, [5])]) == [
    "already billed in batch 7",
    "already billed in batch 7",
    "",
    "",
    "already billed in /call[4]",
  ]
}

test "an earlier call's start is worked out by its own batch's table" {
  earlier =
    batch_of([exchange_rate(1, 1), time_offset(1, -60)], [call(1, [charge(0, 1, 0)], start: 0)])
  calls = [call(1, [charge(5, 1, 5)], start: 0), call(1, [charge(5, 1, 5)], start: 3600)]
  expect verdicts(with_own(batch_of(entries(), calls), number(:sequence, 2)), [earlier])
    == ["", "already billed in batch 1"]
}
