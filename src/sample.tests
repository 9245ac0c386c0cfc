import ./batch
import ./check
import ./model

test "a sample has the calls that were asked for, and depends only on its seed" (
  calls: u8,
  seed: Int,
) {
  file = build(calls, seed)
  expect batch.read(file).calls.size == calls
  expect file == build(calls, seed)
}

expect build(3, 1) != build(3, 2)

// A batch's local amounts, amounts and taxes, in their order.
fn money_in(records: [Record]) -> List<Int> {
  records.flat_map(record => match record.body {
    :number(:local_amount | :amount | :tax_amount, value) => [value]
    else => money_in(record.children())
  })
}

test "a credit sample has every amount negated, and no faults" (seed: Int) {
  credits = batch.read(build(5, seed, is_credit: true))
  expect money_in(credits.calls) == money_in(batch.read(build(5, seed)).calls).map(value => -value)
  expect check.report(credits).fault_count() == 0
}

test "a credit is negated before its fault is planted" {
  expect money_in(batch.read(build(1, 1, [:wrong_tax], is_credit: true)).calls)[1..] == [-683, -60]
}

test "each duplicate is an exact copy of its call, after the last call" {
  plain = model.top(build(4, 1), 0x02).map(call => call.content)
  expect model.top(build(4, 1, [:duplicate_call, :duplicate_call]), 0x02).map(call => call.content)
    == plain + [plain[1], plain[3]]
}
