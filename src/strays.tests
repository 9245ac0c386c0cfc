// What split does with records that are in the wrong place, and codes of the wrong size.
import server/scenarios { CommandResult, run_command, write_file }
import ./builders { charge, tax, tax_rate, time_offset }
import ./layout { Kind }
import ./main { with_tool }
import ./record { group, number, raw, text }

fn padding(size: Size) -> Record { raw(0x0100, ".".repeat(size)) }

// Tax code 1 is 7%, and code 2 is 20%.
fn swiss_header(in_first_tax_rate: [Record], padding_size: Size) -> Record {
  group(:header, [
    text(:sender, "VISIT"),
    text(:recipient, "HOME1"),
    number(:sequence, 1),
    text(:currency, "EUR"),
    number(:cutoff, 1_795_162_112),
    group(:exchange_rate, [number(:rate_code, 10), text(:currency, "CHF"), number(:rate, 1 << 30)]),
    group(:tax_rate, tax_rate(1, 70_000).children() + in_first_tax_rate),
    tax_rate(2, 200_000),
    time_offset(7, 60),
    padding(padding_size),
  ])
}

fn swiss_call(subscriber: Str, more: [Record]) -> Record {
  own: List<Record> = [
    text(:subscriber, subscriber),
    number(:start, 1_786_707_968),
    number(:offset_code, 7),
    number(:duration, 60),
  ]
  group(:call, own + more)
}

const tax_returned: [u8] = embed "golden/tax_returned.txt"

test "a misplaced tax and a long tax_code still point to 7% in the return file" with scenarios {
  long_code = raw(Kind.tax_code.tag, u64(1).be_bytes())
  calls = [
    swiss_call("001010000000001", [charge(100, 10, 107, [tax(2, 21)]), tax(1, 7), padding(107)]),
    swiss_call("001011", [charge(50, 10, 54, [group(:tax, [long_code, number(:tax_amount, 11)])])]),
  ]
  sent = Batch { header: swiss_header([], 78), calls, trailer: group(:trailer, []) }
  with_tool(() => {
    write_file("tax.rbat", sent.bytes())
    done = run_command("split tax.rbat out")
    expect done.exit_code == 3
    expect done.stdout.lines() == [
      "batch /trailer/call_count at byte 646: missing: the trailer needs one",
      "batch /trailer/charge_count at byte 646: missing: the trailer needs one",
      "batch /trailer/total_amount at byte 646: missing: the trailer needs one",
      "batch /trailer/total_tax at byte 646: missing: the trailer needs one",
      "call  /call[1]/tax[1] at byte 389: misplaced: doesn't belong in the call",
      "call  /call[2]/charge[1]/tax[1]/tax_code at byte 622: wrong_size: "
        + "an int32 can't have a length of 8",
      "6 faults, and the whole batch is spoiled",
      "                calls      charges       amount          tax",
      "accepted            0            0            0            0",
      "returned            2            2          161           32",
      "original            2            2          161           32",
    ]
    expect run_command("show out/returned.rret")
      == CommandResult { stdout: tax_returned.utf8_lossy() }
  })
}

fn stray_call(amount: Int) -> Record {
  group(:call, [text(:subscriber, "001011"), group(:charge, [number(:amount, amount)])])
}

const stray_returned: [u8] = embed "golden/stray_returned.txt"

test "a call in the trailer, and one in an unused entry, are in the return file" with scenarios {
  sent = Batch {
    header: swiss_header([stray_call(11)], 44),
    calls: [swiss_call("001011", [charge(100, 10, 107, [tax(2, 21)])])],
    trailer: group(:trailer, [stray_call(22), raw(0x0101, "x")]),
  }

  with_tool(() => {
    write_file("stray.rbat", sent.bytes())
    done = run_command("split stray.rbat out")
    expect done.exit_code == 3
    expect done.stdout.lines() == [
      "batch /trailer/call_count at byte 380: missing: the trailer needs one",
      "batch /trailer/charge_count at byte 380: missing: the trailer needs one",
      "batch /trailer/total_amount at byte 380: missing: the trailer needs one",
      "batch /trailer/total_tax at byte 380: missing: the trailer needs one",
      "batch /trailer/call[1] at byte 386: misplaced: doesn't belong in the trailer",
      "entry /header/tax_rate[1]/call[1] at byte 130: misplaced: doesn't belong in the tax_rate",
      "6 faults, and the whole batch is spoiled",
      "                calls      charges       amount          tax",
      "accepted            0            0            0            0",
      "returned            1            1          107           21",
      "original            1            1          107           21",
    ]
    expect run_command("show out/returned.rret")
      == CommandResult { stdout: stray_returned.utf8_lossy() }
  })
}

const day_returned: [u8] = embed "golden/day_returned.txt"
const day_accepted: [u8] = embed "golden/day_accepted.txt"

test "the accepted batch is renumbered even when the return file isn't" with scenarios {
  with_tool(() => {
    expect run_command("sample day.rbat --calls 2 --seed 1 --fault misplaced") == CommandResult {}
    done = run_command("split day.rbat out")
    expect done.exit_code == 1
    expect done.stdout.lines() == [
      "call  /call[2]/sequence at byte 633: misplaced: doesn't belong in the call",
      "1 fault, spoiling 1 of 2 calls",
      "                calls      charges       amount          tax",
      "accepted            1            1          683           61",
      "returned            1            1           98            8",
      "original            2            2          781           69",
    ]
    expect run_command("show out/returned.rret")
      == CommandResult { stdout: day_returned.utf8_lossy() }
    expect run_command("show out/accepted.rbat")
      == CommandResult { stdout: day_accepted.utf8_lossy() }
  })
}
