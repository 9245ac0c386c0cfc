// Each command by itself, run as the real main on a simulated machine.
import server/scenarios {
  CommandResult, check_all_or_nothing, check_concurrent, read_file, read_file_bytes, run_command,
  write_file,
}
import ./builders { batch_of, call, charge, exchange_rate, time_offset }
import ./model
import ./record { group, number, raw, text }

pub fn with_tool(scene: fn()) { scenarios.run(main, autostart: false, scene) }

test "show lists each record at its offset" with scenarios {
  shown = group(:call, [
    text(:subscriber, "123456"),
    number(:start, 86_461),
    group(:charge, [number(:amount, -5), raw(0x7f01, [1, 0xab])]),
  ])
  with_tool(() => {
    write_file("in", wire.encode([shown], wire.batch_magic))
    expect run_command("show in").stdout.lines() == [
      "       4  call",
      "      10    subscriber \"123456\"",
      "      22    start 86461 (1970-01-02 00:01:01)",
      "      36    charge",
      "      42      amount -5",
      "      52      unknown_7f01 <01ab>",
    ]
  })
}

test "a missing file is trouble, and an unreadable one is spoiled" with scenarios {
  with_tool(() => {
    expect run_command("show in")
      == CommandResult { exit_code: 2, stderr: "roamsplit: \"in\": no such file or folder\n" }
    write_file("in", "hello")
    expect run_command("show in") == CommandResult {
      exit_code: 3,
      stderr: "roamsplit: / at byte 0: not_a_batch: doesn't begin with RBAT\n",
    }
  })
}

test "sample makes a new file, and never replaces one" with scenarios {
  with_tool(() => {
    expect run_command("sample in --calls 3") == CommandResult {}
    expect run_command("show in").stdout.contains("call_count 3\n")
    write_file("mine", "precious")
    expect run_command("sample mine").exit_code == 2
    expect read_file("mine") == "precious"
    expect run_command("sample other --calls -1").exit_code == 2
  })
}

test "sample takes any sequence number that a batch can have, and no other" with scenarios {
  with_tool(() => {
    expect run_command("sample first --calls 0") == CommandResult {}
    expect run_command("show first").stdout.contains("sequence 1\n")
    expect run_command("sample last --sequence 2147483647") == CommandResult {}
    expect run_command("show last").stdout.contains("sequence 2147483647\n")
    for wrong in ["0", "-1", "2147483648"] {
      expect run_command("sample in --sequence {wrong}").exit_code == 2
    }

    expect read_file_bytes("in") is none
  })
}

test "sample can't plant a duplicate batch" with scenarios {
  with_tool(() => {
    expect run_command("sample in --fault duplicate-batch").exit_code == 2
    expect read_file_bytes("in") is none
  })
}

test "check names each fault, and its exit code says how bad they are" with scenarios {
  with_tool(() => {
    _ = run_command("sample sound")
    expect run_command("check sound")
      == CommandResult { stdout: "0 faults, spoiling 0 of 10 calls\n" }

    _ = run_command("sample faulty --fault missing --fault bad_entry")
    faulty = run_command("check faulty")
    expect faulty.exit_code == 1
      and faulty.stdout.lines() == [
        "entry /header/time_offset[4]/minutes at byte 393: bad_value: 1440 isn't from -720 to 840",
        "call  /call[3]/duration at byte 659: missing: the call needs one",
        "call  /call[8]/offset_code at byte 1491: bad_entry: the time_offset with code 115 is faulty",
        "3 faults, spoiling 2 of 10 calls",
      ]

    write_file("empty", "")
    expect run_command("check empty") == CommandResult {
      exit_code: 3,
      stdout: "batch / at byte 0: not_a_batch: doesn't begin with RBAT\n"
        + "1 fault, and the whole batch is spoiled\n",
    }
  })
}

test "check finds each fault that sample plants" with scenarios {
  reason = each(Reason.all.filter(other => other != :duplicate_batch))
  with_tool(() => {
    expect run_command("sample in --calls 0 --fault {reason}").exit_code == 2
    expect run_command("sample in --fault {reason}") == CommandResult {}
    checked = run_command("check in")
    expect checked.stdout.contains(": {reason}: ")
    if reason is :not_a_batch | :bad_length | :wrong_total {
      expect checked.exit_code == 3
    } else {
      calls = if reason == :duplicate_call { 11 } else { 10 }
      expect checked.exit_code == 1 and checked.stdout.ends_with("spoiling 1 of {calls} calls\n")
    }
  })
}

test "split saves its three files, and shows that the charges add up" with scenarios {
  with_tool(() => {
    _ = run_command("sample in --fault wrong-tax")
    done = run_command("split in out")
    expect done.exit_code == 1
    expect done.stdout.lines()[2..] == [
      "2 faults, spoiling 1 of 10 calls",
      "                calls      charges       amount          tax",
      "accepted            9           13        12881         1248",
      "returned            1            2         2844          570",
      "original           10           15        15725         1818",
    ]
    expect run_command("check out/accepted.rbat")
      == CommandResult { stdout: "0 faults, spoiling 0 of 9 calls\n" }
    expect run_command("show out/returned.rret").stdout
      .contains("path \"/call[6]/charge[1]/tax[1]/tax_amount\"")
    expect read_file("out/sent_sequence.txt") == "1\n"
  })
}

const entry_returned: [u8] = embed "golden/entry_returned.txt"

test "in the return file, a bad entry is still bad and an undefined code still has no entry"
    with scenarios {
  with_tool(() => {
    expect run_command("sample day.rbat --calls 3 --fault bad-entry --fault undefined-code")
      == CommandResult {}
    expect run_command("split day.rbat out") == CommandResult {
      exit_code: 1,
      stdout: """
        entry /header/time_offset[4]/minutes at byte 393: bad_value: 1440 isn't from -720 to 840
        call  /call[1]/offset_code at byte 444: bad_entry: the time_offset with code 115 is faulty
        call  /call[3]/offset_code at byte 700: undefined_code: no time_offset has code 99
        3 faults, spoiling 2 of 3 calls
                        calls      charges       amount          tax
        accepted            1            1           98            8
        returned            2            2         2686          215
        original            3            3         2784          223

        """,
    }

    expect run_command("show out/returned.rret")
      == CommandResult { stdout: entry_returned.utf8_lossy() }
    expect run_command("split day.rbat out")
      == CommandResult { exit_code: 2, stderr: "roamsplit: out: it already exists\n" }
  })
}

test "a bad entry that no call uses makes the exit code 1, and every call is accepted"
    with scenarios {
  sound = [exchange_rate(1, 1_000_000_000), time_offset(1, 0)]
  calls = [call(1, [charge(5, 1, 5)])]
  with_tool(() => {
    write_file("in", batch_of([sound[0], exchange_rate(2, 0), sound[1]], calls).bytes())
    for command in ["check in", "split in out"] {
      done = run_command(command)
      expect done.exit_code == 1 and done.stdout.lines()[1] == "1 fault, spoiling 0 of 1 call"
    }

    expect read_file_bytes("out/accepted.rbat") == batch_of(sound, calls).bytes()
    expect run_command("show out/returned.rret").stdout.contains("scope \"entry\"")
  })
}

test "split saves just what split.run made, and check gives the same verdict" (
  seed: Int,
  is_spoiled: Bool,
) with scenarios {
  var file = model.make(seed).file
  if is_spoiled {
    file[model.top(file, 0x03)[0].tagged(0x80)[0].offset + 6] ^= 1
  }

  outcome = split.run(file)
  with_tool(() => {
    write_file("in", file)
    checked = run_command("check in")
    done = run_command("split in out")
    expect read_file_bytes("out/accepted.rbat") == outcome.accepted?.file
    expect read_file_bytes("out/returned.rret") == outcome.return_file
    expect read_file_bytes("in") == file

    listed = model.faults(outcome.return_file)
    expect done.exit_code == if is_spoiled { 3 } else if listed.is_empty() { 0 } else { 1 }
    expect checked.exit_code == done.exit_code and done.stdout.starts_with(checked.stdout)
    lines = checked.stdout.lines()
    expect lines.size == listed.size + 1
    for index, fault in listed {
      expect lines[index].starts_with(
        "{fault.scope.pad_end(5)} {fault.path} at byte {fault.offset}: {fault.reason}: "
      )
    }
  })
}

test "a spoiled batch leaves only a return file" with scenarios {
  reason = each("wrong-total", "bad-length")
  with_tool(() => {
    _ = run_command("sample in --fault {reason}")
    expect run_command("split in out").exit_code == 3
    expect read_file_bytes("out/accepted.rbat") is none
    expect run_command("show out/returned.rret").stdout.contains("scope \"batch\"")
  })
}

test "a file that isn't a batch goes back whole, with no totals" with scenarios {
  with_tool(() => {
    write_file("mail.rbat", "Not a batch.\n")
    expect run_command("split mail.rbat back") == CommandResult {
      exit_code: 3,
      stdout: "batch / at byte 0: not_a_batch: doesn't begin with RBAT\n"
        + "1 fault, and the whole batch is spoiled\n",
    }

    shown = run_command("show back/returned.rret")
    expect shown.exit_code == 0
    expect shown.stdout.lines() == [
      "       4  fault",
      "      10    scope \"batch\"",
      "      21    reason \"not_a_batch\"",
      "      38    path \"/\"",
      "      45    offset 0",
      "      59    detail \"doesn't begin with RBAT\"",
      "      88  original (13 bytes)",
    ]
  })
}

test "split never replaces its input or an earlier split" with scenarios {
  with_tool(() => {
    _ = run_command("sample in --fault missing")
    _ = run_command("split in out")
    names = ["in", "out/accepted.rbat", "out/returned.rret"]
    before = names.map(name => read_file_bytes(name))
    expect run_command("split in in").exit_code == 2
    expect run_command("split out/accepted.rbat out")
      == CommandResult { exit_code: 2, stderr: "roamsplit: out: it already exists\n" }
    expect names.map(name => read_file_bytes(name)) == before
  })
}

test "whatever fails, there are all three files or none" with scenarios {
  with_tool(() => {
    _ = run_command("sample in --calls 2")
    check_all_or_nothing("split in out", reads: [
      "show out/accepted.rbat",
      "show out/sent_sequence.txt",  // This exits with 3 if it's there, and 2 if it isn't.
      "show out/returned.rret",
    ])
  })
}

test "two splits into one folder don't mix their files" with scenarios {
  with_tool(() => {
    _ = run_command("sample first --calls 2")
    _ = run_command("sample second --calls 3 --fault missing")
    check_concurrent("split first out", "split second out", reads: [
      "show out/accepted.rbat",
      "show out/returned.rret",
    ])
  })
}

test "any other option that's repeated has its last value" with scenarios {
  with_tool(() => {
    expect run_command("sample in --sequence 40 --sequence 41") == CommandResult {}
    expect run_command("split in out --sequence 6 --sequence 7").exit_code == 0
    expect read_file("out/sent_sequence.txt") == "41\n"
    expect run_command("show out/accepted.rbat").stdout.contains("sequence 7\n")
  })
}
