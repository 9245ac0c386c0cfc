// These tests run the real main on a simulated machine.
import server/scenarios { CommandResult, read_file, run_command, write_file }
import ./record { group, number, raw, text }

fn with_tool(scene: fn()) { scenarios.run(main, autostart: false, scene) }

test "show lists each record at its offset" with scenarios {
  call = group(:call, [
    text(:subscriber, "123456"),
    number(:start, 86_461),
    group(:charge, [number(:amount, -5), raw(0x7f01, [1, 0xab])]),
  ])
  with_tool(() => {
    write_file("in", wire.encode([call], wire.batch_magic))
    expect run_command("show in").stdout.lines() == [
      "       4  call",
      "      10    subscriber \"123456\"",
      "      22    start 86461 (1970-01-02 00:01:01)",
      "      36    charge",
      "      42      amount -5",
      "      52      unknown_7f01 <01ab>",
    ]
  })
}

test "a missing file is trouble, and an unreadable one is spoiled" with scenarios {
  with_tool(() => {
    expect run_command("show in")
      == CommandResult { exit_code: 2, stderr: "roamsplit: \"in\": no such file or folder\n" }
    write_file("in", "hello")
    expect run_command("show in") == CommandResult {
      exit_code: 3,
      stderr: "roamsplit: / at byte 0: not_a_batch: doesn't begin with RBAT\n",
    }
  })
}

test "sample makes a new file, and never replaces one" with scenarios {
  with_tool(() => {
    expect run_command("sample in --calls 3") == CommandResult {}
    expect run_command("show in").stdout.contains("call_count 3\n")
    write_file("mine", "precious")
    expect run_command("sample mine").exit_code == 2
    expect read_file("mine") == "precious"
    expect run_command("sample other --calls -1").exit_code == 2
  })
}
