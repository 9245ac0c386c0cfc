// What `split --sequence` does. history.tests has what it means for later batches.
import server/scenarios {
  CommandResult, check_all_or_nothing, read_file, read_file_bytes, run_command, write_file,
}
import ./builders { batch_of, with_own }
import ./commands { with_history }
import ./main { with_tool }
import ./record { group, number, raw }

const numbered_returned: [u8] = embed "golden/numbered_returned.txt"

test "the accepted batch gets my number, the return file keeps theirs, and a copy counts once"
    with scenarios {
  report = CommandResult {
    exit_code: 1,
    stdout: """
      call  /call[2]/charge[1]/tax[1]/tax_amount at byte 623: wrong_tax: is 9, but the tax rate gives 8
      1 fault, spoiling 1 of 3 calls
                      calls      charges       amount          tax
      accepted            2            2         2686          215
      returned            1            1           98            9
      original            3            3         2784          224

      """,
  }

  with_history(() => {
    expect run_command("sample day.rbat --calls 3 --sequence 41 --fault wrong-tax")
      == CommandResult {}
    expect run_command("split day.rbat out --sequence 7") == report
    expect run_command("check out/accepted.rbat")
      == CommandResult { stdout: "0 faults, spoiling 0 of 2 calls\n" }
    expect run_command("show out/accepted.rbat").stdout.contains("sequence 7\n")
    expect run_command("show out/returned.rret")
      == CommandResult { stdout: numbered_returned.utf8_lossy() }
    expect read_file("out/sent_sequence.txt") == "41\n"

    expect run_command("split day.rbat splits/day") == report
    expect run_command("split day.rbat splits/copy") == report
    expect read_file("splits/day/sent_sequence.txt") == "41\n"
    expect run_command("check day.rbat --history splits") == CommandResult {
      exit_code: 3,
      stdout: """
        earlier batches: 1
        batch /header/sequence at byte 32: duplicate_batch: batch 41 was already accepted
        call  /call[2]/charge[1]/tax[1]/tax_amount at byte 623: wrong_tax: is 9, but the tax rate gives 8
        2 faults, and the whole batch is spoiled

        """,
    }
  })
}

test "split takes any sequence number and no other, and check takes none" with scenarios {
  with_tool(() => {
    _ = run_command("sample in --calls 0 --sequence 41")
    for right in ["1", "2147483647"] {
      expect run_command("split in {right} --sequence {right}").exit_code == 0
      expect run_command("show {right}/accepted.rbat").stdout.contains("sequence {right}\n")
    }

    for wrong in ["0", "-1", "2147483648", "1.5", "seven", ""] {
      done = run_command("split in out --sequence {wrong}")
      expect done.exit_code == 2 and done.stdout == "" and done.stderr.contains("sequence")
    }

    expect read_file_bytes("out/returned.rret") is none
    expect run_command("check in --sequence 7").exit_code == 2
    expect run_command("split --help").stdout.contains("--sequence N")
  })
}

test "--sequence doesn't mend a sequence that's missing or faulty" with scenarios {
  sound = batch_of([], [])
  others = sound.header.children().filter(field => field.tag() != Kind.sequence.tag)
  faulty = each(
    Batch { ..sound, header: group(:header, others) },
    with_own(sound, number(:sequence, 0)),
    with_own(sound, raw(Kind.sequence.tag, [1])),
    batch_of([number(:sequence, 1)], []),
  )
  with_tool(() => {
    write_file("in", faulty.bytes())
    done = run_command("split in out --sequence 7")
    expect done.exit_code == 3 and done == run_command("split in plain")
    expect read_file_bytes("out/returned.rret") == read_file_bytes("plain/returned.rret")
    expect read_file_bytes("out/accepted.rbat") is none
    expect read_file_bytes("out/sent_sequence.txt") is none
  })
}

test "whatever fails, a numbered batch isn't saved without the partner's number" with scenarios {
  with_history(() => {
    _ = run_command("sample in --calls 1 --sequence 41")
    check_all_or_nothing("split in splits/a --sequence 7", reads: [
      "show splits/a/accepted.rbat",
      "show splits/a/returned.rret",
      "check in --history splits",
    ])
  })
}
