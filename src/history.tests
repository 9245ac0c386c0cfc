// Which earlier batches count for check and split, and what they then return.
import random
import server/scenarios { CommandResult, read_file_bytes, remove_file, run_command, write_file }
import ./commands {
  bill_and_credit, expect_refused, make_folder, sequence_option, split_sample, with_history,
}
import ./judge
import ./model

// For the tests that need no disk. None of these batches has a sent_sequence.txt.
pub fn history_of(sent: Batch, earlier: [Batch]) -> History {
  var history = History(sent)
  for file in earlier.map(other => other.bytes()) {
    history.add(check.read_earlier(file), sha256.sha256(file), none)
  }

  history
}

// ## The option

test "any two histories are a wrong command line, however they're written" with scenarios {
  first = each("--history splits", "--history=empty")
  second = each("--history splits", "--history=splits", "--history empty --history splits")
  with_history(() => {
    bill_and_credit()
    make_folder("empty")
    for words in ["43 {first} {second}", "{first} 43 {second}"] {
      expect_refused(words, "--history can only be given once (see --help)")
    }
  })
}

test "a file may be called --history, and the help doesn't offer a second one" with scenarios {
  with_history(() => {
    bill_and_credit()
    expect run_command("split --history splits -- 43 --history").exit_code == 0
    expect not run_command("split --help").stdout.contains("repeated")
  })
}

// ## Batches and calls that were already accepted

test "a batch is accepted once, whatever the order of the sequence numbers" with scenarios {
  with_history(() => {
    expect split_sample("a", "--sequence 7 --seed 1").exit_code == 0
    expect split_sample("b", "--sequence 2 --seed 2").exit_code == 0
    again = split_sample("c", "--sequence 7 --seed 3")
    expect again.exit_code == 3
      and again.stdout.lines()[..3] == [
        "earlier batches: 2",
        "batch /header/sequence at byte 32: duplicate_batch: batch 7 was already accepted",
        "1 fault, and the whole batch is spoiled",
      ]
    expect read_file_bytes("splits/c/accepted.rbat") is none
    expect run_command("show splits/c/returned.rret").stdout.contains("reason \"duplicate_batch\"")
    expect run_command("check c.rbat")
      == CommandResult { stdout: "0 faults, spoiling 0 of 10 calls\n" }
  })
}

test "a spoiled batch can be sent again under its number" with scenarios {
  with_history(() => {
    expect split_sample("spoiled", "--fault wrong-total").exit_code == 3
    mended = split_sample("mended", "--calls 10")
    expect mended.exit_code == 0 and mended.stdout.starts_with("earlier batches: 0\n")
  })
}

test "an unreadable batch has no earlier ones" with scenarios {
  with_history(() => {
    _ = split_sample("a", "--calls 1")
    cut = split_sample("b", "--fault bad-length")
    expect cut.exit_code == 3 and cut.stdout.starts_with("earlier batches: 0\nbatch /trailer")
  })
}

test "resent calls and batches are returned, and credits get through" with scenarios {
  with_history(() => {
    // None of these three is an earlier batch.
    write_file("splits/readme.txt", "Not a split.\n")
    write_file("splits/spoiled/returned.rret", "RRET")
    write_file("splits/old/deeper/accepted.rbat", "Too deep to be read.\n")

    expect run_command("sample mon.rbat --calls 4 --fault wrong-tax") == CommandResult {}
    expect run_command("split mon.rbat splits/mon --history splits") == CommandResult {
      exit_code: 1,
      stdout: """
        earlier batches: 0
        call  /call[3]/charge[1]/tax[1]/tax_amount at byte 746: wrong_tax: is 155, but the tax rate gives 154
        1 fault, spoiling 1 of 4 calls
                        calls      charges       amount          tax
        accepted            3            4         2126          247
        returned            1            1         2003          155
        original            4            5         4129          402

        """,
    }

    expect run_command("check mon.rbat --history splits") == CommandResult {
      exit_code: 3,
      stdout: """
        earlier batches: 1
        batch /header/sequence at byte 32: duplicate_batch: batch 1 was already accepted
        call  /call[3]/charge[1]/tax[1]/tax_amount at byte 746: wrong_tax: is 155, but the tax rate gives 154
        2 faults, and the whole batch is spoiled

        """,
    }

    expect run_command("sample tue.rbat --calls 10 --sequence 2 --fault duplicate-call")
      == CommandResult {}
    expect run_command("split tue.rbat splits/tue --history splits") == CommandResult {
      exit_code: 1,
      stdout: """
        earlier batches: 1
        call  /call[1] at byte 377: duplicate_call: already billed in batch 1
        call  /call[2] at byte 510: duplicate_call: already billed in batch 1
        call  /call[4] at byte 756: duplicate_call: already billed in batch 1
        call  /call[11] at byte 1927: duplicate_call: already billed in /call[6]
        4 faults, spoiling 4 of 11 calls
                        calls      charges       amount          tax
        accepted            7           11        13599         1569
        returned            4            6         4970          815
        original           11           17        18569         2384

        """,
    }

    expect run_command("sample wed.rbat --calls 2 --sequence 3 --credit --fault duplicate-call")
      == CommandResult {}
    expect run_command("split wed.rbat splits/wed --history splits") == CommandResult {
      exit_code: 1,
      stdout: """
        earlier batches: 2
        call  /call[3] at byte 633: duplicate_call: already credited in /call[2]
        1 fault, spoiling 1 of 3 calls
                        calls      charges       amount          tax
        accepted            2            2         -781          -69
        returned            1            1          -98           -8
        original            3            3         -879          -77

        """,
    }

    write_file("day.rbat", "Not a batch.\n")
    write_file("splits/cut/accepted.rbat", "RBAT")
    expect_refused(
      "day.rbat --history splits",
      "splits/cut/accepted.rbat: /header at byte 4: missing: the file ends without one",
    )
  })
}

// Checks a split's report against the judge. `earlier` has the accepted batches that count.
fn expect_judged(made: model.Made, earlier: [List<u8>], done: CommandResult, accepted: [u8]?) {
  expect done.stdout.starts_with("earlier batches: {earlier.size}\n")
  is_repeat = earlier.any(other => judge.sequence(other) == judge.sequence(made.file))
  expect (done.exit_code == 3) == is_repeat and done.stdout.contains("duplicate_batch") == is_repeat
  expect (accepted is none) == is_repeat

  duplicates = if is_repeat {
    List<(Int, Text)>()
  } else {
    judge.duplicate_calls(made.file, earlier)
  }

  var lines = List<Text>(), kept = List<Text>()
  for index, call in model.top(made.file, 0x02) {
    if duplicates.first_where(found => found.0 == call.offset) is some((offset, detail)) {
      lines.push("call  /call[{index + 1}] at byte {offset}: duplicate_call: {detail}")
    } else if made.is_sound[index] {
      kept.push(model.meanings(made.file)[index])
    }
  }

  expect done.stdout.lines().filter(line => line.contains("duplicate_call")).join("\n")
    == lines.join("\n")
  if accepted is some(file) { expect model.meanings(file) == kept }
}

// Looks only at what was accepted from one sender, and not at the rules for duplicates.
fn expect_nothing_is_paid_twice(accepted: [List<u8>]) {
  expect Set.of(accepted.map(file => judge.sequence(file))).size == accepted.size
  var owed = Map<Text, Int>()
  for booked in accepted.flat_map(file => judge.all_booked(file)) {
    owed.get_or_insert(booked.call, 0) += if booked.is_credit { -1 } else { 1 }
  }

  expect owed.all((_, times) => times <= 1)
}

test "a run of splits into one history agrees with the judge, and pays for nothing twice" (
  seed: Int,
) with scenarios {
  set_time_limit(120s)
  with_history(() => {
    var rng = random.new(seed), accepted = List<List<u8>>()
    for day in 0..8 {
      sender = if rng.below(5) == 0 { "OTHER" } else { "AAAA1" }
      made = model.make(rng.below(1 << 30), rng.between(1, 16), sender)
      write_file("in", made.file)
      checked = run_command("check in --history splits")
      done = run_command("split in splits/{day} --history splits")
      expect checked.exit_code == done.exit_code and done.stdout.starts_with(checked.stdout)

      saved = read_file_bytes("splits/{day}/accepted.rbat")
      expect_judged(
        made,
        accepted.filter(file => judge.have_same_carriers(file, made.file)),
        done,
        saved,
      )
      if saved is some(file) { accepted.push(file) }
      expect_nothing_is_paid_twice(
        accepted.filter(file => judge.have_same_carriers(file, made.file))
      )
    }
  })
}

// ## The partner's numbers, and mine

test "the history knows a split by its sent_sequence.txt, and not by its accepted file"
    with scenarios {
  with_history(() => {
    expect split_sample("a", "--calls 1 --sequence 7").exit_code == 0
    write_file("splits/a/sent_sequence.txt", "41\n")
    resent = split_sample("b", "--calls 1 --sequence 41")
    expect resent.exit_code == 3 and resent.stdout.contains("batch 41 was already accepted\n")
    new = split_sample("c", "--calls 2 --sequence 7")
    expect new.exit_code == 1 and new.stdout.contains("already billed in batch 41\n")
  })
}

test "an accepted file with no sent_sequence.txt goes by its own number" with scenarios {
  with_history(() => {
    write_file("splits/older/returned.rret", "RRET")
    expect run_command("sample splits/older/accepted.rbat --calls 1 --sequence 7")
      == CommandResult {}
    expect run_command("check splits/older/accepted.rbat --history splits") == CommandResult {
      exit_code: 3,
      stdout: """
        earlier batches: 1
        batch /header/sequence at byte 32: duplicate_batch: batch 7 was already accepted
        1 fault, and the whole batch is spoiled

        """,
    }
  })
}

test "my numbers neither let a resent batch through nor spoil a new one" with scenarios {
  with_history(() => {
    expect split_sample("first", "--sequence 41", mine: 7).exit_code == 0
    write_file("splits/first/returned.rret", "It has gone back to the partner.\n")
    resent = split_sample("resent", "--sequence 41", mine: 8)
    expect resent.exit_code == 3 and resent.stdout.contains("batch 41 was already accepted\n")
    expect split_sample("new", "--sequence 7 --seed 2", mine: 41).exit_code == 0
  })
}

test "a corrected bill isn't taken for a copy of the first, though I gave both one number"
    with scenarios {
  with_history(() => {
    expect split_sample("bill", "--calls 1 --sequence 41", mine: 7).exit_code == 0
    expect split_sample("credit", "--calls 1 --sequence 42 --credit", mine: 8).exit_code == 0
    expect split_sample("corrected", "--calls 1 --sequence 43", mine: 7).exit_code == 0
    expect read_file_bytes("splits/corrected/accepted.rbat")
      == read_file_bytes("splits/bill/accepted.rbat")
    expect split_sample("third", "--calls 1 --sequence 44", mine: 9).stdout.lines()[..2] == [
      "earlier batches: 2",
      "call  /call[1] at byte 377: duplicate_call: already billed in batch 43",
    ]
    for name in ["bill", "corrected"] {
      expect run_command("check {name}.rbat --history splits").exit_code == 3
    }
  })
}

// ## Copies

fn copy_file(from: Str, to: Str) {
  write_file(to, read_file_bytes(from) else panic("the test made this file"))
}

fn copy_split(from: Str, to: Str) {
  for name in ["accepted.rbat", "returned.rret", "sent_sequence.txt"] {
    if read_file_bytes("splits/{from}/{name}") is some(file) {
      write_file("splits/{to}/{name}", file)
    }
  }
}

test "copying a bill's split or a credit's changes no answer" with scenarios {
  copied = each("bill", "credit", "corrected")
  with_history(() => {
    expect split_sample("bill", "--sequence 1").exit_code == 0
    expect split_sample("credit", "--sequence 2 --credit").exit_code == 0
    expect split_sample("corrected", "--sequence 3").exit_code == 0
    _ = run_command("sample again.rbat --sequence 4")
    before = run_command("check again.rbat --history splits")
    expect before.stdout.starts_with("earlier batches: 3\n")
      and before.stdout.count("already billed in batch 3\n") == 10

    copy_split(copied, "backup")
    copy_split(copied, "old")
    expect run_command("check again.rbat --history splits") == before
  })
}

test "a copy of just a numbered accepted.rbat doesn't count, whatever its folder is called"
    with scenarios {
  folder = each("0-outbox", "outbox")
  with_history(() => {
    bill_and_credit()
    expect run_command("split 43 splits/3 --history splits --sequence 3").exit_code == 0
    copy_file("splits/2/accepted.rbat", "splits/{folder}/accepted.rbat")
    expect run_command("split 44 splits/4 --history splits --sequence 4") == CommandResult {
      exit_code: 1,
      stdout: """
        earlier batches: 3
        call  /call[1] at byte 377: duplicate_call: already billed in batch 43
        1 fault, spoiling 1 of 1 call
                        calls      charges       amount          tax
        accepted            0            0            0            0
        returned            1            1          683           61
        original            1            1          683           61

        """,
    }

    // Nor is my number, which the copy has, taken for the partner's.
    _ = run_command("sample 2 --calls 1 --seed 2 --sequence 2")
    expect run_command("check 2 --history splits").exit_code == 0
  })
}

test "a split with no sent_sequence.txt counts, unless an identical one has that file"
    with scenarios {
  with_history(() => {
    bill_and_credit()
    expect run_command("split 43 splits/3 --history splits").exit_code == 0
    remove_file("splits/3/sent_sequence.txt")
    copy_file("splits/3/accepted.rbat", "splits/outbox/accepted.rbat")
    expect run_command("check 43 --history splits").exit_code == 3
    expect run_command("check 44 --history splits").stdout.lines()[..2] == [
      "earlier batches: 3",
      "call  /call[1] at byte 377: duplicate_call: already billed in batch 43",
    ]

    // This is README.md's limit, and the way to mend it.
    expect run_command("split 44 splits/4 --sequence 43").exit_code == 0
    expect run_command("check 43 --history splits").exit_code == 1
    write_file("splits/3/sent_sequence.txt", "43\n")
    expect run_command("check 43 --history splits").exit_code == 3
  })
}

test "a history that was put together by hand is read by the same rules" with scenarios {
  with_history(() => {
    for mine in 1..=3 {
      write_file("splits/{mine}/sent_sequence.txt", "{40 + mine}\n")
    }

    make_folder("splits/outbox")
    write_file("moved/1/sent_sequence.txt", "41\n")
    for arguments in [
      "splits/1/accepted.rbat --sequence 1",
      "splits/2/accepted.rbat --sequence 2 --credit",
      "splits/3/accepted.rbat --sequence 3",
      "splits/outbox/accepted.rbat --sequence 2 --credit",
      "again.rbat --sequence 44",
    ] {
      expect run_command("sample {arguments} --calls 1") == CommandResult {}
    }

    expect_refused(
      "again.rbat --history moved",
      "\"moved/1/accepted.rbat\": no such file or folder",
    )
    expect_refused(
      "again.rbat --history splits --history empty",
      "--history can only be given once (see --help)",
    )
    done = run_command("split again.rbat out --history splits --sequence 4")
    expect done.exit_code == 1
      and done.stdout.lines()[..2] == [
        "earlier batches: 3",
        "call  /call[1] at byte 377: duplicate_call: already billed in batch 43",
      ]
  })
}

test "a history with my numbers and with copies gives the answers of one with neither" (seed: Int)
    with scenarios {
  set_time_limit(120s)
  with_history(() => {
    var rng = random.new(seed), files = Set<List<u8>>()
    make_folder("plain")

    // There are few batches and few numbers, so that some accepted files come out the same.
    batches = List.filled_by(3, _ => rng.below(1 << 30))
    for day in 0..6 {
      write_file("in", model.make(batches[rng.below(3)], rng.between(1, 8)).file)
      number = if rng.below(4) == 0 { none } else { some(rng.between(1, 2)) }
      plain = run_command("split in plain/{day} --history plain")
      done = run_command("split in splits/{day} --history splits{sequence_option(number)}")
      expect done.exit_code == plain.exit_code
        and done.stdout.lines()[1..] == plain.stdout.lines()[1..]
      expect done.stdout.starts_with("earlier batches: {files.size}\n")
      expect read_file_bytes("splits/{day}/returned.rret")
        == read_file_bytes("plain/{day}/returned.rret")

      saved = read_file_bytes("splits/{day}/accepted.rbat")
      expect saved == read_file_bytes("plain/{day}/accepted.rbat")
        .map(file => model.with_sequence(file, number else judge.sequence(file)))
      if saved is some(file) { files.add(file) }
      if rng.below(2) == 0 {
        copy_split("{rng.below(day + 1)}", "{rng.below(9)}-copy-{day}")
      }
    }
  })
}

// The partner's numbers and mine are the same few, so that accepted files often come out the same.
type SmallNumber = Int where 1 <= it <= 4
type Copied = whole_folder | accepted_only
data Copying { day: u8, what: Copied, is_listed_first: Bool }
data Day { sent_sequence: SmallNumber, is_credit: Bool, mine: SmallNumber?, copying: Copying? }

test "one call's bills and credits take turns, however its splits are numbered and copied" (
  days: [Day; 6],
) with scenarios {
  set_time_limit(120s)
  with_history(() => {
    var numbers = Set<Int>(), bills = 0, credits = 0
    for index, day in days {
      credit = if day.is_credit { " --credit" } else { "" }
      _ = run_command("sample {index} --calls 1 --sequence {day.sent_sequence}{credit}")
      checking = "check {index} --history splits"
      before = run_command(checking)
      if day.copying is some(copying) and index > 0 {
        from = "{Int(copying.day) % index}"
        to = if copying.is_listed_first { "+{index}" } else { "copy-{index}" }
        if copying.what == :whole_folder {
          copy_split(from, to)
        } else if read_file_bytes("splits/{from}/accepted.rbat") is some(file) {
          write_file("splits/{to}/accepted.rbat", file)
        }

        expect run_command(checking) == before
      }

      done = run_command("split {index} splits/{index} --history splits{sequence_option(day.mine)}")
      is_due = if day.is_credit { bills > credits or credits == 0 } else { bills <= credits }
      expect done.exit_code
        == if numbers.has(day.sent_sequence) { 3 } else if is_due { 0 } else { 1 }
      numbers.add(day.sent_sequence)
      if done.exit_code == 0 {
        if day.is_credit { credits += 1 } else { bills += 1 }
      }

      expect bills - credits <= 1
    }
  })
}
