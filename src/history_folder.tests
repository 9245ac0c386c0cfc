// What check and split do with a history's folder that's faulty, or that changes during a run.
// test/links.py and test/renames.py try more links and renames, on the built program.
import file_details
import sim
import system
import server/scenarios {
  CommandResult, check_all_or_nothing, check_concurrent, main_host, read_file_bytes, remove_file,
  run_command, write_file,
}
import ./batch { Batch }
import ./builders { batch_of, call, charge, exchange_rate, tax_rate, time_offset, with_own }
import ./commands { bill_and_credit, expect_refused, make_folder, split_sample, with_history }
import ./main { with_tool }
import ./record { text }

fn link(at: Path, target: Str) {
  main_host().run_function(() => file_details.make_symlink(system.any_path(target), at))
}

fn rename(from: Path, to: Path) { main_host().run_function(() => io.rename(from, to)) }

// ## A faulty history

test "a history that can't be trusted stops everything, whatever the new batch holds"
    with scenarios {
  sound = [exchange_rate(1, 1_000_000_000), time_offset(1, 0)]

  // None of these is from the new batch's sender.
  from_other = with_own(batch_of(sound, [call(1, [charge(5, 1, 5)])]), text(:sender, "OTHER"))
  (earlier, fault) = each(
    (
      copy from_other.bytes()[..20],
      "/header at byte 4: bad_length: states a length of 120, with only 10 left",
    ),
    (
      Batch { ..from_other, calls: [] }.bytes(),
      "/trailer/call_count at byte 136: wrong_total: is 1, but the calls come to 0",
    ),
    (
      with_own(from_other, tax_rate(1, -1)).bytes(),
      "/header/tax_rate[1]/millionths at byte 146: bad_value: -1 isn't from 0 to 1000000",
    ),
    (
      Batch { ..from_other, calls: [call(1, [charge(6, 1, 5)])] }.bytes(),
      "/call[1]/charge[1]/amount at byte 208: wrong_amount: is 5, but the rate gives 6",
    ),
  )
  new_file = each(batch_of([], []).bytes(), copy "Not a batch.".bytes)
  with_tool(() => {
    write_file("in", new_file)
    write_file("splits/old/accepted.rbat", earlier)
    expect_refused("in --history splits", "splits/old/accepted.rbat: {fault}")
  })
}

test "a history that can't be listed or read is named" with scenarios {
  (folder, line) = each(
    ("nowhere", "\"nowhere\": no such file or folder"),
    ("in", "\"in\": it isn't a folder"),
    ("splits", "\"splits/a/accepted.rbat\": it's a folder"),
  )
  with_tool(() => {
    _ = run_command("sample in")
    make_folder("splits/a/accepted.rbat")
    expect_refused("in --history {folder}", line)
  })
}

test "a sent_sequence.txt that's damaged or can't be read stops everything" with scenarios {
  (damaged, line) = each(
    ("sent_sequence.txt", "splits/a/sent_sequence.txt: isn't a sequence number"),
    ("sent_sequence.txt/inside", "\"splits/a/sent_sequence.txt\": it's a folder"),
  )
  with_history(() => {
    _ = split_sample("a", "--calls 1")
    remove_file("splits/a/sent_sequence.txt")
    write_file("splits/a/{damaged}", "forty-one\n")
    _ = run_command("sample b --sequence 2")
    expect_refused("b --history splits", line)
  })
}

test "a split whose accepted.rbat has been moved out stops everything, until its folder goes too"
    with scenarios {
  with_history(() => {
    bill_and_credit()
    rename("splits/1/accepted.rbat", "passed_on.rbat")
    expect_refused("41 --history splits", "\"splits/1/accepted.rbat\": no such file or folder")
    rename("splits/1", "dropped")
    expect run_command("check 41 --history splits").exit_code == 0
  })
}

test "a sent_sequence.txt that's a link to nothing stops everything" with scenarios {
  with_history(() => {
    bill_and_credit()
    remove_file("splits/1/sent_sequence.txt")
    link("splits/1/sent_sequence.txt", "gone.txt")
    expect_refused("41 --history splits", "\"splits/1/sent_sequence.txt\": no such file or folder")
  })
}

test "a link to the history itself makes a split of the files at its top" with scenarios {
  with_history(() => {
    bill_and_credit()
    for name in ["accepted.rbat", "sent_sequence.txt"] {
      rename("splits/1/{name}", "splits/{name}")
    }

    expect run_command("check 41 --history splits").exit_code == 0
    link("splits/here", ".")
    expect run_command("check 41 --history splits").exit_code == 3
  })
}

type FileState = absent | sound | damaged | folder | link_to_nothing | link_to_sound

fn put_in_state(name: Str, state: FileState) {
  path: Path = "splits/1/{name}"
  if state == :sound { return }
  rename(path, "splits/1/was-{name}")
  match state {
    :absent | :sound => {}
    :damaged => write_file("splits/1/{name}", "Damaged.\n")
    :folder => write_file("splits/1/{name}/inside", "")
    :link_to_nothing => link(path, "gone")
    :link_to_sound => link(path, "was-{name}")
  }
}

test "whatever has become of accepted.rbat and sent_sequence.txt, no split is missed"
    with scenarios {
  accepted = each(FileState.all)
  sent_sequence = each(FileState.all)
  with_history(() => {
    bill_and_credit()
    put_in_state("accepted.rbat", accepted)
    put_in_state("sent_sequence.txt", sent_sequence)
    done = run_command("split 41 out --history splits")
    is_accepted_sound = accepted is :sound | :link_to_sound
    is_sent_sequence_sound = sent_sequence is :sound | :link_to_sound
    if accepted == :absent and sent_sequence == :absent {
      expect done.exit_code == 0 and done.stdout.starts_with("earlier batches: 1\n")
    } else if is_accepted_sound and sent_sequence == :absent {
      expect done.exit_code == 0 and done.stdout.starts_with("earlier batches: 2\n")
    } else if is_accepted_sound and is_sent_sequence_sound {
      expect done.exit_code == 3 and done.stdout.contains("batch 41 was already accepted\n")
    } else {
      expect done.exit_code == 2 and done.stdout == "" and done.stderr.lines().size == 1
      expect (not is_accepted_sound and done.stderr.contains("splits/1/accepted.rbat"))
        or (not is_sent_sequence_sound
          and sent_sequence != :absent
          and done.stderr.contains("splits/1/sent_sequence.txt"))
      expect read_file_bytes("out/returned.rret") is none
    }
  })
}

// ## A history that changes during a run

test "what an interrupted split leaves in the history doesn't count as accepted" with scenarios {
  with_history(() => {
    _ = split_sample("a", "--calls 1")
    _ = run_command("sample in --calls 2 --sequence 2")
    check_all_or_nothing("split in splits/b --history splits", reads: [
      "show splits/b/accepted.rbat",
      "check in --history splits",
    ])
  })
}

test "a check sees all of a split that's being saved in its history, or none" with scenarios {
  (first, second) = each(
    ("split b splits/b --history splits", "check c --history splits"),
    ("check c --history splits", "split b splits/b --history splits"),
  )
  with_history(() => {
    _ = split_sample("a", "--calls 1")
    _ = run_command("sample b --calls 2 --sequence 2")
    _ = run_command("sample c --calls 3 --sequence 3")
    check_concurrent(first, second, reads: ["show splits/b/accepted.rbat"])
  })
}

const more_than_a_run_makes = 200

// Splits `batch`, and calls `meanwhile` just before this file operation, if the split gets that
// far.
fn split_while(batch: Str, operation: Int, meanwhile: concurrent fn()) -> CommandResult {
  (done, interrupted) = sim.pause_at_file_operation(
    operation,
    1m,
    () => run_command("split {batch} out --history splits"),
    _ => meanwhile(),
  )

  if operation == more_than_a_run_makes { expect interrupted is none }
  done
}

fn expect_same_or_stopped(done: CommandResult, undisturbed: CommandResult) {
  if done.exit_code == 2 {
    expect done.stdout == "" and done.stderr.lines().size == 1
    expect read_file_bytes("out/returned.rret") is none
  } else {
    expect done == undisturbed
  }
}

test "a resent batch isn't accepted if its split is renamed during the run" with scenarios {
  operation = each(1..=more_than_a_run_makes)
  with_history(() => {
    bill_and_credit()
    undisturbed = run_command("split 41 undisturbed --history splits")
    expect undisturbed.exit_code == 3
    expect_same_or_stopped(
      split_while("41", operation, () => rename("splits/1", "splits/1.done")),
      undisturbed,
    )
  })
}

test "no renaming during a run changes its answer" with scenarios {
  set_time_limit(120s)
  renames: List<(Text, Text)> = each(
    [("2", "0")],
    [("1", "swap"), ("2", "1"), ("swap", "2")],
    [("2", "4"), ("1", "2"), ("spoiled", "1")],
    [("3", "0")],
    [("old/3", "3.done")],
  )
  operation = each(1..=more_than_a_run_makes)
  with_history(() => {
    bill_and_credit()
    write_file("splits/spoiled/returned.rret", "RRET")
    make_folder("splits/old")
    _ = run_command("split 43 splits/old/3 --sequence 3")
    link("splits/3", "old/3")

    // The answer for 44 depends on all three splits.
    undisturbed = run_command("split 44 undisturbed --history splits")
    expect undisturbed.stdout.starts_with("earlier batches: 3\n") and undisturbed.exit_code == 1
    done = split_while("44", operation, () => {
      for (from, to) in renames {
        rename(system.any_path("splits/{from}"), system.any_path("splits/{to}"))
      }
    })

    expect_same_or_stopped(done, undisturbed)
  })
}
