// Steps that the tests of the history share. They run the real main on a simulated machine.
import io
import server/scenarios { CommandResult, main_host, read_file_bytes, run_command }
import ./main { with_tool }

pub fn make_folder(path: Path) { main_host().run_function(() => io.make_folders(path)) }

// The history is the folder `splits` in every test. The command refuses one that doesn't exist.
pub fn with_history(scene: fn()) {
  with_tool(() => {
    make_folder("splits")
    scene()
  })
}

pub fn sequence_option(mine: Int?) -> Text {
  if mine is some(number) { " --sequence {number}" } else { "" }
}

// Makes NAME.rbat with these options, and splits it into splits/NAME against the history. `mine` is
// the split's own --sequence.
pub fn split_sample(name: Str, options: Str, mine: Int? = none) -> CommandResult {
  expect run_command("sample {name}.rbat {options}") == CommandResult {}
  run_command("split {name}.rbat splits/{name} --history splits{sequence_option(mine)}")
}

// One call is billed in batch 41, credited in 42, and billed again in 43 and 44. The first two are
// split into splits/1 and splits/2, with my numbers 1 and 2.
pub fn bill_and_credit() {
  for sent_sequence in 41..=44 {
    credit = if sent_sequence == 42 { " --credit" } else { "" }
    expect run_command("sample {sent_sequence} --calls 1 --sequence {sent_sequence}{credit}")
      == CommandResult {}
  }

  expect run_command("split 41 splits/1 --history splits --sequence 1").exit_code == 0
  expect run_command("split 42 splits/2 --history splits --sequence 2").exit_code == 0
}

// Expects `check` and `split` to print only this line, exit with 2 and save nothing.
pub fn expect_refused(file_and_options: Str, line: Str) {
  for command in ["check {file_and_options}", "split {file_and_options} out"] {
    expect run_command(command) == CommandResult { exit_code: 2, stderr: "roamsplit: {line}\n" }
  }

  expect read_file_bytes("out/returned.rret") is none
}
