// The command line. This is the only module that saves files.
import cli
import error
import file_trees
import io
import system
import ./batch
import ./check { Report }
import ./fault { Fault, Reason }
import ./history { History }
import ./history_folder { FaultyHistory }
import ./sample
import ./sequencing { Sequence }
import ./show
import ./split { Outcome }
import ./split_folder { accepted_name, returned_name, sent_sequence_name }
import ./summary
import ./wire

// Checks batches of roaming charges, and splits them into accepted and returned calls.
type Command =
  | sample(file: cli.File, SampleOptions)  // make up a batch, and save it as a new file
  | check(file: cli.File, CheckOptions)    // list a batch's faults
  // save accepted.rbat and returned.rret in a new folder
  | split(file: cli.File, folder: cli.File, SplitOptions)
  | show(file: cli.File)  // list a file's records

data SampleOptions {
  calls: Size = 10,        // how many calls it has
  seed: Int = 1,           // the same seed gives the same batch
  sequence: Sequence = 1,  // its sequence number
  credit: Bool,            // negate every amount and tax
  faults: List<Reason>,    // plant a fault, each in a call of its own
}
  where faults.size <= calls, "each --fault needs a call of its own",
    not faults.has(:duplicate_batch), "no batch is a duplicate by itself, so repeat a --sequence"

data CheckOptions {
  history: cli.File?,  // return what the splits in this folder have already accepted
}

data SplitOptions {
  history: cli.File?,   // return what the splits in this folder have already accepted
  sequence: Sequence?,  // give the accepted batch this sequence number
}

Command is cli.Cli
SplitOptions is cli.Cli { history as "--history FOLDER", sequence as "--sequence N" }
CheckOptions is cli.Cli { history as "--history FOLDER" }
SampleOptions is cli.Cli { faults as "--fault" }

const exit_clean: u8 = 0
const exit_faults: u8 = 1
const exit_trouble: u8 = 2  // The command line, or a file that can't be read or written.
const exit_spoiled: u8 = 3

// Files are only ever saved by these two calls, and neither is allowed to replace anything.
claim never uses files except [
  files.read,
  io.save_new,
  file_trees.save_tree_with,
  file_trees.TreeWriter.add_file,
]

claim before file_trees.save_tree_with(_, options, _) {
  options.durable and not options.replace_target and not options.allow_empty_target
}

fn save_sample(path: Path, options: SampleOptions) -> u8 {
  file = sample.build(options.calls, options.seed, options.faults, options.sequence, options.credit)
  io.save_new(path, file)
  exit_clean
}

fn check_file(path: Path, history_path: Path?) -> u8 {
  file = io.read(path)
  history = History.read(history_path, file)
  report = check.report(batch.read(file), history) catch Fault(fault) { check.unreadable(fault) }
  if history_path is not none { io.write_stdout(summary.of_history(history)) }
  io.write_stdout(summary.of_report(report))
  exit_code(report)
}

fn split_file(path: Path, folder: Path, history_path: Path?, sequence: Sequence?) -> u8 {
  // It saves the split of the file that it read, and does so before it prints anything.
  claim before split.run(bytes, _, _) {
    any io.read(from, _) returned contents { from == path and contents == bytes }
  }

  claim before split.run(bytes, against, _) { History.read(history_path, bytes) returned against }
  claim before split.run(_, _, number) { number == sequence }
  claim before save_outcome(saved, to) { to == folder and split.run returned saved }
  claim before io.write_stdout(_) { save_outcome returned _ }
  claim if succeeds {
    any split.run(_, _, _) returned made { is_exit_code_of(made.report, result) }
  }

  file = io.read(path)
  history = History.read(history_path, file)
  outcome = split.run(file, history, sequence)
  save_outcome(outcome, folder)
  if history_path is not none { io.write_stdout(summary.of_history(history)) }
  io.write_stdout(summary.of_report(outcome.report))
  if outcome.balance is some(balance) { io.write_stdout(summary.of_balance(balance)) }
  exit_code(outcome.report)
}

// The files go in a new folder, which appears whole or not at all. So nobody can pick up an
// accepted batch whose returns were lost, or pair it with another run's.
fn save_outcome(outcome: Outcome, folder: Path) {
  options = system.TreeOptions { max_total_bytes: Size.largest(), mode: 0o666 }
  file_trees.save_tree_with(folder, options, tree => {
    if outcome.accepted is some(accepted) {
      sent_sequence = split_folder.format_sent_sequence(accepted.sent_sequence)
      tree.add_file(accepted_name, fill: add => add(accepted.file))
      tree.add_file(sent_sequence_name, fill: add => add(sent_sequence))
    }

    tree.add_file(returned_name, fill: add => add(outcome.return_file))
  })
}

spec fn is_exit_code_of(report: Report, code: u8) -> Bool {
  if report.batch_faults.size > 0 { return code == 3 }
  has_faults = report.entry_faults.size > 0 or any faults in report.call_faults { faults.size > 0 }
  code == if has_faults { 1 } else { 0 }
}

fn exit_code(report: Report) -> u8 {
  claim is_exit_code_of(report, result)

  if report.is_spoiled() { return exit_spoiled }
  if report.fault_count() > 0 { exit_faults } else { exit_clean }
}

fn show_file(path: Path) -> u8 {
  file = io.read(path)
  magic = if file.starts_with(wire.return_magic) { wire.return_magic } else { wire.batch_magic }
  records = wire.decode(file, magic) catch Fault(fault) {
    return complain(exit_spoiled, fault.line())
  }

  io.with_stdout(add => show.list_records(records, add))
  exit_clean
}

fn complain(code: u8, message: Str) -> u8 {
  io.report(code, "roamsplit: {system.unquoted_line(message)}")
}

// std/cli keeps an option's last value, and can only refuse repeats of all options or of none. It
// takes no value that looks like an option, so each of these words is one.
fn history_count() -> Int {
  words = Env.args()
  options_end = words.find_where(word => word == "--") else words.size
  words[..options_end].count(word => word == "--history" or word.starts_with("--history="))
}

fn main() -> u8 {
  command = cli.read<Command>("roamsplit") catch e { return cli.report(e) }
  if history_count() > 1 {
    return cli.report(cli.invalid("roamsplit", "--history can only be given once"))
  }

  run(command) catch failure {
    complain(exit_trouble, match failure {
      io.Error(e) => "{e}"
      FaultyHistory(e) => e.message
      error.Error(e) => e.operator_message()  // Its plain text leaves out the folder's name.
    })
  }
}

fn run(command: Command) -> u8 {
  match command {
    :sample(file, options) => save_sample(file.path(), options)
    :check(file, options) => check_file(file.path(), options.history?.path())
    :split(file, folder, options) =>
      split_file(file.path(), folder.path(), options.history?.path(), options.sequence)
    :show(file) => show_file(file.path())
  }
}
