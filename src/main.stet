// The command line. This is the only module that touches files.
import cli
import io
import system
import ./fault { Fault }
import ./show
import ./wire

// Checks batches of roaming charges, and splits them into accepted and returned calls.
type Command =
  | show(file: cli.File)  // list a file's records

Command is cli.Cli

const exit_clean: u8 = 0
const exit_trouble: u8 = 2  // The command line, or a file that can't be read or written.
const exit_spoiled: u8 = 3

fn show_file(path: Path) -> u8 {
  records = wire.decode(io.read(path), wire.batch_magic) catch Fault(fault) {
    return complain(exit_spoiled, "{fault.path} at byte {fault.offset}: {fault.detail}")
  }

  io.with_stdout(add => show.list_records(records, add))
  exit_clean
}

fn complain(exit_code: u8, message: Str) -> u8 {
  io.report(exit_code, "roamsplit: {system.unquoted_line(message)}")
}

fn main() -> u8 {
  command = cli.read<Command>("roamsplit") catch e { return cli.report(e) }
  run(command) catch e { complain(exit_trouble, "{e}") }
}

fn run(command: Command) -> u8 {
  match command {
    :show(file) => show_file(file.path())
  }
}
