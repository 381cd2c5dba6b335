// The command line, and all of the program's input and output.
import cli
import io
import system
import ./lines { Mistake }
import ./overview
import ./schedule { Schedule }
import ./schedule_file

// Checks a cyclic executive's frame table.
type Command =
  | check(schedule: cli.File)  // check a table, and show how full its frames are

Command is cli.Cli

type Failure = refused(messages: List<Text>) | unreadable(Text)

fn main() -> u8 {
  command = cli.read<Command>("cyclic") catch e { return cli.report(e) }
  io.with_stdout(print => run(command, print)) catch e {
    return match e {
      Failure(:refused(messages)) => {
        for message in messages { complain(message) }
        1
      }
      Failure(:unreadable(message)) => {
        complain(message)
        2
      }
      io.Error(reason) => {
        complain("the output is incomplete: {reason.text()}")
        3
      }
    }
  }

  0
}

fn run(command: Command, print: fn([u8]) fails io.Error) {
  match command {
    :check(file) => print(overview.text(load_schedule(file).table))
  }
}

fn load_schedule(file: cli.File) -> Schedule {
  bytes = io.read(file.path()) catch e { fail Failure.unreadable("{e}") }
  table = schedule_file.parse(bytes) catch mistake { fail refusal(file.text(), mistake) }
  checked = Schedule(table) catch rejected {
    fail Failure.refused(rejected.faults.map(fault => "{file.text()}: {table.describe(fault)}"))
  }

  for warning in overview.warnings(table) { complain("{file.text()}: warning: {warning}") }
  checked
}

fn refusal(file_name: Str, mistake: Mistake) -> Failure {
  place = if mistake.line is some(line) { "{file_name}:{line}" } else { "{file_name}" }
  :refused(["{place}: {mistake.message}"])
}

// Prints a line on standard error, with any control characters escaped.
fn complain(message: Str) { Log.line("cyclic: {system.unquoted_line(message)}") }
