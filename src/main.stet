// The command line. This is the only module that reads files or prints.
import cli
import io
import system
import ./layout { Layout }
import ./listing

// Explains a contract machine's raw storage writes as changes to named variables.
data Options { command: Command }

type Command =
  | layout(layout: cli.File)  // list each variable's slots, and those that modules share

Options is cli.Cli { command as "COMMAND" }

table Outcome | exit_code: u8 {
  clean       | 0
  flagged     | 1
  bad_input   | 2
  lost_output | 3
}

type Failure { outcome: Outcome, message: Text }

fn bad_input(message: Str) -> Failure { Failure { outcome: :bad_input, message } }

fn lost_output(cause: io.Error) -> Failure {
  Failure { outcome: :lost_output, message: "the output is incomplete: {cause.text()}" }
}

fn read_layout(file: cli.File) -> Layout {
  text = io.read_text(file.path()) catch e { fail bad_input("{e.unquoted()}") }
  layout.parse(text) catch e {
    fail bad_input("{file.path()}:{e.line}:{e.column}: {e.message}")
  }
}

fn print(text: Str) {
  io.with_stdout(add => add(text)) catch e { fail lost_output(e) }
}

fn list_layout(layout_file: cli.File) -> Outcome {
  listed = listing.list(read_layout(layout_file))
  print(listed.text)
  if listed.has_shared_slots { :flagged } else { :clean }
}

fn run(command: Command) -> Outcome {
  match command {
    :layout(layout_file) => list_layout(layout_file)
  }
}

fn main() -> u8 {
  options = cli.read<Options>("slotlens") catch e { return cli.report(e) }
  outcome = run(options.command) catch e {
    return io.report(e.outcome.exit_code, "slotlens: {system.unquoted_line(e.message)}")
  }

  outcome.exit_code
}
