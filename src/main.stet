// The command line. Only this file reads or prints anything.
import cli
import io
import system
import ./seal

// Adds control totals to a paper ledger, and uses them to find slips in a retyped copy.
type Command =
  | seal(file: cli.File?, Seal)  // print the ledger with a footer on each page

data Seal {
  lines: seal.PageLength?,  // end a page after every N figures
}

Command is cli.Cli
Seal is cli.Cli { lines as "-n --lines N" }

table Exit    | code: u8 {
  success     | 0
  bad_input   | 2
  lost_output | 3
}

type Failure { exit: Exit, message: Text }

fn read_ledger(file: cli.File?) -> List<u8> {
  io.reader_or_stdin(file?.path()).read_all() catch e {
    fail Failure { exit: :bad_input, message: "{e}" }
  }
}

fn print(output: [u8]) {
  io.with_stdout(add => add(output)) catch e {
    fail Failure { exit: :lost_output, message: "the output is incomplete: {e}" }
  }
}

fn run_seal(ledger: [u8], options: Seal) -> Exit {
  output = seal.sealed(ledger, options.lines) catch refusal {
    fail Failure { exit: :bad_input, message: "{refusal}" }
  }

  print(output)
  :success
}

fn run(command: Command) -> Exit {
  match command {
    :seal(file, options) => run_seal(read_ledger(file), options)
  }
}

fn main() -> u8 {
  command = cli.read<Command>("footing") catch e { return cli.report(e) }
  exit = run(command) catch failure {
    return io.report(failure.exit.code, "footing: {system.unquoted_line(failure.message)}")
  }

  exit.code
}
