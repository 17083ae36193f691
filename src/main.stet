// The command line. Only this file reads or prints anything.
import cli
import io
import system
import ./pages
import ./review
import ./seal

// Adds control totals to a paper ledger, and uses them to find slips in a retyped copy.
type Command =
  | seal(file: cli.File?, Seal)  // print the ledger with a footer on each page
  | check(file: cli.File?)       // say which pages of a retyped ledger have slips, and where
  | fix(file: cli.File?)         // print a retyped ledger with each certain slip corrected

data Seal {
  lines: seal.PageLength?,  // end a page after every N figures
}

Command is cli.Cli
Seal is cli.Cli { lines as "-n --lines N" }

table Exit     | code: u8 {
  success      | 0
  disagreement | 1
  bad_input    | 2
  lost_output  | 3
}

type Failure { exit: Exit, message: Text }

fn read_ledger(file: cli.File?) -> List<u8> {
  io.reader_or_stdin(file?.path()).read_all() catch e {
    fail Failure { exit: :bad_input, message: "{e}" }
  }
}

fn print(output: [u8]) {
  io.with_stdout(add => add(output)) catch e {
    fail Failure { exit: :lost_output, message: "the output is incomplete: {e}" }
  }
}

fn run_seal(ledger: [u8], options: Seal) -> Exit {
  output = seal.sealed(ledger, options.lines) catch refusal {
    fail Failure { exit: :bad_input, message: "{refusal}" }
  }

  print(output)
  :success
}

fn run_check(ledger: [u8]) -> Exit {
  checked = review.check(ledger)
  print(checked.report)
  if checked.all_agree { :success } else { :disagreement }
}

fn run_fix(ledger: [u8]) -> Exit {
  fixed = review.fix(ledger)
  print(fixed.ledger)
  if not fixed.report.is_empty() { io.print_error(fixed.report.trim_end()) }
  if fixed.all_agree { :success } else { :disagreement }
}

fn run(command: Command) -> Exit {
  match command {
    :seal(file, options) => run_seal(read_ledger(file), options)
    :check(file) => run_check(read_ledger(file))
    :fix(file) => run_fix(read_ledger(file))
  } catch pages.NoPages(_) {
    fail Failure { exit: :bad_input, message: "there are no pages to check" }
  }
}

fn main() -> u8 {
  command = cli.read<Command>("footing") catch e { return cli.report(e) }
  exit = run(command) catch failure {
    return io.report(failure.exit.code, "footing: {system.unquoted_line(failure.message)}")
  }

  exit.code
}
