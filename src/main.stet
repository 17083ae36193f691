// The command line. Only this file reads or prints anything.
import cli
import io
import system
import ./pages
import ./reading { all_pages_agree, items }
import ./review
import ./seal

// Adds control totals to a paper ledger, and uses them to find slips in a retyped copy.
type Command =
  | seal(file: cli.File?, Seal)  // print the ledger with a footer on each page
  | check(file: cli.File?)       // say which pages of a retyped ledger have slips, and where
  | fix(file: cli.File?)         // print a retyped ledger with each certain slip corrected

data Seal {
  lines: seal.PageLength?,  // end a page after every N figures
  names: Bool,              // let each footer cover the descriptions too
}

Command is cli.Cli
Seal is cli.Cli { lines as "-n --lines N", names as "--names" }

table Exit     | code: u8 {
  success      | 0
  disagreement | 1
  bad_input    | 2
  lost_output  | 3
}

type Failure { exit: Exit, message: Text }

fn read_ledger(file: cli.File?) -> List<u8> {
  io.reader_or_stdin(file?.path()).read_all() catch e {
    fail Failure { exit: :bad_input, message: "{e}" }
  }
}

fn print(output: [u8]) {
  claim if succeeds { io.printed() == output }

  io.with_stdout(add => add(output)) catch e {
    fail Failure { exit: :lost_output, message: "the output is incomplete: {e}" }
  }
}

fn run_seal(ledger: [u8], options: Seal) -> Exit {
  claim if succeeds {
    result is :success
      and io.printed() is some(out)
      and all_pages_agree(items(out))
      and seal.figures(items(out)) == seal.figures(items(ledger))
  }

  output = seal.sealed(ledger, options.lines, options.names) catch refusal {
    fail Failure { exit: :bad_input, message: "{refusal}" }
  }

  print(output)
  :success
}

fn run_check(ledger: [u8]) -> Exit {
  claim if succeeds {
    result == if all_pages_agree(items(ledger)) { Exit.success } else { :disagreement }
  }

  checked = review.check(ledger)
  print(checked.report)
  if checked.all_agree { :success } else { :disagreement }
}

fn run_fix(ledger: [u8]) -> Exit {
  claim if succeeds {
    any review.fix(typed) returned repaired {
      typed == ledger
        and io.printed() == some(repaired.ledger)
        and (result is :success) == all_pages_agree(items(repaired.ledger))
    }
  }

  fixed = review.fix(ledger)
  print(fixed.ledger)
  if not fixed.report.is_empty() and Stderr.write(fixed.report) is :failed(_) {
    fail Failure { exit: :lost_output, message: "the report is incomplete" }
  }

  if fixed.all_agree { :success } else { :disagreement }
}

fn run(command: Command) -> Exit {
  match command {
    :seal(file, options) => run_seal(read_ledger(file), options)
    :check(file) => run_check(read_ledger(file))
    :fix(file) => run_fix(read_ledger(file))
  } catch pages.NoPages(_) {
    fail Failure { exit: :bad_input, message: "there are no pages to check" }
  }
}

fn main() -> u8 {
  claim cli.read<Command> called

  // Output that was lost always exits with 3.
  claim if io.with_stdout failed _ or Stderr.write returned :failed(_) { result == 3 }

  // fix's report is the only record of what was changed, so all of it has to be written.
  claim result > 1
    or not (cli.read<Command> returned :fix(_))
    or any review.fix(_) returned repaired {
      repaired.report.is_empty() or Stderr.write(repaired.report.bytes) returned :done
    }

  // Otherwise, a code above 1 means that the command line or the ledger was refused.
  claim result <= 1
    or io.with_stdout failed _
    or Stderr.write returned :failed(_)
    or cli.read<Command> failed _
    or read_ledger failed _
    or seal.sealed failed _
    or review.check failed _
    or review.fix failed _

  // check exits with 0 only if the ledger agrees, and with 1 only if it doesn't.
  claim result > 1
    or not (cli.read<Command> returned :check(_))
    or any read_ledger(_) returned ledger {
      not items(ledger).is_empty() and (result == 0) == all_pages_agree(items(ledger))
    }

  // For the other commands, it's what they printed that agrees or doesn't.
  claim result > 1
    or not (cli.read<Command> returned :seal(_, _) | :fix(_))
    or (io.printed() is some(out) and (result == 0) == all_pages_agree(items(out)))

  command = cli.read<Command>("footing") catch e { return cli.report(e) }
  exit = run(command) catch failure {
    return io.report(failure.exit.code, "footing: {system.unquoted_line(failure.message)}")
  }

  exit.code
}
