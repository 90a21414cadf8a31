// The command that drives the library. It reads one JSON file and prints a report.
import cli
import io
import system
import ./council { Council }
import ./rates
import ./report
import ./schedule
import ./statement

// Corrects councilors' allowances after backdated appointments.
type Command =
  | statement(file: cli.FileOrDash)  // list arrears and recoveries, with their causes
  | schedule(file: cli.FileOrDash)   // list each member's posts, and when each was payable
  | rates(file: cli.FileOrDash)      // list the cap and each post's allowance, as amended

Command is cli.Cli

fn answer(command: Command, entries: Council) -> Text {
  match command {
    :statement(_) => report.statement_text(statement.reconcile(entries))
    :schedule(_) => report.schedule_text(schedule.spells(entries))
    :rates(_) => report.rates_text(rates.runs(entries))
  }
}

fn complain(exit_code: u8, message: Str) -> u8 {
  io.report(exit_code, "allowances: {system.unquoted_line(message)}")
}

fn main() -> u8 {
  command = cli.read<Command>("allowances") catch e { return cli.report(e) }
  path = match command {
    :statement(file) | :schedule(file) | :rates(file) => file.path()
  }

  input = io.reader_or_stdin(path).read_all() catch e { return complain(2, "{e}") }
  entries = council.from_json(input) catch e { return complain(1, "{e}") }
  output = answer(command, entries) catch problem { return complain(1, "{problem}") }
  io.write_stdout(output) catch e { return complain(3, "the output is incomplete: {e}") }

  0
}
