// The command, which replays a log and prints a report.
import cli
import io
import json
import system
import ./notice { BadName }
import ./paragraph { NoSuchRevision, Outcome }
import ./register { Register, parse_entry }
import ./report

// Replays a log of work on Welsh and English notices. With no LOG, it reads standard input.
type Command =
  | work(Source)  // list the work that's outstanding

data Source { log: cli.File? }

Command is cli.Cli
Source is cli.Cli { log as "LOG" }

table Trouble | exit_code: u8 {
  bad_entry   | 1
  unreadable  | 2
  output_lost | 3
}

data Failure { trouble: Trouble, message: Text }

// Stops at the first mistake. Skipping it could hide a change, and offer a pair that isn't fit.
fn replay(source: Source) -> Register {
  var register = Register.new(), line_number = 0
  io.reader_or_stdin(source.log?.path()).each_line(line => {
    line_number += 1
    if line.trim().is_empty() { return }
    if warning(register.apply(parse_entry(line))) is some(text) {
      warn("line {line_number}: {text}")
    }
  }) catch e {
    mistake = match e {
      io.Error(reason) => fail Failure { trouble: :unreadable, message: "{reason}" }
      json.Error(reason) => "{reason}"
      BadName(bad) => "{bad}"
      NoSuchRevision(missing) => "{missing}"
    }

    fail Failure { trouble: :bad_entry, message: "line {line_number}: {mistake}" }
  }

  register
}

fn warning(outcome: Outcome) -> Text? {
  match outcome {
    :applied => none
    :overwrote(number) => "this overwrites revision {number}, which it didn't start from"
    :set_aside(reason) => "set aside, since {reason.message}"
  }
}

fn warn(message: Str) { _ = io.report(0, "instep: {system.unquoted_line(message)}") }

fn run(command: Command) {
  output = match command {
    :work(source) => report.work(replay(source))
  }

  io.with_stdout(add => add(output)) catch e {
    fail Failure { trouble: :output_lost, message: "the output is incomplete: {e}" }
  }
}

fn main() -> u8 {
  command = cli.read<Command>("instep") catch e { return cli.report(e) }
  run(command) catch failure {
    warn(failure.message)
    return failure.trouble.exit_code
  }

  0
}
