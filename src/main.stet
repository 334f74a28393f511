// The command, which replays a log and prints a report.
import cli
import io
import json { Json }
import system
import ./events { Name }
import ./mistakes { BadMerge, BadName, BadRemoval, BadSource, NoSuchRevision }
import ./notice { Notice, Pair }
import ./outcomes { Outcome, Piece }
import ./register { Register, parse_entry }
import ./report
import ./side { Number }

// Replays a log of work on Welsh and English notices. With no LOG, it reads standard input.
type Command =
  | work(Input)                     // list the work that's outstanding
  | publish(notice: Name, Publish)  // print a notice's latest pair that's fit to publish
  | history(notice: Name, Input)    // list a notice's revisions, and where each came from

data Input { log: cli.File? }

data Publish {
  log: cli.File?,
  json: Bool,  // print the exact texts, as JSON
}

Command is cli.Cli
Input is cli.Cli { log as "LOG" }
Publish is cli.Cli { log as "LOG" }

data Published is Json { is_current: Bool, paragraphs: Pair }

table Trouble    | exit_code: u8 {
  bad_entry      | 1
  unreadable     | 2
  output_lost    | 3
  no_such_notice | 2
  nothing_fit    | 4
  withdrawn      | 4
}

data Failure { trouble: Trouble, message: Text }

// Stops at the first mistake. Skipping it could hide a change, and offer a pair that isn't fit.
fn replay(log: cli.File?) -> Register {
  var register = Register.new(), line_number = 0
  io.reader_or_stdin(log?.path()).each_line(line => {
    line_number += 1
    if line.trim().is_empty() { return }
    for text in warnings(register.apply(parse_entry(line))) { warn("line {line_number}: {text}") }
  }) catch e {
    mistake = match e {
      io.Error(reason) => fail Failure { trouble: :unreadable, message: "{reason}" }
      // Each entry is decoded alone, so the decoder takes every one for line 1.
      json.Error(reason) => reason.public_message().replace("line 1: ", "")
      BadName(bad) => "{bad}"
      NoSuchRevision(missing) => "{missing}"
      BadRemoval(bad) => "{bad}"
      BadMerge(bad) => "{bad}"
      BadSource(bad) => "{bad}"
    }

    fail Failure { trouble: :bad_entry, message: "line {line_number}: {mistake}" }
  }

  register
}

// `absorbed` names the paragraph that the outcome is about, if that isn't the entry's own.
fn warnings(outcome: Outcome, absorbed: Name? = none) -> List<Text> {
  claim result.size == warning_count(outcome)

  match outcome {
    :applied => []
    :overwrote(number) => [overwrite_warning(number, absorbed)]
    :set_aside(reason) => ["set aside, since {reason.message}"]
    :reached(pieces, lost) => {
      own: List<Text> = if lost is some(number) {
        [overwrite_warning(number, absorbed)]
      } else {
        []
      }

      own + pieces.map(piece => piece_warning(piece))
    }
    :merged(name, removal, change) => warnings(removal, name) + warnings(change)
  }
}

spec fn warning_count(outcome: Outcome) -> Int {
  match outcome {
    :applied => 0
    :overwrote(_) | :set_aside(_) => 1
    :reached(pieces, lost) => pieces.size + if lost is none { 0 } else { 1 }
    :merged(_, removal, change) => warning_count(removal) + warning_count(change)
  }
}

fn overwrite_warning(number: Number, absorbed: Name?) -> Text {
  place = if absorbed is some(name) { " of \"{name}\"" } else { "" }
  "this overwrites revision {number}{place}, which it didn't start from"
}

fn piece_warning(piece: Piece) -> Text {
  effect = if piece.replaced is some(number) {
    "replaces revision {number} of"
  } else {
    "goes into"
  }

  "this also {effect} \"{piece.paragraph}\", which was split off, and has to be reconciled"
}

fn warn(message: Str) { _ = io.report(0, "instep: {system.unquoted_line(message)}") }

fn find(register: Register, name: Name) -> Notice {
  register.notices.get(name)
    else fail Failure { trouble: :no_such_notice, message: "there's no notice \"{name}\"" }
}

fn publish(chosen: Notice, as_json: Bool) -> Text {
  if chosen.is_withdrawn() {
    fail Failure { trouble: :withdrawn, message: "the notice has been withdrawn" }
  }

  pair = chosen.publishable
    else fail Failure { trouble: :nothing_fit, message: "no pair has been fit to publish yet" }

  is_current = chosen.is_fit()
  if not is_current {
    warn("the notice has changed since this pair, and has work outstanding")
  }

  if as_json {
    json.encode(Published { is_current, paragraphs: pair }) + "\n"
  } else {
    report.pair(pair)
  }
}

fn run(command: Command) {
  output = match command {
    :work(input) => report.work(replay(input.log))
    :publish(name, options) => publish(find(replay(options.log), name), options.json)
    :history(name, input) => report.history(find(replay(input.log), name))
  }

  io.with_stdout(add => add(output)) catch e {
    fail Failure { trouble: :output_lost, message: "the output is incomplete: {e}" }
  }
}

fn main() -> u8 {
  command = cli.read<Command>("instep") catch e { return cli.report(e) }
  run(command) catch failure {
    warn(failure.message)
    return failure.trouble.exit_code
  }

  0
}
