// The command: it reads a channel's messages, and writes the report of its tickets.
import cli
import io
import json
import system
import ./channel { Channel, DuplicateId, Message, find_people }
import ./decisions { Decision, Refusal }
import ./people { Person, person }
import ./report { Report }
import ./transcript { summary, transcript }

// Turns the history of a help channel into tickets. FILE has one message on each line, as JSON.
// Without a FILE, it reads standard input.
data Options {
  file: cli.File?,
  out: cli.File?,          // write to this file, and not to standard output
  format: Format = :json,  // json is for a ticket system, and text is for people
  staff: List<Text>,       // a member of the help desk, repeated for each (default: guess them)
  bots: List<Text>,        // a bot, repeated for each: its messages and reactions count for nothing
  decisions: cli.File?,    // carry out a reviewer's decisions, one on each line as JSON
}

Options is cli.Cli {
  file as "FILE",
  staff as "--staff NAME",
  bots as "--bot NAME",
  out as "-o --out FILE",
  format as "--format",
  decisions as "--decisions FILE"
}

type Format = json | text

// The ways that a run can fail. Each one holds the message for the user.
type Failure = bad_input(Text) | bad_option(Text) | unusable_file(Text) | write_failed(Text)

table exit_code(failure: Failure) -> u8 {
  :bad_input(_)     => 1
  :bad_option(_)    => 2
  :unusable_file(_) => 2
  :write_failed(_)  => 3
}

// Refuses an input that the output would replace, whether it's named or given as `< file`.
fn open_input(file: Path?, out: Path?) -> io.Reader {
  if file is some(path) {
    if out is some(written) and io.is_same_file(path, written) { refuse_to_overwrite("the input") }
    return io.reader(path)
  }

  redirected = io.open_stdin() else return io.stdin()
  if out is some(written) and io.stat(written) is some(replaced) {
    if replaced.is_same_file(redirected.stat()) { refuse_to_overwrite("the input") }
  }

  redirected.into_reader()
}

fn refuse_to_overwrite(what: Str) { fail Failure.unusable_file("--out would overwrite {what}") }

fn read_decisions(file: cli.File, out: Path?) -> List<Decision> {
  if out is some(written) and io.is_same_file(file.path(), written) {
    refuse_to_overwrite("the decisions in {json.quote(file.text())}")
  }

  var decisions = List<Decision>(), line_number = 0
  io.reader(file.path()).each_line(line => {
    line_number += 1
    if not line.trim().is_empty() { decisions.push(Decision.parse(line_number, line)) }
  })

  decisions
}

fn read_channel(take input: io.Reader, bots: [Text]) -> Channel {
  var messages = List<Message>(), line_number = 0
  input.each_line(line => {
    line_number += 1
    if not line.trim().is_empty() { messages.push(json.decode<Message>(line)) }
  }) catch e {
    fail match e {
      json.Error(problem) => Failure.bad_input("line {line_number}: {problem}")
      io.Error(problem) => Failure.unusable_file("{problem}")
    }
  }

  Channel(messages, bots) catch DuplicateId { id } {
    fail Failure.bad_input("two messages have the id {json.quote(id)}")
  }
}

fn render(report: Report, format: Format) -> Text {
  match format {
    :json => json.pretty(json.encode(report)) + "\n"
    :text => transcript(report)
  }
}

table Role | option: LogLine {
  staff    | "--staff"
  bot      | "--bot"
}

// Someone who's named by an option, but never appears in the channel. That only gets a warning,
// since they may have been away for all of this part of the history.
data Absentee { role: Role, name: Text }

fn find_absentees(options: Options, channel: Channel) -> List<Absentee> {
  staff = absent_from(channel.people.names, :staff, options.staff)
  if options.bots.is_empty() { return staff }

  // The channel's people leave the bots out, so those are looked for among everyone.
  staff + absent_from(find_people(channel.messages), :bot, options.bots)
}

fn absent_from(present: Map<Person, Text>, role: Role, named: [Text]) -> List<Absentee> {
  named.filter(name => not present.has(person(name))).map(name => Absentee { role, name })
}

fn refuse_bots_on_staff(options: Options) {
  for bot in options.bots {
    if options.staff.first_where(name => person(name) == person(bot)) is some(member) {
      fail Failure.bad_option("--bot {bot} can't also be --staff {member}")
    }
  }
}

fn make_report(options: Options) -> (Report, List<Absentee>) {
  out = options.out?.path()
  input = open_input(options.file?.path(), out)
  decisions = if options.decisions is some(file) { read_decisions(file, out) } else { [] }
  channel = read_channel(input, options.bots)
  (Report.of(channel, options.staff, decisions), find_absentees(options, channel))
}

fn run(options: Options) {
  refuse_bots_on_staff(options)
  (report, absentees) = make_report(options) catch e {
    fail match e {
      Failure(failure) => failure
      io.Error(problem) => Failure.unusable_file("{problem}")
      Refusal(refusal) => {
        file = options.decisions else panic("only a decision is refused")
        Failure.unusable_file("{json.quote(file.text())}: {refusal.explanation()}")
      }
    }
  }

  io.save_or_print(options.out?.path(), add => add(render(report, options.format))) catch e {
    fail Failure.write_failed("can't write the tickets: {e}")
  }

  for Absentee { role, name } in absentees {
    Log.line("untangle: {role.option} {name} never appears in the channel")
  }

  Log.line("{system.unquoted_line(summary(report))}")
}

fn main() -> u8 {
  options = cli.read<Options>("untangle") catch e { return cli.report(e) }
  run(options) catch failure {
    :bad_input(reason) | :bad_option(reason) | :unusable_file(reason) | :write_failed(reason) =
      failure
    return io.report(exit_code(failure), "untangle: {system.unquoted_line(reason)}")
  }

  0
}
