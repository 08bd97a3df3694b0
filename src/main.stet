// The command: it reads a channel's messages, and writes the report of its tickets.
import cli
import io
import json
import system
import ./channel { Channel, DuplicateId, Message }
import ./report { Report }

// Turns the history of a help channel into tickets. FILE has one message on each line, as JSON.
// Without a FILE, it reads standard input.
data Options {
  file: cli.File?,
  staff: List<Text>,  // a member of the help desk, repeated for each (default: guess them)
}

Options is cli.Cli { file as "FILE", staff as "--staff NAME" }

// The ways that a run can fail. Each one holds the message for the user.
type Failure = bad_input(Text) | read_failed(Text) | write_failed(Text)

table exit_code(failure: Failure) -> u8 {
  :bad_input(_)    => 1
  :read_failed(_)  => 2
  :write_failed(_) => 3
}

fn read_channel(file: Path?) -> Channel {
  var messages = List<Message>(), line_number = 0
  io.reader_or_stdin(file).each_line(line => {
    line_number += 1
    if not line.trim().is_empty() { messages.push(json.decode<Message>(line)) }
  }) catch e {
    fail match e {
      json.Error(problem) => Failure.bad_input("line {line_number}: {problem}")
      io.Error(problem) => Failure.read_failed("{problem}")
    }
  }

  Channel(messages) catch DuplicateId { id } {
    fail Failure.bad_input("two messages have the id {json.quote(id)}")
  }
}

fn run(options: Options) {
  report = Report.of(read_channel(options.file?.path()), options.staff)
  io.write_stdout(json.pretty(json.encode(report)) + "\n") catch e {
    fail Failure.write_failed("can't write the tickets: {e}")
  }
}

fn main() -> u8 {
  options = cli.read<Options>("untangle") catch e { return cli.report(e) }
  run(options) catch failure {
    :bad_input(reason) | :read_failed(reason) | :write_failed(reason) = failure
    return io.report(exit_code(failure), "untangle: {system.unquoted_line(reason)}")
  }

  0
}
