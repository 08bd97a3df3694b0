// These tests run the real main on a simulated machine.
import server/scenarios { CommandResult, check_all_or_nothing, read_file, run_command, write_file }

const hello = `{"id":"1","time":"2024-03-04T10:00:00+01:00","author":"Zoë","text":" hi\n\"all\" "}`

fn with_tool(scene: fn()) {
  scenarios.run(main, autostart: false, files: [("in", hello)], scene)
}

fn refusal(message: Str) -> CommandResult {
  CommandResult { exit_code: 1, stderr: "untangle: {message}\n" }
}

test "a message keeps its author and text, from a file or from standard input" with scenarios {
  with_tool(() => {
    result = run_command("in")
    kept = json.parse(result.stdout).at("leftovers").item(0).decode<Message>()
    expect kept.author == "Zoë" and kept.text == " hi\n\"all\" "
    expect "{kept.time}" == "2024-03-04T09:00:00Z"
    expect run_command("", input: "\n{hello}\r\n\n") == result
  })
}

test "bad input is refused, and nothing is written" with scenarios {
  with_tool(() => {
    expect run_command("", input: "{hello}\n{hello}") == refusal(`two messages have the id "1"`)
    expect run_command("", input: "\n" + hello.replace("Zoë", " "))
      == refusal(`line 2: "author": can't be blank`)
    expect run_command("", input: hello.replace("+01:00", ""))
      == refusal(`line 1: "time": must be a date and time, such as 2026-01-02T03:04:05Z`)
    expect run_command("", input: hello[..20]) == refusal("line 1: must be JSON, but ends too soon")
  })
}

test "a missing file exits with 2" with scenarios {
  with_tool(() => {
    expect run_command("x")
      == CommandResult { exit_code: 2, stderr: "untangle: \"x\": no such file or folder\n" }
  })
}

test "--out saves what would be printed, and the summary goes to standard error" with scenarios {
  with_tool(() => {
    summary =
      "0 tickets (0 solved, 0 reopened, 0 answered, 0 unanswered), 1 leftover, 0 for review\n"
    expect run_command("in --format text --out o") == CommandResult { stderr: summary }
    expect read_file("o") == run_command("in --format text").stdout
    expect run_command("in --format text").stdout.starts_with("Leftovers\n")
  })
}

test "--out never overwrites the input, and a refusal leaves the old output" with scenarios {
  with_tool(() => {
    expect run_command("in --out ./in")
      == CommandResult { exit_code: 2, stderr: "untangle: --out would overwrite the input\n" }
    expect run_command("--out in", input: "oops").exit_code == 1
    expect read_file("in") == hello
    expect run_command("in --out no/such/folder").exit_code == 3
  })
}

test "whatever fails, the output is the old one or the new one" with scenarios {
  with_tool(() => {
    write_file("o", "old")
    check_all_or_nothing("in --out o")
  })
}

test "a member of staff who never appears gets a warning" with scenarios {
  with_tool(() => {
    result = run_command("in --staff ZOË --staff rja")
    expect result.exit_code == 0
    expect result.stderr.starts_with(
      "untangle: --staff rja never appears in the channel\n0 tickets"
    )
  })
}

const example: [u8] = embed "../examples/channel.jsonl"
const readme: [u8] = embed "../README.md"

test "the example prints what README.md shows" with scenarios {
  with_tool(() => {
    result = run_command("--staff raj --format text", input: example.utf8_lossy())
    indented = result.stdout.lines().map(line => if line.is_empty() { "" } else { "    {line}" })
    expect readme.contains("prints this:\n\n{indented.join("\n")}\n\nGive")
  })
}
