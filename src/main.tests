// These tests run the real main on a simulated machine.
import server/scenarios { CommandResult, run_command }

const hello = `{"id":"1","time":"2024-03-04T10:00:00+01:00","author":"Zoë","text":" hi\n\"all\" "}`

fn with_tool(scene: fn()) {
  scenarios.run(main, autostart: false, files: [("in", hello)], scene)
}

fn refusal(message: Str) -> CommandResult {
  CommandResult { exit_code: 1, stderr: "untangle: {message}\n" }
}

test "a message keeps its author and text, from a file or from standard input" with scenarios {
  with_tool(() => {
    result = run_command("in")
    kept = json.parse(result.stdout).at("leftovers").item(0).decode<Message>()
    expect kept.author == "Zoë" and kept.text == " hi\n\"all\" "
    expect "{kept.time}" == "2024-03-04T09:00:00Z"
    expect run_command("", input: "\n{hello}\r\n\n") == result
  })
}

test "bad input is refused, and nothing is written" with scenarios {
  with_tool(() => {
    expect run_command("", input: "{hello}\n{hello}") == refusal(`two messages have the id "1"`)
    expect run_command("", input: "\n" + hello.replace("Zoë", " "))
      == refusal(`line 2: "author": can't be blank`)
    expect run_command("", input: hello.replace("+01:00", ""))
      == refusal(`line 1: "time": must be a date and time, such as 2026-01-02T03:04:05Z`)
    expect run_command("", input: hello[..20]) == refusal("line 1: must be JSON, but ends too soon")
  })
}

test "a missing file exits with 2" with scenarios {
  with_tool(() => {
    expect run_command("x")
      == CommandResult { exit_code: 2, stderr: "untangle: \"x\": no such file or folder\n" }
  })
}
