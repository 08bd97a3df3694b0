// These tests run the real main on a simulated machine.
import server/scenarios { CommandResult, check_all_or_nothing, read_file, run_command, write_file }
import ./doubt { Reason }
import ./samples { outline }

const hello = `{"id":"1","time":"2024-03-04T10:00:00+01:00","author":"Zoë","text":" hi\n\"all\" "}`

fn with_tool(scene: fn()) {
  scenarios.run(main, autostart: false, files: [("in", hello)], scene)
}

fn refusal(message: Str) -> CommandResult {
  CommandResult { exit_code: 1, stderr: "untangle: {message}\n" }
}

test "a message keeps its author and text, from a file or from standard input" with scenarios {
  with_tool(() => {
    result = run_command("in")
    kept = json.parse(result.stdout).at("leftovers").item(0).decode<Message>()
    expect kept.author == "Zoë" and kept.text == " hi\n\"all\" "
    expect "{kept.time}" == "2024-03-04T09:00:00Z"
    expect run_command("", input: "\n{hello}\r\n\n") == result
  })
}

test "bad input is refused, and nothing is written" with scenarios {
  with_tool(() => {
    expect run_command("", input: "{hello}\n{hello}") == refusal(`two messages have the id "1"`)
    expect run_command("", input: "\n" + hello.replace("Zoë", " "))
      == refusal(`line 2: "author": can't be blank`)
    expect run_command("", input: hello.replace("+01:00", ""))
      == refusal(`line 1: "time": must be a date and time, such as 2026-01-02T03:04:05Z`)
    expect run_command("", input: hello[..20]) == refusal("line 1: must be JSON, but ends too soon")
  })
}

test "a missing file exits with 2" with scenarios {
  with_tool(() => {
    expect run_command("x")
      == CommandResult { exit_code: 2, stderr: "untangle: \"x\": no such file or folder\n" }
  })
}

test "--out saves what would be printed, and the summary goes to standard error" with scenarios {
  with_tool(() => {
    summary =
      "0 tickets (0 solved, 0 reopened, 0 answered, 0 unanswered), 1 leftover, 0 for review\n"
    expect run_command("in --format text --out o") == CommandResult { stderr: summary }
    expect read_file("o") == run_command("in --format text").stdout
    expect run_command("in --format text").stdout.starts_with("Leftovers\n")
  })
}

test "--out never overwrites the input, and a refusal leaves the old output" with scenarios {
  with_tool(() => {
    expect run_command("in --out ./in")
      == CommandResult { exit_code: 2, stderr: "untangle: --out would overwrite the input\n" }
    expect run_command("--out in", input: "oops").exit_code == 1
    expect read_file("in") == hello
    expect run_command("in --out no/such/folder").exit_code == 3
  })
}

test "whatever fails, the output is the old one or the new one" with scenarios {
  with_tool(() => {
    write_file("o", "old")
    check_all_or_nothing("in --out o")
  })
}

test "a member of staff who never appears gets a warning" with scenarios {
  with_tool(() => {
    result = run_command("in --staff ZOË --staff rja")
    expect result.exit_code == 0
    expect result.stderr.starts_with(
      "untangle: --staff rja never appears in the channel\n0 tickets"
    )
  })
}

test "a bot that never wrote or reacted gets a warning" with scenarios {
  input = hello.replace("}", `,"reactions":[{"emoji":"eyes","by":["Monitor"]}]}`)
  with_tool(() => {
    result = run_command("--bot @ZOË --bot pagerbot --bot monitor", input)
    expect result.exit_code == 0
    expect result.stderr.starts_with(
      "untangle: --bot pagerbot never appears in the channel\n0 tickets"
    )
  })
}

test "the staff are warned of before the bots, and a reaction to a bot doesn't count"
    with scenarios {
  input = hello.replace("}", `,"reactions":[{"emoji":"eyes","by":["raj"]}]}`)
  with_tool(() => {
    expect run_command("--bot pagerbot --bot zoë --staff raj", input).stderr.lines()[..2] == [
      "untangle: --staff raj never appears in the channel",
      "untangle: --bot pagerbot never appears in the channel",
    ]
  })
}

test "a name that's given as a bot and as staff is refused, and nothing is written" with scenarios {
  with_tool(() => {
    expect run_command("in --staff raj --staff monitor --bot helpbot --bot @Monitor --out o")
      == CommandResult {
        exit_code: 2,
        stderr: "untangle: --bot @Monitor can't also be --staff monitor\n",
      }

    expect read_file("o") is none
  })
}

test "open on a bot's message is refused like any other bad decision" with scenarios {
  with_tool(() => {
    write_file("d", "{hello_seen}\n" + `{"message":"1","do":"open"}`)
    expect run_command("in --bot zoë --decisions d") == CommandResult {
      exit_code: 2,
      stderr: `untangle: "d": line 2: "1" is a bot's message, so it can't open a ticket` + "\n",
    }
  })
}

test "--help explains --bot" with scenarios {
  with_tool(() => {
    help = run_command("--help").stdout
    expect help.lines().any(line => line.contains("--bot NAME") and line.contains("a bot"))
  })
}

const example: [u8] = embed "../examples/channel.jsonl"
const example_decisions: [u8] = embed "../examples/decisions.jsonl"
const readme: [u8] = embed "../README.md"

fn indented(text: Str) -> Text {
  text.lines().map(line => if line.is_empty() { "" } else { "    {line}" }).join("\n")
}

test "the example prints what README.md shows" with scenarios {
  with_tool(() => {
    result = run_command("--staff raj --format text", input: example.utf8_lossy())
    expect readme.contains("prints this:\n\n{indented(result.stdout)}\n\nGive")
  })
}

test "the example's round of review prints what README.md shows" with scenarios {
  with_tool(() => {
    write_file("examples/channel.jsonl", example)
    write_file("examples/decisions.jsonl", example_decisions)
    args = "examples/channel.jsonl --staff raj --format text --decisions examples/decisions.jsonl"
    expect readme.contains("has this:\n\n{indented(example_decisions.utf8_lossy())}\n\nThen")
    expect readme.contains("tmp/main {args}\n\n{indented(run_command(args).stdout)}\n\nA decision")
  })
}

test "README.md lists each reason beside the sentence that the text format shows" {
  for reason in Reason.all {
    expect readme.contains("| `{reason.name}` | {reason.explanation} |")
  }
}

test "the JSON has the fields that README.md gives, under those names" with scenarios {
  input = [
    `{"id":"c","time":"2024-03-04T09:02:00Z","author":"ann","text":"still jammed","reply_to":"a"}`,
    `{"id":"a","time":"2024-03-04T09:00:00Z","author":"ann","text":"printer 12 is jammed","x":1}`,
    `{"id":"b","time":"2024-03-04T09:01:00Z","author":"raj","text":"ok","mentions":["ann"],`
      + `"reactions":[{"emoji":"check","by":["raj"]}]}`,
    " \t",
    `{"id":"d","time":"2024-03-04T09:30:00Z","author":"eve","text":"same here"}`,
  ]
  expected = `{"staff":["raj"],"tickets":[{"number":1,"title":"printer 12 is jammed",`
    + `"requester":"ann","helper":"raj","outcome":"reopened",`
    + `"resolution":{"message":"b","evidence":"check_mark","canceled_by":"c"},`
    + `"opened_at":"2024-03-04T09:00:00Z","devices":["PRN-12"],"topics":["printing"],"comments":[`
    + `{"id":"a","time":"2024-03-04T09:00:00Z","author":"ann","text":"printer 12 is jammed",`
    + `"mentions":[],"reactions":[]},`
    + `{"id":"b","time":"2024-03-04T09:01:00Z","author":"raj","text":"ok","mentions":["ann"],`
    + `"reactions":[{"emoji":"check","by":["raj"]}]},`
    + `{"id":"c","time":"2024-03-04T09:02:00Z","author":"ann","text":"still jammed",`
    + `"mentions":[],"reactions":[],"reply_to":"a"}]}],`
    + `"leftovers":[{"id":"d","time":"2024-03-04T09:30:00Z","author":"eve","text":"same here",`
    + `"mentions":[],"reactions":[]}],"review":[`
    + `{"message":"c","author":"ann","text":"still jammed","ticket":1,`
    + `"reason":"unclear_reopening","alternatives":[]},`
    + `{"message":"d","author":"eve","text":"same here","reason":"close_call",`
    + `"alternatives":[{"ticket":1}]}]}`
  with_tool(() => {
    expect run_command("--staff raj", input: input.join("\n")).stdout
      == json.pretty(expected) + "\n"
  })
}

test "messages with the same time are written in the order of their lines" with scenarios {
  ids = List.filled_by(100, n => "{n * 37 % 100}")
  input = ids.map(id => hello.replace(`"1"`, json.quote(id))).join("\n")
  with_tool(() => {
    report = json.decode<Report>(run_command("", input: input).stdout)
    expect report.leftovers.map(message => message.id) == ids
  })
}

test "lines in any order are untangled by time, device number, mention and reply" with scenarios {
  input = [
    `{"id":"y","time":"2024-03-04T09:04:00Z","author":"raj","text":"try a restart","mentions":["Bob"]}`,
    `{"id":"c","time":"2024-03-04T09:02:00Z","author":"raj","text":"4471 is under warranty"}`,
    `{"id":"x","time":"2024-03-04T09:04:00Z","author":"bob","text":"works now","reply_to":"z"}`,
    `{"id":"z","time":"2024-03-04T09:01:00Z","author":"bob","text":"my laptop LT-9002 won't boot"}`,
    `{"id":"a","time":"2024-03-04T10:00:00+01:00","author":"ann","text":"LT-4471 won't boot"}`,
  ].join("\n")
  with_tool(() => {
    report = json.decode<Report>(run_command("--staff raj", input).stdout)
    expect outline(report, with_people: true) == [
      "a c: requester ann, helper raj, answered",
      "z y x: requester bob, helper raj, solved, requester_confirmed at x",
    ]
    expect report.tickets.map(each => "{each.opened_at} {each.devices[0]} {each.topics[0]}")
      == ["2024-03-04T09:00:00Z LT-4471 computer", "2024-03-04T09:01:00Z LT-9002 computer"]
  })
}

const hello_seen = `{"message":"1","do":"seen","reason":"close_call"}`

test "blank lines and other fields in the decisions are ignored" with scenarios {
  with_tool(() => {
    others = hello_seen.replace("}", `,"with":7,"line":"x","action":[]}`)
    drop = `{"message":"1","do":"drop","with":"nobody","reason":"it's only a greeting"}`
    write_file("d", each("", "\n \t\r\n", "\n{hello_seen}\r\n\n{others}\n{drop}"))
    expect run_command("in --decisions d") == run_command("in")
  })
}

test "a bad decision is refused by its file and line, and nothing is written" with scenarios {
  reasons = "close_call, unclear_request, possible_request, missing_parent, possibly_solved, "
    + "unclear_resolution, other_subject, unclear_reopening, trouble_after_fix or "
    + "complaint_elsewhere"
  cases: List<(Text, Text)> = [
    ("oops", "must be JSON, but has a syntax error at byte 0"),
    ("[]", "must be an object"),
    (`{"do":"seen","reason":"close_call"}`, `"message": is needed`),
    (`{"message":"1"}`, `"do": is needed`),
    (`{"message":"1","do":"seen"}`, `"reason": is needed`),
    (
      `{"message":"1","do":"fly"}`,
      `"do": must be join, drop, open, solves, reopens, neither or seen`,
    ),
    (`{"message":"1","do":"seen","reason":"x"}`, `"reason": must be ` + reasons),
    (`{"message":"2","do":"seen","reason":"close_call"}`, `no message has the id "2"`),
    (`{"message":"1","do":"join"}`, `"with": is needed`),
    (`{"message":"1","do":"join","with":"2"}`, `no message has the id "2"`),
    (`{"message":"1","do":"join","with":"1"}`, `"1" is left over, so it has no ticket to join`),
    (
      `{"message":"1","do":"solves"}`,
      `"1" can't solve or reopen a ticket, since it doesn't end up after a request`,
    ),
  ]
  with_tool(() => {
    write_file("o", "old")
    for (line, why) in cases {
      write_file("d", "{hello_seen}\n\n{line}\n")
      expect run_command("in --decisions d --out o")
        == CommandResult { exit_code: 2, stderr: "untangle: \"d\": line 3: {why}\n" }
    }

    expect read_file("o") == "old"
  })
}

test "decisions that can't be read, or that --out would overwrite, exit with 2" with scenarios {
  with_tool(() => {
    expect run_command("in --decisions d")
      == CommandResult { exit_code: 2, stderr: "untangle: \"d\": no such file or folder\n" }

    write_file("d", hello_seen)
    expect run_command("in --decisions d --out ./d") == CommandResult {
      exit_code: 2,
      stderr: "untangle: --out would overwrite the decisions in \"d\"\n",
    }

    expect read_file("d") == hello_seen
  })
}

test "the JSON says that the reviewer solved a ticket, and has the items that remain"
    with scenarios {
  input = [
    `{"id":"1","time":"2024-03-04T09:00:00Z","author":"ann","text":"VPN won't connect"}`,
    `{"id":"2","time":"2024-03-04T09:02:00Z","author":"raj","text":"try the new client","reply_to":"1"}`,
    `{"id":"3","time":"2024-03-04T09:05:00Z","author":"ann","text":"it connects now","reply_to":"1"}`,
    `{"id":"4","time":"2024-03-05T09:00:00Z","author":"ann","text":"anyone seen my umbrella?"}`,
  ].join("\n")
  decisions = [
    `{"message":"4","do":"seen","reason":"possible_request"}`,
    `{"message":"2","do":"seen","reason":"close_call"}`,
    `{"message":"3","do":"solves"}`,
  ]
  with_tool(() => {
    write_file("d", decisions.join("\n"))
    report = json.parse(run_command("--staff raj --decisions d", input).stdout)
    expect report.at("tickets").item(0).at("resolution").tree()
      == json.parse(`{"message":"3","evidence":"reviewer_confirmed"}`).root().tree()
    expect report.at("review").tree()
      == json.parse(
        `[{"message":"4","author":"ann","text":"anyone seen my umbrella?",`
          + `"reason":"complaint_elsewhere","alternatives":[{"ticket":1}]}]`
      )
        .root()
        .tree()
  })
}
