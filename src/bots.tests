// What becomes of bots' messages and reactions, and of everyone else's around them.
import ./channel { Message }
import ./decisions { Refusal }
import ./report { Report }
import ./samples { chat, decide }
import ./transcript { transcript }

fn report_for(script: Str, decisions: Str = "", staff: [Text] = ["raj"]) -> Report {
  Report.of(chat(script, ["@HelpBot", "monitor"]), staff, decide(decisions))
}

fn ids(messages: [Message]) -> Text { messages.map(each => each.id).join(" ") }

// Returns each ticket's comments, people and outcome, then the leftovers and the items for review.
fn outline(report: Report) -> Text {
  facts = transcript(report).lines().filter(line => line.starts_with("  requester "))
  var lines = List<Text>()
  for at, ticket in report.tickets { lines.push("{ids(ticket.comments)}: {facts[at].trim()}") }
  if not report.leftovers.is_empty() { lines.push("{ids(report.leftovers)}: left over") }
  for item in report.review { lines.push("{item.message}: {item.reason}") }
  lines.join("\n")
}

test "a bot's acknowledgment isn't help, and its alert isn't a request" {
  script = """
    1 0 ann | VPN won't connect
    2 0 helpbot | @ann thanks for your message, someone will be with you shortly
    3 30 eve | cake in the kitchen!
    4 60 monitor | Backup job on SRV-3 failed
    5 300 bob | PRN-12 is jammed
    6 302 raj | @bob try a restart
    """
  expect outline(report_for(script)) == """
    1: requester ann, unanswered
    5 6: requester bob, helper raj, answered
    2 3 4: left over
    """
}

test "a bot isn't guessed to be staff, and solves nothing by word or by check mark" {
  script = """
    1 0 ann | VPN won't connect
    2 1 helpbot | @ann try a restart
    3 60 helpbot | @ann marking resolved
    4 300 bob +white_check_mark:helpbot | PRN-12 is jammed
    5 301 helpbot | @bob try a restart
    """
  report = report_for(script, staff: [])
  expect outline(report) == """
    1: requester ann, unanswered
    4: requester bob, unanswered
    2 3 5: left over
    """
  expect report.staff == []
  expect report.tickets[1].comments[0].reactions[0].by == ["helpbot"]
}

test "a bot's check mark doesn't turn away someone with the same trouble" {
  script = """
    1 0 ann | PRN-12 is jammed
    2 1 ann +check:helpbot | it's the one by the stairs
    3 2 bob | PRN-12 is jammed for me too
    """
  expect outline(report_for(script)) == "1 2 3: requester ann, unanswered"
  expect report_for(script.replace("helpbot", "eve")).tickets.size == 2
}

test "a bot's reply stays with its parent, and doesn't make a request of it" {
  script = """
    1 0 ann | VPN won't connect
    2 0 helpbot >1 | try a restart
    3 300 bob | the standing desk just blinks
    4 300 helpbot >3 | try a restart
    5 600 cat | PRN-12 is jammed
    6 600 helpbot >5 | try a restart
    """
  expect outline(report_for(script, staff: [])) == """
    1 2: requester ann, unanswered
    5 6: requester cat, unanswered
    3 4: left over
    """
}

test "the first person to reply to an alert starts its thread, and takes the alert along" {
  alert = "1 0 monitor | Backup job on SRV-3 failed\n"
  expect outline(report_for(alert + "2 1 ann >1 | my files are missing, can I get them back?"))
    .starts_with("1 2: requester ann, unanswered")
  expect outline(report_for(alert + "2 1 raj >1 | try a restart")) == "1 2: left over"
  expect outline(report_for(alert + "2 1 ann >1 | the standing desk just blinks\n3 2 raj >1 | hm"))
    == "1 2 3: requester ann, helper raj, answered\n2: unclear_request"
  expect outline(report_for(alert + "2 1 ann | VPN won't connect\n3 2 raj >1 | on it"))
    == "1 2 3: requester ann, helper raj, answered"
}

test "people who are linked only through a bot stay together" {
  script = """
    1 0 ann | VPN won't connect
    2 0 helpbot >1 | someone will be with you shortly
    3 20000 bob >2 | PRN-12 is jammed
    """
  expect outline(report_for(script)) == "1 2 3: requester ann, unanswered"
}

test "a bot's reply to a missing parent is left over, and isn't listed" {
  script = "1 0 helpbot >gone | someone will be with you shortly\n2 1 ann >gone | VPN won't connect"
  expect outline(report_for(script))
    == "2: requester ann, unanswered\n1: left over\n2: missing_parent"
}

test "a bot's message doesn't come between a fix and the thanks for it" {
  script = """
    1 0 ann | I'm locked out of my account
    2 5 raj | @ann done
    3 6 HelpBot | @ann is it still broken? Rate us from 1 to 5
    4 7 ann | thanks
    """
  solved = "requester ann, helper raj, solved (thanks for a fix at [4])"
  expect outline(report_for(script)) == "1 2 4: {solved}\n3: left over"
  expect outline(report_for(script, each("3 join 1", "3 join 1; 3 neither"))) == "1 2 3 4: {solved}"
  expect outline(report_for(script.replace("HelpBot", "HelpBot >2"))) == "1 2 3 4: {solved}"
}

const alerts = """
  1 0 ann | VPN won't connect
  2 5 raj | @ann try a restart
  3 30 monitor | VPN gateway is fixed
  4 300 bob | PRN-12 is jammed
  5 330 monitor | PRN-12 is fixed
  6 400 monitor | Backup job on SRV-3 failed
  """

test "a bot's message that's joined counts for nothing, unless it has a reading" {
  expect outline(report_for(alerts, "3 join 1; 3 solves; 5 join 4")) == """
    1 2 3: requester ann, helper raj, solved (confirmed by the reviewer at [3])
    4 5: requester bob, unanswered
    6: left over
    """

  report = report_for(alerts, "5 join 4; 5 solves; 6 join 4; 6 reopens")
  expect outline(report).lines()[1]
    == "4 5 6: requester bob, reopened (confirmed by the reviewer at [5], canceled by [6])"
  expect report.tickets[1].devices == ["PRN-12"] and report.review == []
}

test "a bot's message can't be opened, or have a say while it's left over" {
  expect report_for(alerts, "3 join 1; 6 open") fails Refusal {
    line: 2,
    problem: :opened_by_bot("6"),
  }

  expect report_for(alerts, "3 join 1; 3 open") fails Refusal {
    line: 2,
    problem: :opened_by_bot("3"),
  }

  expect report_for(alerts, "3 solves") fails Refusal { line: 1, problem: :not_a_comment("3") }
}

const advised = "1 0 ann | VPN won't connect\n2 5 raj >1 | try a restart\n"

test "a check mark on a bot's comment counts for nothing" {
  script = advised + "3 6 helpbot >1 +check:{each("ann", "raj", "helpbot")} | marking resolved"
  expect outline(report_for(script)) == "1 2 3: requester ann, helper raj, answered"
}

test "a bot's comment hides no item for review, and gets none" {
  bot = "\n4 7 helpbot >1 | it's still broken, no reply"
  expect outline(report_for(advised + "3 6 ann >1 | thanks" + bot))
    == "1 2 3 4: requester ann, helper raj, answered\n3: possibly_solved"
  expect outline(report_for(advised + "3 6 raj >1 | fixed" + bot))
    == "1 2 3 4: requester ann, helper raj, solved (confirmed by a helper at [3])"
}

test "the seven days for a complaint elsewhere run from the last comment that counts" {
  script = advised + """
    3 6 ann >1 | works now
    4 5000 monitor >1 | VPN gateway is fixed
    5 11000 bob | VPN is down
    6 11001 ann >5 | same here
    """
  expect report_for(script).review == []
  expect report_for(script, "4 solves").review.map(item => item.reason) == [:complaint_elsewhere]
}

test "a requester's reply to a bot is listed as a complaint elsewhere, as it is without the link" {
  script = """
    1 0 ann | VPN won't connect
    2 3 raj | @ann fixed
    3 5 helpbot | @ann your request was marked resolved. Reply here if it is not
    4 1440 ann >3 | that didn't last
    """
  expect outline(report_for(each(script, script.replace(" >3", "")))) == """
    1 2: requester ann, helper raj, solved (confirmed by a helper at [2])
    3 4: left over
    4: complaint_elsewhere
    """
}
