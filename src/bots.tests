// What becomes of bots' messages and reactions, and of everyone else's around them.
import ./channel { Message }
import ./report { Report }
import ./samples { chat, decide }
import ./transcript { transcript }

fn report_for(script: Str, decisions: Str = "", staff: [Text] = ["raj"]) -> Report {
  Report.of(chat(script, ["@HelpBot", "monitor"]), staff, decide(decisions))
}

fn ids(messages: [Message]) -> Text { messages.map(each => each.id).join(" ") }

// Returns each ticket's comments, people and outcome, then the leftovers and the items for review.
fn outline(report: Report) -> Text {
  facts = transcript(report).lines().filter(line => line.starts_with("  requester "))
  var lines = List<Text>()
  for at, ticket in report.tickets { lines.push("{ids(ticket.comments)}: {facts[at].trim()}") }
  if not report.leftovers.is_empty() { lines.push("{ids(report.leftovers)}: left over") }
  for item in report.review { lines.push("{item.message}: {item.reason}") }
  lines.join("\n")
}

test "a bot's acknowledgment isn't help, and its alert isn't a request" {
  script = """
    1 0 ann | VPN won't connect
    2 0 helpbot | @ann thanks for your message, someone will be with you shortly
    3 30 eve | cake in the kitchen!
    4 60 monitor | Backup job on SRV-3 failed
    5 300 bob | PRN-12 is jammed
    6 302 raj | @bob try a restart
    """
  expect outline(report_for(script)) == """
    1: requester ann, unanswered
    5 6: requester bob, helper raj, answered
    2 3 4: left over
    """
}

test "a bot isn't guessed to be staff, and solves nothing by word or by check mark" {
  script = """
    1 0 ann | VPN won't connect
    2 1 helpbot | @ann try a restart
    3 60 helpbot | @ann marking resolved
    4 300 bob +white_check_mark:helpbot | PRN-12 is jammed
    5 301 helpbot | @bob try a restart
    """
  report = report_for(script, staff: [])
  expect outline(report) == """
    1: requester ann, unanswered
    4: requester bob, unanswered
    2 3 5: left over
    """
  expect report.staff == []
  expect report.tickets[1].comments[0].reactions[0].by == ["helpbot"]
}

test "a bot's check mark doesn't turn away someone with the same trouble" {
  script = """
    1 0 ann | PRN-12 is jammed
    2 1 ann +check:helpbot | it's the one by the stairs
    3 2 bob | PRN-12 is jammed for me too
    """
  expect outline(report_for(script)) == "1 2 3: requester ann, unanswered"
  expect report_for(script.replace("helpbot", "eve")).tickets.size == 2
}

test "a bot's reply stays with its parent, and doesn't make a request of it" {
  script = """
    1 0 ann | VPN won't connect
    2 0 helpbot >1 | try a restart
    3 300 bob | the standing desk just blinks
    4 300 helpbot >3 | try a restart
    5 600 cat | PRN-12 is jammed
    6 600 helpbot >5 | try a restart
    """
  expect outline(report_for(script, staff: [])) == """
    1 2: requester ann, unanswered
    5 6: requester cat, unanswered
    3 4: left over
    """
}

test "the first person to reply to an alert starts its thread, and takes the alert along" {
  alert = "1 0 monitor | Backup job on SRV-3 failed\n"
  expect outline(report_for(alert + "2 1 ann >1 | my files are missing, can I get them back?"))
    .starts_with("1 2: requester ann, unanswered")
  expect outline(report_for(alert + "2 1 raj >1 | try a restart")) == "1 2: left over"
  expect outline(report_for(alert + "2 1 ann >1 | the standing desk just blinks\n3 2 raj >1 | hm"))
    == "1 2 3: requester ann, helper raj, answered\n2: unclear_request"
  expect outline(report_for(alert + "2 1 ann | VPN won't connect\n3 2 raj >1 | on it"))
    == "1 2 3: requester ann, helper raj, answered"
}

test "people who are linked only through a bot stay together" {
  script = """
    1 0 ann | VPN won't connect
    2 0 helpbot >1 | someone will be with you shortly
    3 20000 bob >2 | PRN-12 is jammed
    """
  expect outline(report_for(script)) == "1 2 3: requester ann, unanswered"
}

test "a bot's reply to a missing parent is left over, and isn't listed" {
  script = "1 0 helpbot >gone | someone will be with you shortly\n2 1 ann >gone | VPN won't connect"
  expect outline(report_for(script))
    == "2: requester ann, unanswered\n1: left over\n2: missing_parent"
}
