// What becomes of bots' messages and reactions, and of everyone else's around them.
import ./decisions { Refusal }
import ./report { Report }
import ./samples { outline, report_for, vpn_advice }

fn with_bots(script: Str, decisions: Str = "", staff: [Text] = ["raj"]) -> Report {
  report_for(script, decisions, staff, bots: ["@HelpBot", "monitor"])
}

// These tests are about who counts as a party too, so their outlines name the people.
fn full_outline(report: Report) -> Text { outline(report, with_people: true).join("\n") }

test "a bot's acknowledgment isn't help, and its alert isn't a request" {
  script = """
    1 0 ann | VPN won't connect
    2 0 helpbot | @ann thanks for your message, someone will be with you shortly
    3 30 eve | cake in the kitchen!
    4 60 monitor | Backup job on SRV-3 failed
    5 300 bob | PRN-12 is jammed
    6 302 raj | @bob try a restart
    """
  expect full_outline(with_bots(script)) == """
    1: requester ann, unanswered
    5 6: requester bob, helper raj, answered
    2 3 4: left over
    """
}

test "a bot isn't guessed to be staff, and solves nothing by word or by check mark" {
  script = """
    1 0 ann | VPN won't connect
    2 1 helpbot | @ann try a restart
    3 60 helpbot | @ann marking resolved
    4 300 bob +white_check_mark:helpbot | PRN-12 is jammed
    5 301 helpbot | @bob try a restart
    """
  report = with_bots(script, staff: [])
  expect full_outline(report) == """
    1: requester ann, unanswered
    4: requester bob, unanswered
    2 3 5: left over
    """
  expect report.staff == []
  expect report.tickets[1].comments[0].reactions[0].by == ["helpbot"]
}

test "a bot's check mark doesn't turn away someone with the same trouble" {
  script = """
    1 0 ann | PRN-12 is jammed
    2 1 ann +check:helpbot | it's the one by the stairs
    3 2 bob | PRN-12 is jammed for me too
    """
  expect full_outline(with_bots(script)) == "1 2 3: requester ann, unanswered"
  expect with_bots(script.replace("helpbot", "eve")).tickets.size == 2
}

test "a bot's reply stays with its parent, and doesn't make a request of it" {
  script = """
    1 0 ann | VPN won't connect
    2 0 helpbot >1 | try a restart
    3 300 bob | the standing desk just blinks
    4 300 helpbot >3 | try a restart
    5 600 cat | PRN-12 is jammed
    6 600 helpbot >5 | try a restart
    """
  expect full_outline(with_bots(script, staff: [])) == """
    1 2: requester ann, unanswered
    5 6: requester cat, unanswered
    3 4: left over
    """
}

test "the first person to reply to an alert starts its thread, and takes the alert along" {
  alert = "1 0 monitor | Backup job on SRV-3 failed\n"
  expect full_outline(with_bots(alert + "2 1 ann >1 | my files are missing, can I get them back?"))
    .starts_with("1 2: requester ann, unanswered")
  expect full_outline(with_bots(alert + "2 1 raj >1 | try a restart")) == "1 2: left over"
  expect full_outline(
    with_bots(alert + "2 1 ann >1 | the standing desk just blinks\n3 2 raj >1 | hm")
  ) == "1 2 3: requester ann, helper raj, answered\n2: unclear_request"
  expect full_outline(with_bots(alert + "2 1 ann | VPN won't connect\n3 2 raj >1 | on it"))
    == "1 2 3: requester ann, helper raj, answered"
}

test "people who are linked only through a bot stay together" {
  script = """
    1 0 ann | VPN won't connect
    2 0 helpbot >1 | someone will be with you shortly
    3 20000 bob >2 | PRN-12 is jammed
    """
  expect full_outline(with_bots(script)) == "1 2 3: requester ann, unanswered"
}

test "a bot's reply to a missing parent is left over, and isn't listed" {
  script = "1 0 helpbot >gone | someone will be with you shortly\n2 1 ann >gone | VPN won't connect"
  expect full_outline(with_bots(script))
    == "2: requester ann, unanswered\n1: left over\n2: missing_parent"
}

test "a bot's message doesn't come between a fix and the thanks for it" {
  script = """
    1 0 ann | I'm locked out of my account
    2 5 raj | @ann done
    3 6 HelpBot | @ann is it still broken? Rate us from 1 to 5
    4 7 ann | thanks
    """
  solved = "requester ann, helper raj, solved, thanked_for_fix at 4"
  expect full_outline(with_bots(script)) == "1 2 4: {solved}\n3: left over"
  expect full_outline(with_bots(script, each("3 join 1", "3 join 1; 3 neither")))
    == "1 2 3 4: {solved}"
  expect full_outline(with_bots(script.replace("HelpBot", "HelpBot >2"))) == "1 2 3 4: {solved}"
}

test "a bot's comments stay in their tickets, in order, and neither solve nor reopen them" {
  script = """
    1 0 ann | I'm locked out of my account
    2 1 helpbot >1 | someone will be with you shortly
    3 5 raj >2 | done
    4 6 helpbot >3 | is it still broken?
    5 7 ann >4 | thanks
    6 600 bob | PRN-12 is jammed
    7 601 helpbot >6 +white_check_mark:bob | marking resolved
    8 900 helpbot | Backup job on SRV-3 failed
    """
  expect full_outline(with_bots(script)) == """
    1 2 3 4 5: requester ann, helper raj, solved, thanked_for_fix at 5
    6 7: requester bob, unanswered
    8: left over
    """
}

const alerts = """
  1 0 ann | VPN won't connect
  2 5 raj | @ann try a restart
  3 30 monitor | VPN gateway is fixed
  4 300 bob | PRN-12 is jammed
  5 330 monitor | PRN-12 is fixed
  6 400 monitor | Backup job on SRV-3 failed
  """

test "a bot's message that's joined counts for nothing, unless it has a reading" {
  expect full_outline(with_bots(alerts, "3 join 1; 3 solves; 5 join 4")) == """
    1 2 3: requester ann, helper raj, solved, reviewer_confirmed at 3
    4 5: requester bob, unanswered
    6: left over
    """

  report = with_bots(alerts, "5 join 4; 5 solves; 6 join 4; 6 reopens")
  expect full_outline(report).lines()[1]
    == "4 5 6: requester bob, reopened, reviewer_confirmed at 5, canceled by 6"
  expect report.tickets[1].devices == ["PRN-12"] and report.review == []
}

test "a bot's message can't be opened, or have a say while it's left over" {
  expect with_bots(alerts, "3 join 1; 6 open") fails Refusal {
    line: 2,
    problem: :opened_by_bot("6"),
  }

  expect with_bots(alerts, "3 join 1; 3 open") fails Refusal {
    line: 2,
    problem: :opened_by_bot("3"),
  }

  expect with_bots(alerts, "3 solves") fails Refusal { line: 1, problem: :not_a_comment("3") }
}

test "a check mark on a bot's comment counts for nothing" {
  script = vpn_advice + "c 6 helpbot >a +check:{each("ann", "raj", "helpbot")} | marking resolved"
  expect full_outline(with_bots(script)) == "a b c: requester ann, helper raj, answered"
}

test "a bot's comment hides no item for review, and gets none" {
  bot = "\nd 7 helpbot >a | it's still broken, no reply"
  expect full_outline(with_bots(vpn_advice + "c 6 ann >a | thanks" + bot))
    == "a b c d: requester ann, helper raj, answered\nc: possibly_solved"
  expect full_outline(with_bots(vpn_advice + "c 6 raj >a | fixed" + bot))
    == "a b c d: requester ann, helper raj, solved, helper_confirmed at c"
}

test "the seven days for a complaint elsewhere run from the last comment that counts" {
  script = vpn_advice + """
    c 6 ann >a | works now
    d 5000 monitor >a | VPN gateway is fixed
    e 11000 bob | VPN is down
    f 11001 ann >e | same here
    """
  expect with_bots(script).review == []
  expect with_bots(script, "d solves").review.map(item => item.reason) == [:complaint_elsewhere]
}

test "a requester's reply to a bot is listed as a complaint elsewhere, as it is without the link" {
  script = """
    1 0 ann | VPN won't connect
    2 3 raj | @ann fixed
    3 5 helpbot | @ann your request was marked resolved. Reply here if it is not
    4 1440 ann >3 | that didn't last
    """
  expect full_outline(with_bots(each(script, script.replace(" >3", "")))) == """
    1 2: requester ann, helper raj, solved, helper_confirmed at 2
    3 4: left over
    4: complaint_elsewhere
    """
}
