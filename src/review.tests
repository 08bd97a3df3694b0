// What's listed for review, about a message's place and about a ticket's outcome.
import ./report { Report }
import ./samples { chat, endings, ids, outline, report_for, review, vpn_advice }

test "an answer that fits two tickets is listed for review, with the other one" {
  script = """
    a 0 ann | VPN is down
    b 1 bob | the printer is jammed
    c 2 raj | on it
    """
  [item] = report_for(script).review[..] else panic("there's one doubt")
  expect item.message == "c" and item.reason == :close_call
  expect item.ticket == 2 and item.alternatives == [:ticket(1)]
  expect review(script.replace("on it", "@ann on it")) == ""
}

test "a close call is listed wherever the message went" {
  start = "a 0 ann | PRN-12 is jammed\n"
  expect review(start + "b 10 bob | same here") == "b:close_call"         // It joins the ticket.
  expect review(start + "b 20 bob | same here") == "b:close_call"         // It's left over.
  expect review(start + "b 1440 bob | PRN-12 is dead") == "b:close_call"  // It opens one.

  // The reply decides where the leftover goes, and that isn't close.
  expect review(start + "b 20 bob | same here\nc 21 bob >b | my monitor is dead") == ""
}

test "unclear requests, suspicious leftovers and missing parents are listed for review" {
  expect review("a 0 ann | my screen has gone purple") == "a:unclear_request"
  expect review("a 0 ann | where are the expense forms?") == "a:possible_request"
  expect review("a 0 ann | the expenses site calls my session invalid") == "a:possible_request"
  expect review("a 0 ann >gone | VPN is down") == "a:missing_parent"
  expect review("a 0 ann | lunch anyone?") == ""
}

test "each reply to a missing parent, an answered leftover and a lone complaint are listed" {
  expect endings("a 0 ann >gone | VPN is down\nb 9999 bob >gone | lunch?")
    == ["a b: unanswered", "a: missing_parent", "b: missing_parent"]
  expect review("a 0 ann | the standing desk just blinks\nb 1 raj >a | hold the button")
    == "a:unclear_request"
  expect review("a 0 ann | spoke too soon") == "a:possible_request"
}

test "doubts about places are listed in the order of their messages" {
  script = """
    1 0 ann | VPN is down
    2 1 bob | the printer is jammed
    3 2 raj | on it
    4 14400 cy | my screen has gone purple
    5 28800 dee | where are the expense forms?
    6 43200 eve >gone | Excel keeps crashing
    """
  expect endings(script) == [
    "1: unanswered",
    "2 3: answered",
    "4: unanswered",
    "6: unanswered",
    "5: left over",
    "3: close_call",
    "4: unclear_request",
    "5: possible_request",
    "6: missing_parent",
  ]
}

test "a leftover that a reply takes into a ticket is no longer in doubt" {
  expect review("a 0 ann | anyone there?\nb 1 ann >a | VPN is down") == ""
}

test "uncertain outcomes are listed for review" {
  start = "a 0 ann | VPN is down\n"
  expect review(start + "b 1 raj >a | restart it\nc 2 ann >a | thanks") == "c:possibly_solved"
  expect review(start + "b 1 raj >a | done") == "b:possibly_solved"
  expect review(start + "b 1 raj >a | fixed\nc 2 ann >a | ugh") == "c:unclear_resolution"
  expect review(start + "b 1 ann >a +check:raj | still down") == "b:unclear_resolution"
  expect review(start + "b 1 raj >a | fixed\nc 2 ann >a | nope") == "c:unclear_reopening"
  expect review("a 0 ann +check:raj | VPN is down\nb 1 ann >a | error 809") == "b:unclear_reopening"
}

test "a clear outcome isn't listed for review" {
  start = "a 0 ann | VPN is down\nb 1 raj >a | fixed\n"
  expect review(start + each("", "c 2 ann >a | thanks!", "c 2 ann >a | still down")) == ""
  expect review("a 0 ann +check:raj | VPN is down") == ""
}

test "a doubt names the right comment when chatter comes before the request" {
  start = "a 0 eve | good morning\nb 1 ann >a | VPN is down\n"
  expect review(start + "c 2 raj >a | done") == "c:possibly_solved"
}

test "good news about something else doesn't solve a ticket unnoticed" {
  chatter = each("the coffee machine works again", "lunch is sorted")
  expect endings(vpn_advice + "c 3 ann | {chatter}") == ["a b: answered", "c: left over"]
  expect endings("a 0 ann | VPN is down\nb 1 bob >a | my VPN works fine")
    == ["a b: answered", "b: possibly_solved"]
  expect endings(vpn_advice + "c 5000 ann | the printer works now")
    == ["a b c: solved, requester_confirmed at c", "c: other_subject"]
}

test "a helper's word that also mentions someone else is listed, unless they're staff" {
  script = """
    a 0 ann | VPN won't connect
    b 8 bob | PRN-12 is jammed
    c 20 raj | @ann VPN is fixed. @bob I'll get to PRN-12 next
    d 400 cy | Excel keeps crashing
    e 402 mei >d | try safe mode
    f 410 raj >d | @cy fixed, cc @mei
    """
  report = Report.of(chat(script), ["raj", "mei"])
  expect report.tickets.map(ticket => "{ids(ticket.comments)}: {ticket.outcome}")
    == ["a: unanswered", "b c: solved", "d e f: solved"]
  expect report.review.map(item => "{item.message}: {item.reason}") == ["c: other_subject"]
}

test "a helper's word that mentions someone else and names another thing is listed once" {
  expect endings("z 0 bob | lunch?\n" + vpn_advice + "c 5 raj >a | @bob the printer is fixed")
    == ["a b c: solved, helper_confirmed at c", "z: left over", "c: other_subject"]
}

test "a hint in the last comment is listed in place of the requester's unclear complaint" {
  script = """
    1 0 ann | VPN won't connect
    2 3 raj >1 | fixed
    3 5 ann >1 | nope
    4 9 raj >1 | done
    5 600 bob | PRN-12 is jammed
    6 603 raj >5 | fixed
    7 605 raj >5 | spoke too soon
    8 609 raj >5 | done
    9 1200 cy | Excel keeps crashing
    10 1203 raj >9 | fixed
    11 1205 cy >9 | nope
    12 1209 raj >9 | done
    13 1210 cy >9 | hmm
    """

  // A helper's taking back is listed all the same, and so is a complaint if the hint isn't the very
  // last comment.
  expect outline(report_for(script, "13 neither")) == [
    "1 2 3 4: reopened, helper_confirmed at 2, canceled by 3",
    "5 6 7 8: reopened, helper_confirmed at 6, canceled by 7",
    "9 10 11 12 13: reopened, helper_confirmed at 10, canceled by 11",
    "4: possibly_solved",
    "7: unclear_reopening",
    "8: possibly_solved",
    "11: unclear_reopening",
    "12: possibly_solved",
  ]
}

test "a hint in the last comment is also listed in place of a complaint that cancels a mark" {
  script = "a 0 ann +check:raj | VPN is down\nb 1 ann >a | still down\n"
  expect review(script) == "b:unclear_reopening"
  expect review(script + "c 2 raj >a | done") == "c:possibly_solved"
}

test "a fix for another thing or person is listed, even if chatter comes before the request" {
  script = """
    1 0 eve | good morning
    2 1 ann >1 | morning! the VPN is down
    3 5 raj >2 | the printer is fixed
    4 600 bob | Excel keeps crashing
    5 605 raj >4 | fixed, thanks Eve
    """
  expect endings(script) == [
    "1 2 3: solved, helper_confirmed at 3",
    "4 5: solved, helper_confirmed at 5",
    "3: other_subject",
    "5: other_subject",
  ]
}
