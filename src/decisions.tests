import ./samples { ids, report_for, review, vpn_advice }
import ./transcript { transcript }

test "seen removes the item with that reason, and no other" {
  script = vpn_advice + "c 5 ann >a | works now\nd 1440 ann | where are the expense forms?"
  expect review(script) == "d:possible_request d:complaint_elsewhere"
  expect review(script, "d seen possible_request") == "d:complaint_elsewhere"
  expect review(script, "d seen complaint_elsewhere") == "d:possible_request"
  expect review(script, "d seen close_call; c seen possible_request") == review(script)
}

test "an item that's seen makes way for no other" {
  script = vpn_advice + "c 5 raj >a | fixed\nd 6 ann >a | hmm\ne 7 ann >a | back to square one"
  expect review(script) == "d:unclear_resolution"
  expect review(script, "d seen unclear_resolution") == ""
}

// Returns the report as text, without the messages' times.
fn shown(script: Str, decisions: Str) -> Text {
  lines = transcript(report_for(script, decisions, ["raj", "mei"])).lines().map(line => {
    (start, some(rest)) = line.cut_text(" 2024-") else return copy line
    start + rest["03-04 09:00".size..]
  })

  lines.filter(line => not line.is_empty()).join("\n")
}

test "a request that's joined takes its whole ticket along, and leaves a gap" {
  script = """
    1 0 ann | VPN won't connect
    2 2 raj | looking
    3 10 raj | fixed
    4 14 raj | spoke too soon, it's still broken
    5 15 ann | ok, I'll wait
    6 300 bob | PRN-12 is jammed
    """
  expect shown(script, "4 join 1") == """
    #1 VPN won't connect
      requester ann, helper raj, reopened (confirmed by a helper at [3], canceled by [4])
      [1] ann: VPN won't connect
      [2] raj: looking
      [3] raj: fixed
      [4] raj: spoke too soon, it's still broken
      [5] ann: ok, I'll wait
    #3 PRN-12 is jammed
      requester bob, unanswered
      [6] bob: PRN-12 is jammed
    Leftovers
    For review
      [4] in #1, raj: spoke too soon, it's still broken
        It canceled a resolution, but may not be a later complaint.
    """
}

test "open splits a thread off, or replaces the request that's in it" {
  script = """
    1 0 ann | VPN won't connect
    2 1 bob | same here, VPN won't connect
    3 2 raj | @ann try the new client
    4 3 mei >2 | your account had expired, I renewed it
    5 4 bob >4 | works now
    6 600 raj | PRN-12 is jammed, please use another printer
    7 605 cy >6 | PRN-14 is jammed too, can you help?
    8 610 raj >7 | try turning it off and on
    """
  expect shown(script, "2 open; 7 open") == """
    #1 VPN won't connect
      requester ann, helper raj, answered
      [1] ann: VPN won't connect
      [3] raj: @ann try the new client
    #2 PRN-14 is jammed too, can you help?
      requester cy, helper raj, answered
      [6] raj: PRN-12 is jammed, please use another printer
      [7] cy: PRN-14 is jammed too, can you help?
      [8] raj: try turning it off and on
    #3 same here, VPN won't connect
      requester bob, helper mei, solved (confirmed by the requester at [5])
      [2] bob: same here, VPN won't connect
      [4] mei: your account had expired, I renewed it
      [5] bob: works now
    Leftovers
    For review
    """
}

test "a move settles its own thread's items, and the rest lose what's gone" {
  script = """
    a 0 ann | VPN is down
    b 1 bob | the printer is jammed
    c 2 raj | on it
    d 3 raj >gone | lunch?
    e 4 eve >gone | lunch!
    """
  expect review(script) == "c:close_call d:missing_parent e:missing_parent"
  expect review(script, "c join b; e drop") == ""
  expect review(script, "d join c") == "c:close_call"
  expect review(script, "d drop; {each("a drop", "a join b", "b join a")}") == ""
  expect shown(script, "d drop; b drop").ends_with("""
    For review
      [c] left over, raj: on it
        It fits somewhere else nearly as well. Consider #1.
    """)
}

test "a ticket that was joined goes along when its new ticket moves" {
  script = "a 0 ann | VPN is down\nb 600 bob | PRN-12 is jammed\nc 1200 cy | LT-7 won't boot"
  report = report_for(script, "a join b; b join c; b open")
  expect report.tickets.map(ticket => (ticket.number, ids(ticket.comments)))
    == [(3, "a c"), (4, "b")]
}

test "a join is refused if its with is left over by then" {
  script = vpn_advice + "c 3 eve | lunch?"
  expect review(script, "c open; a join c; c drop") == ""
  expect review(script, "a join c; c open") fails Refusal { line: 1, problem: :joins_leftover("c") }
  expect review(script, "a drop; c join b") fails Refusal { line: 2, problem: :joins_leftover("b") }
}

test "the reviewer's word solves a ticket, until the requester complains" {
  script = """
    1 0 ann | VPN won't connect
    2 2 raj >1 | try the new client
    3 5 ann >1 | it connects now
    4 60 bob | PRN-12 is jammed
    5 62 raj >4 | I took out a torn page
    6 120 bob >4 | PRN-12 is jammed again
    """
  expect shown(script, "3 solves; 5 solves") == """
    #1 VPN won't connect
      requester ann, helper raj, solved (confirmed by the reviewer at [3])
      [1] ann: VPN won't connect
      [2] raj: try the new client
      [3] ann: it connects now
    #2 PRN-12 is jammed
      requester bob, helper raj, reopened (confirmed by the reviewer at [5], canceled by [6])
      [4] bob: PRN-12 is jammed
      [5] raj: I took out a torn page
      [6] bob: PRN-12 is jammed again
    Leftovers
    For review
    """
}

test "drop takes a thread out of its ticket, or the whole ticket if it holds the request" {
  script = """
    1 0 ann | VPN won't connect
    2 2 raj >1 | try the new client
    3 5 ann >1 | works now
    4 180 ann | the pizza order failed again
    5 181 bob >4 | oh no
    6 1440 cy | my car won't start, can anyone help?
    7 1442 dee | @cy try the garage on Elm Street
    8 3000 eve | the lobby looks darker than usual
    """
  expect shown(script, "5 drop; 4 neither; 6 drop; 8 open") == """
    #1 VPN won't connect
      requester ann, helper raj, solved (confirmed by the requester at [3])
      [1] ann: VPN won't connect
      [2] raj: try the new client
      [3] ann: works now
    #3 the lobby looks darker than usual
      requester eve, unanswered
      [8] eve: the lobby looks darker than usual
    Leftovers
      [4] ann: the pizza order failed again
      [5] bob: oh no
      [6] cy: my car won't start, can anyone help?
      [7] dee: @cy try the garage on Elm Street
    For review
    """
}

// Returns the people and the outcome of the first ticket.
fn facts(script: Str, decisions: Str) -> Text { shown(script, decisions).lines()[1].trim() }

test "only the requester's complaint or a reopens cancels the reviewer's word" {
  script = vpn_advice + "c 5 raj >a | fixed\nd 6 raj >a | spoke too soon\ne 7 bob >a | hmm\n"
  solved = "requester ann, helper raj, solved (confirmed by the reviewer at [c])"
  reopened = "requester ann, helper raj, reopened (confirmed by the reviewer at [c], canceled by"
  expect facts(script, "c solves") == solved
  expect facts(script, "c solves; e reopens") == "{reopened} [e])"
  expect facts(script + "f 8 ann >a | still down", "c solves") == "{reopened} [f])"
  expect facts(script + "f 8 ann >a | still down", "c solves; f neither") == solved
}

test "only solves gets past silence, and no reading undoes it" {
  script = vpn_advice + "c 9 raj >a +check:raj | no reply\nd 10 raj >a | marking resolved"
  expect facts(script, "c {each("neither", "reopens")}").ends_with("answered")
  expect facts(script, "c solves").ends_with("solved (confirmed by the reviewer at [c])")
}

test "a fix that has a reading isn't confirmed by thanks" {
  script = vpn_advice + "c 5 raj >a | done\nd 6 ann >a | thanks"
  expect facts(script, "").ends_with("solved (thanks for a fix at [d])")
  expect facts(script, "c neither").ends_with("answered")
  expect facts(script, "c solves").ends_with("solved (confirmed by the reviewer at [c])")
}

test "a check mark that's read as neither still shows who helped" {
  script = "a 0 ann +check:raj | VPN won't connect"
  expect facts(script, "a neither") == "requester ann, helper raj, answered"
}

test "a standing solves or reopens has to end up after a request" {
  script = vpn_advice + "c 5 ann >a | it connects now\nd 1440 ann | anyone seen my umbrella?"
  reading = each("solves", "reopens")
  id = each("a", "d")
  expect review(script, "{id} {reading}") fails Refusal { line: 1, problem: :not_a_comment(id) }
  expect review(script, "d drop; c {reading}; c open") fails Refusal { line: 2, .. }
  expect review(script, "b {reading}; c open") fails Refusal { line: 1, .. }
  expect review(script, "d neither; a {reading}; d {reading}") fails Refusal { line: 2, .. }

  expect facts(script, "{id} {reading}; {id} neither") == facts(script, "")
  expect facts(script, "d solves; d join a").ends_with("(confirmed by the reviewer at [d])")
}

test "a message's last reading stands, and hides no other message's item" {
  script = """
    1 0 ann | VPN won't connect
    2 2 raj >1 | try the new client
    3 5 ann >1 +white_check_mark:raj | it works fine on my phone
    4 60 bob | PRN-12 is jammed
    5 62 raj >4 | fixed
    6 120 bob >4 | that didn't last
    7 200 cy | LT-4471 keeps crashing
    8 202 raj >7 | fixed
    9 210 cy >7 | I'll pick it up at three
    10 400 cy >7 | back to square one
    """
  expect shown(script, "3 solves; 6 reopens; 9 neither; 3 neither") == """
    #1 VPN won't connect
      requester ann, helper raj, answered
      [1] ann: VPN won't connect
      [2] raj: try the new client
      [3] ann: it works fine on my phone
    #2 PRN-12 is jammed
      requester bob, helper raj, reopened (confirmed by a helper at [5], canceled by [6])
      [4] bob: PRN-12 is jammed
      [5] raj: fixed
      [6] bob: that didn't last
    #3 LT-4471 keeps crashing
      requester cy, helper raj, solved (confirmed by a helper at [8])
      [7] cy: LT-4471 keeps crashing
      [8] raj: fixed
      [9] cy: I'll pick it up at three
      [10] cy: back to square one
    Leftovers
    For review
      [10] in #3, cy: back to square one
        The ticket counts as solved, but the requester may be saying otherwise.
    """
}

test "a reading hides neither what was set aside, nor a hint, nor a remark elsewhere" {
  silent = vpn_advice + "c 9 raj >a | no reply\nd 10 raj >a | fixed\ne 11 raj >a | fixed\n"
  expect review(silent + "f 12 raj >a | bye", "e neither") == "d:possibly_solved"

  thanked = vpn_advice + "c 5 ann >a | thanks\nd 6 ann >a | thanks again"
  expect review(thanked) == "d:possibly_solved"
  expect review(thanked, "d neither") == "c:possibly_solved"
  expect review(thanked, "d reopens") == ""

  solved = vpn_advice + "c 5 ann >a | works now\nd 1440 ann | hmm\ne 1450 ann | that didn't last"
  expect review(solved) == "d:complaint_elsewhere"
  expect review(solved, "d neither") == "e:complaint_elsewhere"
}

test "an unclear reopening stays listed when a reading uncovers a hint" {
  script = vpn_advice + "c 5 raj >a | fixed\nd 6 ann >a | nope\ne 7 raj >a | done\nf 8 ann >a | hmm"
  expect review(script) == "d:unclear_reopening"
  expect review(script, "f neither") == "d:unclear_reopening e:possibly_solved"
}

test "a reading takes away its message's doubts about the outcome, but not about its place" {
  other = vpn_advice + "c 5 ann >a | the printer works now"
  expect review(other) == "c:other_subject"
  expect review(other, "c solves") == ""

  asked = vpn_advice + "c 5 ann >a | works now\nd 1440 ann | where are the expense forms?"
  expect review(asked, "d neither") == "d:possible_request"
}

test "a move may bring new items" {
  script = vpn_advice + "c 5 ann >a | works now\nd 600 bob | PRN-12 is jammed"
  expect review(script) == ""
  expect review(script, "d join a") == "d:trouble_after_fix"
  expect review(script, "d join a; d neither") == ""
}

// Returns the alternative that the last message is listed with, after Ann complains in Bob's
// ticket.
fn doubted_ticket(script: Str, decisions: Str) -> Text {
  complaint = "y 30000 bob | VPN is down\nz 30001 ann >y | same here"
  report_for(script + complaint, decisions).review
    .filter(item => item.reason is :complaint_elsewhere and item.message == "z")
    .map(item => "{item.alternatives}")
    .join(" ")
}

test "old tickets that the reviewer opens don't crowd out the requester's latest" {
  var older = "", opened = ""
  for n in 0..13 {
    older += "old{n} {n} ann | lunch?\nfix{n} {n} ann >old{n} | thanks\n"
    opened += "; old{n} open; fix{n} solves"
  }

  guessed = "a 29000 ann | VPN won't connect\nb 29001 raj >a | fixed\n"
  expect doubted_ticket(older + guessed, opened) == "[ticket(1)]"

  overlooked = "a 29000 ann | lunch?\nb 29001 ann >a | thanks\n"
  expect doubted_ticket(older + overlooked, "a open; b solves" + opened) == "[ticket(2)]"
}
