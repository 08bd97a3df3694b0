// A requester's complaint outside their solved ticket. elsewhere_model.tests has the slow model.
import ./samples { endings, report_for, review, vpn_solved }

// Returns each message that's listed as a complaint elsewhere, and the ticket that it points to.
fn elsewhere(script: Str) -> List<Text> {
  report_for(script).review
    .filter(item => item.reason is :complaint_elsewhere)
    .map(item => "{item.message}: {item.alternatives}")
}

test "a requester's complaint in someone else's ticket is listed, if it's about the same thing" {
  script = vpn_solved + """
    d 1440 bob | VPN is down for me
    e 1442 ann >d | my VPN is down again too
    f 1560 cy | PRN-12 is jammed
    g 1562 ann >f | same here
    """
  expect endings(script) == [
    "a b c: solved, requester_confirmed at c",
    "d e: unanswered",
    "f g: unanswered",
    "e: complaint_elsewhere",
  ]
  expect elsewhere(script) == ["e: [ticket(1)]"]
}

test "a requester's first word after the resolution is listed, if it's left over" {
  script = vpn_solved + """
    d 1440 ann | morning all
    e 1450 ann | that didn't last
    f 1740 ann | save me some
    """
  expect endings(script)
    == ["a b c: solved, requester_confirmed at c", "d e f: left over", "e: complaint_elsewhere"]
  expect elsewhere(script) == ["e: [ticket(1)]"]
}

test "a complaint elsewhere is listed for seven days after the ticket's last comment" {
  script = vpn_solved + """
    d 60 bob | Excel keeps crashing
    e 62 raj >d | try safe mode
    f 65 bob >d | works now
    g 10090 ann | that didn't last
    h 10146 bob | that didn't last
    """
  expect endings(script) == [
    "a b c: solved, requester_confirmed at c",
    "d e f: solved, requester_confirmed at f",
    "g h: left over",
    "g: complaint_elsewhere",
  ]
  expect elsewhere(script) == ["g: [ticket(1)]"]
}

test "a message that may be about several solved tickets points to the newest, once" {
  script = """
    a 0 ann | VPN won't connect
    b 1 ann | unrelated, PRN-12 is jammed
    c 2 raj >b | fixed
    d 3 raj >a | fixed
    """
  expect elsewhere(script + "\ne 1440 ann | that didn't last") == ["e: [ticket(2)]"]
  expect elsewhere(script + "\ne 1440 bob | VPN is down\nf 1441 ann >e | same here")
    == ["f: [ticket(1)]"]
}

test "a complaint is weighed against its author's last twelve tickets, whenever they were solved" {
  var script = ""
  for n in 0..5 { script += "old{n} 0 ann | unrelated, my mouse is dead\n" }
  script += "a 1 ann | unrelated, VPN won't connect\nb 2 raj >a | fixed\n"
  for n in 0..11 {
    script += "new{n} 3 ann | unrelated, my mouse is dead\nr{n} 3 raj >new{n} | fixed\n"
  }

  for n in 0..5 { script += "s{n} 4 raj >old{n} | fixed\n" }
  expect elsewhere(script + "y 1440 bob | VPN is down\nz 1441 ann >y | same here")
    == ["z: [ticket(6)]"]
}

test "a complaint elsewhere comes after the message's other reasons for review" {
  expect review(vpn_solved + "d 1440 ann | where are the expense forms?")
    == "d:possible_request d:complaint_elsewhere"
}
