// What cancels a resolution: the requester's complaint, or a helper who takes a fix back.
import ./samples { endings, report_for, vpn_advice, vpn_solved }

test "a complaint the next day reopens the ticket, however it's put" {
  start = "a 0 ann | VPN is down\nb 1 raj | reinstall it\nc 9 ann | works now\nd 1440 ann | "
  complaint = each(
    "it stopped working",
    "Good morning, still broken",
    "fyi it's broken again",
    "can't connect to the VPN",
    "same problem today",
    "same problem during lunch",
    "broken again",
  )
  expect report_for(start + complaint).tickets.map(ticket => ticket.outcome) == [:reopened]
}

test "\"not fixed\" the next day reopens a ticket, with no reply link" {
  expect endings(
    vpn_solved + "d 1440 ann | {each("not fixed", "@raj,not fixed", "this was not fixed")}"
  ) == ["a b c d: reopened, requester_confirmed at c, canceled by d"]
}

test "a complaint that names no new subject reaches its ticket the next day" {
  complaint = each(
    "not working",
    "doesn't work",
    "stopped working",
    "ok now it won't connect",
    "same problem, wifi works fine",
  )
  expect endings(vpn_solved + "d 1440 ann | {complaint}")[0]
    == "a b c d: reopened, requester_confirmed at c, canceled by d"
  expect endings(vpn_solved + "d 1440 ann | Outlook: not working")
    == ["a b c: solved, requester_confirmed at c", "d: unanswered"]
}

test "saying that it isn't fixed reopens a ticket, with any negation or apostrophe" {
  denial = each("it isn´t fixed", "it isn`t fixed", "I wouldn't say fixed", "it's far from fixed")
  expect endings(vpn_solved + "d 1440 ann >a | {denial}")
    == ["a b c d: reopened, requester_confirmed at c, canceled by d"]
}

test "a complaint that only sounds like good news reopens a ticket" {
  reopened = "a b c d: reopened, requester_confirmed at c, canceled by d"
  expect endings(vpn_solved + "d 1440 ann >a | nope, I'm in the same boat again")
    == [reopened, "d: unclear_reopening"]
  expect endings(vpn_solved + "d 1440 ann >a | I really need this error fixed") == [reopened]
  expect endings(vpn_solved + "d 1440 ann >a | I'm in trouble") == [reopened]
}

test "good news beside a complaint doesn't keep it from reopening a ticket" {
  complaint = each(
    "same problem, wifi works fine",
    "wifi works fine but VPN doesn't",
    "everything works fine except the VPN",
  )
  expect endings(vpn_solved + "d 1440 ann >a | {complaint}")[0]
    == "a b c d: reopened, requester_confirmed at c, canceled by d"
}

test "a complaint reopens its ticket for seven days, and then opens a new one" {
  script = """
    1 0 ann | VPN won't connect
    2 5 raj >1 | fixed
    3 10085 ann | the VPN is down again
    4 28800 bob | PRN-12 is jammed
    5 28805 raj >4 | fixed
    6 38886 bob | PRN-12 is jammed again
    """
  expect endings(script) == [
    "1 2 3: reopened, helper_confirmed at 2, canceled by 3",
    "4 5: solved, helper_confirmed at 5",
    "6: unanswered",
  ]
}

test "a complaint finds its ticket, however many others its author has been in since" {
  answer = each("ann | try a restart", "raj +eyes:ann | on it", "raj | @ann has a spare")
  (author, some(rest)) = answer.cut(' ') else panic("it has an author")
  var script = "a 0 ann | VPN is down\nb 1 raj >a | fixed\n"
  for n in 0..30 {
    script += "m{n} {10 + n} user{n} | my laptop won't boot\nr{n} {10 + n} {author} >m{n} {rest}\n"
  }

  expect endings(script + "z 1440 ann | spoke too soon")[0]
    == "a b z: reopened, helper_confirmed at b, canceled by z"
}

test "a word of chatter doesn't keep a complaint from reopening its ticket" {
  complaint = each(
    "1440 ann | heads up, VPN is down again",
    "1680 ann | VPN died again during lunch",
    "1440 ann | FYI broken again",
    "1440 ann | heads up it stopped working",
    "1440 ann | heads up, spoke too soon",
    "1680 ann | happened again during lunch",
    "1440 ann | VPN is down again, I'm by the coffee machine",
  )
  expect endings("{vpn_solved}d {complaint}")
    == ["a b c d: reopened, requester_confirmed at c, canceled by d"]
}

test "a word of chatter doesn't send a complaint to someone else's ticket" {
  script = """
    a 0 ann | the printer is jammed
    b 2 raj >a | fixed
    c 1430 bob | PRN-12 is out of toner
    d 1439 raj >c | fixed
    e 1440 ann | FYI printer PRN-12 is jammed again
    """
  expect endings(script) == [
    "a b e: reopened, helper_confirmed at b, canceled by e",
    "c d: solved, helper_confirmed at d",
  ]
}

test "other talk the next day doesn't reopen a ticket" {
  start = "a 0 ann | VPN is down\nb 1 raj | reinstall it\nc 9 ann | works now\nd 1440 ann | "
  talk = each(
    "is there still cake?",
    "the pizza is back",
    "pizza for me too",
    "the coffee machine is broken again",
    "good morning, my chair is broken",
    "the printer is jammed again",
    "can't today, sorry",
  )
  expect report_for(start + talk).tickets[0].outcome == :solved
}

test "a notice from someone with no recent ticket reopens nothing" {
  start = "a 0 ann | VPN is down\nb 1 raj >a | fixed\n"
  expect endings(start + "c 1440 raj | heads up, the wifi is down again")
    == ["a b: solved, helper_confirmed at b", "c: left over", "c: possible_request"]
  expect endings(start + "c 10082 ann | heads up, VPN is down again")
    == ["a b: solved, helper_confirmed at b", "c: unanswered"]
}

test "a new problem that's named by its tag doesn't reopen a solved ticket" {
  expect endings("a 0 ann | VPN is down\nb 1 raj >a | fixed\nc 20 ann | PRN-12 is jammed")
    == ["a b: solved, helper_confirmed at b", "c: unanswered"]
  expect endings("a 0 ann | PRN-12 is jammed\nb 1 raj >a | fixed\nc 20 ann | VPN is down")
    == ["a b: solved, helper_confirmed at b", "c: unanswered"]
}

test "a tag can add to an open ticket, or to a relapse" {
  expect endings(vpn_advice + "c 10 ann | LT-4471 won't connect") == ["a b c: answered"]
  expect endings(vpn_solved + "d 1440 ann | LT-4471 won't connect again")
    == ["a b c d: reopened, requester_confirmed at c, canceled by d"]
}

test "a helper who takes a fix back reopens the ticket, until there's new evidence" {
  script = """
    a 0 ann | VPN won't connect
    b 5 raj >a | fixed
    c 9 raj >a | spoke too soon, it's still broken
    d 60 bob | PRN-12 is jammed
    e 65 raj >d | fixed
    f 70 raj >d | it's jammed again
    g 90 raj >d | it's working now
    """
  expect endings(script) == [
    "a b c: reopened, helper_confirmed at b, canceled by c",
    "d e f g: solved, helper_confirmed at g",
    "c: unclear_reopening",
  ]
}

test "the staff's own trouble may join a solved ticket, and take its fix back" {
  script = "a 0 bob | PRN-12 is jammed\nb 2 raj >a | fixed\nc 60 raj | PRN-12 is jammed again"
  expect endings(script)
    == ["a b c: reopened, helper_confirmed at b, canceled by c", "c: unclear_reopening"]
}

test "a fix that's taken back is listed once as an unclear reopening, whatever hints at success" {
  start = "a 0 ann | VPN won't connect\nb 5 raj >a | fixed\n"
  expect endings(start + "c 9 raj >a | the login is fixed, but it's still dropping")[1..]
    == ["c: unclear_reopening"]
  expect endings(start + "c 9 raj >a | spoke too soon\nd 20 raj >a | done")[1..]
    == ["c: unclear_reopening", "d: possibly_solved"]
}

test "after the requester's word, the staff's relapse is listed, and their other talk never is" {
  script = vpn_advice + """
    c 5 ann >a | works now
    d 9 raj >a | spoke too soon, it's still broken
    e 60 bob | PRN-12 is jammed
    f 65 raj >e | fixed
    g 66 raj >e | it was jammed in tray 2
    h 67 raj >e | shout if it's still broken
    i 68 raj >e | I still have your pages
    j 180 raj >e | is it still jammed?
    """
  expect endings(script) == [
    "a b c d: solved, requester_confirmed at c",
    "e f g h i j: solved, helper_confirmed at f",
    "d: trouble_after_fix",
  ]
}

test "thanks for a fix is the requester's word, so the helper can't take it back" {
  script =
    vpn_advice + "c 5 raj >a | done\nd 6 ann >a | thanks\ne 9 raj >a | we're still seeing errors"
  expect endings(script) == ["a b c d e: solved, thanked_for_fix at d", "e: trouble_after_fix"]
}
