import ./samples {
  chat, endings, ids, message, report_for, review, vpn_advice, vpn_fixed, vpn_solved,
}

test "a request opens a ticket, its replies join it, and chatter is left over" {
  report = Report.of(Channel([
    message("a", 0, "bob", "good morning"),
    message("b", 1, "Ann", "my  laptop\nwon't boot"),
    message("c", 2, "mei", "morning!", reply_to: "a"),
    message("d", 3, "raj", "is it plugged in?", reply_to: "b"),
  ]))
  [ticket] = report.tickets[..] else panic("there's one request")
  expect ticket.number == 1 and ticket.requester == "Ann" and ticket.title == "my laptop won't boot"
  expect ids(ticket.comments) == "b d" and ids(report.leftovers) == "a c"
}

test "a request that replies to chatter takes its parent into the ticket" {
  report = Report.of(Channel([
    message("a", 0, "raj", "good morning"),
    message("b", 1, "ann", "morning! the VPN is down", reply_to: "a"),
  ]))
  expect report.tickets[0].requester == "ann" and ids(report.tickets[0].comments) == "a b"
  expect report.leftovers == []
}

test "an empty channel has nothing in its report" {
  report = Report.of(Channel([]))
  expect report.tickets == [] and report.leftovers == []
}

test "each ticket has its people, its devices and its outcome" {
  script = """
    a 0 ann | LT-4471 won't boot
    b 1 bob | VPN is down
    c 2 Raj >a | fixed
    d 3 Raj >b | fixed
    e 1440 ann | 4471 is dead again
    f 1500 eve | the printer is jammed
    g 1501 raj | @eve try the side tray
    h 1600 joe | can I get a new mouse?
    """
  tickets = Report.of(chat(script), ["RAJ"]).tickets
  expect tickets.map(each => each.outcome) == [:reopened, :solved, :answered, :unanswered]
  expect tickets.map(each => each.helper else "nobody").join(" ") == "Raj Raj Raj nobody"
  expect tickets[0].devices == ["LT-4471"]
  expect tickets[0].resolution is some(resolution)
    and resolution.message == "c"
    and resolution.canceled_by == "e"
}

test "an answer that fits two tickets is listed for review, with the other one" {
  script = """
    a 0 ann | VPN is down
    b 1 bob | the printer is jammed
    c 2 raj | on it
    """
  [item] = report_for(script).review[..] else panic("there's one doubt")
  expect item.message == "c" and item.reason == :close_call
  expect item.ticket == 2 and item.alternatives == [:ticket(1)]
  expect review(script.replace("on it", "@ann on it")) == ""
}

test "a close call is listed wherever the message went" {
  start = "a 0 ann | PRN-12 is jammed\n"
  expect review(start + "b 10 bob | same here") == "b:close_call"         // It joins the ticket.
  expect review(start + "b 20 bob | same here") == "b:close_call"         // It's left over.
  expect review(start + "b 1440 bob | PRN-12 is dead") == "b:close_call"  // It opens one.

  // The reply decides where the leftover goes, and that isn't close.
  expect review(start + "b 20 bob | same here\nc 21 bob >b | my monitor is dead") == ""
}

test "unclear requests, suspicious leftovers and missing parents are listed for review" {
  expect review("a 0 ann | my screen has gone purple") == "a:unclear_request"
  expect review("a 0 ann | where are the expense forms?") == "a:possible_request"
  expect review("a 0 ann | the expenses site calls my session invalid") == "a:possible_request"
  expect review("a 0 ann >gone | VPN is down") == "a:missing_parent"
  expect review("a 0 ann | lunch anyone?") == ""
}

test "so is each reply to a missing parent, an answered leftover and a lone complaint" {
  expect endings("a 0 ann >gone | VPN is down\nb 9999 bob >gone | lunch?")
    == ["a b: unanswered", "a: missing_parent", "b: missing_parent"]
  expect review("a 0 ann | the standing desk just blinks\nb 1 raj >a | hold the button")
    == "a:unclear_request"
  expect review("a 0 ann | spoke too soon") == "a:possible_request"
}

test "a leftover that a reply takes into a ticket is no longer in doubt" {
  expect review("a 0 ann | anyone there?\nb 1 ann >a | VPN is down") == ""
}

test "uncertain outcomes are listed for review" {
  start = "a 0 ann | VPN is down\n"
  expect review(start + "b 1 raj >a | restart it\nc 2 ann >a | thanks") == "c:possibly_solved"
  expect review(start + "b 1 raj >a | done") == "b:possibly_solved"
  expect review(start + "b 1 raj >a | fixed\nc 2 ann >a | ugh") == "c:unclear_resolution"
  expect review(start + "b 1 ann >a +check:raj | still down") == "b:unclear_resolution"
  expect review(start + "b 1 raj >a | fixed\nc 2 ann >a | nope") == "c:unclear_reopening"
  expect review("a 0 ann +check:raj | VPN is down\nb 1 ann >a | error 809") == "b:unclear_reopening"
}

test "a doubt names the right comment when chatter comes before the request" {
  start = "a 0 eve | good morning\nb 1 ann >a | VPN is down\n"
  expect review(start + "c 2 raj >a | done") == "c:possibly_solved"
}

test "clear outcomes aren't" {
  start = "a 0 ann | VPN is down\nb 1 raj >a | fixed\n"
  expect review(start + each("", "c 2 ann >a | thanks!", "c 2 ann >a | still down")) == ""
  expect review("a 0 ann +check:raj | VPN is down") == ""
}

test "unless the staff are named, they're those who answer again and again" {
  script = """
    a 0 ann | VPN is down
    b 1 Raj | try a restart
    c 2 eve >a | have you updated it?
    d 500 bob | the printer is jammed
    e 501 Raj >d | fixed
    f 900 joe | my monitor is dead
    g 901 Raj | a spare is in the cupboard
    """
  report = Report.of(chat(script))
  expect report.staff == ["Raj"] and ids(report.tickets[2].comments) == "f g"
  expect Report.of(chat(script), ["EVE", "nobody"]).staff == ["eve"]
}

// Returns lines in which the helper answers this many people's requests.
fn answers(helper: Str, count: Size) -> Text {
  var script = ""
  for n in 0..count {
    id = "{helper}{n}"
    script += "{id} 0 user-{id} | VPN is down\nr{id} 0 {helper} >{id} | try a restart\n"
  }

  script
}

test "those who often ask, or answer far less than the others, aren't taken for staff" {
  asks_once = "z 99999 bob | my monitor is dead"
  expect Report.of(chat(answers("bob", 2) + asks_once)).staff == []
  expect Report.of(chat(answers("bob", 3) + asks_once)).staff == ["bob"]

  busy = answers("raj", 60)
  expect Report.of(chat(busy + answers("mei", 2))).staff == ["raj"]
  expect Report.of(chat(busy + answers("mei", 3))).staff == ["raj", "mei"]
}

test "a title is cut to 80 columns" {
  request = "VPN is down " + "x".repeat(68)
  expect Report.of(chat("a 0 ann | {request}")).tickets[0].title == request
  expect Report.of(chat("a 0 ann | {request}x")).tickets[0].title == request[..79] + "…"
}

test "good news about something else doesn't solve a ticket unnoticed" {
  chatter = each("the coffee machine works again", "lunch is sorted")
  expect endings(vpn_advice + "c 3 ann | {chatter}") == ["a b: answered", "c: left over"]
  expect endings("a 0 ann | VPN is down\nb 1 bob >a | my VPN works fine")
    == ["a b: answered", "b: possibly_solved"]
  expect endings(vpn_advice + "c 5000 ann | the printer works now")
    == ["a b c: solved, requester_confirmed at c", "c: other_subject"]
}

test "an @name counts beside punctuation, and with a space in it" {
  start = "a 0 ann | VPN is down\nb 1 bob | PRN-12 is jammed\nc 2 raj | "
  answer = each("@ann,try a restart", "*@ann* try a restart", "try a restart cc:@ann")
  expect endings(start + answer) == ["a c: answered", "b: unanswered"]

  report = Report.of(
    Channel([
      message("a", 0, "Ann Lee", "VPN is down"),
      message("b", 1, "Bob Ray", "PRN-12 is jammed"),
      message("c", 2, "raj", "@Ann Lee try a restart"),
    ]),
    ["raj"],
  )
  expect ids(report.tickets[0].comments) == "a c"
}

test "the word right after an @name is still read" {
  expect endings(vpn_solved + "d 1440 ann >a | @raj,not fixed")[0]
    == "a b c d: reopened, requester_confirmed at c, canceled by d"
}

test "a count after a device's word isn't its number" {
  script = """
    a 0 ann | I restarted my laptop 3 times and it's still broken
    b 1 bob | rebooted my laptop 3 times, Excel keeps crashing
    """
  tickets = report_for(script).tickets
  expect tickets.map(ticket => ticket.requester) == ["ann", "bob"]
  expect tickets.all(ticket => ticket.devices == [])
}

test "a colleague who only has the same trouble hasn't answered" {
  script = "a 0 ann | VPN is down\nb 1 bob >a | same here\nc 5 bob >a | still no luck"
  [ticket] = report_for(script).tickets[..] else panic("there's one request")
  expect ticket.outcome == :unanswered and ticket.helper is none
}

// Returns each message that's listed as a complaint elsewhere, and the ticket that it points to.
fn elsewhere(script: Str) -> List<Text> {
  report_for(script).review
    .filter(item => item.reason is :complaint_elsewhere)
    .map(item => "{item.message}: {item.alternatives}")
}

test "a requester's complaint in someone else's ticket is listed, if it's about the same thing" {
  script = vpn_solved + """
    d 1440 bob | VPN is down for me
    e 1442 ann >d | my VPN is down again too
    f 1560 cy | PRN-12 is jammed
    g 1562 ann >f | same here
    """
  expect endings(script) == [
    "a b c: solved, requester_confirmed at c",
    "d e: unanswered",
    "f g: unanswered",
    "e: complaint_elsewhere",
  ]
  expect elsewhere(script) == ["e: [ticket(1)]"]
}

test "so is their first word after the resolution, if it's left over" {
  script = vpn_solved + """
    d 1440 ann | morning all
    e 1450 ann | that didn't last
    f 1740 ann | save me some
    """
  expect endings(script)
    == ["a b c: solved, requester_confirmed at c", "d e f: left over", "e: complaint_elsewhere"]
  expect elsewhere(script) == ["e: [ticket(1)]"]
}

test "that holds for seven days after the ticket's last comment, and no longer" {
  script = vpn_solved + """
    d 60 bob | Excel keeps crashing
    e 62 raj >d | try safe mode
    f 65 bob >d | works now
    g 10090 ann | that didn't last
    h 10146 bob | that didn't last
    """
  expect endings(script) == [
    "a b c: solved, requester_confirmed at c",
    "d e f: solved, requester_confirmed at f",
    "g h: left over",
    "g: complaint_elsewhere",
  ]
  expect elsewhere(script) == ["g: [ticket(1)]"]
}

test "a message that may be about several solved tickets points to the newest, once" {
  script = """
    a 0 ann | VPN won't connect
    b 1 ann | unrelated, PRN-12 is jammed
    c 2 raj >b | fixed
    d 3 raj >a | fixed
    """
  expect elsewhere(script + "\ne 1440 ann | that didn't last") == ["e: [ticket(2)]"]
  expect elsewhere(script + "\ne 1440 bob | VPN is down\nf 1441 ann >e | same here")
    == ["f: [ticket(1)]"]
}

test "a complaint is weighed against its author's last twelve tickets, whenever they were solved" {
  var script = ""
  for n in 0..5 { script += "old{n} 0 ann | unrelated, my mouse is dead\n" }
  script += "a 1 ann | unrelated, VPN won't connect\nb 2 raj >a | fixed\n"
  for n in 0..11 {
    script += "new{n} 3 ann | unrelated, my mouse is dead\nr{n} 3 raj >new{n} | fixed\n"
  }

  for n in 0..5 { script += "s{n} 4 raj >old{n} | fixed\n" }
  expect elsewhere(script + "y 1440 bob | VPN is down\nz 1441 ann >y | same here")
    == ["z: [ticket(6)]"]
}

test "it comes after the message's other reasons for review" {
  expect review(vpn_solved + "d 1440 ann | where are the expense forms?")
    == "d:possible_request d:complaint_elsewhere"
}

test "a requester who quotes a fix to deny it reopens the ticket" {
  expect endings(vpn_fixed + `c 30 ann | > fixed\nnope`)
    == ["a b c: reopened, helper_confirmed at b, canceled by c", "c: unclear_reopening"]
}

test "a helper who quotes good news solves nothing" {
  expect endings(vpn_advice + `c 5 raj >a | from the vendor's page:\n  > That worked for us`)
    == ["a b c: answered"]
}

test "an error that's pasted as a quotation is still a complaint" {
  expect endings(vpn_fixed + "c 10 ann >a | > VPN crashed")
    == ["a b c: reopened, helper_confirmed at b, canceled by c"]
}

test "so is an exception to quoted good news, or the trouble that it would have excused" {
  complaint = each(`> fixed\nthanks, but not from home`, "> it was broken, but it's fixed")
  expect endings(vpn_fixed + "c 10 ann >a | {complaint}")
    == ["a b c: reopened, helper_confirmed at b, canceled by c"]
}

test "a helper's word that also mentions someone else is listed, unless they're staff" {
  script = """
    a 0 ann | VPN won't connect
    b 8 bob | PRN-12 is jammed
    c 20 raj | @ann VPN is fixed. @bob I'll get to PRN-12 next
    d 400 cy | Excel keeps crashing
    e 402 mei >d | try safe mode
    f 410 raj >d | @cy fixed, cc @mei
    """
  report = Report.of(chat(script), ["raj", "mei"])
  expect report.tickets.map(ticket => "{ids(ticket.comments)}: {ticket.outcome}")
    == ["a: unanswered", "b c: solved", "d e f: solved"]
  expect report.review.map(item => "{item.message}: {item.reason}") == ["c: other_subject"]
}

test "it's listed once, even if it names another thing too" {
  expect endings("z 0 bob | lunch?\n" + vpn_advice + "c 5 raj >a | @bob the printer is fixed")
    == ["a b c: solved, helper_confirmed at c", "z: left over", "c: other_subject"]
}
