import ./samples {
  chat, endings, ids, message, report_for, review, vpn_advice, vpn_fixed, vpn_solved,
}

test "a request opens a ticket, its replies join it, and chatter is left over" {
  report = Report.of(Channel([
    message("a", 0, "bob", "good morning"),
    message("b", 1, "Ann", "my  laptop\nwon't boot"),
    message("c", 2, "mei", "morning!", reply_to: "a"),
    message("d", 3, "raj", "is it plugged in?", reply_to: "b"),
  ]))
  [ticket] = report.tickets[..] else panic("there's one request")
  expect ticket.number == 1 and ticket.requester == "Ann" and ticket.title == "my laptop won't boot"
  expect ids(ticket.comments) == "b d" and ids(report.leftovers) == "a c"
}

test "a request that replies to chatter takes its parent into the ticket" {
  report = Report.of(Channel([
    message("a", 0, "raj", "good morning"),
    message("b", 1, "ann", "morning! the VPN is down", reply_to: "a"),
  ]))
  expect report.tickets[0].requester == "ann" and ids(report.tickets[0].comments) == "a b"
  expect report.leftovers == []
}

test "an empty channel has nothing in its report" {
  report = Report.of(Channel([]))
  expect report.tickets == [] and report.leftovers == []
}

test "each ticket has its people, its devices and its outcome" {
  script = """
    a 0 ann | LT-4471 won't boot
    b 1 bob | VPN is down
    c 2 Raj >a | fixed
    d 3 Raj >b | fixed
    e 1440 ann | 4471 is dead again
    f 1500 eve | the printer is jammed
    g 1501 raj | @eve try the side tray
    h 1600 joe | can I get a new mouse?
    """
  tickets = Report.of(chat(script), ["RAJ"]).tickets
  expect tickets.map(each => each.outcome) == [:reopened, :solved, :answered, :unanswered]
  expect tickets.map(each => each.helper else "nobody").join(" ") == "Raj Raj Raj nobody"
  expect tickets[0].devices == ["LT-4471"]
  expect tickets[0].resolution is some(resolution)
    and resolution.message == "c"
    and resolution.canceled_by == "e"
}

test "an answer that fits two tickets is listed for review, with the other one" {
  script = """
    a 0 ann | VPN is down
    b 1 bob | the printer is jammed
    c 2 raj | on it
    """
  [item] = report_for(script).review[..] else panic("there's one doubt")
  expect item.message == "c" and item.reason == :close_call
  expect item.ticket == 2 and item.alternatives == [:ticket(1)]
  expect review(script.replace("on it", "@ann on it")) == ""
}

test "a close call is listed wherever the message went" {
  start = "a 0 ann | PRN-12 is jammed\n"
  expect review(start + "b 10 bob | same here") == "b:close_call"         // It joins the ticket.
  expect review(start + "b 20 bob | same here") == "b:close_call"         // It's left over.
  expect review(start + "b 1440 bob | PRN-12 is dead") == "b:close_call"  // It opens one.

  // The reply decides where the leftover goes, and that isn't close.
  expect review(start + "b 20 bob | same here\nc 21 bob >b | my monitor is dead") == ""
}

test "unclear requests, suspicious leftovers and missing parents are listed for review" {
  expect review("a 0 ann | my screen has gone purple") == "a:unclear_request"
  expect review("a 0 ann | where are the expense forms?") == "a:possible_request"
  expect review("a 0 ann | the expenses site calls my session invalid") == "a:possible_request"
  expect review("a 0 ann >gone | VPN is down") == "a:missing_parent"
  expect review("a 0 ann | lunch anyone?") == ""
}

test "so is each reply to a missing parent, an answered leftover and a lone complaint" {
  expect endings("a 0 ann >gone | VPN is down\nb 9999 bob >gone | lunch?")
    == ["a b: unanswered", "a: missing_parent", "b: missing_parent"]
  expect review("a 0 ann | the standing desk just blinks\nb 1 raj >a | hold the button")
    == "a:unclear_request"
  expect review("a 0 ann | spoke too soon") == "a:possible_request"
}

test "a leftover that a reply takes into a ticket is no longer in doubt" {
  expect review("a 0 ann | anyone there?\nb 1 ann >a | VPN is down") == ""
}

test "uncertain outcomes are listed for review" {
  start = "a 0 ann | VPN is down\n"
  expect review(start + "b 1 raj >a | restart it\nc 2 ann >a | thanks") == "c:possibly_solved"
  expect review(start + "b 1 raj >a | done") == "b:possibly_solved"
  expect review(start + "b 1 raj >a | fixed\nc 2 ann >a | ugh") == "c:unclear_resolution"
  expect review(start + "b 1 ann >a +check:raj | still down") == "b:unclear_resolution"
  expect review(start + "b 1 raj >a | fixed\nc 2 ann >a | nope") == "c:unclear_reopening"
  expect review("a 0 ann +check:raj | VPN is down\nb 1 ann >a | error 809") == "b:unclear_reopening"
}

test "a doubt names the right comment when chatter comes before the request" {
  start = "a 0 eve | good morning\nb 1 ann >a | VPN is down\n"
  expect review(start + "c 2 raj >a | done") == "c:possibly_solved"
}

test "clear outcomes aren't" {
  start = "a 0 ann | VPN is down\nb 1 raj >a | fixed\n"
  expect review(start + each("", "c 2 ann >a | thanks!", "c 2 ann >a | still down")) == ""
  expect review("a 0 ann +check:raj | VPN is down") == ""
}

test "unless the staff are named, they're those who answer again and again" {
  script = """
    a 0 ann | VPN is down
    b 1 Raj | try a restart
    c 2 eve >a | have you updated it?
    d 500 bob | the printer is jammed
    e 501 Raj >d | fixed
    f 900 joe | my monitor is dead
    g 901 Raj | a spare is in the cupboard
    """
  report = Report.of(chat(script))
  expect report.staff == ["Raj"] and ids(report.tickets[2].comments) == "f g"
  expect Report.of(chat(script), ["EVE", "nobody"]).staff == ["eve"]
}

// Returns lines in which the helper answers this many people's requests.
fn answers(helper: Str, count: Size) -> Text {
  var script = ""
  for n in 0..count {
    id = "{helper}{n}"
    script += "{id} 0 user-{id} | VPN is down\nr{id} 0 {helper} >{id} | try a restart\n"
  }

  script
}

test "those who often ask, or answer far less than the others, aren't taken for staff" {
  asks_once = "z 99999 bob | my monitor is dead"
  expect Report.of(chat(answers("bob", 2) + asks_once)).staff == []
  expect Report.of(chat(answers("bob", 3) + asks_once)).staff == ["bob"]

  busy = answers("raj", 60)
  expect Report.of(chat(busy + answers("mei", 2))).staff == ["raj"]
  expect Report.of(chat(busy + answers("mei", 3))).staff == ["raj", "mei"]
}

test "a title is cut to 80 columns" {
  request = "VPN is down " + "x".repeat(68)
  expect Report.of(chat("a 0 ann | {request}")).tickets[0].title == request
  expect Report.of(chat("a 0 ann | {request}x")).tickets[0].title == request[..79] + "…"
}

test "a complaint the next day reopens the ticket, however it's put" {
  start = "a 0 ann | VPN is down\nb 1 raj | reinstall it\nc 9 ann | works now\nd 1440 ann | "
  complaint = each(
    "it stopped working",
    "Good morning, still broken",
    "fyi it's broken again",
    "can't connect to the VPN",
    "same problem today",
    "same problem during lunch",
    "broken again",
  )
  expect report_for(start + complaint).tickets.map(ticket => ticket.outcome) == [:reopened]
}

test "a complaint finds its ticket, however many others its author has been in since" {
  answer = each("ann | try a restart", "raj +eyes:ann | on it", "raj | @ann has a spare")
  (author, some(rest)) = answer.cut(' ') else panic("it has an author")
  var script = "a 0 ann | VPN is down\nb 1 raj >a | fixed\n"
  for n in 0..30 {
    script += "m{n} {10 + n} user{n} | my laptop won't boot\nr{n} {10 + n} {author} >m{n} {rest}\n"
  }

  expect endings(script + "z 1440 ann | spoke too soon")[0]
    == "a b z: reopened, helper_confirmed at b, canceled by z"
}

test "other talk the next day doesn't" {
  start = "a 0 ann | VPN is down\nb 1 raj | reinstall it\nc 9 ann | works now\nd 1440 ann | "
  talk = each(
    "is there still cake?",
    "the pizza is back",
    "pizza for me too",
    "the coffee machine is broken again",
    "good morning, my chair is broken",
    "the printer is jammed again",
    "can't today, sorry",
  )
  expect report_for(start + talk).tickets[0].outcome == :solved
}

test "a complaint that only sounds like good news reopens a ticket" {
  reopened = "a b c d: reopened, requester_confirmed at c, canceled by d"
  expect endings(vpn_solved + "d 1440 ann >a | nope, I'm in the same boat again")
    == [reopened, "d: unclear_reopening"]
  expect endings(vpn_solved + "d 1440 ann >a | I really need this error fixed") == [reopened]
  expect endings(vpn_solved + "d 1440 ann >a | I'm in trouble") == [reopened]
}

test "a word of chatter doesn't keep a complaint from reopening its ticket" {
  complaint = each(
    "1440 ann | heads up, VPN is down again",
    "1680 ann | VPN died again during lunch",
    "1440 ann | FYI broken again",
    "1440 ann | heads up it stopped working",
    "1440 ann | heads up, spoke too soon",
    "1680 ann | happened again during lunch",
    "1440 ann | VPN is down again, I'm by the coffee machine",
  )
  expect endings("{vpn_solved}d {complaint}")
    == ["a b c d: reopened, requester_confirmed at c, canceled by d"]
}

test "nor does it send the complaint to someone else's ticket" {
  script = """
    a 0 ann | the printer is jammed
    b 2 raj >a | fixed
    c 1430 bob | PRN-12 is out of toner
    d 1439 raj >c | fixed
    e 1440 ann | FYI printer PRN-12 is jammed again
    """
  expect endings(script) == [
    "a b e: reopened, helper_confirmed at b, canceled by e",
    "c d: solved, helper_confirmed at d",
  ]
}

test "a notice from someone with no recent ticket reopens nothing" {
  start = "a 0 ann | VPN is down\nb 1 raj >a | fixed\n"
  expect endings(start + "c 1440 raj | heads up, the wifi is down again")
    == ["a b: solved, helper_confirmed at b", "c: left over", "c: possible_request"]
  expect endings(start + "c 10082 ann | heads up, VPN is down again")
    == ["a b: solved, helper_confirmed at b", "c: unanswered"]
}

// Each of these solves Bob's ticket, in another way.
table Fix        | lines: Str {
  staff_word     | "b 2 raj >a | fixed"
  own_word       | "b 2 bob >a | works now"
  own_check      | "b 2 raj >a +check:bob | try the tray"
  staff_check    | "b 2 eve >a +check:raj | try the tray"
  helper_word    | "b 2 eve >a | fixed"
  helper_check   | "b 2 eve >a +check:eve | try the tray"
  thanks         | "b 2 eve >a | cleared\nt 3 bob >a | thanks"
  second_attempt | "b 2 raj >a | fixed\nn 3 bob >a | nope\nt 4 raj >a +check:bob | try the tray"
}

test "a word of chatter doesn't bury someone else's trouble in a solved ticket" {
  start = "a 0 bob | PRN-12 is jammed\nb 2 raj >a | fixed\nc 1440 cat | "
  expect endings(start + each("", "FYI ") + "PRN-12 is jammed")
    == ["a b: solved, helper_confirmed at b", "c: unanswered"]
}

test "someone else's trouble opens its own ticket, however the first one was solved" {
  start = "a 0 bob | PRN-12 is jammed\n{each(Fix.all).lines}"
  trouble = each(
    "FYI PRN-12 is jammed",
    "@bob printer PRN-12 is jammed",
    "unrelated, @bob PRN-12 is jammed",
    "PRN-12 is doing it again",
    "PRN-12 is out again",
    "same problem with PRN-12",
    "@bob can I get access to PRN-12?",
  )

  // Eve may have written in the ticket already, and Cat hasn't.
  later = endings("{start}\nc {each("5 cat", "1440 cat", "5 eve")} | {trouble}")
  expect later[0].contains(": solved") and later[..2] == [endings(start)[0], "c: unanswered"]
}

test "it still joins a ticket that's open, or open again" {
  so_far = each(
    "b 2 raj >a | try the tray",
    "b 2 raj >a +check:eve | try the tray",
    "b 2 raj >a | try the tray\nt 3 eve >a | works now",
    "b 2 eve >a | should be fixed",
    "b 2 eve >a | fixed?",
    "b 2 eve >a | fixed\nt 3 bob >a | still jammed",
    "b 2 raj >a | fixed\nt 3 bob >a | still jammed",
    "b 2 raj >a +check:bob | try the tray\nt 3 bob >a | still jammed",
  )
  trouble = each("same here", "can't print to PRN-12", "FYI PRN-12 is jammed")
  report = report_for("a 0 bob | PRN-12 is jammed\n{so_far}\nc 5 cat | {trouble}")
  expect report.tickets.size == 1 and report.leftovers == []
}

test "a solved ticket still takes the staff's account of it, and an echo of its good news" {
  start = "a 0 bob | PRN-12 is jammed\nb 1 cat | same here\nc 5 bob | works now\n"
  expect endings(start + each("d 6 raj | PRN-12 was jammed", "d 6 cat | mine too"))[0]
    == "a b c d: solved, requester_confirmed at c"
  expect endings(start + each("d 6 eve | same here", "d 6 eve | @bob FYI same here"))[0]
    == "a b c: solved, requester_confirmed at c"
}

test "the staff's own trouble may join a solved ticket, and take its fix back" {
  script = "a 0 bob | PRN-12 is jammed\nb 2 raj >a | fixed\nc 60 raj | PRN-12 is jammed again"
  expect endings(script)
    == ["a b c: reopened, helper_confirmed at b, canceled by c", "c: unclear_reopening"]
}

test "a \"me too\" that says more is turned away, even from someone in the ticket" {
  start = "a 0 bob | PRN-12 is jammed\nb 1 cat | same here\nc 5 bob | works now\n"
  expect endings(start + "d 6 cat | mine too, {each("it's back", "it's broken")}")[0]
    == "a b c: solved, requester_confirmed at c"
}

test "someone else's trouble that does get into a solved ticket is listed for review" {
  start = "a 0 bob | PRN-12 is jammed\n"
  expect endings(
    start + "b 2 raj >a | fixed\nc 1440 cat >a | jammed again\nd 1441 eve >a | same here"
  ) == ["a b c d: solved, helper_confirmed at b", "c: trouble_after_fix", "d: trouble_after_fix"]
  expect endings(start + "b 2 raj >a +check:bob | try the tray\nc 3 cat | same here")
    == ["a b c: solved, check_mark at b", "c: trouble_after_fix"]

  // The check mark only comes into the ticket with the reply to it, after Cat's message has.
  pulled_in =
    "b 1 eve +check:raj | lunch?\nc 2 cat | can't print to PRN-12\nd 3 raj >b | PRN-12 is ready"
  expect endings(start + pulled_in) == ["a b c d: solved, check_mark at b", "c: trouble_after_fix"]
}

test "trouble before the resolution isn't, and nor is the staff's account or a thank-you" {
  script = """
    a 0 bob | PRN-12 is jammed
    b 1 cat >a | can't print either
    c 2 raj >a | fixed
    d 3 raj >a | the tray was jammed
    e 4 cat >a | thanks, works now
    """
  expect endings(script) == ["a b c d e: solved, helper_confirmed at c"]
}

test "saying that it isn't fixed reopens a ticket, with any negation or apostrophe" {
  denial = each("it isn´t fixed", "it isn`t fixed", "I wouldn't say fixed", "it's far from fixed")
  expect endings(vpn_solved + "d 1440 ann >a | {denial}")
    == ["a b c d: reopened, requester_confirmed at c, canceled by d"]
}

test "good news beside a complaint doesn't keep it from reopening a ticket" {
  complaint = each(
    "same problem, wifi works fine",
    "wifi works fine but VPN doesn't",
    "everything works fine except the VPN",
  )
  expect endings(vpn_solved + "d 1440 ann >a | {complaint}")[0]
    == "a b c d: reopened, requester_confirmed at c, canceled by d"
}

test "nor does it hide a colleague's trouble in a solved ticket" {
  expect endings(vpn_solved + "d 1440 bob >a | same problem here, wifi works fine")
    == ["a b c d: solved, requester_confirmed at c", "d: trouble_after_fix"]
}

test "good news about something else doesn't solve a ticket unnoticed" {
  chatter = each("the coffee machine works again", "lunch is sorted")
  expect endings(vpn_advice + "c 3 ann | {chatter}") == ["a b: answered", "c: left over"]
  expect endings("a 0 ann | VPN is down\nb 1 bob >a | my VPN works fine")
    == ["a b: answered", "b: possibly_solved"]
  expect endings(vpn_advice + "c 5000 ann | the printer works now")
    == ["a b c: solved, requester_confirmed at c", "c: other_subject"]
}

test "a new problem that's named by its tag doesn't reopen a solved ticket" {
  expect endings("a 0 ann | VPN is down\nb 1 raj >a | fixed\nc 20 ann | PRN-12 is jammed")
    == ["a b: solved, helper_confirmed at b", "c: unanswered"]
  expect endings("a 0 ann | PRN-12 is jammed\nb 1 raj >a | fixed\nc 20 ann | VPN is down")
    == ["a b: solved, helper_confirmed at b", "c: unanswered"]
}

test "but a tag can still add to an open ticket, or to a relapse" {
  expect endings(vpn_advice + "c 10 ann | LT-4471 won't connect") == ["a b c: answered"]
  expect endings(vpn_solved + "d 1440 ann | LT-4471 won't connect again")
    == ["a b c d: reopened, requester_confirmed at c, canceled by d"]
}

test "an @name counts beside punctuation, and with a space in it" {
  start = "a 0 ann | VPN is down\nb 1 bob | PRN-12 is jammed\nc 2 raj | "
  answer = each("@ann,try a restart", "*@ann* try a restart", "try a restart cc:@ann")
  expect endings(start + answer) == ["a c: answered", "b: unanswered"]

  report = Report.of(
    Channel([
      message("a", 0, "Ann Lee", "VPN is down"),
      message("b", 1, "Bob Ray", "PRN-12 is jammed"),
      message("c", 2, "raj", "@Ann Lee try a restart"),
    ]),
    ["raj"],
  )
  expect ids(report.tickets[0].comments) == "a c"
}

test "the word right after an @name is still read" {
  expect endings(vpn_solved + "d 1440 ann >a | @raj,not fixed")[0]
    == "a b c d: reopened, requester_confirmed at c, canceled by d"
}

test "\"not fixed\" the next day reopens a ticket, with no reply link" {
  expect endings(
    vpn_solved + "d 1440 ann | {each("not fixed", "@raj,not fixed", "this was not fixed")}"
  ) == ["a b c d: reopened, requester_confirmed at c, canceled by d"]
}

test "a count after a device's word isn't its number" {
  script = """
    a 0 ann | I restarted my laptop 3 times and it's still broken
    b 1 bob | rebooted my laptop 3 times, Excel keeps crashing
    """
  tickets = report_for(script).tickets
  expect tickets.map(ticket => ticket.requester) == ["ann", "bob"]
  expect tickets.all(ticket => ticket.devices == [])
}

test "a colleague who only has the same trouble hasn't answered" {
  script = "a 0 ann | VPN is down\nb 1 bob >a | same here\nc 5 bob >a | still no luck"
  [ticket] = report_for(script).tickets[..] else panic("there's one request")
  expect ticket.outcome == :unanswered and ticket.helper is none
}

test "other complaints that name no new subject reach their ticket the next day too" {
  complaint = each(
    "not working",
    "doesn't work",
    "stopped working",
    "ok now it won't connect",
    "same problem, wifi works fine",
  )
  expect endings(vpn_solved + "d 1440 ann | {complaint}")[0]
    == "a b c d: reopened, requester_confirmed at c, canceled by d"
  expect endings(vpn_solved + "d 1440 ann | Outlook: not working")
    == ["a b c: solved, requester_confirmed at c", "d: unanswered"]
}

test "a helper who takes a fix back reopens the ticket, until there's new evidence" {
  script = """
    a 0 ann | VPN won't connect
    b 5 raj >a | fixed
    c 9 raj >a | spoke too soon, it's still broken
    d 60 bob | PRN-12 is jammed
    e 65 raj >d | fixed
    f 70 raj >d | it's jammed again
    g 90 raj >d | it's working now
    """
  expect endings(script) == [
    "a b c: reopened, helper_confirmed at b, canceled by c",
    "d e f g: solved, helper_confirmed at g",
    "c: unclear_reopening",
  ]
}

test "after any other resolution that's listed, but the staff's other talk of trouble isn't" {
  script = vpn_advice + """
    c 5 ann >a | works now
    d 9 raj >a | spoke too soon, it's still broken
    e 60 bob | PRN-12 is jammed
    f 65 raj >e | fixed
    g 66 raj >e | it was jammed in tray 2
    h 67 raj >e | shout if it's still broken
    i 68 raj >e | I still have your pages
    j 180 raj >e | is it still jammed?
    """
  expect endings(script) == [
    "a b c d: solved, requester_confirmed at c",
    "e f g h i j: solved, helper_confirmed at f",
    "d: trouble_after_fix",
  ]
}

test "a fix that's taken back is listed once as that, whatever hints at success" {
  start = "a 0 ann | VPN won't connect\nb 5 raj >a | fixed\n"
  expect endings(start + "c 9 raj >a | the login is fixed, but it's still dropping")[1..]
    == ["c: unclear_reopening"]
  expect endings(start + "c 9 raj >a | spoke too soon\nd 20 raj >a | done")[1..]
    == ["c: unclear_reopening", "d: possibly_solved"]
}

test "thanks for a fix is the requester's word, so the helper can't take it back" {
  script =
    vpn_advice + "c 5 raj >a | done\nd 6 ann >a | thanks\ne 9 raj >a | we're still seeing errors"
  expect endings(script) == ["a b c d e: solved, thanked_for_fix at d", "e: trouble_after_fix"]
}

// Returns each message that's listed as a complaint elsewhere, and the ticket that it points to.
fn elsewhere(script: Str) -> List<Text> {
  report_for(script).review
    .filter(item => item.reason is :complaint_elsewhere)
    .map(item => "{item.message}: {item.alternatives}")
}

test "a requester's complaint in someone else's ticket is listed, if it's about the same thing" {
  script = vpn_solved + """
    d 1440 bob | VPN is down for me
    e 1442 ann >d | my VPN is down again too
    f 1560 cy | PRN-12 is jammed
    g 1562 ann >f | same here
    """
  expect endings(script) == [
    "a b c: solved, requester_confirmed at c",
    "d e: unanswered",
    "f g: unanswered",
    "e: complaint_elsewhere",
  ]
  expect elsewhere(script) == ["e: [ticket(1)]"]
}

test "so is their first word after the resolution, if it's left over" {
  script = vpn_solved + """
    d 1440 ann | morning all
    e 1450 ann | that didn't last
    f 1740 ann | save me some
    """
  expect endings(script)
    == ["a b c: solved, requester_confirmed at c", "d e f: left over", "e: complaint_elsewhere"]
  expect elsewhere(script) == ["e: [ticket(1)]"]
}

test "that holds for seven days after the ticket's last comment, and no longer" {
  script = vpn_solved + """
    d 60 bob | Excel keeps crashing
    e 62 raj >d | try safe mode
    f 65 bob >d | works now
    g 10090 ann | that didn't last
    h 10146 bob | that didn't last
    """
  expect endings(script) == [
    "a b c: solved, requester_confirmed at c",
    "d e f: solved, requester_confirmed at f",
    "g h: left over",
    "g: complaint_elsewhere",
  ]
  expect elsewhere(script) == ["g: [ticket(1)]"]
}

test "a message that may be about several solved tickets points to the newest, once" {
  script = """
    a 0 ann | VPN won't connect
    b 1 ann | unrelated, PRN-12 is jammed
    c 2 raj >b | fixed
    d 3 raj >a | fixed
    """
  expect elsewhere(script + "\ne 1440 ann | that didn't last") == ["e: [ticket(2)]"]
  expect elsewhere(script + "\ne 1440 bob | VPN is down\nf 1441 ann >e | same here")
    == ["f: [ticket(1)]"]
}

test "a complaint is weighed against its author's last twelve tickets, whenever they were solved" {
  var script = ""
  for n in 0..5 { script += "old{n} 0 ann | unrelated, my mouse is dead\n" }
  script += "a 1 ann | unrelated, VPN won't connect\nb 2 raj >a | fixed\n"
  for n in 0..11 {
    script += "new{n} 3 ann | unrelated, my mouse is dead\nr{n} 3 raj >new{n} | fixed\n"
  }

  for n in 0..5 { script += "s{n} 4 raj >old{n} | fixed\n" }
  expect elsewhere(script + "y 1440 bob | VPN is down\nz 1441 ann >y | same here")
    == ["z: [ticket(6)]"]
}

test "it comes after the message's other reasons for review" {
  expect review(vpn_solved + "d 1440 ann | where are the expense forms?")
    == "d:possible_request d:complaint_elsewhere"
}

test "a requester who quotes a fix to deny it reopens the ticket" {
  expect endings(vpn_fixed + `c 30 ann | > fixed\nnope`)
    == ["a b c: reopened, helper_confirmed at b, canceled by c", "c: unclear_reopening"]
}

test "a helper who quotes good news solves nothing" {
  expect endings(vpn_advice + `c 5 raj >a | from the vendor's page:\n  > That worked for us`)
    == ["a b c: answered"]
}

test "an error that's pasted as a quotation is still a complaint" {
  expect endings(vpn_fixed + "c 10 ann >a | > VPN crashed")
    == ["a b c: reopened, helper_confirmed at b, canceled by c"]
}

test "so is an exception to quoted good news, or the trouble that it would have excused" {
  complaint = each(`> fixed\nthanks, but not from home`, "> it was broken, but it's fixed")
  expect endings(vpn_fixed + "c 10 ann >a | {complaint}")
    == ["a b c: reopened, helper_confirmed at b, canceled by c"]
}

test "a helper's word that also mentions someone else is listed, unless they're staff" {
  script = """
    a 0 ann | VPN won't connect
    b 8 bob | PRN-12 is jammed
    c 20 raj | @ann VPN is fixed. @bob I'll get to PRN-12 next
    d 400 cy | Excel keeps crashing
    e 402 mei >d | try safe mode
    f 410 raj >d | @cy fixed, cc @mei
    """
  report = Report.of(chat(script), ["raj", "mei"])
  expect report.tickets.map(ticket => "{ids(ticket.comments)}: {ticket.outcome}")
    == ["a: unanswered", "b c: solved", "d e f: solved"]
  expect report.review.map(item => "{item.message}: {item.reason}") == ["c: other_subject"]
}

test "it's listed once, even if it names another thing too" {
  expect endings("z 0 bob | lunch?\n" + vpn_advice + "c 5 raj >a | @bob the printer is fixed")
    == ["a b c: solved, helper_confirmed at c", "z: left over", "c: other_subject"]
}
