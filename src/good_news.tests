// Which words solve a ticket, and which only sound as if they do.
import ./report { Report }
import ./samples { chat, endings, vpn_advice, vpn_solved }

test "good news from before the request doesn't solve a ticket" {
  script = """
    a 0 ann +check:ann | all good here
    b 1 ann >a | can I get a new mouse?
    """
  expect Report.of(chat(script)).tickets[0].outcome == :unanswered
}

test "a request's words don't solve its ticket, but a check mark on it does" {
  script = """
    a 0 ann | Can I get a second monitor? I'm in room 4
    b 30 bob | I need a fixed IP address for PC-22
    c 60 cy | I need a headset, mine works fine but it's too tight
    d 90 dee +white_check_mark:raj | Can I get a Jira license? I'm in the sales team
    """
  expect endings(script)
    == ["a: unanswered", "b: unanswered", "c: unanswered", "d: solved, check_mark at d"]
}

test "a request that sounds like good news still gets its answers" {
  start = "a 0 ann | I need a headset, mine works fine but it's too tight\n"
  expect endings(start + "b 10 raj | there's a spare in the cupboard")
    == ["a b: answered", "b: close_call"]
  expect endings(start + "b 2 bob | same here") == ["a b: unanswered"]
}

test "saying where you are, that you're working or what you need doesn't solve a ticket" {
  whereabouts = """
    a 0 ann | PRN-12 is jammed
    b 2 raj >a | where are you?
    c 3 ann >a | I'm in room 4
    d 60 bob | Excel keeps crashing
    e 62 raj >d | try safe mode
    f 63 bob >d | I'm in a call, will try after
    """
  expect endings(whereabouts) == ["a b c: answered", "d e f: answered"]

  at_work = """
    a 0 ann | PRN-12 is jammed
    b 2 raj >a | I'm in a meeting until 11
    c 125 raj >a | I'm working on PRN-12 now
    d 200 bob | the wifi is down
    e 202 raj >d | we are working to get it back now
    """
  expect endings(at_work) == ["a b c: answered", "d e: answered"]

  wish = """
    a 0 ann | nobody can hear me on Zoom
    b 2 raj >a | check the mic is set to the headset
    c 4 ann >a | it is. I really need this fixed
    """
  expect endings(wish) == ["a b c: answered"]
}

test "\"I'm in\", \"it's working\" and \"no need\" solve a ticket where they are good news" {
  script = """
    a 0 ann | I'm locked out of my account
    b 2 raj >a | try it
    c 3 ann >a | I'm in, thanks
    d 60 bob | VPN won't connect
    e 62 raj >d | try the new client
    f 63 bob >d | I'm back in now
    g 120 cy | PRN-12 is jammed
    h 122 raj >g | it's working now
    i 180 dee | Excel keeps crashing
    j 182 raj >i | shall I come by?
    k 183 dee >i | No need, it works now
    """
  expect endings(script) == [
    "a b c: solved, requester_confirmed at c",
    "d e f: solved, requester_confirmed at f",
    "g h: solved, helper_confirmed at h",
    "i j k: solved, requester_confirmed at k",
  ]
}

test "saying that it used to work doesn't solve a ticket" {
  expect endings(
    vpn_advice + "c 10 ann >a | {each("it was working fine yesterday", "it worked before")}"
  ) == ["a b c: answered"]

  relapse = each("it was working fine until this morning", "it worked for an hour and then stopped")
  expect endings(vpn_solved + "d 1440 ann | {relapse}")
    == ["a b c d: reopened, requester_confirmed at c, canceled by d"]
}

test "a next step, or work that's still going on, doesn't solve a ticket" {
  comment = each(
    "raj >a | ok now restart",
    "raj >a | working on a fix now",
    "raj >a | the network team is working on the VPN now",
    "ann >a | ok now it says invalid certificate",
  )
  expect endings("{vpn_advice}c 10 {comment}") == ["a b c: answered"]
}

test "good news that hangs on a condition or a question doesn't solve a ticket" {
  comment = each(
    "raj >a | if that works, you're all set",
    "raj >a | once you restart, you're good to go",
    "raj >a | if it stays up, I'm marking this resolved",
    "ann >a | so it's fixed, right?",
  )
  expect endings("{vpn_advice}c 10 {comment}") == ["a b c: answered"]
}

test "a fix that's still to come doesn't solve a ticket" {
  comment = each(
    "ann >a | this must be fixed today",
    "ann >a | waiting for it to get fixed",
    "ann >a | I doubt it's fixed",
    "raj >a | it can be fixed",
  )
  expect endings("{vpn_advice}c 10 {comment}") == ["a b c: answered"]
}

test "\"it's back online\" solves a ticket, and doesn't reopen it" {
  news = each("it's back online", "the VPN is back to normal")
  expect endings(vpn_advice + "c 9 raj >a | fixed\nd 10 ann >a | {news}")
    == ["a b c d: solved, requester_confirmed at d"]
}

test "thanks that come with a wish for the fix don't confirm it" {
  start = "a 0 ann | VPN won't connect\nb 3 raj >a | done\nc 5 ann >a | "
  expect endings(start + "I need this fixed, thanks") == ["a b c: answered"]
  expect endings(start + "thanks, no need to call") == ["a b c: solved, thanked_for_fix at c"]
}
