// Closing a ticket because nobody wrote back doesn't solve it.
import ./samples { endings, vpn_advice }

test "a helper who closes a ticket because nobody wrote back doesn't solve it" {
  closing = each(
    "Ann hasn't replied, marking resolved",
    "never heard back, marking resolved",
    "no activity for 7 days, marking resolved",
    "marking resolved due to lack of response",
    "Ann went quiet, marking resolved",
  )
  expect endings(vpn_advice + "c 9000 raj >a | {closing}")
    == ["a b c: answered", "c: possibly_solved"]
}

test "closing a ticket for silence doesn't solve it, in two messages or with a check mark" {
  expect endings(vpn_advice + "c 2880 raj >a | no reply\nd 2881 raj >a | marking resolved")
    == ["a b c d: answered", "d: possibly_solved"]

  marked = vpn_advice + """
    c 60 bob +white_check_mark:raj | Excel keeps crashing
    d 62 raj >c | try safe mode
    e 2880 raj >a +white_check_mark:raj | no reply, closing
    f 2881 raj >c | no reply, closing
    """
  expect endings(marked)
    == ["a b e: answered", "c d f: answered", "c: possibly_solved", "e: possibly_solved"]
}

test "despite silence, earlier good news, a fix on their return and a requester's mark count" {
  script = """
    a 0 ann | VPN won't connect
    b 2 raj >a | fixed
    c 60 bob | Excel keeps crashing
    d 62 raj >c | try safe mode
    e 120 cy | PRN-12 is jammed
    f 122 raj >e | try opening tray 2
    g 2880 raj >a | no reply, closing
    h 2881 raj >c | no reply so far
    i 2882 raj >e +white_check_mark:cy | no reply, closing
    j 2910 bob >c | sorry, I was away
    k 2920 raj >c | fixed
    """
  expect endings(script) == [
    "a b g: solved, helper_confirmed at b",
    "c d h j k: solved, helper_confirmed at k",
    "e f i: solved, check_mark at i",
  ]
}

test "a check mark that closed a ticket for silence doesn't solve it once the requester is back" {
  script = """
    a 0 ann | VPN won't connect
    b 3 raj >a | try the new client
    c 60 bob +white_check_mark:raj | Excel keeps crashing
    d 63 raj >c | try safe mode
    e 120 cy | PRN-12 is jammed
    f 123 raj >e | try opening tray 2
    g 2880 raj >a +white_check_mark:raj | no reply, closing
    h 2881 raj >c | no reply, closing
    i 2882 raj >e +white_check_mark:raj | no reply, closing
    j 5760 ann >a | sorry, was on holiday, haven't tried it yet
    k 5770 bob >c | sorry, I was away
    l 5780 cy >e | sorry, I was away
    m 5790 raj >e +white_check_mark:raj | there was a torn page in it
    """
  expect endings(script) == [
    "a b g j: answered",
    "c d h k: answered",
    "e f i l m: solved, check_mark at m",
    "c: possibly_solved",
    "g: possibly_solved",
  ]
}

test "a check mark on the requester's return counts, unless silence is cited again" {
  script = """
    1 0 ann | VPN won't connect
    2 2880 raj >1 +white_check_mark:raj | no reply, closing
    3 4320 ann >1 +white_check_mark:raj | sorry, I was away
    4 14400 bob | PRN-12 is jammed
    5 17280 raj >4 +white_check_mark:raj | no reply, closing
    6 18720 bob >4 +white_check_mark:raj | sorry, I was away
    7 21600 raj >4 | no reply
    8 23040 bob >4 | sorry, I was away
    """
  expect endings(script) == [
    "1 2 3: solved, check_mark at 3",
    "4 5 6 7 8: answered",
    "3: unclear_resolution",
    "6: possibly_solved",
  ]
}
