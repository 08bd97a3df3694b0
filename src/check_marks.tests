// How a check mark bears on where later messages go.
import ./report { Report }
import ./samples { chat, endings, ids, report_for }

const marked_request = "a 0 bob +white_check_mark:raj | PRN-12 is jammed\n"

test "a check mark on a request doesn't turn a colleague's answer into a ticket" {
  script = marked_request + """
    b 2 cat | @bob try opening tray 2, it's often jammed there
    c 9 bob | works now
    """
  expect endings(script) == ["a b c: solved, requester_confirmed at c"]
  expect report_for(script).tickets[0].helper == "cat"
}

test "check marks on requests don't hide the help desk's answers while the staff are guessed" {
  script = """
    a 0 ann +white_check_mark:sam | VPN won't connect
    b 2 sam | @ann what does the error say?
    c 9 ann | works now, thanks
    d 600 dan +white_check_mark:sam | Outlook keeps crashing
    e 602 sam | @dan sounds like the update failed, try reinstalling
    f 620 dan | that worked
    """
  report = Report.of(chat(script))
  expect report.tickets.map(ticket => ids(ticket.comments)) == ["a b c", "d e f"]
  expect report.tickets.all(ticket => ticket.helper == "sam" and ticket.outcome is :solved)
  expect report.staff == ["sam"] and report.review == []
}

test "a colleague's trouble joins a marked request that's still being worked on" {
  script = marked_request + """
    b 1 cat | can't print to PRN-12
    c 10 raj | @bob PRN-12 had a torn page in it
    d 12 bob | works now
    """
  expect endings(script) == ["a b c d: solved, requester_confirmed at d"]
}

test "a marked request only turns trouble away after four hours of silence" {
  start = marked_request + "b 10 raj | @bob on it\n"
  expect endings(start + "c 250 cat | PRN-12 is jammed for me too")
    == ["a b c: solved, check_mark at a", "c: trouble_after_fix"]
  expect endings(start + "c 251 cat | PRN-12 is jammed for me too")
    == ["a b: solved, check_mark at a", "c: unanswered"]
}

test "a check mark on a later message, or good news, turns trouble away at once" {
  later_mark = """
    a 0 bob | PRN-12 is jammed
    b 10 raj +white_check_mark:bob | @bob PRN-12 had a torn page in it
    c 15 cat | can't print to PRN-12
    """
  expect endings(later_mark) == ["a b: solved, check_mark at b", "c: unanswered"]

  good_news = marked_request + """
    b 10 raj | @bob on it
    c 12 bob | works now
    d 20 cat | can't print to PRN-12
    """
  expect endings(good_news) == ["a b c: solved, requester_confirmed at c", "d: unanswered"]
}

// Raj's message makes Ann's a request, but doesn't join it.
test "a marked request's four hours run from a reply that came while it was still a leftover" {
  start = """
    a 0 ann +check:raj | the standing desk just blinks
    b 200 bob >a | good morning
    c 230 raj | unrelated, @ann can you send me your form?
    """
  trouble = "cat | @ann same problem, the standing desk is stuck"
  expect endings("{start}\nd 440 {trouble}")[0] == "a b d: solved, check_mark at a"
  expect endings("{start}\nd 441 {trouble}")[0] == "a b: solved, check_mark at a"
}
