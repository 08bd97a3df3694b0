// What becomes of someone else's trouble, in a ticket that's open and in one that's solved.
import ./samples { endings, report_for, vpn_solved }

test "someone else's trouble joins a ticket that's open, or open again" {
  so_far = each(
    "b 2 raj >a | try the tray",
    "b 2 raj >a +check:eve | try the tray",
    "b 2 raj >a | try the tray\nt 3 eve >a | works now",
    "b 2 eve >a | should be fixed",
    "b 2 eve >a | fixed?",
    "b 2 eve >a | fixed\nt 3 bob >a | still jammed",
    "b 2 raj >a | fixed\nt 3 bob >a | still jammed",
    "b 2 raj >a +check:bob | try the tray\nt 3 bob >a | still jammed",
  )
  trouble = each("same here", "can't print to PRN-12", "FYI PRN-12 is jammed")
  report = report_for("a 0 bob | PRN-12 is jammed\n{so_far}\nc 5 cat | {trouble}")
  expect report.tickets.size == 1 and report.leftovers == []
}

test "someone else's trouble opens its own ticket, however the first one was solved" {
  start = "a 0 bob | PRN-12 is jammed\n{each(Fix.all).lines}"
  trouble = each(
    "FYI PRN-12 is jammed",
    "@bob printer PRN-12 is jammed",
    "unrelated, @bob PRN-12 is jammed",
    "PRN-12 is doing it again",
    "PRN-12 is out again",
    "same problem with PRN-12",
    "@bob can I get access to PRN-12?",
  )

  // Eve may have written in the ticket already, and Cat hasn't.
  later = endings("{start}\nc {each("5 cat", "1440 cat", "5 eve")} | {trouble}")
  expect later[0].contains(": solved") and later[..2] == [endings(start)[0], "c: unanswered"]
}

// Each of these solves Bob's ticket, in another way.
table Fix        | lines: Str {
  staff_word     | "b 2 raj >a | fixed"
  own_word       | "b 2 bob >a | works now"
  own_check      | "b 2 raj >a +check:bob | try the tray"
  staff_check    | "b 2 eve >a +check:raj | try the tray"
  helper_word    | "b 2 eve >a | fixed"
  helper_check   | "b 2 eve >a +check:eve | try the tray"
  thanks         | "b 2 eve >a | cleared\nt 3 bob >a | thanks"
  second_attempt | "b 2 raj >a | fixed\nn 3 bob >a | nope\nt 4 raj >a +check:bob | try the tray"
}

test "a word of chatter doesn't bury someone else's trouble in a solved ticket" {
  start = "a 0 bob | PRN-12 is jammed\nb 2 raj >a | fixed\nc 1440 cat | "
  expect endings(start + each("", "FYI ") + "PRN-12 is jammed")
    == ["a b: solved, helper_confirmed at b", "c: unanswered"]
}

test "a \"me too\" that says more is turned away, even from someone in the ticket" {
  start = "a 0 bob | PRN-12 is jammed\nb 1 cat | same here\nc 5 bob | works now\n"
  expect endings(start + "d 6 cat | mine too, {each("it's back", "it's broken")}")[0]
    == "a b c: solved, requester_confirmed at c"
}

test "a solved ticket still takes the staff's account of it, and an echo of its good news" {
  start = "a 0 bob | PRN-12 is jammed\nb 1 cat | same here\nc 5 bob | works now\n"
  expect endings(start + each("d 6 raj | PRN-12 was jammed", "d 6 cat | mine too"))[0]
    == "a b c d: solved, requester_confirmed at c"
  expect endings(start + each("d 6 eve | same here", "d 6 eve | @bob FYI same here"))[0]
    == "a b c: solved, requester_confirmed at c"
}

test "someone else's trouble that does get into a solved ticket is listed for review" {
  start = "a 0 bob | PRN-12 is jammed\n"
  expect endings(
    start + "b 2 raj >a | fixed\nc 1440 cat >a | jammed again\nd 1441 eve >a | same here"
  ) == ["a b c d: solved, helper_confirmed at b", "c: trouble_after_fix", "d: trouble_after_fix"]
  expect endings(start + "b 2 raj >a +check:bob | try the tray\nc 3 cat | same here")
    == ["a b c: solved, check_mark at b", "c: trouble_after_fix"]

  // The check mark only comes into the ticket with the reply to it, after Cat's message has.
  pulled_in =
    "b 1 eve +check:raj | lunch?\nc 2 cat | can't print to PRN-12\nd 3 raj >b | PRN-12 is ready"
  expect endings(start + pulled_in) == ["a b c d: solved, check_mark at b", "c: trouble_after_fix"]
}

test "good news beside a colleague's trouble doesn't hide it in a solved ticket" {
  expect endings(vpn_solved + "d 1440 bob >a | same problem here, wifi works fine")
    == ["a b c d: solved, requester_confirmed at c", "d: trouble_after_fix"]
}

test "trouble before the resolution, the staff's account of it and a thank-you aren't listed" {
  script = """
    a 0 bob | PRN-12 is jammed
    b 1 cat >a | can't print either
    c 2 raj >a | fixed
    d 3 raj >a | the tray was jammed
    e 4 cat >a | thanks, works now
    """
  expect endings(script) == ["a b c d e: solved, helper_confirmed at c"]
}
