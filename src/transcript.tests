import ./channel { Channel }
import ./samples { chat, message }

test "a transcript shows the tickets, the leftovers and what to review" {
  script = """
    a 0 ann | VPN is down
    b 1 bob | the printer is jammed
    c 2 raj | on it
    d 3 eve | cake in the kitchen
    e 9 raj >a | fixed
    f 65 ann >a | still down
    """
  report = Report.of(chat(script), ["raj"])
  expected = """
    #1 VPN is down
      requester ann, helper raj, reopened (confirmed by a helper at [e], canceled by [f])
      [a] 2024-03-04 09:00 ann: VPN is down
      [e] 2024-03-04 09:09 raj: fixed
      [f] 2024-03-04 10:05 ann: still down

    #2 the printer is jammed
      requester bob, helper raj, answered
      [b] 2024-03-04 09:01 bob: the printer is jammed
      [c] 2024-03-04 09:02 raj: on it

    Leftovers
      [d] 2024-03-04 09:03 eve: cake in the kitchen

    For review
      [c] in #2, raj: on it
        It fits somewhere else nearly as well. Consider #1.
    """
  expect transcript(report) == expected + "\n"
  expect summary(report)
    == "2 tickets (0 solved, 1 reopened, 1 answered, 0 unanswered), 1 leftover, 1 for review"
}

test "a message can't control the terminal or pose as a ticket" {
  report = Report.of(Channel([message("a", 0, "eve", "\u{1b}[2Jhi\n#1 fake")]))
  expect transcript(report).contains("eve: \u{fffd}[2Jhi\n      #1 fake\n")
}

test "a transcript keeps every line of a message, and shows one that's empty" {
  report =
    Report.of(Channel([message("a", 0, "eve", "one\n\ntwo\nthree"), message("b", 1, "bob", "")]))
  expect transcript(report).lines()[..6] == [
    "Leftovers",
    "  [a] 2024-03-04 09:00 eve: one",
    "      ",
    "      two",
    "      three",
    "  [b] 2024-03-04 09:01 bob: ",
  ]
}

test "whatever the names and texts, each message starts just one line" (name: Text, text: Text) {
  posing = "{text}\n  [c] fake"
  report =
    Report.of(Channel([message("a", 0, "x{name}\n  [c]", posing), message("b", 1, "bob", text)]))
  body = transcript(report).cut_text("\nFor review\n").0
  starts = body.lines().filter(line => line.starts_with("  [")).map(line => line[..5])
  expect starts.sorted() == ["  [a]", "  [b]"]
}

test "a transcript names each kind of evidence and of place" {
  script = """
    a 0 ann | PRN-12 is jammed
    b 10 bob | same here
    c 30 eve | same here
    k 130 kim | PRN-12 is offline
    d 1440 joe | PRN-12 is dead
    e 1441 raj >d | done
    f 1442 joe >d | thanks
    """
  lines = transcript(Report.of(chat(script), ["raj"])).lines().map(line => copy line)
  expect lines.has("  requester joe, helper raj, solved (thanks for a fix at [f])")
  expect lines.last_items(8) == [
    "  [b] in #1, bob: same here",
    "    It fits somewhere else nearly as well. Consider the leftovers.",
    "  [c] left over, eve: same here",
    "    It fits somewhere else nearly as well. Consider #1.",
    "  [k] in #1, kim: PRN-12 is offline",
    "    It fits somewhere else nearly as well. Consider a new ticket.",
    "  [d] in #2, joe: PRN-12 is dead",
    "    It fits somewhere else nearly as well. Consider #1.",
  ]
}
