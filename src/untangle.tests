import ./clues { find_clues }
import ./samples { chat }

// Returns each message's ticket number, or - for a leftover. Raj and Mei are the staff.
fn places(script: Str) -> Text {
  channel = chat(script)
  clues = find_clues(channel.messages, channel.people)
  assignment = untangle(channel, clues, Set.of(["raj", "mei"]))
  assignment.places.map(place => if place is some(index) { "{index + 1}" } else { "-" }).join(" ")
}

test "mentions, topics and turns separate two conversations with one helper" {
  script = """
    a 0 ann | VPN won't connect
    b 1 bob | the printer is jammed
    c 2 raj | @ann which network are you on?
    d 3 eve | cake in the kitchen!
    e 3 raj | open the side tray and pull the paper out
    f 4 bob | ok one sec
    g 5 ann | the hotel's
    """
  expect places(script) == "1 2 1 - 2 2 1"
}

test "device numbers separate two conversations on one topic" {
  script = """
    a 0 ann | LT-4471 won't boot
    b 1 bob | my laptop LT-9002 won't boot
    c 2 raj | 4471 is under warranty
    """
  expect places(script) == "1 2 1"
}

test "a reaction shows which request someone picked up" {
  script = """
    a 0 ann +eyes:raj | VPN won't connect
    b 1 bob | the printer is jammed
    c 2 raj | give me five minutes
    """
  expect places(script) == "1 2 1"
}

test "an explicit reply beats every other clue" {
  script = """
    a 0 ann | VPN won't connect
    b 1 bob | PRN-12 is jammed
    c 2 raj >a | @bob PRN-12 is next
    d 3 eve | lunch?
    e 4 ann >d | yes
    """
  expect places(script) == "1 2 1 - -"
}

test "a follow-up joins its ticket for up to seven days" {
  start = """
    a 0 ann | VPN won't connect
    b 5 raj | reinstall the client
    c 1400 bob | the printer is jammed
    """
  expect places(start + "\nd 1401 ann | still no luck") == "1 1 2 1"
  expect places(start + "\nd 1401 raj | @ann any news?") == "1 1 2 1"
  expect places(start + "\nd 1401 ann | my monitor is flickering") == "1 1 2 3"
  expect places(start + "\nd 1401 ann | morning all") == "1 1 2 -"
  expect places(start + "\nd 10085 ann | the VPN is down again") == "1 1 2 1"
  expect places(start + "\nd 10086 ann | the VPN is down again") == "1 1 2 3"
  expect places(start + "\nd 999999 ann >b | it's down again") == "1 1 2 1"
}

test "someone else's trouble only joins the same incident, and only while it's open" {
  start = "a 0 ann | PRN-12 is jammed\n"
  expect places(start + "b 2 bob | same here") == "1 1"
  expect places(start + "b 2 bob | can't print to PRN-12") == "1 1"
  expect places(start + "b 2 bob | my printer is jammed") == "1 2"
  expect places(start + "b 2 raj | fixed\nc 3 bob | PRN-12 is jammed") == "1 1 2"
}

test "one person can have two tickets at once" {
  script = """
    a 0 ann | VPN won't connect
    b 1 raj | which client?
    c 2 ann | unrelated, but can I get a new mouse?
    d 3 ann | the vpn client is version 4
    """
  expect places(script) == "1 1 2 1"
}

test "announcements and social trouble open no ticket" {
  script = """
    a 0 raj | FYI the wifi is down for maintenance tonight
    b 100 ann | the coffee machine is broken
    c 200 bob | my screen has gone purple
    """
  expect places(script) == "- - 1"
}

test "a follow-up is found after many other tickets" {
  var script = "a 0 ann | LT-4471 won't boot"
  for n in 0..50 { script += "\nm{n} {n} user{n} | my laptop won't boot" }
  expect places(script + "\nz 1500 raj | 4471 has a new disk").ends_with(" 50 51 1")
}

test "a request in unknown words is found when the help desk answers it" {
  start = "a 0 ann | the standing desk just blinks\nb 1 bob | taco truck is outside\n"
  expect places(start) == "- -"
  expect places(start + "c 2 raj | @ann hold the down button") == "1 - 1"
  expect places(start + "c 2000 raj >a | hold the down button") == "1 - 1"
  expect places(start + "c 2000 raj | @ann hold the down button") == "- - -"
  expect places(start + "c 2 raj | @ann happy birthday") == "- - -"
  expect places(start + "c 2 eve >b | great news") == "- - -"
}

test "naming a leftover's author answers it for four hours, unless they've been heard since" {
  start = "a 0 ann | the standing desk just blinks\n"
  answer = "raj | @ann hold the down button"
  expect places(start + "c 240 {answer}") == "1 1"
  expect places(start + "c 241 {answer}") == "- -"
  expect places(start + "b 1 ann | VPN is down\nc 2 {answer}") == "- 1 1"
}

test "the staff's own leftover isn't a request, even if it's answered" {
  expect places("a 0 mei | the standing desk just blinks\nb 1 raj >a | hold the button") == "- -"
}

test "a complaint with chatter in it also joins for seven days" {
  start = "a 0 ann | VPN won't connect\nb 5 raj >a | fixed\n"
  expect places(start + "c 10085 ann | FYI broken again") == "1 1 1"
  expect places(start + "c 10086 ann | FYI broken again") == "1 1 -"
}

test "a follow-up is weighed against its author's last twelve tickets" {
  var script = "a 0 ann | can I get a standing desk?\n"
  for n in 0..11 {
    script += "m{n} {n} ann | unrelated, can I get a new mouse?\n"
  }

  expect places(script + "z 12 ann | the standing desk is for Ben").ends_with(" 11 12 1")
}

test "a helper's message finds their ticket after many others" {
  var script = "a 0 ann | VPN won't connect\nb 1 mei >a | on it\nc 1 ann >a | ok\n"
  for n in 0..20 { script += "m{n} 2 user{n} | my laptop won't boot\n" }
  expect places(script + "z 3 mei | restart it").ends_with(" 21 1")
}
