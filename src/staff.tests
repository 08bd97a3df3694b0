import ./report { Report }
import ./samples { chat, ids, report_for }

test "unless the staff are named, they're those who answer again and again" {
  script = """
    a 0 ann | VPN is down
    b 1 Raj | try a restart
    c 2 eve >a | have you updated it?
    d 500 bob | the printer is jammed
    e 501 Raj >d | fixed
    f 900 joe | my monitor is dead
    g 901 Raj | a spare is in the cupboard
    """
  report = Report.of(chat(script))
  expect report.staff == ["Raj"] and ids(report.tickets[2].comments) == "f g"
  expect Report.of(chat(script), ["EVE", "nobody"]).staff == ["eve"]
}

// Returns lines in which the helper answers this many people's requests.
fn answers(helper: Str, count: Size) -> Text {
  var script = ""
  for n in 0..count {
    id = "{helper}{n}"
    script += "{id} 0 user-{id} | VPN is down\nr{id} 0 {helper} >{id} | try a restart\n"
  }

  script
}

test "those who often ask, or answer far less than the others, aren't taken for staff" {
  asks_once = "z 99999 bob | my monitor is dead"
  expect Report.of(chat(answers("bob", 2) + asks_once)).staff == []
  expect Report.of(chat(answers("bob", 3) + asks_once)).staff == ["bob"]

  busy = answers("raj", 60)
  expect Report.of(chat(busy + answers("mei", 2))).staff == ["raj"]
  expect Report.of(chat(busy + answers("mei", 3))).staff == ["raj", "mei"]
}

test "a colleague who only has the same trouble hasn't answered" {
  script = "a 0 ann | VPN is down\nb 1 bob >a | same here\nc 5 bob >a | still no luck"
  [ticket] = report_for(script).tickets[..] else panic("there's one request")
  expect ticket.outcome == :unanswered and ticket.helper is none
}
