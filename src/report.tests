import ./samples { chat, ids, message, report_for }

test "a request opens a ticket, its replies join it, and chatter is left over" {
  report = Report.of(Channel([
    message("a", 0, "bob", "good morning"),
    message("b", 1, "Ann", "my  laptop\nwon't boot"),
    message("c", 2, "mei", "morning!", reply_to: "a"),
    message("d", 3, "raj", "is it plugged in?", reply_to: "b"),
  ]))
  [ticket] = report.tickets[..] else panic("there's one request")
  expect ticket.number == 1 and ticket.requester == "Ann" and ticket.title == "my laptop won't boot"
  expect ids(ticket.comments) == "b d" and ids(report.leftovers) == "a c"
}

test "a request that replies to chatter takes its parent into the ticket" {
  report = Report.of(Channel([
    message("a", 0, "raj", "good morning"),
    message("b", 1, "ann", "morning! the VPN is down", reply_to: "a"),
  ]))
  expect report.tickets[0].requester == "ann" and ids(report.tickets[0].comments) == "a b"
  expect report.leftovers == []
}

test "an empty channel has nothing in its report" {
  report = Report.of(Channel([]))
  expect report.tickets == [] and report.leftovers == []
}

test "each ticket has its people, its devices and its outcome" {
  script = """
    a 0 ann | LT-4471 won't boot
    b 1 bob | VPN is down
    c 2 Raj >a | fixed
    d 3 Raj >b | fixed
    e 1440 ann | 4471 is dead again
    f 1500 eve | the printer is jammed
    g 1501 raj | @eve try the side tray
    h 1600 joe | can I get a new mouse?
    """
  tickets = Report.of(chat(script), ["RAJ"]).tickets
  expect tickets.map(each => each.outcome) == [:reopened, :solved, :answered, :unanswered]
  expect tickets.map(each => each.helper else "nobody").join(" ") == "Raj Raj Raj nobody"
  expect tickets[0].devices == ["LT-4471"]
  expect tickets[0].resolution is some(resolution)
    and resolution.message == "c"
    and resolution.canceled_by == "e"
}

test "a title is cut to 80 columns" {
  request = "VPN is down " + "x".repeat(68)
  expect Report.of(chat("a 0 ann | {request}")).tickets[0].title == request
  expect Report.of(chat("a 0 ann | {request}x")).tickets[0].title == request[..79] + "…"
}

test "a count after a device's word isn't its number" {
  script = """
    a 0 ann | I restarted my laptop 3 times and it's still broken
    b 1 bob | rebooted my laptop 3 times, Excel keeps crashing
    """
  tickets = report_for(script).tickets
  expect tickets.map(ticket => ticket.requester) == ["ann", "bob"]
  expect tickets.all(ticket => ticket.devices == [])
}
