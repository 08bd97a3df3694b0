import ./samples { message }

fn ids(messages: [Message]) -> Text { messages.map(each => each.id).join(" ") }

test "a request opens a ticket, its replies join it, and chatter is left over" {
  report = Report.of(Channel([
    message("a", 0, "bob", "good morning"),
    message("b", 1, "Ann", "my  laptop\nwon't boot"),
    message("c", 2, "mei", "morning!", reply_to: "a"),
    message("d", 3, "raj", "is it plugged in?", reply_to: "b"),
  ]))
  [ticket] = report.tickets[..] else panic("there's one request")
  expect ticket.number == 1 and ticket.requester == "Ann" and ticket.title == "my laptop won't boot"
  expect ids(ticket.comments) == "b d" and ids(report.leftovers) == "a c"
}

test "a request that replies to chatter takes its parent into the ticket" {
  report = Report.of(Channel([
    message("a", 0, "raj", "good morning"),
    message("b", 1, "ann", "morning! the VPN is down", reply_to: "a"),
  ]))
  expect report.tickets[0].requester == "ann" and ids(report.tickets[0].comments) == "a b"
  expect report.leftovers == []
}

test "an empty channel has nothing in its report" {
  report = Report.of(Channel([]))
  expect report.tickets == [] and report.leftovers == []
}
