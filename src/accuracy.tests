// Measures the guesses against chats that were written and labeled by hand. A message's id starts
// with the name of its true conversation, as in "vpn.2", or with "chat" if it's chatter. Each test
// lists the known mistakes, so a change to the phrases or the points shows just what it affects.
import ./channel { Message }
import ./report { Report }
import ./samples { chat }

fn report_for(script: [u8]) -> Report { Report.of(chat(script.utf8_lossy())) }

fn label(message: Message) -> Str { message.id.cut('.').0 }

// A conversation's ticket is the first one that starts with a message of it.
fn misplaced(report: Report) -> Text {
  var wrong = List<Message>(), seen: List<Text> = ["chat"]
  for ticket in report.tickets {
    name = label(ticket.comments[0])
    wrong.extend(ticket.comments.filter(comment => seen.has(name) or label(comment) != name))
    seen.push(name)
  }

  wrong.extend(report.leftovers.filter(message => label(message) != "chat"))
  wrong.map(message => message.id).join(" ")
}

fn tickets(report: Report) -> Text {
  report.tickets
    .map(ticket => {
      "{label(ticket.comments[0])} {ticket.requester} {ticket.helper else "nobody"} {ticket.outcome}"
    })
    .join("\n")
}

const tidy: [u8] = embed "../test/chats/tidy.txt"
const casual: [u8] = embed "../test/chats/casual.txt"
const unusual: [u8] = embed "../test/chats/unusual.txt"
const unseen: [u8] = embed "../test/chats/unseen.txt"

test "a channel where people write in full" {
  report = report_for(tidy)
  expect misplaced(report) == "chat.29"
  expected = """
    vpn ann raj solved
    prn bob mei solved
    lt carlos mei solved
    lic dana raj solved
    mail erik raj reopened
    zoom priya mei solved
    line dana mei answered
    new farid raj solved
    badge bob nobody unanswered
    """
  expect tickets(report) == expected
}

test "a casual channel with no reply links" {
  report = report_for(casual)
  expect misplaced(report) == "chat.7 chat.27"
  expected = """
    wifi tom kai solved
    pw omar jo solved
    xl sue jo reopened
    odd pat kai answered
    ship lena kai answered
    ph omar jo answered
    dock tom jo solved
    prn sue kai solved
    sf pat jo solved
    """
  expect tickets(report) == expected
}

test "a channel whose problems the phrases don't cover" {
  expect misplaced(report_for(unusual)) == "mfa.24 mfa.26 kb.23 chat.37 slack.8"
}

// README.md quotes this result. Don't tune the phrases or the points to it.
test "a channel that was written after the tuning" {
  expect misplaced(report_for(unseen)) == "teams.4 exp.13 exp.16 exp.10 exp.15 exp.17"
}
