// Lays a report out for a person to read.
import printf
import time
import ./channel { Message }
import ./doubt { Place }
import ./outcome { Evidence }
import ./report { Report }
import ./review { ReviewItem }
import ./ticket { Outcome, Ticket }

pub fn transcript(report: Report) -> Text {
  var lines = List<Text>()
  for ticket in report.tickets {
    lines.push("#{ticket.number} {ticket.title}")
    lines.push("  {facts(ticket)}")
    for comment in ticket.comments { add_message(edit lines, comment) }
    lines.push("")
  }

  lines.push("Leftovers")
  for message in report.leftovers { add_message(edit lines, message) }

  lines.extend(["", "For review"])
  for item in report.review { add_item(edit lines, item) }

  // Anyone could write in the channel, so its text mustn't be able to control the terminal.
  lines.map(line => printf.replace_control_chars(line)).join("\n") + "\n"
}

pub fn summary(report: Report) -> Text {
  outcomes = Outcome.all.map(outcome => {
    "{report.tickets.count(ticket => ticket.outcome == outcome)} {outcome}"
  })

  tickets = report.tickets.size.with_noun("ticket", "tickets")
  leftovers = report.leftovers.size.with_noun("leftover", "leftovers")
  "{tickets} ({outcomes.join(", ")}), {leftovers}, {report.review.size} for review"
}

table describe(evidence: Evidence) -> Str {
  :requester_confirmed => "confirmed by the requester"
  :helper_confirmed    => "confirmed by a helper"
  :thanked_for_fix     => "thanks for a fix"
  :check_mark          => "a check mark"
  :reviewer_confirmed  => "confirmed by the reviewer"
}

fn facts(ticket: Ticket) -> Text {
  var line = "requester {ticket.requester}"
  if ticket.helper is some(helper) { line += ", helper {helper}" }
  line += ", {ticket.outcome}"
  if ticket.resolution is some(resolution) {
    line += " ({describe(resolution.evidence)} at [{resolution.message}]"
    if resolution.canceled_by is some(complaint) { line += ", canceled by [{complaint}]" }
    line += ")"
  }

  line
}

fn add_message(edit lines: List<Text>, message: Message) {
  moment = message.time.moment()
  clock = time.time_of_day(moment)
  stamp = "{time.date(moment)} {clock.hour.zero_pad(2)}:{clock.minute.zero_pad(2)}"
  add_text(edit lines, "  [{message.id}] {stamp} {message.author}: ", message.text)
}

// Later lines are indented, so that none can pass for another message.
fn add_text(edit lines: List<Text>, heading: Str, text: Str) {
  parts = text.lines()
  lines.push(heading + (parts.first() else ""))
  for part in parts.last_items(max(parts.size - 1, 0)) { lines.push("      {part}") }
}

fn add_item(edit lines: List<Text>, item: ReviewItem) {
  place = if item.ticket is some(number) { "in #{number}" } else { "left over" }
  add_text(edit lines, "  [{item.message}] {place}, {item.author}: ", item.text)
  var note = "    {item.reason.explanation}"
  if not item.alternatives.is_empty() {
    note += " Consider {item.alternatives.map(name_of).join(" or ")}."
  }

  lines.push(note)
}

fn name_of(place: Place) -> Text {
  match place {
    :ticket(number) => "#{number}"
    :new_ticket => "a new ticket"
    :leftovers => "the leftovers"
  }
}
