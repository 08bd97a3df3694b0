// Helpers that write messages briefly and sum up reports, for the tests of every module.
import json
import time
import ./channel { Channel, Message, Reaction }
import ./decisions { Decision }
import ./intent { Intent }
import ./people { People }
import ./report { Report }
import ./wording { Wording }

// Returns a message that was sent this many minutes after 9:00 on a Monday.
pub fn message(id: Str, minute: Int, author: Str, text: Str, reply_to: Text? = none) -> Message {
  start = time.parse("2024-03-04T09:00:00Z") else panic("that's a time")
  Message { id, time: time.Timestamp.of(start + 1m * minute), author, text, reply_to }
}

// Reads lines such as "b 5 raj >a +eyes:mei | try again". That's the id, the minute and the author,
// and then the parent and the reactions, if there are any. A text may have \n for a line break.
pub fn chat(script: Str, bots: [Text] = []) -> Channel {
  messages = script.lines().map(line => {
    (head, some(text)) = line.cut_text(" | ") else panic("a line has a text")
    words = head.words().list()
    minute = words[1].to_int() else panic("the minute is a number")
    var parsed = message(words[0], minute, words[2], text.replace(`\n`, "\n"))
    for extra in words[3..] {
      if extra[1..].cut(':') is (emoji, some(name)) {
        parsed.reactions.push(Reaction { emoji, by: [name] })
      } else {
        parsed.reply_to = copy extra[1..]
      }
    }

    parsed
  })

  Channel(messages, bots) catch _ { panic("the ids differ") }
}

// Reads decisions such as "b drop; c join a; d seen close_call", which count as lines 1 to 3.
pub fn decide(script: Str) -> List<Decision> {
  var decisions = List<Decision>()
  for each in script.split(';').filter(each => not each.is_blank()) {
    words = each.words().list()
    var fields = json.object().put("message", words[0]).put("do", words[1])
    if words.get(2) is some(more) {
      fields = fields.put(if words[1] == "seen" { "reason" } else { "with" }, more)
    }

    decisions.push(Decision.parse(decisions.size + 1, fields.finish()))
  }

  decisions
}

// Many chats open in one of these ways.
pub const vpn_advice = "a 0 ann | VPN won't connect\nb 2 raj >a | try the new client\n"
pub const vpn_solved = vpn_advice + "c 10 ann >a | works now\n"
pub const vpn_fixed = "a 0 ann | VPN won't connect\nb 3 raj | @ann fixed\n"

// Takes a script for `chat`, and one for `decide`.
pub fn report_for(
  script: Str,
  decisions: Str = "",
  staff: [Text] = ["raj"],
  bots: [Text] = [],
) -> Report {
  Report.of(chat(script, bots), staff, decide(decisions))
}

pub fn ids(messages: [Message]) -> Text { messages.map(each => each.id).join(" ") }

// Returns a line for each ticket, with its comments and how it ended, and then any for the
// leftovers and for review.
pub fn outline(report: Report, with_people: Bool = false) -> List<Text> {
  var lines = List<Text>()
  for ticket in report.tickets {
    var line = "{ids(ticket.comments)}: "
    if with_people {
      line += "requester {ticket.requester}, "
      if ticket.helper is some(helper) { line += "helper {helper}, " }
    }

    line += "{ticket.outcome}"
    if ticket.resolution is some(resolution) {
      line += ", {resolution.evidence} at {resolution.message}"
      if resolution.canceled_by is some(complaint) { line += ", canceled by {complaint}" }
    }

    lines.push(line)
  }

  if not report.leftovers.is_empty() { lines.push("{ids(report.leftovers)}: left over") }
  lines + report.review.map(item => "{item.message}: {item.reason}")
}

pub fn endings(script: Str) -> List<Text> { outline(report_for(script)) }

// Returns the id and the reason of each item for review.
pub fn review(script: Str, decisions: Str = "") -> Text {
  report_for(script, decisions).review.map(item => "{item.message}:{item.reason}").join(" ")
}

pub fn intent_in(text: Str) -> Intent { Intent.of(Wording.of(text, People())) }

pub fn is_good_news(text: Str) -> Bool { intent_in(text).confirms or intent_in(text).completes }
