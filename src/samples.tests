// Helpers that write messages briefly, for the tests of every module.
import json
import time
import ./channel { Channel, Message, Reaction }
import ./decisions { Decision }

// Returns a message that was sent this many minutes after 9:00 on a Monday.
pub fn message(id: Str, minute: Int, author: Str, text: Str, reply_to: Text? = none) -> Message {
  start = time.parse("2024-03-04T09:00:00Z") else panic("that's a time")
  Message { id, time: time.Timestamp.of(start + 1m * minute), author, text, reply_to }
}

// Reads lines such as "b 5 raj >a +eyes:mei | try again". That's the id, the minute and the author,
// and then the parent and the reactions, if there are any. A text may have \n for a line break.
pub fn chat(script: Str, bots: [Text] = []) -> Channel {
  messages = script.lines().map(line => {
    (head, some(text)) = line.cut_text(" | ") else panic("a line has a text")
    words = head.words().list()
    minute = words[1].to_int() else panic("the minute is a number")
    var parsed = message(words[0], minute, words[2], text.replace(`\n`, "\n"))
    for extra in words[3..] {
      if extra[1..].cut(':') is (emoji, some(name)) {
        parsed.reactions.push(Reaction { emoji, by: [name] })
      } else {
        parsed.reply_to = copy extra[1..]
      }
    }

    parsed
  })

  Channel(messages, bots) catch _ { panic("the ids differ") }
}

// Reads decisions such as "b drop; c join a; d seen close_call", which count as lines 1 to 3.
pub fn decide(script: Str) -> List<Decision> {
  var decisions = List<Decision>()
  for each in script.split(';').filter(each => not each.is_blank()) {
    words = each.words().list()
    var fields = json.object().put("message", words[0]).put("do", words[1])
    if words.get(2) is some(more) {
      fields = fields.put(if words[1] == "seen" { "reason" } else { "with" }, more)
    }

    decisions.push(Decision.parse(decisions.size + 1, fields.finish()))
  }

  decisions
}
