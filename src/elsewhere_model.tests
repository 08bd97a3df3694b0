// Checks what's listed as a complaint elsewhere in generated channels, against a slow model of the
// rule in NOTES.md. The model takes the tickets as the report gives them, but what each line means
// is written here by hand.
import ./channel { Channel, Message }
import ./doubt { Place }
import ./report { Report }
import ./samples { decide, message }
import ./ticket { Ticket }

table Line | text: Str                  | kind: Str  | device: Str | complains: Bool | is_idle: Bool {
  vpn      | "VPN won't connect"        | "vpn"      | ""          | true            | false
  printer  | "the printer is jammed"    | "printing" | ""          | true            | false
  prn12    | "PRN-12 is jammed"         | "printing" | "PRN-12"    | true            | false
  prn7     | "PRN-7 is jammed again"    | "printing" | "PRN-7"     | true            | false
  me_too   | "same here"                | ""         | ""          | true            | false
  notice   | "FYI, nope"                | ""         | ""          | true            | false
  cake     | "is there still cake?"     | ""         | ""          | true            | true
  unknown  | "that didn't last"         | ""         | ""          | false           | false
  advice   | "try the other VPN client" | "vpn"      | ""          | false           | false
  works    | "works now"                | ""         | ""          | false           | true
  thanks   | "thanks"                   | ""         | ""          | false           | true
  greeting | "morning all"              | ""         | ""          | false           | true
}

type Author = ann | bob | raj

table Time   | minute: Int {
  before     | 4
  resolution | 5
  next_day   | 1440
  seven_days | 10_085
  just_after | 10_086
  next_year  | 600_000
}

// The negative ones are a bot's messages, the next few are the openings below, and the last may be
// missing.
type Parent = Int where -2 <= it <= 12

type Post { line: Line, author: Author, time: Time, parent: Parent? }

// That's too few to give anyone more than the twelve solved tickets that the rule has to cover.
type Posts = List<Post> where it.size <= 24

// Each author opens a ticket, and says at the fifth minute that it works. Ann has a last loose
// remark, so that it matters what she said before it. That may reply to a bot.
fn channel_for(openings: [Line; 3], posts: [Post], ends_with_reply: Bool) -> Channel {
  var messages = List<Message>()
  for at, author in Author.all {
    messages.push(message("{at}", 0, author.name, openings[at].text))
    messages.push(message("fix{at}", 5, author.name, Line.works.text, "{at}"))
  }

  for at, post in posts {
    parent = post.parent.map(id => "{id}")
    messages.push(message("{at + 3}", post.time.minute, post.author.name, post.line.text, parent))
  }

  messages.push(message("-1", 1, "helpbot", Line.thanks.text))
  messages.push(message("-2", 1, "helpbot", Line.thanks.text, "3"))
  parent: Text? = if ends_with_reply { "-1" } else { none }
  messages.push(message("last", Time.seven_days.minute, "ann", Line.unknown.text, parent))
  Channel(messages, ["helpbot"]) catch _ { panic("the ids differ") }
}

fn line_of(comment: Message) -> Line {
  Line.all.first_where(line => line.text == comment.text) else panic("no text is changed")
}

fn are_about_other_things(first: [Message], second: [Message]) -> Bool {
  both = [first, second]
  devices =
    both.map(part => Set.of(part.map(each => copy line_of(each).device).filter(name => name != "")))
  kinds =
    both.map(part => Set.of(part.map(each => copy line_of(each).kind).filter(name => name != "")))
  named = if devices.all(names => not names.is_empty()) { devices } else { kinds }
  named.all(names => not names.is_empty()) and not named[0].has_any(named[1])
}

// Returns the ids of the messages that cast doubt on a solved ticket.
fn doubts_of(solved: Ticket, report: Report, messages: [Message], read_ids: [Text]) -> List<Text> {
  from =
    messages.find_where(each => solved.resolution?.message == each.id) else panic("it's solved")
  until = solved.comments[solved.comments.size - 1].time.moment() + 24h * 7
  var ids = List<Text>(), is_first = true
  for each in messages[from..] {
    if each.author != solved.requester or solved.comments.has(each) { continue }
    if each.time.moment() > until or read_ids.has(each.id) { continue }

    line = line_of(each)
    host = report.tickets.first_where(ticket => ticket.comments.has(each))
    about: List<Message> = if line.kind == "" and host is some(it) { it.comments } else { [each] }
    if are_about_other_things(about, solved.comments) { continue }

    if line.complains and host is some(other) and other.requester != each.author {
      ids.push(each.id)
    }

    if not line.is_idle {
      if is_first and host is none and each.reply_to is none | some("-1" | "-2") {
        ids.push(each.id)
      }

      is_first = false
    }
  }

  ids
}

fn check_listing(report: Report, messages: [Message], read_ids: [Text]) {
  var newest = Map<Text, List<Place>>()
  for ticket in report.tickets {
    if ticket.outcome is not :solved or ticket.requester == "raj" { continue }
    for id in doubts_of(ticket, report, messages, read_ids) {
      newest[id] = [:ticket(ticket.number)]
    }
  }

  items = report.review.filter(item => item.reason is :complaint_elsewhere)
  expect Map.of(items, item => (item.message, item.alternatives)) == newest

  // Nothing follows one for the same message, not even a second.
  for at, item in report.review {
    if item.reason is :complaint_elsewhere {
      expect report.review[at + 1..].all(later => later.message != item.message)
    }
  }
}

test "just what the model says is listed as a complaint elsewhere" (
  openings: [Line; 3],
  posts: Posts,
  ends_with_reply: Bool,
) {
  channel = channel_for(openings, posts, ends_with_reply)
  check_listing(Report.of(channel, ["raj"]), channel.messages, [])
}

type Verb = join | drop | open | solves | reopens | neither

// Its numbers wrap around to messages.
type Choice { verb: Verb, message: u8, other: u8 }

test "complaints elsewhere follow the final tickets, and pass over messages that have a reading" (
  openings: [Line; 3],
  posts: Posts,
  ends_with_reply: Bool,
  choices: List<Choice>,
) {
  channel = channel_for(openings, posts, ends_with_reply)
  ids = channel.messages.map(each => each.id)
  var script = "", read_ids = List<Text>()
  for choice in choices {
    id = ids[choice.message % ids.size]
    longer = "{script}; {id} {choice.verb} {ids[choice.other % ids.size]}"
    report = Report.of(channel, ["raj"], decide(longer)) catch _ { continue }
    script = longer
    if choice.verb is :solves | :reopens | :neither { read_ids.push(id) }
    check_listing(report, channel.messages, read_ids)
  }
}
