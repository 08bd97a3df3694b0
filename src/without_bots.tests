// Checks generated channels that have bots against the same channels with the bots cut out, which
// are run without --bot.
import ./channel { Channel, Message, Reaction }
import ./report { Report }
import ./samples { decide, message }
import ./ticket { Ticket }

table Line | text: Str {
  vpn      | "VPN won't connect"
  printer  | "PRN-12 is jammed"
  unknown  | "the standing desk just blinks"
  to_ann   | "@ann try a restart"
  to_bob   | "@bob try a restart"
  to_bot   | "@helpbot same here"
  done     | "done"
  fixed    | "fixed"
  silence  | "no reply, marking resolved"
  thanks   | "thanks"
  relapse  | "spoke too soon"
  chatter  | "lunch?"
}

type Author = ann | bob | raj | helpbot | monitor

const bots: List<Text> = ["helpbot", "monitor"]

// These tie, and reach past the limits of four hours and of seven days.
table Time  | minute: Int {
  start     | 2
  soon      | 4
  later     | 300
  days_on   | 5000
  next_week | 11_000
}

// A parent may be missing, but a decision's ids wrap around to messages that exist.
type Id = Int where 0 <= it <= 12

type Post { line: Line, author: Author, time: Time, parent: Id?, checked_by: Author? }
type Verb = join | drop | open | solves | reopens | neither
type Step { id: Id, verb: Verb, other: Id }

// Two requests come first, so that there's always something for a bot to meddle with.
fn messages_for(posts: [Post]) -> List<Message> {
  var messages: List<Message> = [
    message("0", 0, "ann", Line.vpn.text),
    message("1", 1, "bob", Line.printer.text),
  ]
  for at, post in posts {
    parent = post.parent.map(id => "{id}")
    var next = message("{at + 2}", post.time.minute, post.author.name, post.line.text, parent)
    if post.checked_by is some(who) { next.reactions = [Reaction { emoji: "✅", by: [who.name] }] }
    messages.push(next)
  }

  messages
}

fn is_bots(id: Text?, messages: [Message]) -> Bool {
  messages.any(each => id == each.id and bots.has(each.author))
}

// A link to a bot's message leads on to the person's that it hangs from. If there's none, it leads
// to a missing parent that stands for all of those bots' messages.
fn link_past_bots(reply: Message, messages: [Message]) -> Text? {
  var id: Text = try reply.reply_to, passed = List<Text>()
  while messages.first_where(each => each.id == id) is some(parent) {
    if not bots.has(parent.author) { return id }
    if passed.find(id) is some(at) { return passed[at..].min() }

    passed.push(id)
    id = parent.reply_to else return id
  }

  passed.last() else id
}

fn without_bots(part: [Message], messages: [Message]) -> List<Message> {
  part.filter(each => not bots.has(each.author)).map(each => Message {
    ..each,
    reactions: each.reactions.filter(reaction => not bots.has(reaction.by[0])),
    reply_to: link_past_bots(each, messages),
  })
}

fn check_same(report: Report, plain: Report, messages: [Message]) {
  expect report.staff == plain.staff
  expect without_bots(report.leftovers, messages) == plain.leftovers
  expect report.tickets.map(each => Ticket {
    ..each,
    comments: without_bots(each.comments, messages),
  }) == plain.tickets

  // A parent that was only cut out isn't really missing. And a leftover that replies to a bot may
  // be a complaint elsewhere, unlike other replies. elsewhere_model.tests checks just when.
  orphans = messages.filter(each => is_bots(each.reply_to, messages)).map(each => each.id)
  review = report.review.filter(
    item => not (item.reason is :complaint_elsewhere
      and item.ticket is none
      and orphans.has(item.message))
  )
  expect review == plain.review.filter(
    item => not (item.reason is :missing_parent and orphans.has(item.message))
  )
}

// Whether reply links connect the message to a person's.
fn is_tied_to_person(start: Message, messages: [Message]) -> Bool {
  var thread: List<Message> = [start]
  for _ in messages {
    thread = messages.filter(each => {
      thread.any(other => other == each or other.reply_to == each.id or each.reply_to == other.id)
    })
  }

  thread.any(each => not bots.has(each.author))
}

test "a channel comes out as if its bots had never written or reacted" (
  posts: List<Post>,
  steps: List<Step>,
  names_staff: Bool,
) {
  staff: List<Text> = if names_staff { ["raj"] } else { [] }
  messages = messages_for(posts)
  people = without_bots(messages, messages)
  (channel, plain) = (Channel(messages, bots), Channel(people))
  report = Report.of(channel, staff)
  check_same(report, Report.of(plain, staff), messages)

  // A bot's message is left over unless it has to stay with a person's. Joining it changes nothing.
  var joins = List<Text>()
  for each in messages.filter(each => not is_tied_to_person(each, messages)) {
    expect report.leftovers.has(each)
    joins.push("{each.id} join {joins.size % 2}")
  }

  var script = List<Text>()
  for step in steps {
    line = "{people[step.id % people.size].id} {step.verb} {people[step.other % people.size].id}"
    _ = Report.of(plain, staff, decide((script + [line]).join(";"))) catch _ { continue }
    script.push(line)
  }

  check_same(
    Report.of(channel, staff, decide((joins + script).join(";"))),
    Report.of(plain, staff, decide(script.join(";"))),
    messages,
  )
}

test "whatever the decisions, a bot has no role, no item and no say of its own" (
  posts: List<Post>,
  steps: List<Step>,
  names_staff: Bool,
) {
  staff: List<Text> = if names_staff { ["raj"] } else { [] }
  messages = messages_for(posts)
  channel = Channel(messages, bots)
  var script = List<Text>()
  for step in steps {
    line = "{step.id % messages.size} {step.verb} {step.other % messages.size}"
    report = Report.of(channel, staff, decide((script + [line]).join(";"))) catch _ { continue }
    script.push(line)

    expect not report.staff.any(name => bots.has(name))
    expect not report.review.any(item => bots.has(item.author))
    for ticket in report.tickets {
      expect not bots.any(bot => ticket.requester == bot or ticket.helper == bot)
      found = ticket.resolution else continue
      if is_bots(found.message, messages) {
        expect script.any(each => each.starts_with("{found.message} solves"))
      }

      if found.canceled_by is some(id) and is_bots(id, messages) {
        expect script.any(each => each.starts_with("{id} reopens"))
      }
    }
  }
}
