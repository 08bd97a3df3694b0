// Checks the rules in NOTES.md on generated channels. What each line means is written here by hand,
// so unlike the claims, this doesn't rely on the program's own reading of it.
import json
import ./channel { Channel, Message, Reaction }
import ./clues { find_clues }
import ./report { Report }
import ./samples { message }
import ./ticket { Outcome }
import ./untangle { untangle }

table Line | text: Str                        | is_complaint: Bool | is_good_news: Bool {
  request  | "VPN won't connect"              | true               | false
  device   | "PRN-12 is jammed"               | true               | false
  wish     | "can I get a new mouse?"         | false              | false
  unknown  | "the standing desk just blinks"  | false              | false
  advice   | "@ann try a restart"             | false              | false
  hope     | "should be fixed now"            | false              | false
  fixed    | "fixed"                          | false              | true
  works    | "works now"                      | false              | true
  mixed    | "works now, but it's still slow" | true               | false
  relapse  | "spoke too soon"                 | true               | false
  thanks   | "thanks"                         | false              | false
  chatter  | "lunch?"                         | false              | false
  blank    | ""                               | false              | false
}

type Author = ann | bob | raj

// These are far apart, and they also tie and come out of order.
table Time  | minute: Int {
  start     | 0
  soon      | 2
  next_day  | 1440
  next_year | 600_000
}

// It may point forward, to the message itself, or to one that doesn't exist.
type Parent = Int where 0 <= it <= 12

type Post { line: Line, author: Author, time: Time, parent: Parent?, checked_by: Author? }

fn messages_for(posts: [Post]) -> List<Message> {
  var messages = List<Message>()
  for at, post in posts {
    var next = message(
      "{at}",
      post.time.minute,
      post.author.name,
      post.line.text,
      post.parent.map(id => "{id}"),
    )
    if post.checked_by is some(who) {
      next.reactions.push(Reaction { emoji: "✅", by: [who.name] })
    }

    messages.push(next)
  }

  messages
}

fn line_of(comment: Message) -> Line {
  Line.all.first_where(line => line.text == comment.text) else panic("no text is changed")
}

// Goes through the JSON, since that's what the ticket system gets.
fn written_report(messages: [Message], names_staff: Bool) -> Report {
  staff: List<Text> = if names_staff { ["raj"] } else { [] }
  json.decode<Report>(json.encode(Report.of(Channel(messages), staff)))
}

test "every message is written once, in order, and beside its parent" (
  posts: List<Post>,
  names_staff: Bool,
) {
  messages = messages_for(posts)
  report = written_report(messages, names_staff)
  parts = report.tickets.map(ticket => ticket.comments) + [report.leftovers]
  for each in messages {
    expect parts.sum(part => part.count(other => other == each)) == 1
  }

  for part in parts {
    expect part == messages.filter(each => part.has(each)).sorted_by(each => each.time)
    for reply in part {
      for parent in messages.filter(each => reply.reply_to == each.id) { expect part.has(parent) }
    }
  }
}

test "a ticket is only solved by good news that no complaint follows" (
  posts: List<Post>,
  names_staff: Bool,
) {
  for ticket in written_report(messages_for(posts), names_staff).tickets {
    expect ticket.helper != ticket.requester
    var has_good_news = false
    for comment in ticket.comments {
      line = line_of(comment)
      if line.is_complaint and comment.author == ticket.requester { has_good_news = false }
      if line.is_good_news or not comment.reactions.is_empty() { has_good_news = true }
    }

    if ticket.outcome is :solved { expect has_good_news }
  }
}

// The lines that don't help with anything, if they come from a colleague.
const unhelpful: List<Line> = [:request, :device, :wish, :mixed, :relapse, :chatter]

// The rule for the helper as NOTES.md gives it, where Ann asked and Raj and Mei are the staff.
fn plain_helper(answers: [Answer]) -> Text? {
  var seen = List<Member>(), by_staff = List<Member>(), by_colleagues = List<Member>()
  for answer in answers {
    if answer.author is :raj | :mei {
      by_staff.push(answer.author)
      seen.push(answer.author)
    } else if answer.author is not :ann and not unhelpful.has(answer.line) {
      by_colleagues.push(answer.author)
      seen.push(answer.author)
    }

    if answer.checked_by is some(who) and who is :raj | :mei { seen.push(who) }
  }

  authors: [Member] = if by_staff.is_empty() { by_colleagues } else { by_staff }
  counts = seen.map(who => authors.count(author => author == who))
  most = try counts.max()
  seen[try counts.find(most)].name
}

type Member = ann | bob | eve | raj | mei
type Answer { line: Line, author: Member, checked_by: Member? }

test "the helper is whoever the plain rule picks" (answers: List<Answer>) {
  var messages: List<Message> = [message("first", -1, "ann", Line.request.text)]
  for at, answer in answers {
    var next = message("{at}", at, answer.author.name, answer.line.text, "first")
    if answer.checked_by is some(who) {
      next.reactions.push(Reaction { emoji: "✅", by: [who.name] })
    }

    messages.push(next)
  }

  expect Report.of(Channel(messages), ["raj", "mei"]).tickets[0].helper == plain_helper(answers)
}

test "complaints alone never make a ticket answered" (comments: List<(Line, Author)>) {
  var messages: List<Message> = [message("first", -1, "eve", Line.request.text)]
  for at, (line, author) in comments {
    if line.is_complaint {
      messages.push(message("{at}", at, author.name, line.text, "first"))
    }
  }

  expect Report.of(Channel(messages), ["mei"]).tickets[0].outcome == :unanswered
}

test "a review item says where its message really went" (posts: List<Post>, names_staff: Bool) {
  report = written_report(messages_for(posts), names_staff)
  for item in report.review {
    part: [Message] = if item.ticket is some(number) {
      report.tickets[number - 1].comments
    } else {
      report.leftovers
    }

    expect part.any(each => each.id == item.message)
    if item.reason is :close_call { expect not item.alternatives.is_empty() }
    if item.ticket is some(number) { expect not item.alternatives.has(:ticket(number)) }
  }
}

test "any text at all is kept as it was" (first: Text, second: Text) {
  messages = [message("a", 0, "ann", first), message("b", 1, "raj", second)]
  report = written_report(messages, true)
  kept = report.tickets.flat_map(ticket => ticket.comments) + report.leftovers
  expect kept.sorted_by(each => each.time) == messages
}

table Boast | text: Str {
  works     | "mine works fine"
  fixed     | "the old one is fixed"
  all_good  | "all good otherwise"
  entered   | "I'm in"
}

// Returns the ids of each ticket's comments, and how it ended.
fn results(messages: [Message]) -> List<(List<Text>, Outcome)> {
  Report.of(Channel(messages), ["raj"]).tickets
    .map(ticket => (ticket.comments.map(comment => comment.id), ticket.outcome))
}

test "good news in a request changes nothing that follows" (boast: Boast, posts: List<Post>) {
  later = messages_for(posts)
  plain = message("request", -1, "ann", "I need a headset")
  boasting = Message { ..plain, text: "I need a headset, {boast.text}" }
  expect results([boasting] + later) == results([plain] + later)
}

table Trouble | text: Str {
  down_again  | "VPN is down again"
  out_again   | "VPN is out again"
  no_access   | "can't connect to the VPN"
  jammed      | "PRN-12 is jammed"
  stopped     | "it stopped working"
  broken      | "broken again"
  other       | "my monitor is flickering"
}

table Aside | before: Str     | after: Str {
  heads_up  | "heads up, "    | ""
  run_on    | "heads up "     | ""
  fyi       | ""              | " FYI"
  lunch     | "lunch "        | ""
  coffee    | ""              | ", coffee?"
  greeting  | "good morning " | ""
}

// Returns the number of the ticket of Ann's that her message joins, if it joins
// one.
fn own_ticket_joined(history: [Message], time: Time, text: Str) -> Int? {
  last = message("last", time.minute, "ann", text)
  tickets = Report.of(Channel(history + [last]), ["raj"]).tickets
  joined =
    try tickets.first_where(ticket => ticket.requester == "ann" and ticket.comments[1..].has(last))
  joined.number
}

test "trouble joins the requester's own ticket just the same with chatter in it" (
  posts: List<Post>,
  trouble: Trouble,
  aside: Aside,
  time: Time,
) {
  history = [message("first", -1, "ann", Line.request.text)] + messages_for(posts)
  expect own_ticket_joined(history, time, aside.before + trouble.text + aside.after)
    == own_ticket_joined(history, time, trouble.text)
}

type Comment { line: Line, author: Author, checked_by: Author? }

table Opener | text: Str {
  plain      | ""
  notice     | "FYI "
  mention    | "@ann "
  both       | "@ann heads up, "
  unrelated  | "@ann unrelated, "
  me_too     | "same here, "
}

test "someone else's trouble never joins a ticket that would have come out solved" (
  comments: List<Comment>,
  opener: Opener,
  trouble: Trouble,
) {
  posts = comments.map(each => {
    Post {
      line: each.line,
      author: each.author,
      time: :start,
      parent: none,
      checked_by: each.checked_by,
    }
  })

  history = [message("first", -1, "ann", "PRN-12 is jammed, and VPN won't connect")]
    + messages_for(posts).map(each => Message { ..each, reply_to: "first" })
  before = results(history)
  for time in [Time.soon, :next_day] {
    after = results(history + [message("last", time.minute, "cat", opener.text + trouble.text)])
    if before[0].1 is :solved { expect after[0] == before[0] }
  }
}

// Many of these are answers with a word of trouble in them.
table Remark | text: Str {
  printer    | "PRN-12 is jammed"
  vpn        | "VPN won't connect"
  unknown    | "the standing desk just blinks"
  tip        | "@ann try opening tray 2, it's often jammed there"
  question   | "@ann what does the error say?"
  diagnosis  | "@bob sounds like the update failed, try reinstalling"
  advice     | "@bob try a restart"
  same_fault | "PRN-12 is jammed for me too"
  me_too     | "same here"
  done       | "done"
  works      | "works now"
  relapse    | "spoke too soon"
  chatter    | "lunch?"
}

// None of these is over four hours.
table Pause  | minutes: Int {
  instant    | 0
  brief      | 2
  long       | 130
  four_hours | 240
}

fn with_reaction(plain: Message, emoji: Str, who: Member) -> Message {
  Message { ..plain, reactions: plain.reactions + [Reaction { emoji, by: [who.name] }] }
}

// Returns who the staff are, and the ids of each ticket's comments and of the close calls.
fn placing(messages: [Message], staff: [Text]) -> (List<Text>, List<List<Text>>, List<Text>) {
  report = Report.of(Channel(messages), staff)
  (
    report.staff,
    report.tickets.map(ticket => ticket.comments.map(comment => comment.id)),
    report.review.filter(item => item.reason is :close_call).map(item => item.message),
  )
}

fn request_ids(messages: [Message], staff: [Text]) -> List<Text> {
  channel = Channel(messages)
  clues = find_clues(channel.messages, channel.people)
  untangle(channel, clues, Set.of(staff)).requests.map(at => channel.messages[at].id)
}

// Its pause is counted from the start of the channel.
type Talk { remark: Remark, author: Member, pause: Pause, parent: Parent?, reactor: Member }

test "within four hours, check marks on requests place messages as other reactions do" (
  talk: List<Talk>,
  names_staff: Bool,
) {
  var plain = List<Message>()
  for at, each in talk {
    parent = each.parent.map(id => "{id}")
    next = message("{at}", each.pause.minutes, each.author.name, each.remark.text, parent)
    plain.push(with_reaction(next, "eyes", each.reactor))
  }

  staff: List<Text> = if names_staff { ["raj", "mei"] } else { [] }
  expected = placing(plain, staff)

  // The pass that guesses the staff has its own requests, and a mark on any other message counts.
  first_requests = request_ids(plain, staff)
  requests = request_ids(plain, expected.0).filter(id => first_requests.has(id))
  var marked = copy plain
  for edit each in marked {
    if requests.has(each.id) { each.reactions[0].emoji = "✅" }
  }

  expect placing(marked, staff) == expected
}

// Its pause is counted from the message before it.
type Reply { remark: Remark, author: Member, pause: Pause, checked_by: Member? }

test "a check mark on a request counts just when the ticket has been silent for over four hours" (
  marker: Member,
  replies: List<Reply>,
  names_staff: Bool,
) {
  request = message("request", 0, "ann", Remark.printer.text)
  next = message("next", 0, "ann", "", "request")
  var rest = List<Message>(), minute = 0
  for at, reply in replies {
    minute += reply.pause.minutes
    comment = message("{at}", minute, reply.author.name, reply.remark.text, "request")
    rest.push(
      if reply.checked_by is some(who) { with_reaction(comment, "✅", who) } else { comment }
    )
  }

  staff: List<Text> = if names_staff { ["raj", "mei"] } else { [] }
  for silence in [2, 240, 241] {
    // A mark that counts does just what one on the next message would.
    emoji = if silence > 240 { "✅" } else { "eyes" }
    for remark in [Remark.tip, :same_fault] {
      later = rest + [message("last", minute + silence, "cat", remark.text)]
      expect placing([with_reaction(request, "✅", marker), next] + later, staff)
        == placing([request, with_reaction(next, emoji, marker)] + later, staff)
    }
  }
}
