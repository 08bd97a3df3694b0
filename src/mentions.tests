// A mention counts the same, whatever the person is called.
import unicode
import ./channel { Channel, Message }
import ./report { Report }
import ./samples { endings, ids, message, outline, vpn_solved }

test "a condition or a question after a full name doesn't solve a ticket" {
  messages = [
    message("1", 0, "Ann Lee", "VPN won't connect"),
    message("2", 3, "Raj Patel", "@Ann Lee try the new client"),
    message("3", 20, "Raj Patel", "@Ann Lee if that works, you're all set"),
    message("4", 40, "Ann Lee", "@Raj Patel is this resolved yet"),
  ]
  expect outline(Report.of(Channel(messages), ["Raj Patel"])) == ["1 2 3 4: answered"]
}

test "a name may have initials, commas and brackets" {
  messages = [
    message("1", 0, "Ann J. Lee", "VPN won't connect"),
    message("2", 4, "Hart, Bob (Sales)", "Excel keeps crashing"),
    message("3", 8, "cy", "PRN-12 is jammed"),
    message("4", 20, "raj", "@Ann J. Lee fixed"),
    message("5", 22, "raj", "@Hart, Bob (Sales) try safe mode"),
  ]
  expect outline(Report.of(Channel(messages), ["raj"]))
    == ["1 4: solved, helper_confirmed at 4", "2 5: answered", "3: unanswered"]
}

test "the longest name wins, in any case, and none of it is read as a word" {
  messages = [
    message("1", 0, "Ann May", "VPN won't connect"),
    message("2", 8, "Ann", "PRN-12 is jammed"),
    message("3", 20, "raj", "@ann may fixed"),
    message("4", 25, "raj", "@Ann try a restart"),
  ]
  expect outline(Report.of(Channel(messages), ["raj"]))
    == ["1 3: solved, helper_confirmed at 3", "2 4: answered"]
}

test "an @name counts beside punctuation, and with a space in it" {
  start = "a 0 ann | VPN is down\nb 1 bob | PRN-12 is jammed\nc 2 raj | "
  answer = each("@ann,try a restart", "*@ann* try a restart", "try a restart cc:@ann")
  expect endings(start + answer) == ["a c: answered", "b: unanswered"]

  report = Report.of(
    Channel([
      message("a", 0, "Ann Lee", "VPN is down"),
      message("b", 1, "Bob Ray", "PRN-12 is jammed"),
      message("c", 2, "raj", "@Ann Lee try a restart"),
    ]),
    ["raj"],
  )
  expect ids(report.tickets[0].comments) == "a c"
}

test "the word right after an @name is still read" {
  expect endings(vpn_solved + "d 1440 ann >a | @raj,not fixed")[0]
    == "a b c d: reopened, requester_confirmed at c, canceled by d"
}

// A name is made of these. Many are words that would mean something if they were read.
table Piece | text: Str {
  word      | "Lee"
  space     | " "
  wide      | " \u{a0}"
  initial   | " J. "
  comma     | ", "
  brackets  | " (Sales)"
  mark      | "?"
  line      | "_"
  address   | "@corp.example"
  tag       | " @home"
  owner     | "'s"
  hindi     | "राजू"
  chinese   | "田中"
  folded    | "Weiß"
  emoji     | " 🌴"
  hedge     | " May"
  news      | " Fixed"
  trouble   | " Slow"
  chatter   | " Holiday"
  greeting  | " Ty"
  device    | " PRN-12"
}

// What comes before and after the part that tells one name from the others.
type Name { before: List<Piece>, after: List<Piece> }

fn Name.around(self, middle: Str) -> Text {
  whole =
    @before.map(piece => piece.text).join("") + middle + @after.map(piece => piece.text).join("")
  unicode.trim(whole).trim_prefix("@")
}

// Each % stands for a mention.
table Line  | text: Str {
  vpn       | "VPN won't connect"
  printer   | "% PRN-12 is jammed"
  bare      | "%"
  fixed     | "% fixed"
  done      | "done (%)"
  condition | "% if that works, you're all set"
  question  | "% is this resolved yet"
  next_step | "%: ok now restart"
  glued     | "%,not fixed"
  owned     | "%'s laptop is fixed"
  last      | "works now, cc:%"
  asked     | "it's fixed %?"
  both      | "*%*/% try a restart"
  thanks    | "thanks %!\nis it on?"
  relapse   | "heads up %, spoke too soon"
  unknown   | "% that didn't last"
}

type Member = Int where 0 <= it <= 2
type Post { line: Line, author: Member, mentioned: Member, shouts: Bool, is_next_day: Bool }

// The first two have a request, and the third is the staff. Returns all that the report says but
// for the texts, with each person as their number.
fn findings(names: [Text; 3], posts: [Post]) -> List<Text> {
  var messages: List<Message> = [
    message("a", 0, names[0], Line.vpn.text),
    message("b", 0, names[1], "Excel keeps crashing"),
    message("c", 0, names[2], "morning all"),
  ]
  for at, post in posts {
    name = names[post.mentioned]
    text = post.line.text.replace("%", "@" + if post.shouts { unicode.upper(name) } else { name })
    messages.push(
      message("{at}", if post.is_next_day { 1440 } else { 5 }, names[post.author], text)
    )
  }

  report = Report.of(Channel(messages), [names[2]])
  var lines = report.review.map(item => "{item.message}: {item.reason} {item.alternatives}")
  for ticket in report.tickets {
    expect ticket.comments.all(comment => messages.has(comment))
    helper = names.find_where(name => ticket.helper == name) else -1
    lines.push("{ticket.comments.map(comment => comment.id)}: {ticket.outcome}, helper {helper}")
    lines.push("{ticket.devices} {ticket.topics}")
    if ticket.resolution is some(found) { lines.push("{found.evidence} at {found.message}") }
  }

  lines
}

test "a channel comes out the same, whatever its people are called" (
  names: [Name; 3],
  is_nested: Bool,
  posts: List<Post>,
) {
  first = names[0].around("Ann")
  second = if is_nested { "{first} {names[1].around("Zoë")}" } else { names[1].around("Zoë") }
  expect findings([first, second, names[2].around("Raj")], posts)
    == findings(["ann", "zoe", "raj"], posts)
}
