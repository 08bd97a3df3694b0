// Checks how generated threads end, against a slow model of the rules in NOTES.md. What each line
// means is written here by hand. Ann is the requester, and Raj and Mei are the staff.
import ./channel { Channel, Reaction }
import ./decisions { Reading }
import ./doubt { Reason }
import ./report { Report }
import ./samples { decide, message }

table Saying | text: Str                    | is_good_news: Bool | cites_silence: Bool {
  remark     | "sorry, I was away"          | false              | false
  fixed      | "fixed"                      | true               | false
  closing    | "marking resolved"           | true               | false
  silence    | "no reply"                   | false              | true
  unheard    | "haven't heard back"         | false              | true
  both       | "no reply, marking resolved" | true               | true
  trouble    | "it was jammed in tray 2"    | false              | false
  relapse    | "spoke too soon"             | false              | false
}

// The model takes no notice of these.
table Quotation | text: Str {
  fixed         | "> fixed"
  works         | "  >it's working again"
  done          | "> done"
  thanks        | "> thanks"
}

type Member = ann | bob | raj | mei

// A mention is in the text, or in the message's list.
type Mention { who: Member, is_in_text: Bool }

type Comment {
  saying: Saying,
  author: Member,
  checked_by: Member?,
  quotes: Quotation? = none,
  mentions: List<Mention> = [],
}

// The request comes first. Each message's id is its position.
fn thread(request_mark: Member?, replies: [Comment]) -> List<Comment> {
  var comments: List<Comment> = [
    Comment { saying: :trouble, author: :ann, checked_by: request_mark },
  ]
  comments.extend(replies)
  comments
}

// Each has a number that wraps around to one of the replies, and what the reviewer says of that.
type Verdicts = List<(u8, Reading)>

fn readings_of(comments: [Comment], verdicts: Verdicts) -> List<(Size, Reading)> {
  if comments.size == 1 { return [] }
  verdicts.map(((number, reading)) => (Size(1 + number % (comments.size - 1)), reading))
}

fn report_of(comments: [Comment], readings: [(Size, Reading)] = []) -> Report {
  messages = List.filled_by(comments.size, at => {
    comment = comments[at]
    var next = message("{at}", at, comment.author.name, comment.saying.text)
    for Mention { who, is_in_text } in comment.mentions {
      if is_in_text { next.text += " @{who}" } else { next.mentions.push(who.name) }
    }

    if comment.quotes is some(quotation) { next.text = "{quotation.text}\n{next.text}" }
    if at > 0 { next.reply_to = "0" }
    if comment.checked_by is some(who) {
      next.reactions.push(Reaction { emoji: "✅", by: [who.name] })
    }

    next
  })

  decisions = decide(readings.map(((at, reading)) => "{at} {reading}").join(";"))
  Report.of(Channel(messages) catch _ { panic("the ids differ") }, ["raj", "mei"], decisions)
}

fn listed(report: Report, reason: Reason) -> List<Text> {
  report.review.filter(item => item.reason == reason).map(item => item.message)
}

type Model { comments: [Comment], readings: [(Size, Reading)], is_bob_helper: Bool }

fn Model.reading(self, at: Size) -> Reading? { @readings.last_where(each => each.0 == at)?.1 }

fn Model.helps(self, who: Member?) -> Bool {
  who == :raj or who == :mei or (who == :bob and @is_bob_helper)
}

// Whether the help desk has cited silence by this comment, and Ann hasn't written since.
fn Model.is_silent(self, at: Size) -> Bool {
  for comment in reverse @comments[..at + 1] {
    if comment.author is :ann { return false }
    if @helps(comment.author) and comment.saying.cites_silence { return true }
  }

  false
}

// Whether the help desk's marks count here. After each citing of silence, that takes Ann's next
// comment or a later one.
fn Model.trusts_marks(self, at: Size) -> Bool {
  for cited, comment in @comments {
    if not (@helps(comment.author) and comment.saying.cites_silence) { continue }
    wait = @comments[cited..].find_where(later => later.author is :ann) else return false
    if at < cited + wait { return false }
  }

  true
}

// Whether it mentions Bob, and he's in the channel without being the helper.
fn Model.mentions_bystander(self, comment: Comment) -> Bool {
  comment.mentions.any(mention => mention.who is :bob)
    and not @is_bob_helper
    and @comments.any(each => each.author is :bob or each.checked_by == :bob)
}

type Ending { resolution: Text? = none, canceled_by: Text? = none, set_aside: Text? = none }

fn Model.ending(self) -> Ending {
  var ending = Ending {}, on_word_of: Member? = none
  for at, comment in @comments {
    if @reading(at) is some(reading) {
      if reading is :solves {
        ending = Ending { resolution: "{at}", set_aside: ending.set_aside }
        on_word_of = none
      } else if reading is :reopens and ending.resolution is not none {
        ending.canceled_by = ending.canceled_by else "{at}"
      }

      continue
    }

    is_anns = comment.author is :ann
    complains = is_anns and comment.saying is :trouble | :relapse
    takes_back = on_word_of == comment.author and comment.saying is :relapse
    if (complains or takes_back) and ending.resolution is not none {
      ending.canceled_by = ending.canceled_by else "{at}"
    }

    has_word = comment.saying.is_good_news and @helps(comment.author)
    has_mark = @helps(comment.checked_by)
    word_counts = not @is_silent(at)
    mark_counts = @trusts_marks(at)
    if (has_word and not word_counts) or (has_mark and not mark_counts) {
      ending.set_aside = "{at}"
    }

    is_anns_evidence = (is_anns and comment.saying.is_good_news) or comment.checked_by == :ann
    if is_anns_evidence or (has_word and word_counts) or (has_mark and mark_counts) {
      ending.resolution = "{at}"
      ending.canceled_by = none
      on_word_of = if has_word and word_counts { comment.author } else { none }
    }
  }

  ending
}

fn check_ending(comments: [Comment], readings: [(Size, Reading)]) {
  report = report_of(comments, readings)
  ticket = report.tickets[0]
  model = Model { comments, readings, is_bob_helper: ticket.helper == "bob" }
  ending = model.ending()
  expect ticket.resolution?.message == ending.resolution
  expect ticket.resolution?.canceled_by == ending.canceled_by

  is_solved = ending.resolution is not none and ending.canceled_by is none
  expect (ticket.outcome is :solved) == is_solved
  expect listed(report, :possibly_solved)
    == if not is_solved and ending.set_aside is some(id) { [id] } else { [] }

  var is_resolved = false
  for at, comment in comments {
    is_helpers_word =
      is_solved and ending.resolution == "{at}" and ticket.resolution?.evidence == :helper_confirmed
    expect listed(report, :other_subject).count(id => id == "{at}")
      == if is_helpers_word and model.mentions_bystander(comment) { 1 } else { 0 }

    is_read = model.reading(at) is not none
    if is_read { expect report.review.all(item => item.message != "{at}") }
    if comment.author is not :ann and not is_read {
      expect listed(report, :unclear_reopening).has("{at}") == (ending.canceled_by == "{at}")
    }

    if comment.author is :raj | :mei and not is_read {
      expect listed(report, :trouble_after_fix).has("{at}")
        == (is_solved and is_resolved and comment.saying is :relapse)
    }

    if ending.resolution == "{at}" {
      is_resolved = true
      expect (ticket.resolution?.evidence == :reviewer_confirmed) == is_read
    }
  }
}

test "a thread ends as the model says" (request_mark: Member?, replies: List<Comment>) {
  check_ending(thread(request_mark, replies), [])
}

test "a thread with a reviewer's readings ends as the model says" (
  request_mark: Member?,
  replies: List<Comment>,
  verdicts: Verdicts,
) {
  comments = thread(request_mark, replies)
  check_ending(comments, readings_of(comments, verdicts))
}

test "whatever is read into the rest, the requester's last complaint leaves nothing solved" (
  replies: List<Comment>,
  verdicts: Verdicts,
) {
  complaint = Comment { saying: :relapse, author: :ann, checked_by: none }
  readings = readings_of(thread(none, replies), verdicts)
  expect report_of(thread(none, replies + [complaint]), readings).tickets[0].outcome != :solved
}

test "a ticket isn't solved on the word of someone who ends by taking it back" (
  replies: List<Comment>,
  doubter: Member,
) {
  relapse = Comment { saying: :relapse, author: doubter, checked_by: none }
  ticket = report_of(thread(none, replies + [relapse])).tickets[0]
  if ticket.outcome is :solved and ticket.resolution is some(found) {
    expect found.evidence is :check_mark
      or ticket.comments.all(each => each.id != found.message or each.author != doubter.name)
  }
}

test "nothing that the help desk adds to a remark on silence solves the ticket" (
  request_mark: Member?,
  closing: List<Comment>,
  verdicts: Verdicts,
) {
  silence = Comment { saying: :silence, author: :raj, checked_by: none }
  replies = [silence] + closing.filter(each => each.author is not :ann and each.checked_by != :ann)
  mark = if request_mark == :ann { none } else { request_mark }
  comments = thread(mark, replies)
  expect report_of(comments).tickets[0].outcome == :answered

  // Nor does any reading but `solves`.
  readings = readings_of(comments, verdicts).filter(each => each.1 is not :solves)
  expect report_of(comments, readings).tickets[0].outcome == :answered
}

test "closing for silence solves nothing once the requester is back, however often it happens" (
  request_mark: Member,
  rounds: List<(List<Comment>, Member?)>,
) {
  var replies = List<Comment>()
  for (closing, mark) in rounds {
    replies.push(Comment { saying: :silence, author: :raj, checked_by: mark })
    replies.extend(closing.filter(each => each.author is not :ann))
    replies.push(Comment { saying: :remark, author: :ann, checked_by: none })
  }

  comments = thread(request_mark, replies)
  if not rounds.is_empty() and comments.all(each => each.checked_by != :ann) {
    expect report_of(comments).tickets[0].outcome == :answered
  }
}

test "a fix that may be for a bystander never solves a ticket unlisted" (
  replies: List<Comment>,
  others: List<Mention>,
  is_in_text: Bool,
) {
  bobs = Comment { saying: :trouble, author: :bob, checked_by: none }
  anns = Comment { saying: :remark, author: :ann, checked_by: none }
  mentions = others + [Mention { who: :bob, is_in_text }]
  fix = Comment { saying: :fixed, author: :raj, checked_by: none, mentions }
  comments = thread(none, replies + [bobs, anns, fix])
  check_ending(comments, [])
  expect listed(report_of(comments), :other_subject) == ["{comments.size - 1}"]
}
