// One ticket, as it's written for the ticket system.
import time
import unicode
import ./channel { Message, has_unique_ids }
import ./clues { Clues, are_clues_of, has_check_mark, intent_of, person }
import ./doubt { Reason }
import ./outcome { Evidence, Parties, find_helper, judge }
import ./roster { Roster, is_named_in }
import ./subject { Subject }

pub type Outcome = solved | reopened | answered | unanswered

// The ids are those of comments.
pub data Resolution { message: Text, evidence: Evidence, canceled_by: Text? }

pub data Ticket {
  number: Int,
  title: Text,
  requester: Text,
  helper: Text?,
  outcome: Outcome,
  resolution: Resolution?,
  opened_at: time.Timestamp,
  devices: List<Text>,
  topics: List<Text>,
  comments: List<Message>,
}

// A solved ticket names a comment that has a check mark, or that comes after the request and has
// good news or thanks. The requester doesn't complain in any later one.
pub spec fn Ticket.has_grounds(self) -> Bool {
  @resolution is some(resolution) and any at, comment in @comments {
    comment.id == resolution.message
      and (has_check_mark(comment) or (@is_after_request(at) and sounds_solved(comment)))
      and every later in at + 1..@comments.size {
        not is_complaint_by(@requester, @comments[later])
      }
  }
}

spec fn Ticket.is_after_request(self, at: Int) -> Bool {
  any before in 0..at {
    @comments[before].author == @requester
      and @comments[before].time == @opened_at
      and title_of(@comments[before].text) == @title
  }
}

spec fn sounds_solved(comment: Message) -> Bool {
  intent_of(comment.text).confirms or intent_of(comment.text).thanks
}

spec fn is_complaint_by(name: Str, comment: Message) -> Bool {
  person(comment.author) == person(name) and intent_of(comment.text).complains()
}

// Whether the ticket is solved, and yet this comment comes after the resolution and has trouble of
// someone else's in it.
pub spec fn Ticket.buries_trouble(self, at: Int, staff: [Text]) -> Bool {
  author = person(@comments[at].author)
  intent = intent_of(@comments[at].text)
  @outcome is :solved
    and @resolution is some(resolution)
    and (any before in 0..at { @comments[before].id == resolution.message })
    and author != person(@requester)
    and not is_named_in(staff, author)
    and (intent.complains() or intent.asks_for_help)
}

// Each doubt has the index of a comment that makes the outcome uncertain, and the reason.
pub data Judged { ticket: Ticket, doubts: List<(Size, Reason)> }

// `request` is an index into `comments`. Any before it are chatter that the request replied to.
pub fn make_ticket(
  number: Int,
  comments: [Message],
  clues: [Clues],
  request: Size,
  roster: Roster,
) -> Judged {
  proved require are_clues_of(clues, comments), has_unique_ids(comments)
  claim result.ticket.comments == comments
  claim if result.ticket.outcome is :solved { result.ticket.has_grounds() }
  claim every at in 0..comments.size {
    if result.ticket.buries_trouble(at, roster.staff_names) {
      result.doubts.has((at, :trouble_after_fix))
    }
  }

  requester = clues[request].author
  helper = find_helper(clues[request..], requester, roster.staff)
  parties = Parties { requester, helper, staff: roster.staff }
  verdict = judge(clues[request..], parties)
  outcome: Outcome = match verdict {
    :solved(_) => :solved
    :reopened(_, _) => :reopened
    :unresolved => if helper is none { :unanswered } else { :answered }
  }

  resolution: Resolution? = match verdict {
    :solved(found) => Resolution {
      message: comments[request + found.at].id,
      evidence: found.evidence,
      canceled_by: none,
    }
    :reopened(found, complaint) => Resolution {
      message: comments[request + found.at].id,
      evidence: found.evidence,
      canceled_by: comments[request + complaint].id,
    }
    :unresolved => none
  }

  subject = joint_subject(clues)
  ticket = Ticket {
    number,
    title: title_of(comments[request].text),
    requester: comments[request].author,
    helper: helper.map(name => roster.names[name]),
    outcome,
    resolution,
    opened_at: comments[request].time,
    devices: subject.device_labels(),
    topics: subject.topics.keys(),
    comments,
  }

  var doubts = List<(Size, Reason)>()
  if verdict.doubt(clues[request..], parties) is some((at, reason)) {
    doubts.push((request + at, reason))
  }

  // A reply link keeps its message in the ticket, even if it's about trouble that's still there.
  if verdict is :solved(found) {
    for at in request + found.at + 1..clues.size {
      if parties.is_trouble_of_others(clues[at]) { doubts.push((at, :trouble_after_fix)) }
    }
  }

  Judged { ticket, doubts }
}

fn joint_subject(comments: [Clues]) -> Subject {
  var subject = Subject.empty()
  for comment in comments { subject.add(comment.subject) }
  subject
}

const title_columns = 80

fn title_of(request: Str) -> Text {
  unicode.truncate(unicode.words(request).join(" "), title_columns)
}
