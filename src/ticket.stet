// One ticket, as it's written for the ticket system.
import time
import unicode
import ./channel { Message }
import ./clues { Clues, Person, are_clues_of, has_check_mark, intent_of, person }
import ./doubt { Reason }
import ./outcome { Evidence, Parties, find_helper, judge }
import ./subject { Subject }

pub type Outcome = solved | reopened | answered | unanswered

// The ids are those of comments.
pub data Resolution { message: Text, evidence: Evidence, canceled_by: Text? }

pub data Ticket {
  number: Int,
  title: Text,
  requester: Text,
  helper: Text?,
  outcome: Outcome,
  resolution: Resolution?,
  opened_at: time.Timestamp,
  devices: List<Text>,
  topics: List<Text>,
  comments: List<Message>,
}

// The names in the channel, and which of those people work on the help desk.
pub data Roster { names: Map<Person, Text>, staff: Set<Person> }

// Leaves out any who never appear in the channel.
pub fn Roster.staff_names(self) -> List<Text> {
  @names.filter((name, _) => @staff.has(name)).values()
}

// A solved ticket names a comment that has a check mark, or that comes after the request and has
// good news or thanks. The requester doesn't complain in any later one.
pub spec fn Ticket.has_grounds(self) -> Bool {
  @resolution is some(resolution) and any at, comment in @comments {
    comment.id == resolution.message
      and (has_check_mark(comment) or (@is_after_request(at) and sounds_solved(comment)))
      and every later in at + 1..@comments.size {
        not is_complaint_by(@requester, @comments[later])
      }
  }
}

spec fn Ticket.is_after_request(self, at: Int) -> Bool {
  any before in 0..at {
    @comments[before].author == @requester
      and @comments[before].time == @opened_at
      and title_of(@comments[before].text) == @title
  }
}

spec fn sounds_solved(comment: Message) -> Bool {
  intent_of(comment.text).confirms or intent_of(comment.text).thanks
}

spec fn is_complaint_by(name: Str, comment: Message) -> Bool {
  person(comment.author) == person(name) and intent_of(comment.text).complains()
}

// If the outcome is uncertain, `doubt` has the index of the comment to look at, and the reason.
pub data Judged { ticket: Ticket, doubt: (Size, Reason)? }

// `request` is an index into `comments`. Any before it are chatter that the request replied to.
pub fn make_ticket(
  number: Int,
  comments: [Message],
  clues: [Clues],
  request: Size,
  roster: Roster,
) -> Judged {
  proved require are_clues_of(clues, comments)
  claim result.ticket.comments == comments
  claim if result.ticket.outcome is :solved { result.ticket.has_grounds() }

  requester = clues[request].author
  helper = find_helper(clues[request..], requester, roster.staff)
  parties = Parties { requester, helper, staff: roster.staff }
  verdict = judge(clues[request..], parties)
  outcome: Outcome = match verdict {
    :solved(_) => :solved
    :reopened(_, _) => :reopened
    :unresolved => if helper is none { :unanswered } else { :answered }
  }

  resolution: Resolution? = match verdict {
    :solved(found) => Resolution {
      message: comments[request + found.at].id,
      evidence: found.evidence,
      canceled_by: none,
    }
    :reopened(found, complaint) => Resolution {
      message: comments[request + found.at].id,
      evidence: found.evidence,
      canceled_by: comments[request + complaint].id,
    }
    :unresolved => none
  }

  subject = joint_subject(clues)
  ticket = Ticket {
    number,
    title: title_of(comments[request].text),
    requester: comments[request].author,
    helper: helper.map(name => roster.names[name]),
    outcome,
    resolution,
    opened_at: comments[request].time,
    devices: subject.device_labels(),
    topics: subject.topics.keys(),
    comments,
  }

  doubt = verdict.doubt(clues[request..], parties)
  Judged { ticket, doubt: if doubt is some((at, reason)) { (request + at, reason) } else { none } }
}

fn joint_subject(comments: [Clues]) -> Subject {
  var subject = Subject.empty()
  for comment in comments { subject.add(comment.subject) }
  subject
}

const title_columns = 80

fn title_of(request: Str) -> Text {
  unicode.truncate(unicode.words(request).join(" "), title_columns)
}
