// One ticket, as it's written for the ticket system.
part grounds, agreement

import time
import unicode
import ./channel { Message, has_unique_ids }
import ./clues { Clues, are_clues_of, have_readings, intent_of, is_checked_by }
import ./decisions { Decision, reading_of }
import ./doubt { Reason }
import ./outcome { Evidence, Exchange, Parties, Silence }
import ./outcome_doubts { find_doubts, is_trouble_after_fix }
import ./people { People, Person, is_named_in, person }
import ./roster { Roster }
import ./subject { Subject }

pub type Outcome = solved | reopened | answered | unanswered

// The ids are those of comments.
pub data Resolution { message: Text, evidence: Evidence, canceled_by: Text? }

pub data Ticket {
  number: Int,
  title: Text,
  requester: Text,
  helper: Text?,
  outcome: Outcome,
  resolution: Resolution?,
  opened_at: time.Timestamp,
  devices: List<Text>,
  topics: List<Text>,
  comments: List<Message>,
}

// Each doubt has the index of a comment that makes the outcome uncertain, and the reason.
pub data Judged { ticket: Ticket, doubts: List<(Size, Reason)> }

// `request` is an index into `comments`. Any before it are in its thread, or were joined to it.
pub fn make_ticket(
  number: Int,
  comments: [Message],
  clues: [Clues],
  request: Size,
  roster: Roster,
  people: ProofOnly<People>,
  decisions: ProofOnly<[Decision]>,
) -> Judged {
  proved require are_clues_of(clues, comments, people, roster.bots), has_unique_ids(comments)
  proved require have_readings(clues, comments, decisions)
  proved require every comment in clues { comment.counts() }
  proved require request < clues.size, not roster.bots.has(person(comments[request].author))
  claim result.ticket.comments == comments and result.ticket.number == number
  claim if result.ticket.outcome is :solved {
    result.ticket.has_grounds(roster.staff_names, people, decisions)
  }

  claim if result.ticket.outcome is :reopened {
    result.ticket.has_grounds_to_reopen(roster.staff_names, people, decisions)
  }

  claim result.ticket.overlooks_nothing(roster.staff_names, people, decisions)
  claim result.ticket.has_real_helper(roster.staff_names)
  claim not result.ticket.has_bot_as_party(roster.bots)
  claim every at in 0..comments.size {
    if result.ticket.buries_trouble(at, roster.staff_names, people, decisions) {
      result.doubts.has((at, :trouble_after_fix))
    }
  }

  exchange = Exchange(clues, request, roster.staff)
  helper = exchange.parties.helper
  verdict = exchange.judge()
  outcome: Outcome = match verdict {
    :solved(_) => :solved
    :reopened(_, _) => :reopened
    :unresolved => if helper is none { :unanswered } else { :answered }
  }

  resolution: Resolution? = match verdict {
    :solved(found) => Resolution {
      message: comments[found.at].id,
      evidence: found.evidence,
      canceled_by: none,
    }
    :reopened(found, complaint) => Resolution {
      message: comments[found.at].id,
      evidence: found.evidence,
      canceled_by: comments[complaint].id,
    }
    :unresolved => none
  }

  subject = joint_subject(clues)
  ticket = Ticket {
    number,
    title: title_of(comments[request].text),
    requester: comments[request].author,
    helper: helper.map(name => roster.names[name]),
    outcome,
    resolution,
    opened_at: comments[request].time,
    devices: subject.device_labels(),
    topics: subject.topics.keys(),
    comments,
  }

  // The rest of the proof shows that `parties` finds just the evidence that `ticket.shows`
  // describes.
  spec staff = roster.staff_names
  spec parties = exchange.parties
  prove ticket.is_request(request)
  prove every who: Person { ticket.is_helping(who, staff) == parties.is_helping(who) }
  prove ticket.has_real_helper(staff)
  prove ticket.is_told_by(clues, parties, staff, people, roster.bots)
  proof finds_same_silence(ticket, staff, people, roster.bots, clues, parties)
  prove ticket.is_silent_as(exchange.silence, staff, people)
  prove every at in request..comments.size {
    if ticket.has_evidence(at, request, staff, people, decisions) {
      exchange.evidence_at(at) is not none
    }
  } by {
    finds_same_evidence(ticket, staff, people, roster.bots, decisions, exchange, at)
  }

  if verdict is :solved(found) | :reopened(found, _) {
    spec at = found.at
    proof finds_same_evidence(ticket, staff, people, roster.bots, decisions, exchange, at)
    prove ticket.shows(found.evidence, at, request, staff, people, decisions)
    prove if verdict is :solved(_) {
      every later in at + 1..comments.size {
        not ticket.cancels(found.evidence, at, later, people, decisions)
      }
    }

    prove if verdict is :solved(_) { ticket.has_grounds(staff, people, decisions) }

    prove if verdict is :reopened(_, complaint) {
      ticket.cancels(found.evidence, at, complaint, people, decisions)
    }

    prove if verdict is :reopened(_, _) { ticket.has_grounds_to_reopen(staff, people, decisions) }
  }

  spec last = if verdict is :solved(found) | :reopened(found, _) { found.at } else { -1 }
  prove every at in request..comments.size {
    if ticket.has_evidence(at, request, staff, people, decisions) { at <= last }
  }

  proof nothing_is_after(ticket, staff, people, decisions, request, last)
  prove ticket.overlooks_nothing(staff, people, decisions)

  doubts = find_doubts(exchange, verdict)
  if verdict is :solved(found) {
    prove every at in 0..comments.size {
      if ticket.buries_trouble(at, staff, people, decisions) {
        at > found.at and is_trouble_after_fix(parties, clues[at])
      }
    }
  }

  Judged { ticket, doubts }
}

fn joint_subject(comments: [Clues]) -> Subject {
  var subject = Subject.empty()
  for comment in comments { subject.add(comment.subject) }
  subject
}

const title_columns = 80

fn title_of(request: Str) -> Text {
  unicode.truncate(unicode.words(request).join(" "), title_columns)
}
