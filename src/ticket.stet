// One ticket, as it's written for the ticket system, and how the tickets are made.
part grounds, agreement

import time
import unicode
import ./channel { Channel, Message, has_unique_ids }
import ./clues { Clues, are_clues_of, have_readings, intent_of, is_checked_by }
import ./decisions { Decision, reading_of }
import ./doubt { Doubt }
import ./moves { Layout }
import ./outcome { Evidence, Exchange, Parties, Silence, Verdict, took_part }
import ./outcome_doubts { find_doubts, is_trouble_after_fix }
import ./people { People, Person, is_named_in, person }
import ./piles { is_excerpt, is_excerpt_for, is_pile_of, is_rising, pick }
import ./roster { Roster }
import ./subject { Subject }

pub type Outcome = solved | reopened | answered | unanswered

// The ids are those of comments.
pub data Resolution { message: Text, evidence: Evidence, canceled_by: Text? }

pub data Ticket {
  number: Int,
  title: Text,
  requester: Text,
  helper: Text?,
  outcome: Outcome,
  resolution: Resolution?,
  opened_at: time.Timestamp,
  devices: List<Text>,
  topics: List<Text>,
  comments: List<Message>,
}

// What all of a channel's tickets are made from. The clues have the reviewer's readings in them, so
// only the claims need the decisions.
pub data TicketMaker {
  channel: read Channel,
  clues: [Clues],
  roster: read Roster,
  decisions: ProofOnly<[Decision]>,
}

// Whether the clues are those of this channel and these decisions, and no bot is on the staff.
spec fn TicketMaker.is_consistent(self) -> Bool {
  are_clues_of(@clues, @channel.messages, @channel.people, @channel.bots)
    and have_readings(@clues, @channel.messages, @decisions)
    and every who in @roster.staff { not @channel.bots.has(who) }
}

spec fn TicketMaker.doubts_buried_trouble(self, ticket: Ticket, doubts: [Doubt]) -> Bool {
  counted = ticket.as_counted(@channel.bots, @decisions)
  every at, comment in counted.comments {
    if counted.buries_trouble(at, @roster.staff_names, @channel.people, @decisions) {
      any doubt in doubts {
        doubt.at < @channel.messages.size
          and @channel.messages[doubt.at].id == comment.id
          and doubt.reason is :trouble_after_fix
      }
    }
  }
}

// Returns a ticket for each pile, and the doubts about their outcomes.
pub fn TicketMaker.make_tickets(
  self,
  layout: Layout,
  piles: [List<Size>],
) -> (List<Ticket>, List<Doubt>) {
  spec messages = @channel.messages
  proved require @is_consistent(), layout.places.size == messages.size
  proved require every at in layout.requests { at < messages.size and not @channel.is_from_bot[at] }
  proved require every index, pile in piles { is_pile_of(pile, layout.places, index) }
  claim result.0.size == piles.size
  claim every index, ticket in result.0 { ticket.number == layout.numbers[index] }
  claim every index, ticket in result.0 {
    is_excerpt_for(ticket.comments, messages, layout.places, index)
  }

  claim every ticket in result.0 { ticket.is_sound(@roster.staff_names, @channel, @decisions) }
  claim every ticket in result.0 { @doubts_buried_trouble(ticket, result.1) }

  var tickets = List<Ticket>(), doubts = List<Doubt>()
  for index, pile in piles {
    invariant every ticket in tickets { ticket.is_sound(@roster.staff_names, @channel, @decisions) }
    invariant every ticket in tickets { @doubts_buried_trouble(ticket, doubts) }

    (ticket, found) = @make_ticket(layout.numbers[index], pile, layout.requests[index])
    doubts += found
    tickets.push(ticket)
  }

  (tickets, doubts)
}

// `pile` and `asked_at` are positions in the channel. The ticket gets all of the pile as its
// comments, but everything else about it comes from those that count.
fn TicketMaker.make_ticket(
  self,
  number: Int,
  pile: [Size],
  asked_at: Size,
) -> (Ticket, List<Doubt>) {
  proved require @is_consistent(), is_rising(pile), every at in pile { at < @channel.messages.size }
  proved require asked_at < @channel.messages.size, not @channel.is_from_bot[asked_at]
  claim result.0.number == number and is_excerpt(result.0.comments, @channel.messages)
  claim every at, message in @channel.messages { result.0.comments.has(message) == pile.has(at) }
  claim result.0.is_sound(@roster.staff_names, @channel, @decisions)
  claim @doubts_buried_trouble(result.0, result.1)

  messages = @channel.messages
  counted = pile.filter(at => @clues[at].counts())
  clues = counted.map(at => @clues[at])
  request = counted.find(asked_at) else panic("a request is in its own ticket")
  exchange = Exchange(clues, request, @roster.staff)
  verdict = exchange.judge()
  subject = joint_subject(clues)
  ticket = Ticket {
    number,
    title: title_of(messages[asked_at].text),
    requester: messages[asked_at].author,
    helper: exchange.parties.helper.map(who => @channel.people.names[who]),
    outcome: outcome_of(verdict, exchange.parties),
    resolution: resolution_of(verdict, counted, messages),
    opened_at: messages[asked_at].time,
    devices: subject.device_labels(),
    topics: subject.topics.keys(),
    comments: pick(messages, pile),
  }

  found_doubts = find_doubts(exchange, verdict)
  doubts = found_doubts.map(((at, reason)) => Doubt { at: counted[at], reason })

  // The claims are about `judged`, which has just the comments that the exchange was made from.
  spec judged = ticket.as_counted(@channel.bots, @decisions)
  spec staff = @roster.staff_names
  spec people = @channel.people
  spec bots = @channel.bots
  proof picks_those_with_say(pile, messages, @clues, bots, @decisions)
  prove identical(ticket.comments, pile.map(at => messages[at]))
  prove identical(
    judged.comments,
    pile.map(at => messages[at]).filter(comment => has_say(comment, bots, @decisions)),
  )
  proof picks_own_clues(self, counted, judged.comments, exchange.comments)

  // The two also have the same request and people, so the verdict holds of `judged` too.
  proof has_same_people(judged, exchange, @roster, people, bots)
  prove every who in bots { not exchange.parties.is_helping(who) }
  prove judged.is_told_by(exchange, staff, people, bots, @decisions)
  prove judged.records(verdict)
  proof has_sound_outcome(judged, exchange, verdict, staff, people, bots, @decisions)

  // Any trouble that it buries is among the doubts, under its position in the channel.
  proof finds_buried_trouble(judged, exchange, verdict, @roster, people, bots, @decisions)
  prove every at in 0..counted.size {
    if judged.buries_trouble(at, staff, people, @decisions) {
      found_doubts.has((at, :trouble_after_fix))
    }
  }

  prove every (at, reason) in found_doubts {
    any doubt in doubts { doubt.at == counted[at] and doubt.reason == reason }
  }

  prove every at, comment in judged.comments { comment.id == messages[counted[at]].id }
  prove @doubts_buried_trouble(ticket, doubts)

  (ticket, doubts)
}

fn outcome_of(verdict: Verdict, parties: Parties) -> Outcome {
  match verdict {
    :solved(_) => :solved
    :reopened(_, _) => :reopened
    :unresolved => if parties.helper is none { :unanswered } else { :answered }
  }
}

// `counted` has the position in `messages` of each comment that the verdict was given for.
fn resolution_of(verdict: Verdict, counted: [Size], messages: [Message]) -> Resolution? {
  :solved(found) | :reopened(found, _) = verdict else return none
  Resolution {
    message: messages[counted[found.at]].id,
    evidence: found.evidence,
    canceled_by: if verdict is :reopened(_, at) { messages[counted[at]].id } else { none },
  }
}

fn joint_subject(comments: [Clues]) -> Subject {
  var subject = Subject.empty()
  for comment in comments { subject.add(comment.subject) }
  subject
}

const title_columns = 80

fn title_of(request: Str) -> Text {
  unicode.truncate(unicode.words(request).join(" "), title_columns)
}
