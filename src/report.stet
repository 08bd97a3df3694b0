// Builds what the command writes: the tickets, the leftovers and the list for review.
import json { Json }
import ./channel { Channel, Message, is_reply_to }
import ./clues { Clues, Person, find_clues, find_people, person }
import ./doubt { Doubt, Place, Reason }
import ./piles { Piles, is_excerpt, is_excerpt_for, pick }
import ./staff { infer_staff }
import ./ticket { Judged, Roster, Ticket, make_ticket }
import ./untangle { untangle }

pub data ReviewItem {
  message: Text,  // its id
  author: Text,
  text: Text,
  ticket: Int?,  // its number, or none for a leftover
  reason: Reason,
  alternatives: List<Place>,
}

pub data Report {
  staff: List<Text>,
  tickets: List<Ticket>,
  leftovers: List<Message>,
  review: List<ReviewItem>,
}

pub Report is Json

spec fn Report.has_once(self, message: Message) -> Bool {
  @leftovers.has(message) != (any ticket in @tickets { ticket.comments.has(message) })
    and every a in 0..@tickets.size {
      every b in 0..a {
        not (@tickets[a].comments.has(message) and @tickets[b].comments.has(message))
      }
    }
}

spec fn Report.has_together(self, a: Message, b: Message) -> Bool {
  @leftovers.has(a) == @leftovers.has(b)
    and every ticket in @tickets { ticket.comments.has(a) == ticket.comments.has(b) }
}

pub fn Report.of(channel: Channel, staff_names: [Text] = []) -> Report {
  // No message is lost or doubled.
  claim every message in channel.messages { result.has_once(message) }

  // No message is changed, made up or moved out of order.
  claim is_excerpt(result.leftovers, channel.messages)
  claim every ticket in result.tickets { is_excerpt(ticket.comments, channel.messages) }

  // Neither silence nor the request's own words solve a ticket, and no resolution survives the
  // requester's complaint.
  claim every ticket in result.tickets {
    if ticket.outcome is :solved { ticket.has_grounds() }
  }

  // A reply stays with its parent.
  claim every reply in channel.messages {
    every parent in channel.messages {
      if is_reply_to(reply, parent) { result.has_together(reply, parent) }
    }
  }

  names = find_people(channel.messages)
  clues = find_clues(channel.messages, names)
  roster = Roster { names, staff: find_staff(staff_names, channel, clues) }
  assignment = untangle(channel, clues, roster.staff)
  piles = Piles.of(assignment.places, assignment.requests.size)
  var tickets = List<Ticket>(), doubts = copy assignment.doubts
  for index, pile in piles.tickets {
    invariant tickets.size == index
    invariant every ticket in tickets {
      if ticket.outcome is :solved { ticket.has_grounds() }
    }

    invariant every done, ticket in tickets {
      is_excerpt_for(ticket.comments, channel.messages, assignment.places, done)
    }

    request = pile.find(assignment.requests[index]) else panic("a request is in its own ticket")
    comments = pick(channel.messages, pile)
    Judged { ticket, doubt } =
      make_ticket(ticket_number(index), comments, pile.map(at => clues[at]), request, roster)
    tickets.push(ticket)
    if doubt is some((at, reason)) { doubts.push(Doubt { at: pile[at], reason }) }
  }

  leftovers = pick(channel.messages, piles.leftovers)
  prove is_excerpt_for(leftovers, channel.messages, assignment.places, none)
  prove every at, message in channel.messages {
    if assignment.places[at] is some(index) {
      index < tickets.size and tickets[index].comments.has(message)
    } else {
      leftovers.has(message)
    }
  }

  review = doubts.sorted_by(doubt => doubt.at).map(doubt => {
    ReviewItem.of(doubt, channel.messages[doubt.at], assignment.places[doubt.at])
  })

  Report { staff: roster.staff_names(), tickets, leftovers, review }
}

// If the user names nobody, a first pass with no staff shows who does the answering.
fn find_staff(named: [Text], channel: Channel, clues: [Clues]) -> Set<Person> {
  if named.is_empty() { return infer_staff(clues, untangle(channel, clues, Set())) }
  Set.of(named.map(name => person(name)))
}

fn ticket_number(index: Size) -> Size { index + 1 }

fn ReviewItem.of(doubt: Doubt, message: Message, place: Size?) -> ReviewItem {
  ReviewItem {
    message: message.id,
    author: message.author,
    text: message.text,
    ticket: place.map(index => Int(ticket_number(index))),
    reason: doubt.reason,
    alternatives: doubt.alternatives.map(other => if other is :ticket(index) {
      Place.ticket(ticket_number(index))
    } else {
      other
    }),
  }
}
