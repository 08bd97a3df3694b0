// Builds what the command writes: the tickets, the leftovers and the list for review.
import json { Json }
import ./channel { Channel, Message, has_unique_ids, is_in_order_said, is_reply_to }
import ./clues { Clues, are_clues_of, have_readings, with_readings }
import ./decisions { Decision, has_moves }
import ./doubt { Doubt, Place, offers }
import ./elsewhere { find_complaints_elsewhere }
import ./guesses { Guesses }
import ./moves { Layout, changes_nothing_without_moves, is_left_alone, is_moved }
import ./people { People, Person, is_named_in, person }
import ./piles { Piles, is_excerpt, is_excerpt_for, is_pile_of, is_rising, pick }
import ./review { ReviewItem, is_noticed, list_for_review }
import ./roster { Roster }
import ./ticket { Ticket, has_say, make_ticket }

pub data Report {
  staff: List<Text>,
  tickets: List<Ticket>,
  leftovers: List<Message>,
  review: List<ReviewItem>,
}

pub Report is Json

spec fn Report.has_once(self, message: Message) -> Bool {
  @leftovers.has(message) != (any ticket in @tickets { ticket.comments.has(message) })
    and every a in 0..@tickets.size {
      every b in 0..a {
        not (@tickets[a].comments.has(message) and @tickets[b].comments.has(message))
      }
    }
}

spec fn Report.has_together(self, a: Message, b: Message) -> Bool {
  @leftovers.has(a) == @leftovers.has(b)
    and every ticket in @tickets { ticket.comments.has(a) == ticket.comments.has(b) }
}

// Here `place` is as it was guessed, so a ticket is its number less one.
spec fn Report.has_in(self, message: Message, place: Size?) -> Bool {
  index = place else return @leftovers.has(message)
  any ticket in @tickets { ticket.number == index + 1 and ticket.comments.has(message) }
}

// Whether a guessed place is still there, and isn't where the message is.
spec fn Report.could_take(self, message: Message, other: Place) -> Bool {
  match other {
    :ticket(index) => any ticket in @tickets {
      ticket.number == index + 1 and not ticket.comments.has(message)
    }
    :new_ticket => true
    :leftovers => not @leftovers.has(message)
  }
}

// Fails if one of the reviewer's decisions can't be carried out.
pub fn Report.of(channel: Channel, staff_names: [Text] = [], decisions: [Decision] = []) -> Report {
  spec people = channel.people
  spec guessed = Guesses.of(channel, staff_names).assignment
  claim if decisions.is_empty() { succeeds }

  // No message is lost or doubled.
  claim if succeeds {
    every message in channel.messages { result.has_once(message) }
  }

  // No message is changed, made up or moved out of order.
  claim if succeeds { is_excerpt(result.leftovers, channel.messages) }
  claim if succeeds {
    every ticket in result.tickets { is_excerpt(ticket.comments, channel.messages) }
  }

  // Only the requester, the helper, the staff and the reviewer can solve a ticket. Neither silence
  // nor the request's own words do, and no resolution survives the requester's complaint, being
  // taken back by the helper whose word it is, or the reviewer's `reopens`.
  claim if succeeds {
    every ticket in result.tickets {
      if ticket.outcome is :solved {
        ticket.as_counted(channel.bots, decisions).has_grounds(result.staff, people, decisions)
      }
    }
  }

  // Only one of those three reopens a ticket.
  claim if succeeds {
    every ticket in result.tickets {
      if ticket.outcome is :reopened {
        ticket.as_counted(channel.bots, decisions)
          .has_grounds_to_reopen(result.staff, people, decisions)
      }
    }
  }

  // Those two would hold if nothing were ever solved, so no evidence may be passed over either.
  claim if succeeds {
    every ticket in result.tickets {
      ticket.as_counted(channel.bots, decisions).overlooks_nothing(result.staff, people, decisions)
    }
  }

  // Nobody's word counts by mistake: the helper took part, and any staff that are named are the
  // only staff.
  claim if succeeds {
    every ticket in result.tickets {
      ticket.as_counted(channel.bots, decisions).has_real_helper(result.staff)
    }
  }

  claim if succeeds and not staff_names.is_empty() {
    every name in result.staff { is_named_in(staff_names, person(name)) }
  }

  // Nor is anyone's word ignored: any person who's named as staff, and wrote, is staff.
  claim if succeeds {
    every message in channel.messages {
      author = person(message.author)
      if is_named_in(staff_names, author) and not channel.bots.has(author) {
        is_named_in(result.staff, author)
      }
    }
  }

  // A bot is never a requester, a helper or one of the staff.
  claim if succeeds {
    (every ticket in result.tickets { not ticket.has_bot_as_party(channel.bots) })
      and every name in result.staff { not channel.bots.has(person(name)) }
  }

  // Nobody else's trouble lies unnoticed in a solved ticket.
  claim if succeeds {
    every ticket in result.tickets {
      counted = ticket.as_counted(channel.bots, decisions)
      every at, comment in counted.comments {
        if counted.buries_trouble(at, result.staff, people, decisions) {
          is_noticed(comment, :trouble_after_fix, result.review, decisions)
        }
      }
    }
  }

  // A reply stays with its parent.
  claim if succeeds {
    every reply in channel.messages {
      every parent in channel.messages {
        if is_reply_to(reply, parent) { result.has_together(reply, parent) }
      }
    }
  }

  // A message stays where it was guessed to be, unless a move names its thread or that of its
  // ticket's request. So tickets keep their numbers, and they're written in that order.
  claim if succeeds {
    every at, place in guessed.places {
      if is_left_alone(at, channel, guessed, decisions) {
        result.has_in(channel.messages[at], place)
      }
    }
  }

  claim if succeeds {
    every a in 0..result.tickets.size {
      every b in a + 1..result.tickets.size { result.tickets[a].number < result.tickets[b].number }
    }
  }

  // A close call is listed for review.
  claim if succeeds and not has_moves(decisions) {
    every at, weighing in guessed.weighings {
      message = channel.messages[at]
      if weighing is some(made) and made.is_close() and made.stands(result.leftovers.has(message)) {
        is_noticed(message, :close_call, result.review, decisions)
      }
    }
  }

  // After moves it still is, if none names its thread and it has an alternative left.
  claim if succeeds {
    every at, weighing in guessed.weighings {
      message = channel.messages[at]
      if weighing is some(made)
          and made.stands(guessed.places[at] is none)
          and not is_moved(channel.threads[at], channel, decisions) {
        every other in made.candidates {
          if made.is_rival(other) and result.could_take(message, other.place) {
            is_noticed(message, :close_call, result.review, decisions)
          }
        }
      }
    }
  }

  Guesses { clues: guessed_clues, roster, assignment } = Guesses.of(channel, staff_names)
  layout = Layout.of(channel, assignment, decisions)
  proof changes_nothing_without_moves(layout, channel, assignment, decisions)
  layout.check_readings(channel, decisions)
  clues = with_readings(guessed_clues, channel, decisions)
  piles = Piles.of(layout.places, layout.requests.size)
  (tickets, doubts) = make_tickets(
    channel.messages,
    clues,
    roster,
    proof_only(people),
    decisions,
    layout,
    piles.tickets,
  )
  leftovers = pick(channel.messages, piles.leftovers)
  prove is_excerpt_for(leftovers, channel.messages, layout.places, none)
  prove every at, message in channel.messages {
    if layout.places[at] is some(index) {
      index < tickets.size and tickets[index].comments.has(message)
    } else {
      leftovers.has(message)
    }
  }

  complaints =
    find_complaints_elsewhere(channel, clues, roster.staff, tickets, layout, piles.tickets)
  review = list_for_review(layout.doubts + doubts + complaints, channel.messages, layout, decisions)
  prove every at, message in channel.messages {
    every other: Place {
      if offers(assignment.doubts, at, other)
          and layout.could_take(at, other)
          and not is_moved(channel.threads[at], channel, decisions) {
        is_noticed(message, :close_call, review, decisions)
      }
    }
  }

  report = Report { staff: roster.staff_names, tickets, leftovers, review }
  prove every at, message in channel.messages {
    every other: Place {
      if report.could_take(message, other) { layout.could_take(at, other) }
    }
  }

  report
}

// The claims above start from the sorted channel. This carries them back to the messages as they
// were given, where the order of those with the same time can be seen.
pub proof fn keeps_what_was_given(given: [Message], staff_names: [Text], decisions: [Decision]) {
  claim if Channel(given) returns channel {
    if Report.of(channel, staff_names, decisions) returns report {
      (every message in given { report.has_once(message) })
        and is_in_order_said(report.leftovers, given)
        and every ticket in report.tickets { is_in_order_said(ticket.comments, given) }
    }
  }
}

// Returns a ticket for each pile, and the doubts about their outcomes.
fn make_tickets(
  messages: [Message],
  clues: [Clues],
  roster: Roster,
  people: ProofOnly<People>,
  decisions: [Decision],
  layout: Layout,
  piles: [List<Size>],
) -> (List<Ticket>, List<Doubt>) {
  proved require has_unique_ids(messages), are_clues_of(clues, messages, people, roster.bots)
  proved require have_readings(clues, messages, decisions)
  proved require layout.places.size == messages.size
  proved require every at in layout.requests {
    at < messages.size and not roster.bots.has(person(messages[at].author))
  }

  proved require every index, pile in piles { is_pile_of(pile, layout.places, index) }
  claim result.0.size == piles.size
  claim every index, ticket in result.0 { ticket.number == layout.numbers[index] }
  claim every index, ticket in result.0 {
    is_excerpt_for(ticket.comments, messages, layout.places, index)
  }

  claim every ticket in result.0 {
    if ticket.outcome is :solved {
      ticket.as_counted(roster.bots, decisions).has_grounds(roster.staff_names, people, decisions)
    }
  }

  claim every ticket in result.0 {
    if ticket.outcome is :reopened {
      ticket.as_counted(roster.bots, decisions)
        .has_grounds_to_reopen(roster.staff_names, people, decisions)
    }
  }

  claim every ticket in result.0 {
    ticket.as_counted(roster.bots, decisions)
      .overlooks_nothing(roster.staff_names, people, decisions)
  }

  claim every ticket in result.0 {
    ticket.as_counted(roster.bots, decisions).has_real_helper(roster.staff_names)
  }

  claim every ticket in result.0 { not ticket.has_bot_as_party(roster.bots) }

  claim every ticket in result.0 {
    doubts_buried_trouble(
      result.1,
      ticket.as_counted(roster.bots, decisions),
      messages,
      roster,
      people,
      decisions,
    )
  }

  var tickets = List<Ticket>(), doubts = List<Doubt>()
  for index, pile in piles {
    invariant every ticket in tickets {
      if ticket.outcome is :solved {
        ticket.as_counted(roster.bots, decisions).has_grounds(roster.staff_names, people, decisions)
      }
    }

    invariant every ticket in tickets {
      if ticket.outcome is :reopened {
        ticket.as_counted(roster.bots, decisions)
          .has_grounds_to_reopen(roster.staff_names, people, decisions)
      }
    }

    invariant every ticket in tickets {
      ticket.as_counted(roster.bots, decisions)
        .overlooks_nothing(roster.staff_names, people, decisions)
    }

    (ticket, found) = judge_pile(
      layout.numbers[index],
      pile,
      layout.requests[index],
      messages,
      clues,
      roster,
      people,
      proof_only(decisions),
    )
    doubts += found
    tickets.push(ticket)
  }

  (tickets, doubts)
}

// The ticket is made without the comments that count for nothing, and then gets them back.
fn judge_pile(
  number: Int,
  pile: [Size],
  asked_at: Size,
  messages: [Message],
  clues: [Clues],
  roster: Roster,
  people: ProofOnly<People>,
  decisions: ProofOnly<[Decision]>,
) -> (Ticket, List<Doubt>) {
  proved require has_unique_ids(messages), are_clues_of(clues, messages, people, roster.bots)
  proved require have_readings(clues, messages, decisions)
  proved require is_rising(pile), every at in pile { at < messages.size }
  proved require asked_at < messages.size, not roster.bots.has(person(messages[asked_at].author))
  claim result.0.number == number and is_excerpt(result.0.comments, messages)
  claim every at, message in messages { result.0.comments.has(message) == pile.has(at) }
  claim if result.0.outcome is :solved {
    result.0.as_counted(roster.bots, decisions).has_grounds(roster.staff_names, people, decisions)
  }

  claim if result.0.outcome is :reopened {
    result.0.as_counted(roster.bots, decisions)
      .has_grounds_to_reopen(roster.staff_names, people, decisions)
  }

  claim result.0.as_counted(roster.bots, decisions)
    .overlooks_nothing(roster.staff_names, people, decisions)
  claim result.0.as_counted(roster.bots, decisions).has_real_helper(roster.staff_names)
  claim not result.0.has_bot_as_party(roster.bots)
  claim doubts_buried_trouble(
    result.1,
    result.0.as_counted(roster.bots, decisions),
    messages,
    roster,
    people,
    decisions,
  )

  counted = pile.filter(at => clues[at].counts())
  request = counted.find(asked_at) else panic("a request is in its own ticket")
  comments = pick(messages, counted)
  own_clues = counted.map(at => clues[at])
  prove every each, at in counted {
    identical(comments[each], messages[at]) and identical(own_clues[each], clues[at])
  }

  prove are_clues_of(own_clues, comments, people, roster.bots)
  var judged = make_ticket(number, comments, own_clues, request, roster, people, decisions)
  doubts = judged.doubts.map(((at, reason)) => Doubt { at: counted[at], reason })
  spec made = judged.ticket
  prove every at, comment in made.comments { comment.id == messages[counted[at]].id }
  prove every (at, reason) in judged.doubts {
    any doubt in doubts { doubt.at == counted[at] and doubt.reason == reason }
  }

  prove doubts_buried_trouble(doubts, made, messages, roster, people, decisions)

  if counted.size < pile.size { judged.ticket.comments = pick(messages, pile) }
  prove counted.size < pile.size or counted == pile
  prove judged.ticket.comments == pile.map(at => messages[at])
  proof picks_those_with_say(pile, messages, clues, roster.bots, decisions)
  prove made.comments == counted.map(at => messages[at])
  prove made.comments
    == judged.ticket.comments.filter(comment => has_say(comment, roster.bots, decisions))
  prove identical(judged.ticket.as_counted(roster.bots, decisions), made)
  proof has_same_grounds(
    made,
    judged.ticket.as_counted(roster.bots, decisions),
    roster.staff_names,
    people,
    decisions,
  )
  (take judged.ticket, doubts)
}

proof fn has_same_grounds(
  a: Ticket,
  b: Ticket,
  staff: [Text],
  people: People,
  decisions: [Decision],
) {
  require identical(a, b)
  claim if a.has_grounds(staff, people, decisions) { b.has_grounds(staff, people, decisions) }
  claim if a.has_grounds_to_reopen(staff, people, decisions) {
    b.has_grounds_to_reopen(staff, people, decisions)
  }
}

proof fn picks_those_with_say(
  pile: [Size],
  messages: [Message],
  clues: [Clues],
  bots: Set<Person>,
  decisions: [Decision],
) {
  require every at in pile {
    at < messages.size
      and at < clues.size
      and clues[at].counts() == has_say(messages[at], bots, decisions)
  }

  claim identical(
    pile.filter(at => clues[at].counts()).map(at => messages[at]),
    pile.map(at => messages[at]).filter(comment => has_say(comment, bots, decisions)),
  )

  if not pile.is_empty() {
    picks_those_with_say(pile[..pile.size - 1], messages, clues, bots, decisions)
  }
}

spec fn doubts_buried_trouble(
  doubts: [Doubt],
  ticket: Ticket,
  messages: [Message],
  roster: Roster,
  people: People,
  decisions: [Decision],
) -> Bool {
  every at, comment in ticket.comments {
    if ticket.buries_trouble(at, roster.staff_names, people, decisions) {
      any doubt in doubts {
        doubt.at < messages.size
          and messages[doubt.at].id == comment.id
          and doubt.reason is :trouble_after_fix
      }
    }
  }
}
