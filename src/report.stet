// What the command writes, and all that the program promises of it, as the claims on `Report.of`.
import json { Json }
import ./channel { Channel, Message, is_in_order_said, is_reply_to }
import ./clues { with_readings }
import ./decisions { Decision, has_moves }
import ./doubt { Place, offers }
import ./elsewhere { find_complaints_elsewhere }
import ./guesses { Guesses }
import ./moves { Layout, changes_nothing_without_moves, is_left_alone, is_moved }
import ./people { is_named_in, person }
import ./piles { Piles, is_excerpt, is_excerpt_for, pick }
import ./review { ReviewItem, is_noticed, list_for_review }
import ./ticket { Ticket, TicketMaker }

pub data Report {
  staff: List<Text>,
  tickets: List<Ticket>,
  leftovers: List<Message>,
  review: List<ReviewItem>,
}

pub Report is Json

spec fn Report.has_once(self, message: Message) -> Bool {
  @leftovers.has(message) != (any ticket in @tickets { ticket.comments.has(message) })
    and every a in 0..@tickets.size {
      every b in 0..a {
        not (@tickets[a].comments.has(message) and @tickets[b].comments.has(message))
      }
    }
}

spec fn Report.has_together(self, a: Message, b: Message) -> Bool {
  @leftovers.has(a) == @leftovers.has(b)
    and every ticket in @tickets { ticket.comments.has(a) == ticket.comments.has(b) }
}

// Here `place` is as it was guessed, so a ticket is its number less one.
spec fn Report.has_in(self, message: Message, place: Size?) -> Bool {
  index = place else return @leftovers.has(message)
  any ticket in @tickets { ticket.number == index + 1 and ticket.comments.has(message) }
}

// Whether a guessed place is still there, and isn't where the message is.
spec fn Report.could_take(self, message: Message, other: Place) -> Bool {
  match other {
    :ticket(index) => any ticket in @tickets {
      ticket.number == index + 1 and not ticket.comments.has(message)
    }
    :new_ticket => true
    :leftovers => not @leftovers.has(message)
  }
}

// Fails if one of the reviewer's decisions can't be carried out.
pub fn Report.of(channel: Channel, staff_names: [Text] = [], decisions: [Decision] = []) -> Report {
  spec people = channel.people
  spec guessed = Guesses.of(channel, staff_names).assignment
  claim if decisions.is_empty() { succeeds }

  // No message is lost or doubled.
  claim if succeeds {
    every message in channel.messages { result.has_once(message) }
  }

  // No message is changed, made up or moved out of order.
  claim if succeeds { is_excerpt(result.leftovers, channel.messages) }
  claim if succeeds {
    every ticket in result.tickets { is_excerpt(ticket.comments, channel.messages) }
  }

  // Only the requester, the helper, the staff and the reviewer can solve a ticket. Neither silence
  // nor the request's own words do, and no resolution survives the requester's complaint, being
  // taken back by the helper whose word it is, or the reviewer's `reopens`.
  claim if succeeds {
    every ticket in result.tickets {
      if ticket.outcome is :solved {
        ticket.as_counted(channel.bots, decisions).has_grounds(result.staff, people, decisions)
      }
    }
  }

  // Only one of those three reopens a ticket.
  claim if succeeds {
    every ticket in result.tickets {
      if ticket.outcome is :reopened {
        ticket.as_counted(channel.bots, decisions)
          .has_grounds_to_reopen(result.staff, people, decisions)
      }
    }
  }

  // Those two would hold if nothing were ever solved, so no evidence may be passed over either.
  claim if succeeds {
    every ticket in result.tickets {
      ticket.as_counted(channel.bots, decisions).overlooks_nothing(result.staff, people, decisions)
    }
  }

  // Nobody's word counts by mistake: the helper took part, and any staff that are named are the
  // only staff.
  claim if succeeds {
    every ticket in result.tickets {
      ticket.as_counted(channel.bots, decisions).has_real_helper(result.staff)
    }
  }

  claim if succeeds and not staff_names.is_empty() {
    every name in result.staff { is_named_in(staff_names, person(name)) }
  }

  // Nor is anyone's word ignored: any person who's named as staff, and wrote, is staff.
  claim if succeeds {
    every message in channel.messages {
      author = person(message.author)
      if is_named_in(staff_names, author) and not channel.bots.has(author) {
        is_named_in(result.staff, author)
      }
    }
  }

  // A bot is never a requester, a helper or one of the staff.
  claim if succeeds {
    (every ticket in result.tickets { not ticket.has_bot_as_party(channel.bots) })
      and every name in result.staff { not channel.bots.has(person(name)) }
  }

  // Nobody else's trouble lies unnoticed in a solved ticket.
  claim if succeeds {
    every ticket in result.tickets {
      counted = ticket.as_counted(channel.bots, decisions)
      every at, comment in counted.comments {
        if counted.buries_trouble(at, result.staff, people, decisions) {
          is_noticed(comment, :trouble_after_fix, result.review, decisions)
        }
      }
    }
  }

  // A reply stays with its parent.
  claim if succeeds {
    every reply in channel.messages {
      every parent in channel.messages {
        if is_reply_to(reply, parent) { result.has_together(reply, parent) }
      }
    }
  }

  // A message stays where it was guessed to be, unless a move names its thread or that of its
  // ticket's request. So tickets keep their numbers, and they're written in that order.
  claim if succeeds {
    every at, place in guessed.places {
      if is_left_alone(at, channel, guessed, decisions) {
        result.has_in(channel.messages[at], place)
      }
    }
  }

  claim if succeeds {
    every a in 0..result.tickets.size {
      every b in a + 1..result.tickets.size { result.tickets[a].number < result.tickets[b].number }
    }
  }

  // A close call is listed for review.
  claim if succeeds and not has_moves(decisions) {
    every at, weighing in guessed.weighings {
      message = channel.messages[at]
      if weighing is some(made) and made.is_close() and made.stands(result.leftovers.has(message)) {
        is_noticed(message, :close_call, result.review, decisions)
      }
    }
  }

  // After moves it still is, if none names its thread and it has an alternative left.
  claim if succeeds {
    every at, weighing in guessed.weighings {
      message = channel.messages[at]
      if weighing is some(made)
          and made.stands(guessed.places[at] is none)
          and not is_moved(channel.threads[at], channel, decisions) {
        every other in made.candidates {
          if made.is_rival(other) and result.could_take(message, other.place) {
            is_noticed(message, :close_call, result.review, decisions)
          }
        }
      }
    }
  }

  Guesses { clues: guessed_clues, roster, assignment } = Guesses.of(channel, staff_names)
  layout = Layout.of(channel, assignment, decisions)
  proof changes_nothing_without_moves(layout, channel, assignment, decisions)
  layout.check_readings(channel, decisions)
  clues = with_readings(guessed_clues, channel, decisions)
  piles = Piles.of(layout.places, layout.requests.size)
  maker = TicketMaker { channel, clues, roster, decisions: proof_only(decisions) }
  (tickets, doubts) = maker.make_tickets(layout, piles.tickets)
  leftovers = pick(channel.messages, piles.leftovers)

  // Each message is where the layout puts it.
  prove is_excerpt_for(leftovers, channel.messages, layout.places, none)
  prove every at, message in channel.messages {
    if layout.places[at] is some(index) {
      index < tickets.size and tickets[index].comments.has(message)
    } else {
      leftovers.has(message)
    }
  }

  complaints =
    find_complaints_elsewhere(channel, clues, roster.staff, tickets, layout, piles.tickets)
  review = list_for_review(layout.doubts + doubts + complaints, channel.messages, layout, decisions)

  // The doubts about close calls, and about buried trouble, reach the list.
  prove every at, message in channel.messages {
    every other: Place {
      if offers(assignment.doubts, at, other)
          and layout.could_take(at, other)
          and not is_moved(channel.threads[at], channel, decisions) {
        is_noticed(message, :close_call, review, decisions)
      }
    }
  }

  prove every ticket in tickets {
    counted = ticket.as_counted(channel.bots, decisions)
    every at, comment in counted.comments {
      if counted.buries_trouble(at, roster.staff_names, people, decisions) {
        is_noticed(comment, :trouble_after_fix, review, decisions)
      }
    }
  }

  report = Report { staff: roster.staff_names, tickets, leftovers, review }

  // An alternative that the report still has is one that the layout has.
  prove every at, message in channel.messages {
    every other: Place {
      if report.could_take(message, other) { layout.could_take(at, other) }
    }
  }

  report
}

// The claims above start from the sorted channel. This carries them back to the messages as they
// were given, where the order of those with the same time can be seen.
pub proof fn keeps_what_was_given(given: [Message], staff_names: [Text], decisions: [Decision]) {
  claim if Channel(given) returns channel {
    if Report.of(channel, staff_names, decisions) returns report {
      (every message in given { report.has_once(message) })
        and is_in_order_said(report.leftovers, given)
        and every ticket in report.tickets { is_in_order_said(ticket.comments, given) }
    }
  }
}
