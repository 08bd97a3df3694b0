// Proves that outcome.stet, which reads clues, finds just what grounds.stet describes in a ticket.
part of ticket

// Whether the exchange has the clues of the ticket's comments, which all count, and has its request
// and its people.
spec fn Ticket.is_told_by(
  self,
  exchange: Exchange,
  staff: [Text],
  people: People,
  bots: Set<Person>,
  decisions: [Decision],
) -> Bool {
  parties = exchange.parties
  are_clues_of(exchange.comments, @comments, people, bots)
    and have_readings(exchange.comments, @comments, decisions)
    and (every comment in exchange.comments { comment.counts() })
    and @is_request(exchange.request)
    and not bots.has(parties.requester)
    and (every who in bots { not parties.is_helping(who) })
    and parties.requester == person(@requester)
    and every who: Person { @is_helping(who, staff) == parties.is_helping(who) }
}

// Whether the ticket's outcome and resolution say what the verdict does.
spec fn Ticket.records(self, verdict: Verdict) -> Bool {
  :solved(found) | :reopened(found, _) =
    verdict else return @resolution is none and @outcome is :answered | :unanswered

  @resolution is some(resolution)
    and found.at < @comments.size
    and resolution.message == @comments[found.at].id
    and resolution.evidence == found.evidence
    and if verdict is :reopened(_, at) {
      @outcome is :reopened and at < @comments.size and resolution.canceled_by == @comments[at].id
    } else {
      @outcome is :solved and resolution.canceled_by is none
    }
}

spec fn Ticket.is_silent_as(self, silence: [Silence], staff: [Text], people: People) -> Bool {
  silence.size == @comments.size and every at, each in silence {
    each.is_now == @is_silent_at(at, staff, people)
      and each.is_now_or_later == @is_silent_from(at, staff, people)
  }
}

// Both sides find the same evidence at each comment, so what `judge` claims holds of the ticket
// too.
proof fn has_sound_outcome(
  ticket: Ticket,
  exchange: Exchange,
  verdict: Verdict,
  staff: [Text],
  people: People,
  bots: Set<Person>,
  decisions: [Decision],
) {
  require ticket.is_told_by(exchange, staff, people, bots, decisions)
  require ticket.records(verdict), exchange.judge() == verdict
  claim if verdict is :solved(_) { ticket.has_grounds(staff, people, decisions) }
  claim if verdict is :reopened(_, _) { ticket.has_grounds_to_reopen(staff, people, decisions) }
  claim ticket.overlooks_nothing(staff, people, decisions)

  spec request = exchange.request
  spec size = ticket.comments.size
  finds_same_silence(ticket, exchange, staff, people, bots, decisions)
  prove every at in request..size {
    if ticket.has_evidence(at, request, staff, people, decisions) {
      exchange.evidence_at(at) is not none
    }
  } by {
    finds_same_evidence(ticket, exchange, staff, people, bots, decisions, at)
  }

  if verdict is :solved(found) | :reopened(found, _) {
    finds_same_evidence(ticket, exchange, staff, people, bots, decisions, found.at)
    prove ticket.shows(found.evidence, found.at, request, staff, people, decisions)
    prove every later in found.at + 1..size {
      ticket.cancels(found.evidence, found.at, later, people, decisions)
        == exchange.cancels(found, later)
    }

    prove if verdict is :solved(_) { ticket.has_grounds(staff, people, decisions) }
    prove if verdict is :reopened(_, _) { ticket.has_grounds_to_reopen(staff, people, decisions) }
  }

  spec last = if verdict is :solved(found) | :reopened(found, _) { Int(found.at) } else { -1 }
  prove every at in request..size {
    if ticket.has_evidence(at, request, staff, people, decisions) { at <= last }
  }

  nothing_is_after(ticket, staff, people, decisions, request, last)
}

proof fn finds_same_silence(
  ticket: Ticket,
  exchange: Exchange,
  staff: [Text],
  people: People,
  bots: Set<Person>,
  decisions: [Decision],
) {
  require ticket.is_told_by(exchange, staff, people, bots, decisions)
  claim ticket.is_silent_as(exchange.silence, staff, people)

  prove every at, comment in ticket.comments {
    clues = exchange.comments[at]
    clues.author == person(comment.author)
      and (exchange.parties.is_helping(clues.author) and clues.intent.cites_silence)
        == (ticket.is_helping(person(comment.author), staff)
          and intent_of(comment.text, people).cites_silence)
  }

  prove every at in 0..ticket.comments.size {
    exchange.parties.is_silent_at(exchange.comments, at) == ticket.is_silent_at(at, staff, people)
  }
}

proof fn finds_same_evidence(
  ticket: Ticket,
  exchange: Exchange,
  staff: [Text],
  people: People,
  bots: Set<Person>,
  decisions: [Decision],
  at: Size,
) {
  spec clues = exchange.comments
  spec request = exchange.request
  spec applies = request <= at < clues.size
    and ticket.is_silent_as(exchange.silence, staff, people)
    and (every who in clues[at].checked_by { who.size <= Size.max_items() })
    and ticket.is_told_by(exchange, staff, people, bots, decisions)
  claim if applies {
    match exchange.evidence_at(at) {
      some(evidence) => ticket.shows(evidence, at, request, staff, people, decisions)
      none => not ticket.has_evidence(at, request, staff, people, decisions)
    }
  }

  prove if applies {
    clues[at].reading == reading_of(ticket.comments[at].id, decisions)
      and if at > 0 {
        clues[at - 1].reading == reading_of(ticket.comments[at - 1].id, decisions)
      }
  }

  // Good news that cites silence is already within it.
  prove if applies
      and exchange.parties.is_helping(clues[at].author)
      and clues[at].intent.cites_silence {
    ticket.is_silent_at(at, staff, people)
  }
}

// `last` is the comment that the resolution names, or -1 if there's none.
proof fn nothing_is_after(
  ticket: Ticket,
  staff: [Text],
  people: People,
  decisions: [Decision],
  request: Int,
  last: Int,
) {
  spec comments = ticket.comments
  spec applies = 0 <= request < comments.size
    and last < comments.size
    and ticket.is_request(request)
    and (ticket.resolution is none) == (ticket.outcome is :answered | :unanswered)
    and (last < 0 or (ticket.resolution is some(found) and found.message == comments[last].id))
    and every at in request..comments.size {
      if ticket.has_evidence(at, request, staff, people, decisions) { at <= last }
    }

  claim if applies { ticket.overlooks_nothing(staff, people, decisions) }
}

// The clues that count are those of the comments that have a say.
proof fn picks_those_with_say(
  pile: [Size],
  messages: [Message],
  clues: [Clues],
  bots: Set<Person>,
  decisions: [Decision],
) {
  require every at in pile {
    at < messages.size
      and at < clues.size
      and clues[at].counts() == has_say(messages[at], bots, decisions)
  }

  claim identical(
    pile.filter(at => clues[at].counts()).map(at => messages[at]),
    pile.map(at => messages[at]).filter(comment => has_say(comment, bots, decisions)),
  )

  if not pile.is_empty() {
    picks_those_with_say(pile[..pile.size - 1], messages, clues, bots, decisions)
  }
}

// Picking messages and their clues at the same positions keeps them matched.
proof fn picks_own_clues(maker: TicketMaker, picked: [Size], comments: [Message], clues: [Clues]) {
  spec channel = maker.channel

  require maker.is_consistent(),
    is_rising(picked),
    every at in picked { at < channel.messages.size }
  require identical(comments, picked.map(at => channel.messages[at]))
  require identical(clues, picked.map(at => maker.clues[at]))

  claim are_clues_of(clues, comments, channel.people, channel.bots)
  claim have_readings(clues, comments, maker.decisions), has_unique_ids(comments)
}

// If the ticket names the exchange's requester and helper, the same people's word counts in both.
proof fn has_same_people(
  ticket: Ticket,
  exchange: Exchange,
  roster: Roster,
  people: People,
  bots: Set<Person>,
) {
  spec parties = exchange.parties

  spec applies = are_clues_of(exchange.comments, ticket.comments, people, bots)
    and identical(parties.staff, roster.staff)
    and parties.requester == person(ticket.requester)
    and if ticket.helper is some(name) {
      parties.helper == person(name)
        and person(name) != parties.requester
        and took_part(exchange.comments, person(name), parties.staff)
        and ticket.outcome is not :unanswered
    } else {
      parties.helper is none and ticket.outcome is not :answered
    }

  claim if applies {
    every who: Person {
      ticket.is_helping(who, roster.staff_names) == parties.is_helping(who)
    }
  }

  claim if applies { ticket.has_real_helper(roster.staff_names) }
}

// What grounds.stet calls buried, outcome_doubts.stet takes for trouble after the fix.
proof fn finds_buried_trouble(
  ticket: Ticket,
  exchange: Exchange,
  verdict: Verdict,
  roster: Roster,
  people: People,
  bots: Set<Person>,
  decisions: [Decision],
) {
  spec staff = roster.staff_names

  require ticket.is_told_by(exchange, staff, people, bots, decisions)
  require identical(exchange.parties.staff, roster.staff)
  require ticket.records(verdict), has_unique_ids(ticket.comments)

  claim every at, comment in exchange.comments {
    if ticket.buries_trouble(at, staff, people, decisions) {
      verdict is :solved(found)
        and at > found.at
        and is_trouble_after_fix(exchange.parties, comment)
    }
  }
}
