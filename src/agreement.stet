// Proves that outcome.stet, which reads clues, finds just what grounds.stet describes in a ticket.
part of ticket

// Whether the clues are those of the ticket's comments, which all count, and the parties are its
// people.
spec fn Ticket.is_told_by(
  self,
  clues: [Clues],
  parties: Parties,
  staff: [Text],
  people: People,
  bots: Set<Person>,
) -> Bool {
  are_clues_of(clues, @comments, people, bots)
    and (every comment in clues { comment.counts() })
    and not bots.has(parties.requester)
    and (every who in bots { not parties.is_helping(who) })
    and parties.requester == person(@requester)
    and every who: Person { @is_helping(who, staff) == parties.is_helping(who) }
}

spec fn Ticket.is_silent_as(self, silence: [Silence], staff: [Text], people: People) -> Bool {
  silence.size == @comments.size and every at, each in silence {
    each.is_now == @is_silent_at(at, staff, people)
      and each.is_now_or_later == @is_silent_from(at, staff, people)
  }
}

proof fn finds_same_silence(
  ticket: Ticket,
  staff: [Text],
  people: People,
  bots: Set<Person>,
  clues: [Clues],
  parties: Parties,
) {
  claim if ticket.is_told_by(clues, parties, staff, people, bots) {
    every at in 0..clues.size {
      parties.is_silent_at(clues, at) == ticket.is_silent_at(at, staff, people)
    }
  }
}

proof fn finds_same_evidence(
  ticket: Ticket,
  staff: [Text],
  people: People,
  bots: Set<Person>,
  decisions: [Decision],
  exchange: Exchange,
  at: Int,
) {
  spec clues = exchange.comments
  spec request = exchange.request
  spec parties = exchange.parties
  spec silence = exchange.silence
  spec applies = request <= at < clues.size
    and ticket.is_silent_as(silence, staff, people)
    and (every who in clues[at].checked_by { who.size <= Size.max_items() })
    and ticket.is_told_by(clues, parties, staff, people, bots)
    and have_readings(clues, ticket.comments, decisions)
  claim if applies {
    match exchange.evidence_at(at) {
      some(evidence) => ticket.shows(evidence, at, request, staff, people, decisions)
      none => not ticket.has_evidence(at, request, staff, people, decisions)
    }
  }

  prove if applies {
    clues[at].reading == reading_of(ticket.comments[at].id, decisions)
      and if at > 0 {
        clues[at - 1].reading == reading_of(ticket.comments[at - 1].id, decisions)
      }
  }

  prove if applies {
    silence[at].is_now == ticket.is_silent_at(at, staff, people)
      and silence[at].is_now_or_later == ticket.is_silent_from(at, staff, people)
  }

  // Good news that cites silence is already within it.
  prove if applies and parties.is_helping(clues[at].author) and clues[at].intent.cites_silence {
    ticket.is_silent_at(at, staff, people)
  }
}

// `last` is the comment that the resolution names, or -1 if there's none.
proof fn nothing_is_after(
  ticket: Ticket,
  staff: [Text],
  people: People,
  decisions: [Decision],
  request: Int,
  last: Int,
) {
  spec comments = ticket.comments
  spec applies = 0 <= request < comments.size
    and last < comments.size
    and ticket.is_request(request)
    and (ticket.resolution is none) == (ticket.outcome is :answered | :unanswered)
    and (last < 0 or (ticket.resolution is some(found) and found.message == comments[last].id))
    and every at in request..comments.size {
      if ticket.has_evidence(at, request, staff, people, decisions) { at <= last }
    }

  claim if applies { ticket.overlooks_nothing(staff, people, decisions) }
}
