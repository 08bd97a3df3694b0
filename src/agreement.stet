// Proves that outcome.stet, which reads clues, finds just what grounds.stet describes in a ticket.
part of ticket

// Whether the clues are those of the ticket's comments, and the parties are its people.
spec fn Ticket.is_told_by(self, clues: [Clues], parties: Parties, staff: [Text]) -> Bool {
  are_clues_of(clues, @comments)
    and parties.requester == person(@requester)
    and every who: Person { @is_helping(who, staff) == parties.is_helping(who) }
}

proof fn finds_same_silence(ticket: Ticket, staff: [Text], clues: [Clues], parties: Parties) {
  claim if ticket.is_told_by(clues, parties, staff) {
    every at in 0..clues.size {
      parties.is_silent_at(clues, at) == ticket.is_silent_at(at, staff)
    }
  }
}

proof fn finds_same_evidence(
  ticket: Ticket,
  staff: [Text],
  clues: [Clues],
  silence: [Bool],
  parties: Parties,
  request: Int,
  at: Int,
) {
  spec applies = 0 <= request <= at < clues.size
    and silence.size == clues.size
    and (every who in clues[at].checked_by { who.size <= Size.max_items() })
    and ticket.is_told_by(clues, parties, staff)
    and every each in 0..clues.size { silence[each] == ticket.is_silent_at(each, staff) }
  claim if applies {
    match parties.evidence_at(clues[request..], silence[request..], at - request) {
      some(evidence) => ticket.shows(evidence, at, request, staff)
      none => not ticket.has_evidence(at, request, staff)
    }
  }

  if applies {
    prove clues[at].are_of(ticket.comments[at])
    prove if at > request { clues[at - 1].are_of(ticket.comments[at - 1]) }
    prove if parties.is_helping(clues[at].author) and clues[at].intent.cites_silence {
      ticket.is_silent_at(at, staff)
    }

    prove every who in clues[at].checked_by { is_checked_by(ticket.comments[at], who) }
    prove every who in clues[at].checked_by {
      if ticket.trusts_mark_of(who, staff) { ticket.shows(:check_mark, at, request, staff) }
    }

    spec found = parties.evidence_at(clues[request..], silence[request..], at - request)
    spec is_checked = clues[at].checked_by.any(
      who => who == parties.requester or (parties.is_helping(who) and not silence[clues.size - 1])
    )
    prove every who: Person {
      ticket.trusts_mark_of(who, staff)
        == (who == parties.requester or (parties.is_helping(who) and not silence[clues.size - 1]))
    }

    prove is_checked == ticket.shows(:check_mark, at, request, staff)
    prove ticket.is_helping(clues[at].author, staff) == parties.is_helping(clues[at].author)
    prove if at > request {
      ticket.is_helping(clues[at - 1].author, staff) == parties.is_helping(clues[at - 1].author)
    }

    prove if found == :requester_confirmed {
      ticket.shows(:requester_confirmed, at, request, staff)
    }

    prove if found == :helper_confirmed { ticket.shows(:helper_confirmed, at, request, staff) }
    prove if found == :thanked_for_fix { ticket.shows(:thanked_for_fix, at, request, staff) }
    prove if found == :check_mark { is_checked }
    prove if found is none { not is_checked }
    prove if found is none { not ticket.shows(:requester_confirmed, at, request, staff) }
    prove if found is none { not ticket.shows(:helper_confirmed, at, request, staff) }
    prove if found is none { not ticket.shows(:thanked_for_fix, at, request, staff) }
  }
}
