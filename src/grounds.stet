// The terms for claims about a ticket. They use what the report shows and how each message is read,
// but never outcome.stet's rules, so that a slip there can't change them too.
part of ticket

// The ticket without its bots' comments, but for those that the reviewer says solve or reopen it.
pub spec fn Ticket.as_counted(self, bots: Set<Person>, decisions: [Decision]) -> Ticket {
  opaque
  Ticket { ..self, comments: @comments.filter(comment => has_say(comment, bots, decisions)) }
}

spec fn has_say(comment: Message, bots: Set<Person>, decisions: [Decision]) -> Bool {
  not bots.has(person(comment.author))
    or reading_of(comment.id, decisions) is some(:solves | :reopens)
}

pub spec fn Ticket.has_bot_as_party(self, bots: Set<Person>) -> Bool {
  bots.has(person(@requester)) or (@helper is some(helper) and bots.has(person(helper)))
}

// All that `Report.of` promises of one ticket's outcome and people, where each part is a claim.
pub spec fn Ticket.is_sound(self, staff: [Text], channel: Channel, decisions: [Decision]) -> Bool {
  counted = @as_counted(channel.bots, decisions)
  people = channel.people
  (@outcome is not :solved or counted.has_grounds(staff, people, decisions))
    and (@outcome is not :reopened or counted.has_grounds_to_reopen(staff, people, decisions))
    and counted.overlooks_nothing(staff, people, decisions)
    and counted.has_real_helper(staff)
    and not @has_bot_as_party(channel.bots)
}

// It names a comment that shows it's solved, and no later one cancels that.
pub spec fn Ticket.has_grounds(self, staff: [Text], people: People, decisions: [Decision]) -> Bool {
  @resolution is some(resolution)
    and resolution.canceled_by is none
    and any request in 0..@comments.size {
      @is_request(request) and any at in request..@comments.size {
        @comments[at].id == resolution.message
          and @shows(resolution.evidence, at, request, staff, people, decisions)
          and every later in at + 1..@comments.size {
            not @cancels(resolution.evidence, at, later, people, decisions)
          }
      }
    }
}

// It names a comment that showed it was solved, and a later one that cancels that.
pub spec fn Ticket.has_grounds_to_reopen(
  self,
  staff: [Text],
  people: People,
  decisions: [Decision],
) -> Bool {
  @resolution is some(resolution) and any request in 0..@comments.size {
    @is_request(request) and any at in request..@comments.size {
      @comments[at].id == resolution.message
        and @shows(resolution.evidence, at, request, staff, people, decisions)
        and any later in at + 1..@comments.size {
          resolution.canceled_by == @comments[later].id
            and @cancels(resolution.evidence, at, later, people, decisions)
        }
    }
  }
}

// If a comment has evidence, then the ticket is solved or reopened, and its resolution names that
// comment or a later one.
pub spec fn Ticket.overlooks_nothing(
  self,
  staff: [Text],
  people: People,
  decisions: [Decision],
) -> Bool {
  opaque
  (@resolution is none) == (@outcome is :answered | :unanswered)
    and any request in 0..@comments.size {
      @is_request(request) and every at in request..@comments.size {
        if @has_evidence(at, request, staff, people, decisions) {
          @resolution is some(resolution)
            and any last in at..@comments.size { @comments[last].id == resolution.message }
        }
      }
    }
}

spec fn Ticket.has_evidence(
  self,
  at: Int,
  request: Int,
  staff: [Text],
  people: People,
  decisions: [Decision],
) -> Bool {
  any evidence: Evidence { @shows(evidence, at, request, staff, people, decisions) }
}

spec fn Ticket.is_request(self, at: Int) -> Bool {
  @comments[at].author == @requester
    and @comments[at].time == @opened_at
    and title_of(@comments[at].text) == @title
}

// Whether the comment at `at` is evidence of this kind, from someone whose word counts.
spec fn Ticket.shows(
  self,
  evidence: Evidence,
  at: Int,
  request: Int,
  staff: [Text],
  people: People,
  decisions: [Decision],
) -> Bool {
  comment = @comments[at]
  if reading_of(comment.id, decisions) is some(reading) {
    return evidence is :reviewer_confirmed and reading is :solves and at > request
  }

  author = person(comment.author)
  intent = intent_of(comment.text, people)
  is_content = author == person(@requester) and not intent.complains()
  match evidence {
    :requester_confirmed => at > request and is_content and intent.confirms
    :helper_confirmed => at > request
      and intent.confirms
      and @is_helpers_last_word(comment, staff, people)
      and not @is_silent_at(at, staff, people)
    :thanked_for_fix => at > request
      and is_content
      and intent.is_plain_thanks()
      and reading_of(@comments[at - 1].id, decisions) is none
      and intent_of(@comments[at - 1].text, people).completes
      and @is_helpers_last_word(@comments[at - 1], staff, people)
    :check_mark => any who: Person {
      is_checked_by(comment, who) and @trusts_mark_of(who, at, staff, people)
    }
    :reviewer_confirmed => false
  }
}

spec fn Ticket.trusts_mark_of(self, who: Person, at: Int, staff: [Text], people: People) -> Bool {
  who == person(@requester) or (@is_helping(who, staff) and not @is_silent_from(at, staff, people))
}

// Whether it's silent at this comment or at any later one.
spec fn Ticket.is_silent_from(self, at: Int, staff: [Text], people: People) -> Bool {
  opaque
  any later in at..@comments.size { @is_silent_at(later, staff, people) }
}

// Whether the helper or the staff have cited silence by this comment, and the requester hasn't
// written since.
spec fn Ticket.is_silent_at(self, at: Int, staff: [Text], people: People) -> Bool {
  opaque
  any cited in 0..at + 1 {
    @is_helping(person(@comments[cited].author), staff)
      and intent_of(@comments[cited].text, people).cites_silence
      and every later in cited + 1..at + 1 { person(@comments[later].author) != person(@requester) }
  }
}

// It's from the helper or the staff, and neither rests on silence nor leaves anything open.
spec fn Ticket.is_helpers_last_word(self, comment: Message, staff: [Text], people: People) -> Bool {
  intent = intent_of(comment.text, people)
  @is_helping(person(comment.author), staff) and intent.is_final() and not intent.cites_silence
}

spec fn Ticket.is_helping(self, who: Person, staff: [Text]) -> Bool {
  who != person(@requester)
    and (is_named_in(staff, who) or (@helper is some(helper) and person(helper) == who))
}

// Whether the comment at `later` is the requester's complaint, or takes back its author's own word.
// If it has a reading, only that counts.
spec fn Ticket.cancels(
  self,
  evidence: Evidence,
  at: Int,
  later: Int,
  people: People,
  decisions: [Decision],
) -> Bool {
  if reading_of(@comments[later].id, decisions) is some(reading) { return reading is :reopens }

  author = person(@comments[later].author)
  intent = intent_of(@comments[later].text, people)
  (author == person(@requester) and intent.complains())
    or (evidence is :helper_confirmed
      and author == person(@comments[at].author)
      and intent.is_relapse)
}

// The helper isn't the requester, and either wrote in the ticket or is one of the staff who left a
// check mark in it.
pub spec fn Ticket.has_real_helper(self, staff: [Text]) -> Bool {
  name = @helper else return @outcome is not :answered
  helper = person(name)
  @outcome is not :unanswered and helper != person(@requester) and any comment in @comments {
    person(comment.author) == helper
      or (is_named_in(staff, helper) and is_checked_by(comment, helper))
  }
}

// Whether the ticket is solved, and yet this comment comes after the resolution and has trouble of
// someone else's in it. From the staff, that takes word that it's back or still there. It
// isn't buried if the reviewer has given it a reading.
pub spec fn Ticket.buries_trouble(
  self,
  at: Int,
  staff: [Text],
  people: People,
  decisions: [Decision],
) -> Bool {
  opaque
  author = person(@comments[at].author)
  intent = intent_of(@comments[at].text, people)
  @outcome is :solved
    and @resolution is some(resolution)
    and (any before in 0..at { @comments[before].id == resolution.message })
    and author != person(@requester)
    and reading_of(@comments[at].id, decisions) is none
    and if is_named_in(staff, author) {
      intent.is_relapse
    } else {
      intent.complains() or intent.asks_for_help
    }
}

// The harm that silence could do. If the help desk cites it, and the requester doesn't write again
// before `back`, a ticket that's solved before `back` rests on words from before the silence, on
// the requester's own check mark, or on the reviewer's word. `back` may be the ticket's end.
pub proof fn silence_solves_nothing(
  ticket: Ticket,
  staff: [Text],
  people: People,
  decisions: [Decision],
  cited: Int,
  back: Int,
) {
  spec comments = ticket.comments
  spec requester = person(ticket.requester)
  spec is_closed_for_silence = 0 <= cited < back <= comments.size
    and ticket.is_helping(person(comments[cited].author), staff)
    and intent_of(comments[cited].text, people).cites_silence
    and every later in cited + 1..back { person(comments[later].author) != requester }
  claim if is_closed_for_silence and ticket.has_grounds(staff, people, decisions) {
    ticket.resolution is some(resolution) and any at in 0..comments.size {
      comments[at].id == resolution.message
        and if resolution.evidence is :check_mark {
          at >= back or is_checked_by(comments[at], requester)
        } else if resolution.evidence is :reviewer_confirmed {
          reading_of(comments[at].id, decisions) == :solves
        } else {
          at >= back or at < cited
        }
    }
  }

  prove if is_closed_for_silence {
    every at in cited..back { ticket.is_silent_at(at, staff, people) }
  }
}

// The harm that the reviewer's word could do: a solved ticket says so just if it rests on that, and
// whatever it rests on, each later complaint of the requester's has been read as something else.
pub proof fn reviewer_hides_nothing(
  ticket: Ticket,
  staff: [Text],
  people: People,
  decisions: [Decision],
) {
  spec comments = ticket.comments
  claim if ticket.has_grounds(staff, people, decisions) {
    ticket.resolution is some(resolution) and any at in 0..comments.size {
      comments[at].id == resolution.message
        and reading_of(comments[at].id, decisions)
          == if resolution.evidence is :reviewer_confirmed { some(:solves) } else { none }
        and every later in at + 1..comments.size {
          if person(comments[later].author) == person(ticket.requester)
              and intent_of(comments[later].text, people).complains() {
            reading_of(comments[later].id, decisions) is some(:solves | :neither)
          }
        }
    }
  }
}

// The harm that a bot could do. In a ticket that's `as_counted`, a resolution rests on a person's
// comment and a person's check mark, and only a person cancels it, unless the reviewer says so.
pub proof fn bots_decide_nothing(
  ticket: Ticket,
  staff: [Text],
  people: People,
  bots: Set<Person>,
  decisions: [Decision],
) {
  spec comments = ticket.comments
  spec applies = not ticket.has_bot_as_party(bots)
    and (every name in staff { not bots.has(person(name)) })
    and every comment in comments { has_say(comment, bots, decisions) }
  claim if applies
      and (ticket.has_grounds(staff, people, decisions)
        or ticket.has_grounds_to_reopen(staff, people, decisions)) {
    ticket.resolution is some(resolution) and any at in 0..comments.size {
      comments[at].id == resolution.message
        and (not bots.has(person(comments[at].author))
          or reading_of(comments[at].id, decisions) == :solves)
        and if resolution.evidence is :check_mark {
          any who: Person { is_checked_by(comments[at], who) and not bots.has(who) }
        }
    }
  }

  claim if applies and ticket.has_grounds_to_reopen(staff, people, decisions) {
    ticket.resolution is some(resolution) and any at in 0..comments.size {
      resolution.canceled_by == comments[at].id
        and (not bots.has(person(comments[at].author))
          or reading_of(comments[at].id, decisions) == :reopens)
    }
  }
}
