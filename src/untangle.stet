// Decides which ticket each message belongs to.
import ./channel { Channel, keeps_replies_together }
import ./chatter { without_chatter }
import ./clues { Clues }
import ./conversation { Conversation, points_to_join }
import ./doubt { Candidate, Choice, Doubt, Place, Reason, Weighing, choose, offers }
import ./people { Person }
import ./shortlist { Shortlist }

pub data Assignment {
  // For each message, the index of its ticket, or none if it's left over.
  places: List<Size?>,
  // For each ticket, the position of the message that asked for help.
  requests: List<Size>,
  doubts: List<Doubt>,
  // For each message, what was weighed, or none if it just followed its thread, as a bot's does.
  weighings: ProofOnly<List<Weighing?>>,
}

// Whether it gives each thread one place, and each ticket a request.
pub spec fn Assignment.fits(self, threads: [Size]) -> Bool {
  @places.size == threads.size
    and (every at, thread in threads { thread < threads.size and @places[thread] == @places[at] })
    and (every place in @places {
      if place is some(ticket) { ticket < @requests.size }
    })
    and every at in @requests { at < threads.size }
}

// Whether `other` exists among this many tickets, and isn't `place`.
pub spec fn is_other_place(other: Place, place: Size?, ticket_count: Int) -> Bool {
  match other {
    :ticket(ticket) => ticket < ticket_count and place != ticket
    :new_ticket => true
    :leftovers => place is not none
  }
}

// It places whole threads, so no guess can part a reply from its parent.
pub fn untangle(channel: Channel, clues: [Clues], staff: Set<Person>) -> Assignment {
  claim keeps_replies_together(channel.messages, result.places), result.fits(channel.threads)
  claim every at in result.requests { not channel.is_from_bot[at] }

  // The weighings are real: each thread that a person wrote in starts with one, and a ticket that
  // one chose is kept.
  claim result.weighings.size == channel.messages.size
  claim every at, weighing in result.weighings {
    if weighing is some(made) {
      if made.chosen.place is :ticket(ticket) { result.places[at] == ticket }
    } else {
      channel.threads[at] != at or channel.is_from_bot[at]
    }
  }

  claim every at, weighing in result.weighings {
    if weighing is some(made) and made.stands(result.places[at] is none) {
      every other in made.candidates {
        if made.is_rival(other) {
          offers(result.doubts, at, other.place)
            and is_other_place(other.place, result.places[at], result.requests.size)
        }
      }
    }
  }

  var untangler = Untangler { channel, clues, staff }
  for at in 0..channel.messages.size {
    invariant identical(untangler.channel, channel) and untangler.has_placed(at)

    untangler.place(at)
  }

  places = channel.threads.map(thread => untangler.ticket_of_thread.get(thread))
  Assignment {
    places,
    requests: untangler.conversations.map(conversation => conversation.request),
    doubts: untangler.doubts
      + untangler.doubts_of_leftovers.filter(doubt => places[doubt.at] is none),
    weighings: untangler.weighings,
  }
}

type Untangler {
  channel: read Channel,
  clues: [Clues],
  staff: read Set<Person>,
  conversations: List<Conversation> = [],  // one for each ticket
  ticket_of_thread: Map<Size, Size> = Map(),
  last_reply_in_thread: Map<Size, Moment> = Map(),
  shortlist: Shortlist = Shortlist.new(),
  // For each person, their last leftover that could be a request, unless they've been heard since.
  last_unheard: Map<Person, Size> = Map(),
  doubts: List<Doubt> = [],
  // These lapse if a later reply takes the message into a ticket.
  doubts_of_leftovers: List<Doubt> = [],
  weighings: ProofOnly<List<Weighing?>> = proof_only([]),
}

// What holds once this many messages are placed.
spec fn Untangler.has_placed(self, count: Int) -> Bool {
  @weighings.size == count
    and count <= @channel.threads.size
    and (every thread, ticket in @ticket_of_thread {
      thread < count and ticket < @conversations.size
    })
    and (every conversation in @conversations {
      conversation.request < count and not @channel.is_from_bot[conversation.request]
    })
    and (every _, at in @last_unheard { at < count and not @channel.is_from_bot[at] })
    and every at, weighing in @weighings {
      if weighing is some(made) {
        @acted_on(made, at)
      } else {
        @channel.threads[at] != at or @channel.is_from_bot[at]
      }
    }
}

spec fn Untangler.acted_on(self, weighing: Weighing, at: Int) -> Bool {
  place = weighing.chosen.place
  if place is :ticket(ticket) and @ticket_of_thread.get(@channel.threads[at]) != ticket {
    return false
  }

  own = @ticket_of_thread.get(@channel.threads[at])
  (place is :leftovers or own is not none) and every other in weighing.candidates {
    if weighing.is_rival(other) {
      if place is :leftovers {
        offers(@doubts_of_leftovers, at, other.place)
          and is_other_place(other.place, none, @conversations.size)
      } else {
        offers(@doubts, at, other.place) and is_other_place(other.place, own, @conversations.size)
      }
    }
  }
}

fn Untangler.time_of(self, at: Size) -> Moment { @channel.messages[at].time.moment() }

fn Untangler.place(edit self, at: Size) {
  proved require @has_placed(at), at < @channel.threads.size
  claim @has_placed(at + 1), identical(@channel, old @channel)

  // A bot's message goes wherever its thread does, and has no say in that.
  if @channel.is_from_bot[at] {
    @weighings = proof_only(@weighings + [none])
    return
  }

  @note_context(at)
  thread = @channel.threads[at]
  if thread != at { @last_reply_in_thread[thread] = @time_of(at) }
  if @ticket_of_thread.get(thread) is some(ticket) {
    @add(at, ticket)
    @weighings = proof_only(@weighings + [none])
  } else if thread == at or has_substance(@clues[at]) {
    @weigh(at)
  } else {
    // A reply to chatter is chatter too, unless it has enough in it to move its whole thread.
    @weighings = proof_only(@weighings + [none])
  }
}

// Notes what a message shows about earlier ones: that its parent is missing, or that a leftover
// was a request.
fn Untangler.note_context(edit self, at: Size) {
  proved require @has_placed(at), at < @channel.threads.size, not @channel.is_from_bot[at]
  claim @has_placed(at), identical(@channel, old @channel)

  if @channel.lacks_parent(@channel.messages[at]) {
    @doubts.push(Doubt { at, reason: :missing_parent })
  }

  if @overlooked_request(at) is some(request) {
    @open(request)
    @doubts.push(Doubt { at: request, reason: :unclear_request })
  }
}

fn Untangler.weigh(edit self, at: Size) {
  proved require @has_placed(at), at < @channel.threads.size, not @channel.is_from_bot[at]
  proved require not @ticket_of_thread.has(@channel.threads[at])
  claim @has_placed(at + 1), identical(@channel, old @channel)

  clues = @clues[at]
  is_staff = @staff.has(clues.author)
  otherwise: Place = if opens_ticket(clues, is_staff) { :new_ticket } else { :leftovers }
  candidates = if @is_complaint_of_requester(at) {
    complaint = without_chatter(clues, @channel.messages[at].text, @channel.people)
    @candidates(complaint, @time_of(at), otherwise)
  } else {
    @candidates(clues, @time_of(at), otherwise)
  }

  choice = choose(candidates)
  @weighings = proof_only(@weighings + [some(Weighing { candidates, chosen: choice.best })])
  match choice.best.place {
    :ticket(ticket) => @add(at, ticket)
    :new_ticket => @open(at)
    :leftovers => if not is_staff and could_be_request(clues) { @last_unheard[clues.author] = at }
  }

  if reason_to_doubt(choice, clues, is_staff) is some(reason) {
    doubt = Doubt { at, reason, alternatives: choice.rivals.map(rival => rival.place) }
    if choice.best.place is :leftovers {
      @doubts_of_leftovers.push(doubt)
    } else {
      @doubts.push(doubt)
    }
  }
}

// How long after a leftover a mention of its author is taken as the answer to it.
const answer_limit = 4h

// No list of phrases knows every problem. But if the help desk answers a leftover, by a reply or by
// naming its author, then it was a request after all.
fn Untangler.overlooked_request(self, at: Size) -> Size? {
  proved require at < @channel.threads.size, not @channel.is_from_bot[at]
  proved require every _, request in @last_unheard {
    request < at and not @channel.is_from_bot[request]
  }

  claim if result is some(request) {
    request < at
      and not @channel.is_from_bot[request]
      and not @ticket_of_thread.has(@channel.threads[request])
  }

  answer = @clues[at]
  thread = @channel.threads[at]
  is_answer = (@staff.has(answer.author) or answer.intent.advises) and not answer.intent.is_social
  if not is_answer or @ticket_of_thread.has(thread) { return none }

  if thread != at {
    asker = @clues[thread].author
    is_request =
      asker != answer.author and not @staff.has(asker) and could_be_request(@clues[thread])
    return if is_request { thread } else { none }
  }

  answer.addressed
    .filter_map(name => @last_unheard.get(name))
    .filter(request => {
      @time_of(at) - @time_of(request) <= answer_limit
        and not @ticket_of_thread.has(@channel.threads[request])
    })
    .max()
}

// Whether the message complains, and its author has a ticket that it could still join.
fn Untangler.is_complaint_of_requester(self, at: Size) -> Bool {
  clues = @clues[at]
  clues.intent.complains()
    and @shortlist.candidates(clues)
      .any(ticket => @conversations[ticket].takes_follow_up(clues.author, @time_of(at)))
}

// `otherwise` is where the message goes if it fits no conversation. Newer tickets come later, so
// that they win ties.
fn Untangler.candidates(self, clues: Clues, time: Moment, otherwise: Place) -> List<Candidate> {
  claim every each in result {
    each.place == otherwise or (each.place is :ticket(ticket) and ticket < @conversations.size)
  }

  var candidates: List<Candidate> = [Candidate { place: otherwise, points: points_to_join }]
  for ticket in @shortlist.candidates(clues) {
    points = @conversations[ticket].fit(clues, time, @staff) else continue
    candidates.push(Candidate { place: :ticket(ticket), points })
  }

  candidates
}

fn Untangler.open(edit self, request: Size) {
  ticket = @conversations.size
  last_reply = @last_reply_in_thread.get(@channel.threads[request])
  @conversations.push(Conversation(request, @clues[request].author, @time_of(request), last_reply))
  @shortlist.note_request(ticket, @clues[request].author)
  @add(request, ticket)
}

fn Untangler.add(edit self, at: Size, ticket: Size) {
  @ticket_of_thread[@channel.threads[at]] = ticket
  @conversations[ticket].add(@clues[at], @time_of(at), @staff)
  @shortlist.note(ticket, @clues[at])
  _ = @last_unheard.swap_remove(@clues[at].author)
}

fn has_substance(clues: Clues) -> Bool {
  clues.intent.is_request() or clues.intent.recurs or clues.subject.is_technical()
}

fn could_be_request(clues: Clues) -> Bool {
  intent = clues.intent
  clues.subject.terms.size >= 2 and not (intent.is_social or intent.confirms or intent.responds)
}

// Whether a message that fits no conversation starts one.
fn opens_ticket(clues: Clues, is_staff: Bool) -> Bool {
  intent = clues.intent
  is_technical = clues.subject.is_technical()
  if intent.is_request() {
    return not intent.is_social or (is_technical and not is_staff)
  }

  if is_staff or not is_technical { return false }

  // Trouble has more wordings than any list, as in "my screen has gone purple".
  intent.complains() or not (intent.is_social or intent.confirms or intent.responds)
}

// A leftover with this many telling words may describe a problem that no phrase matched.
const wordy_terms = 5

fn reason_to_doubt(choice: Choice, clues: Clues, is_staff: Bool) -> Reason? {
  claim if not choice.rivals.is_empty() { result == :close_call }

  if not choice.rivals.is_empty() { return :close_call }

  intent = clues.intent
  is_technical = clues.subject.is_technical()
  match choice.best.place {
    :ticket(_) => none
    :new_ticket => if intent.is_request() and is_technical and not is_staff {
      none
    } else {
      :unclear_request
    }
    :leftovers => {
      is_news = intent.is_request() or intent.recurs or intent.confirms or is_technical
      is_wordy = not is_staff and clues.subject.terms.size >= wordy_terms
      if is_news or ((intent.is_question or is_wordy) and not intent.is_social) {
        :possible_request
      } else {
        none
      }
    }
  }
}
