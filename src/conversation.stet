// A ticket while it's being untangled, and how well a new message fits it.
import ./clues { Clues }
import ./intent { Intent }
import ./people { Person }
import ./subject { Subject }

// A message needs this many points to join a conversation.
pub const points_to_join = 35

// After this much silence, only an explicit reply can join a conversation.
pub const follow_up_limit = 24h * 7

// A check mark on a request is often added once the work is done, and a reaction has no time. So it
// only makes the conversation look solved after more than this much silence.
const marked_request_limit = 4h

// Since the requester last complained: whether they or the staff have left a check mark, and
// whether a colleague has left one or said that it's fixed.
type SignsOfFix { is_checked: Bool = false, is_fixed_by_colleague: Bool = false }

pub type Conversation {
  pub readonly request: Size,  // the position of the message that asked for help
  requester: Person,
  speakers: Set<Person> = Set(),
  watchers: Set<Person> = Set(),  // those who were mentioned, or who reacted
  subject: Subject = Subject.empty(),
  last_speaker: Person,
  last_active: Moment,
  // This is later than last_active if the request had replies while it was still a leftover.
  latest_message: Moment,
  is_answered: Bool = false,
  expects_answer: Bool = false,  // whether the last message calls for one
  // This is only a clue. The ticket's outcome is decided once all of its messages are known.
  seems_over: Bool = false,
  signs_on_request: SignsOfFix = SignsOfFix {},
  later_signs: SignsOfFix = SignsOfFix {},
  has_staff_answer: Bool = false,
}

pub fn Conversation.new(
  request: Size,
  requester: Person,
  time: Moment,
  last_reply: Moment?,
) -> Conversation {
  Conversation {
    request,
    requester,
    last_speaker: requester,
    last_active: time,
    latest_message: last_reply else time,
  }
}

pub fn Conversation.add(edit self, clues: Clues, time: Moment, staff: Set<Person>) {
  intent = clues.intent
  is_request = @speakers.is_empty()
  confirms = intent.confirms and not is_request
  if clues.author == @requester {
    @seems_over = (@seems_over or confirms) and not intent.complains()
  } else if not intent.is_me_too {
    @is_answered = true
    if staff.has(clues.author) and (confirms or intent.completes) { @seems_over = true }
  }

  @note_signs_of_fix(clues, is_request, staff)
  @speakers.add(clues.author)
  @watchers.extend(clues.addressed)
  @watchers.extend(clues.reacted)
  @subject.add(clues.subject)
  @expects_answer = if clues.author == @requester {
    not intent.thanks and not confirms
  } else {
    intent.is_question or intent.advises or intent.completes or confirms
  }

  @last_speaker = clues.author
  @last_active = time
  @latest_message = max(@latest_message, time)
}

fn Conversation.note_signs_of_fix(edit self, clues: Clues, is_request: Bool, staff: Set<Person>) {
  intent = clues.intent
  if clues.author == @requester {
    if intent.complains() {
      @signs_on_request = SignsOfFix {}
      @later_signs = SignsOfFix {}
    }
  } else if staff.has(clues.author) {
    @has_staff_answer = true
  } else if (intent.confirms or intent.completes) and intent.is_final() {
    @later_signs.is_fixed_by_colleague = true
  }

  edit signs = if is_request { @signs_on_request } else { @later_signs }
  if clues.checked_by.any(name => name == @requester or staff.has(name)) { signs.is_checked = true }
  if clues.checked_by.any(name => name != @requester and not staff.has(name)) {
    signs.is_fixed_by_colleague = true
  }
}

// Until one of the staff answers, any colleague may turn out to be the helper.
fn Conversation.trusts(self, signs: SignsOfFix) -> Bool {
  signs.is_checked or (signs.is_fixed_by_colleague and not @has_staff_answer)
}

fn Conversation.may_be_solved(self, time: Moment) -> Bool {
  @seems_over
    or @trusts(@later_signs)
    or (@trusts(@signs_on_request) and time - @latest_message > marked_request_limit)
}

// Someone else's trouble mustn't be buried in a ticket that's already solved. This isn't left to
// the points, since enough other clues can outweigh any number of them.
fn Conversation.turns_away(self, clues: Clues, time: Moment, staff: Set<Person>) -> Bool {
  if clues.author == @requester or staff.has(clues.author) { return false }
  if names_trouble(clues) { return @may_be_solved(time) }

  // A bare "me too" may echo the good news, or have been written before a check mark was added.
  clues.intent.is_me_too and @seems_over and not @speakers.has(clues.author)
}

// Whether it needs help, and says more than "me too".
fn names_trouble(clues: Clues) -> Bool {
  intent = clues.intent
  says_more = intent.is_request() or intent.recurs or clues.subject.is_technical()
  intent.needs_help() and (says_more or not intent.is_me_too)
}

// Whether this is the author's own request, and is recent enough to be followed up.
pub fn Conversation.takes_follow_up(self, author: Person, time: Moment) -> Bool {
  author == @requester and time - @last_active <= follow_up_limit
}

// Returns the points that speak for the message being part of this conversation, less those that
// speak against it, or none if the conversation is too old or turns it away.
pub fn Conversation.fit(self, clues: Clues, time: Moment, staff: Set<Person>) -> Int? {
  if @turns_away(clues, time, staff) { return none }

  timing = try points_for_silence(time - @last_active)
  is_staff = staff.has(clues.author)
  timing
    + @points_for_author(clues, is_staff)
    + @points_for_mentions(clues, staff)
    + @points_for_subject(clues, time)
    + @points_for_intent(clues, is_staff)
}

fn points_for_silence(silence: Duration) -> Int? {
  if silence <= 3m { return 20 }
  if silence <= 15m { return 15 }
  if silence <= 1h { return 8 }
  if silence <= 4h { return -5 }
  if silence <= follow_up_limit { -10 } else { none }
}

fn Conversation.points_for_author(self, clues: Clues, is_staff: Bool) -> Int {
  their_turn = if @expects_answer and @last_speaker != clues.author { 15 } else { 0 }
  if clues.author == @requester { return 30 + their_turn }
  if @speakers.has(clues.author) { return 20 + their_turn }
  if @watchers.has(clues.author) { return 35 }

  // A newcomer is most likely answering a request that nobody has picked up.
  sounds_like_answer = clues.intent.advises or clues.intent.responds or clues.intent.is_question
  if not @is_answered and (is_staff or sounds_like_answer) { 25 } else { 0 }
}

fn Conversation.points_for_mentions(self, clues: Clues, staff: Set<Person>) -> Int {
  if clues.addressed.has(@requester) { return 50 }
  if clues.author == @requester {
    return if clues.addressed.any(name => @speakers.has(name)) { 10 } else { 0 }
  }

  // Staff are called into any conversation, so naming them says little.
  others = clues.addressed.filter(name => not staff.has(name))
  if others.is_empty() { 0 } else if others.any(name => @speakers.has(name)) { 30 } else { -30 }
}

fn Conversation.points_for_subject(self, clues: Clues, time: Moment) -> Int {
  subject = clues.subject
  for_devices = if subject.shares_device(@subject) {
    60
  } else if not subject.devices.is_empty() and not @subject.devices.is_empty() {
    -40
  } else {
    0
  }

  // An answer may well bring in a new topic, but a new complaint about one is a new problem.
  for_topics = if subject.topics.any(topic => @subject.topics.has(topic)) {
    20
  } else if subject.topics.is_empty() or @subject.topics.is_empty() {
    if @is_next_problem(clues, time) { -30 } else { 0 }
  } else if clues.intent.is_request() {
    -30
  } else {
    -5
  }

  shared_terms = subject.terms.count(term => @subject.terms.has(term))
  for_devices + for_topics + 6 * min(shared_terms, 3)
}

// Whether the requester has moved on to something else, though only a device's tag may show it.
// While the ticket is open, a tag is more likely to be a detail of it.
fn Conversation.is_next_problem(self, clues: Clues, time: Moment) -> Bool {
  clues.author == @requester
    and clues.intent.is_request()
    and not is_follow_up(clues.intent)
    and @may_be_solved(time)
    and clues.subject.differs_from(@subject)
}

fn Conversation.points_for_intent(self, clues: Clues, is_staff: Bool) -> Int {
  intent = clues.intent
  is_news = intent.confirms or intent.recurs
  if intent.changes_subject { return -60 }
  if clues.author == @requester and is_follow_up(intent) { return 25 }
  if intent.is_social and not (is_news or intent.thanks) {
    // An announcement may be technical.
    return if clues.subject.is_technical() { -15 } else { -40 }
  }

  if clues.author == @requester {
    if intent.is_me_too { return 15 }  // "same problem", unless someone else has just reported one
    if is_news or intent.may_complain or intent.thanks { return 10 }
    return if @seems_over and not intent.reports_trouble { -20 } else { 0 }
  }

  // Someone else's trouble is a ticket of its own, unless it's plainly the same incident.
  if not is_staff and (intent.is_me_too or intent.is_request()) {
    if intent.is_me_too { return 25 }
    if clues.subject.shares_device(@subject) { return -20 }
    return if @speakers.has(clues.author) { -25 } else { -50 }
  }

  if @seems_over { -20 } else if intent.advises or intent.completes or is_news { 10 } else { 0 }
}

// Whether it's plainly about something earlier, as "it crashed" and "broken again" are.
fn is_follow_up(intent: Intent) -> Bool {
  if intent.refers_back and (intent.reports_trouble or intent.recurs) { return true }
  if intent.is_social { return false }
  intent.confirms or intent.recurs or (intent.reports_trouble and intent.may_complain)
}

// Only for its claim: whatever was said since the request, a message that comes within four hours
// of the last comment gets the same points whether or not the request's reactions are check marks.
pub fn fits_same_without_marks(
  request: Clues,
  opened_at: Moment,
  comments: [(Clues, Moment)],
  next: Clues,
  time: Moment,
  staff: Set<Person>,
) -> Bool {
  claim result

  var marked = Conversation(0, request.author, opened_at, none), last = opened_at
  var plain = copy marked
  marked.add(request, opened_at, staff)
  plain.add(Clues { ..request, checked_by: [] }, opened_at, staff)
  for (comment, sent_at) in comments {
    invariant identical(plain, Conversation { ..marked, signs_on_request: SignsOfFix {} })
    invariant not marked.speakers.is_empty() and marked.latest_message >= last

    marked.add(comment, sent_at, staff)
    plain.add(comment, sent_at, staff)
    last = sent_at
  }

  prove time - last > 4h or marked.may_be_solved(time) == plain.may_be_solved(time)
  prove time - last > 4h
    or marked.points_for_subject(next, time) == plain.points_for_subject(next, time)
  time - last > 4h or marked.fit(next, time, staff) == plain.fit(next, time, staff)
}
