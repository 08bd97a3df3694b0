// Decides who helped with a ticket, and how it ended.
import ./clues { Clues, Person }
import ./doubt { Reason }
import ./subject { Subject }

// The helper is whoever answered most, and any of the staff comes before a colleague. If nobody
// answered, it's one of the staff who put a check mark on the ticket.
pub fn find_helper(comments: [Clues], requester: Person, staff: Set<Person>) -> Person? {
  claim result != requester
  claim if result is some(helper) { took_part(comments, helper, staff) }

  var answers = Map<Person, Int>()
  for comment in comments {
    invariant not answers.has(requester)
    invariant every name, _ in answers { took_part(comments, name, staff) }

    if comment.author != requester and (staff.has(comment.author) or is_helpful(comment)) {
      answers.increment(comment.author)
    }

    for name in comment.checked_by {
      if name != requester and staff.has(name) { _ = answers.get_or_insert(name, 0) }
    }
  }

  // The first to answer or to leave a check mark wins a tie.
  best = try answers.entry_list()
    .min_by(entry => (entry.value == 0, not staff.has(entry.key), -entry.value))
  best.key
}

spec fn took_part(comments: [Clues], name: Person, staff: Set<Person>) -> Bool {
  any comment in comments {
    comment.author == name or (staff.has(name) and comment.checked_by.has(name))
  }
}

pub fn is_helpful(comment: Clues) -> Bool {
  if comment.is_bot { return false }

  intent = comment.intent
  has_same_trouble = intent.is_me_too or (intent.recurs and not intent.is_question)
  intent.advises
    or intent.completes
    or not (has_same_trouble or intent.is_request() or intent.is_social)
}

// The people whose word can solve a ticket.
pub data Parties { requester: Person, helper: Person?, staff: read Set<Person> }

pub fn Parties.is_helping(self, name: Person) -> Bool {
  name != @requester and (@helper == name or @staff.has(name))
}

pub fn Parties.is_complaint(self, comment: Clues) -> Bool {
  comment.author == @requester and comment.intent.complains()
}

// The staff speak of trouble as they explain it, so theirs only counts if it's a relapse. What
// has a reading has been looked at already.
pub fn Parties.is_trouble_of_others(self, comment: Clues) -> Bool {
  intent = comment.intent
  comment.author != @requester
    and comment.reading is none
    and if @staff.has(comment.author) { intent.is_relapse } else { intent.needs_help() }
}

// A ticket is silent at a comment if the helper or the staff have cited silence by then, and the
// requester hasn't written since.
pub data Silence { is_now: Bool, is_now_or_later: Bool }

// Returns one for each comment.
pub fn Parties.find_silence(self, comments: [Clues]) -> List<Silence> {
  claim result.size == comments.size
  claim every at, silence in result { silence.is_now == @is_silent_at(comments, at) }
  claim every at, silence in result {
    silence.is_now_or_later == any later in at..result.size { result[later].is_now }
  }

  var silent = List<Bool>(), is_silent = false
  for at, comment in comments {
    invariant silent.size == at and is_silent == @is_silent_at(comments, at - 1)

    if comment.author == @requester { is_silent = false }
    if @is_helping(comment.author) and comment.intent.cites_silence { is_silent = true }
    silent.push(is_silent)
  }

  last = silent.find_last_where(each => each) else -1
  List.filled_by(silent.size, at => Silence { is_now: silent[at], is_now_or_later: at <= last })
}

pub spec fn Parties.is_silent_at(self, comments: [Clues], at: Int) -> Bool {
  any cited in 0..at + 1 {
    @is_helping(comments[cited].author)
      and comments[cited].intent.cites_silence
      and every later in cited + 1..at + 1 { comments[later].author != @requester }
  }
}

pub type Evidence =
  | requester_confirmed
  | helper_confirmed
  | thanked_for_fix
  | check_mark
  | reviewer_confirmed

// Returns what shows, at this comment, that the ticket is solved.
pub fn Parties.evidence_at(self, comments: [Clues], silence: [Silence], at: Size) -> Evidence? {
  comment = comments[at]
  intent = comment.intent
  is_request = at == 0  // Whatever its words are, they don't solve it.
  if comment.reading is some(reading) {
    return if reading is :solves and not is_request { :reviewer_confirmed } else { none }
  }

  if comment.author == @requester and not is_request and not intent.complains() {
    if intent.confirms { return :requester_confirmed }
    if intent.is_plain_thanks() and @is_fix(comments[at - 1]) { return :thanked_for_fix }
  }

  if @is_helpers_good_news(comment) and not is_request and not silence[at].is_now {
    return :helper_confirmed
  }

  // A reaction has no time of its own, so it counts as coming right after its message. But the help
  // desk's may have been added during any later silence, to close the ticket.
  may_close = silence[at].is_now_or_later
  is_checked =
    comment.checked_by.any(name => name == @requester or (@is_helping(name) and not may_close))
  if is_checked { :check_mark } else { none }
}

// Returns the last comment whose good news or check mark doesn't count because of silence.
pub fn Parties.last_set_aside(self, comments: [Clues], silence: [Silence]) -> Size? {
  for at, comment in reverse comments {
    if comment.reading is not none { continue }
    if @is_helpers_good_news(comment) and silence[at].is_now { return at }
    if silence[at].is_now_or_later and comment.checked_by.any(name => @is_helping(name)) {
      return at
    }
  }

  none
}

fn Parties.is_helpers_good_news(self, comment: Clues) -> Bool {
  @is_helping(comment.author) and comment.intent.confirms and comment.intent.leaves_nothing_open()
}

fn Parties.is_fix(self, comment: Clues) -> Bool {
  comment.reading is none
    and @is_helping(comment.author)
    and comment.intent.completes
    and comment.intent.is_final()
}

// `at` is an index into the ticket's comments.
pub data Resolution { at: Size, evidence: Evidence }

// The requester's complaint cancels any resolution, and a helper can take back their own word. But
// the reviewer's reading of a comment goes before both.
pub fn Parties.cancels(self, comments: [Clues], resolution: Resolution, at: Size) -> Bool {
  comment = comments[at]
  if comment.reading is some(reading) { return reading is :reopens }

  @is_complaint(comment)
    or (resolution.evidence is :helper_confirmed
      and comment.author == comments[resolution.at].author
      and comment.intent.is_relapse)
}

pub type Verdict = solved(Resolution) | reopened(canceled: Resolution, complaint: Size) | unresolved

// The first comment is the request. It isn't given any times, so no length of silence can affect
// it.
pub fn judge(comments: [Clues], silence: [Silence], parties: Parties) -> Verdict {
  proved require silence.size == comments.size

  // Nothing but a check mark resolves a ticket at its request.
  claim if result is :solved(found) | :reopened(found, _) {
    found.at > 0 or found.evidence is :check_mark
  }

  // A ticket is solved if nothing cancels its resolution, and else reopened by the first that does.
  claim if result is :solved(resolution) {
    resolution.at < comments.size and stands_until(comments, parties, resolution, comments.size)
  }

  claim if result is :reopened(canceled, complaint) {
    canceled.at < complaint < comments.size
      and parties.cancels(comments, canceled, complaint)
      and stands_until(comments, parties, canceled, complaint)
  }

  // The resolution, canceled or not, is the last evidence that there is.
  claim if result is :solved(found) | :reopened(found, _) {
    parties.evidence_at(comments, silence, found.at) == found.evidence
      and every later in found.at + 1..comments.size {
        parties.evidence_at(comments, silence, later) is none
      }
  }

  claim (result is :unresolved)
    == every at in 0..comments.size { parties.evidence_at(comments, silence, at) is none }

  resolution = last_resolution(comments, silence, parties) else return :unresolved
  for at in resolution.at + 1..comments.size {
    if parties.cancels(comments, resolution, at) { return :reopened(resolution, at) }
  }

  :solved(resolution)
}

spec fn stands_until(
  comments: [Clues],
  parties: Parties,
  resolution: Resolution,
  end: Int,
) -> Bool {
  every later in resolution.at + 1..end { not parties.cancels(comments, resolution, later) }
}

fn last_resolution(comments: [Clues], silence: [Silence], parties: Parties) -> Resolution? {
  for at in reverse 0..comments.size {
    if parties.evidence_at(comments, silence, at) is some(evidence) {
      return Resolution { at, evidence }
    }
  }

  none
}

// Returns the comment that makes the verdict uncertain, if there is one, and why.
pub fn Verdict.doubt(self, comments: [Clues], parties: Parties) -> (Size, Reason)? {
  if self is :solved(resolution) {
    from = max(resolution.at, 1)  // The request itself is no reason for doubt.
    after = try comments[from..].find_where(
      comment => comment.author == parties.requester
        and comment.reading is none
        and not is_content(comment)
    )
    return (from + after, :unclear_resolution)
  }

  :reopened(canceled, at) = self else return none
  if comments[at].reading is not none { return none }

  // If the ticket's very last comment hints at success, that's listed instead.
  if @closing_hint(comments, parties) == comments.size - 1 { return none }

  // Nobody can tell whether a check mark was added before the complaint or after it.
  intent = comments[at].intent
  is_clear = (intent.reports_trouble or intent.recurs) and not intent.confirms
  if is_clear and canceled.evidence is not :check_mark { none } else { (at, :unclear_reopening) }
}

// Returns the last comment of an unsolved ticket, if it hints at success. Any that the reviewer has
// read as `neither` don't count as the last.
pub fn Verdict.closing_hint(self, comments: [Clues], parties: Parties) -> Size? {
  last = try comments.find_last_where(comment => comment.reading != :neither)
  is_hint = last > 0 and comments[last].reading is none and parties.hints_at_success(comments[last])
  if is_hint and @taken_back_at(comments, parties) != last { last } else { none }
}

// Returns the comment in which a helper reopened the ticket, if one did.
pub fn Verdict.taken_back_at(self, comments: [Clues], parties: Parties) -> Size? {
  :reopened(_, at) = self else return none
  if comments[at].author != parties.requester and comments[at].reading is none { at } else { none }
}

// Whether the ticket is solved by good news of something other than what its requester spoke of.
pub fn Resolution.may_be_about_other_thing(self, comments: [Clues], requester: Person) -> Bool {
  news = comments[@at]
  if @evidence is :check_mark | :reviewer_confirmed or not news.intent.names_what_works {
    return false
  }

  var asked_about = Subject.empty()
  for comment in comments[..@at] {
    if comment.author == requester { asked_about.add(comment.subject) }
  }

  news.subject.differs_from(asked_about)
}

// Whether the ticket is solved by a helper's word that also mentions someone who isn't a party.
pub fn Resolution.may_be_for_other_person(self, comments: [Clues], parties: Parties) -> Bool {
  @evidence is :helper_confirmed
    and comments[@at].addressed.any(
      name => name != parties.requester and not parties.is_helping(name)
    )
}

pub fn is_content(comment: Clues) -> Bool {
  intent = comment.intent
  not intent.complains() and (intent.confirms or intent.is_plain_thanks() or intent.is_social)
}

fn Parties.hints_at_success(self, comment: Clues) -> Bool {
  intent = comment.intent
  if comment.author == @requester { return intent.confirms or intent.is_plain_thanks() }
  @is_helping(comment.author) and (intent.confirms or intent.completes)
}
