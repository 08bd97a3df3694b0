// Decides who helped with a ticket, and how it ended.
import ./clues { Clues }
import ./people { Person }

// The helper is whoever answered most, and any of the staff comes before a colleague. If nobody
// answered, it's one of the staff who put a check mark on the ticket.
fn find_helper(comments: [Clues], requester: Person, staff: Set<Person>) -> Person? {
  claim result != requester
  claim if result is some(helper) { took_part(comments, helper, staff) }

  var answers = Map<Person, Int>()
  for comment in comments {
    invariant not answers.has(requester)
    invariant every name, _ in answers { took_part(comments, name, staff) }

    if comment.author != requester and (staff.has(comment.author) or is_helpful(comment)) {
      answers.increment(comment.author)
    }

    for name in comment.checked_by {
      if name != requester and staff.has(name) { _ = answers.get_or_insert(name, 0) }
    }
  }

  // The first to answer or to leave a check mark wins a tie.
  best = try answers.entry_list()
    .min_by(entry => (entry.value == 0, not staff.has(entry.key), -entry.value))
  best.key
}

pub spec fn took_part(comments: [Clues], name: Person, staff: Set<Person>) -> Bool {
  any comment in comments {
    comment.author == name or (staff.has(name) and comment.checked_by.has(name))
  }
}

pub fn is_helpful(comment: Clues) -> Bool {
  if comment.is_bot { return false }

  intent = comment.intent
  has_same_trouble = intent.is_me_too or (intent.recurs and not intent.is_question)
  intent.advises
    or intent.completes
    or not (has_same_trouble or intent.is_request() or intent.is_social)
}

// The people whose word can solve a ticket.
pub data Parties { requester: Person, helper: Person?, staff: read Set<Person> }

pub fn Parties.is_helping(self, name: Person) -> Bool {
  name != @requester and (@helper == name or @staff.has(name))
}

fn Parties.is_complaint(self, comment: Clues) -> Bool {
  comment.author == @requester and comment.intent.complains()
}

// A ticket is silent at a comment if the helper or the staff have cited silence by then, and the
// requester hasn't written since.
pub data Silence { is_now: Bool, is_now_or_later: Bool }

// Returns one for each comment.
fn Parties.find_silence(self, comments: [Clues]) -> List<Silence> {
  claim result.size == comments.size
  claim every at, silence in result { silence.is_now == @is_silent_at(comments, at) }
  claim every at, silence in result {
    silence.is_now_or_later == any later in at..result.size { result[later].is_now }
  }

  var silent = List<Bool>(), is_silent = false
  for at, comment in comments {
    invariant silent.size == at and is_silent == @is_silent_at(comments, at - 1)

    if comment.author == @requester { is_silent = false }
    if @is_helping(comment.author) and comment.intent.cites_silence { is_silent = true }
    silent.push(is_silent)
  }

  last = silent.find_last_where(each => each) else -1
  List.filled_by(silent.size, at => Silence { is_now: silent[at], is_now_or_later: at <= last })
}

pub spec fn Parties.is_silent_at(self, comments: [Clues], at: Int) -> Bool {
  any cited in 0..at + 1 {
    @is_helping(comments[cited].author)
      and comments[cited].intent.cites_silence
      and every later in cited + 1..at + 1 { comments[later].author != @requester }
  }
}

pub type Evidence =
  | requester_confirmed
  | helper_confirmed
  | thanked_for_fix
  | check_mark
  | reviewer_confirmed

// One ticket's comments, as the rules for its outcome read them. It has no times, so no length of
// silence can affect the outcome. Every index counts from the first comment.
pub type Exchange {
  pub readonly comments: [Clues],
  // Any comments before the request are in its thread, or were joined to it.
  pub readonly request: Size,
  pub readonly parties: Parties,
  pub readonly silence: List<Silence>,  // for each comment
}
  claim @request < @comments.size and @silence.size == @comments.size
  claim every at, each in @silence {
    each.is_now == @parties.is_silent_at(@comments, at)
      and each.is_now_or_later == any later in at..@silence.size { @silence[later].is_now }
  }

pub fn Exchange.new(comments: [Clues], request: Size, staff: Set<Person>) -> Exchange {
  proved require request < comments.size
  claim identical(result.comments, comments) and result.request == request
  claim result.parties.requester == comments[request].author
  claim identical(result.parties.staff, staff)
  claim if result.parties.helper is some(helper) {
    helper != result.parties.requester and took_part(result.comments, helper, staff)
  }

  requester = comments[request].author
  parties = Parties { requester, helper: find_helper(comments[request..], requester, staff), staff }
  Exchange { comments, request, parties, silence: parties.find_silence(comments) }
}

// Returns what shows, at this comment, that the ticket is solved.
pub fn Exchange.evidence_at(self, at: Size) -> Evidence? {
  comment = @comments[at]
  intent = comment.intent
  is_request = at == @request  // Whatever its words are, they don't solve it.
  if comment.reading is some(reading) {
    return if reading is :solves and not is_request { :reviewer_confirmed } else { none }
  }

  if comment.author == @parties.requester and not is_request and not intent.complains() {
    if intent.confirms { return :requester_confirmed }
    if intent.is_plain_thanks() and @parties.is_fix(@comments[at - 1]) { return :thanked_for_fix }
  }

  if @parties.is_helpers_good_news(comment) and not is_request and not @silence[at].is_now {
    return :helper_confirmed
  }

  // A reaction has no time of its own, so it counts as coming right after its message. But the help
  // desk's may have been added during any later silence, to close the ticket.
  may_close = @silence[at].is_now_or_later
  is_checked = comment.checked_by.any(
    name => name == @parties.requester or (@parties.is_helping(name) and not may_close)
  )
  if is_checked { :check_mark } else { none }
}

// Whether the comment has good news or a check mark that doesn't count because of silence.
pub fn Exchange.is_set_aside(self, at: Size) -> Bool {
  comment = @comments[at]
  has_word = @parties.is_helpers_good_news(comment)
  has_mark = comment.checked_by.any(name => @parties.is_helping(name))
  (has_word and @silence[at].is_now) or (has_mark and @silence[at].is_now_or_later)
}

fn Parties.is_helpers_good_news(self, comment: Clues) -> Bool {
  @is_helping(comment.author) and comment.intent.confirms and comment.intent.leaves_nothing_open()
}

fn Parties.is_fix(self, comment: Clues) -> Bool {
  comment.reading is none
    and @is_helping(comment.author)
    and comment.intent.completes
    and comment.intent.is_final()
}

// The evidence at one comment.
pub data Finding { at: Size, evidence: Evidence }

// The requester's complaint cancels any finding, and a helper can take back their own word. But the
// reviewer's reading of a comment goes before both.
pub fn Exchange.cancels(self, found: Finding, at: Size) -> Bool {
  comment = @comments[at]
  if comment.reading is some(reading) { return reading is :reopens }

  @parties.is_complaint(comment)
    or (found.evidence is :helper_confirmed
      and comment.author == @comments[found.at].author
      and comment.intent.is_relapse)
}

pub type Verdict = solved(Finding) | reopened(canceled: Finding, complaint: Size) | unresolved

pub fn Exchange.judge(self) -> Verdict {
  // Nothing but a check mark resolves a ticket at its request, and nothing does before that.
  claim if result is :solved(found) | :reopened(found, _) {
    found.at > @request or (found.at == @request and found.evidence is :check_mark)
  }

  // A ticket is solved if nothing cancels its finding, and else reopened by the first that does.
  claim if result is :solved(found) {
    found.at < @comments.size and @stands_until(found, @comments.size)
  }

  claim if result is :reopened(canceled, complaint) {
    canceled.at < complaint < @comments.size
      and @cancels(canceled, complaint)
      and @stands_until(canceled, complaint)
  }

  // The finding, canceled or not, is the last evidence that there is.
  claim if result is :solved(found) | :reopened(found, _) {
    @evidence_at(found.at) == found.evidence
      and every later in found.at + 1..@comments.size { @evidence_at(later) is none }
  }

  claim (result is :unresolved) == every at in @request..@comments.size { @evidence_at(at) is none }

  found = @last_finding() else return :unresolved
  for at in found.at + 1..@comments.size {
    if @cancels(found, at) { return :reopened(found, at) }
  }

  :solved(found)
}

spec fn Exchange.stands_until(self, found: Finding, end: Int) -> Bool {
  every later in found.at + 1..end { not @cancels(found, later) }
}

fn Exchange.last_finding(self) -> Finding? {
  for at in reverse @request..@comments.size {
    if @evidence_at(at) is some(evidence) { return Finding { at, evidence } }
  }

  none
}

pub fn is_content(comment: Clues) -> Bool {
  intent = comment.intent
  not intent.complains() and (intent.confirms or intent.is_plain_thanks() or intent.is_social)
}
