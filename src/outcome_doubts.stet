// Finds the comments that make a ticket's outcome uncertain, with one function for each reason.
// `complaint_elsewhere` is about messages outside the ticket, so elsewhere.stet has that one.
import ./clues { Clues }
import ./doubt { Reason }
import ./outcome { Exchange, Finding, Parties, Verdict, is_content }
import ./subject { Subject }

// Returns the index of each doubtful comment, and the reason. A comment that has two reasons is
// listed for review in this order.
pub fn find_doubts(exchange: Exchange, verdict: Verdict) -> List<(Size, Reason)> {
  claim if verdict is :solved(found) {
    every at in found.at + 1..exchange.comments.size {
      if is_trouble_after_fix(exchange.parties, exchange.comments[at]) {
        result.has((at, :trouble_after_fix))
      }
    }
  }

  var doubts = List<(Size, Reason)>()
  if verdict is :solved(found) {
    if unclear_resolution(exchange, found) is some(at) { doubts.push((at, :unclear_resolution)) }
    if is_other_subject(exchange, found) { doubts.push((found.at, :other_subject)) }
    for at in found.at + 1..exchange.comments.size {
      if is_trouble_after_fix(exchange.parties, exchange.comments[at]) {
        doubts.push((at, :trouble_after_fix))
      }
    }
  } else {
    if verdict is :reopened(canceled, at) and is_unclear_reopening(exchange, canceled, at) {
      doubts.push((at, :unclear_reopening))
    }

    for at in possibly_solved(exchange, verdict) { doubts.push((at, :possibly_solved)) }
  }

  doubts
}

// Returns the requester's first comment, from the finding on, that doesn't sound content. The
// request itself is no reason for doubt.
fn unclear_resolution(exchange: Exchange, found: Finding) -> Size? {
  for at in max(found.at, exchange.request + 1)..exchange.comments.size {
    comment = exchange.comments[at]
    is_requesters = comment.author == exchange.parties.requester
    if is_requesters and comment.reading is none and not is_content(comment) { return at }
  }

  none
}

// Whether the good news may be for another person, or about something other than what the requester
// spoke of.
fn is_other_subject(exchange: Exchange, found: Finding) -> Bool {
  if found.evidence is :check_mark | :reviewer_confirmed { return false }

  news = exchange.comments[found.at]
  parties = exchange.parties
  mentions_bystander =
    news.addressed.any(name => name != parties.requester and not parties.is_helping(name))
  if found.evidence is :helper_confirmed and mentions_bystander { return true }
  if not news.intent.names_what_works { return false }

  var asked_about = Subject.empty()
  for comment in exchange.comments[exchange.request..found.at] {
    if comment.author == parties.requester { asked_about.add(comment.subject) }
  }

  news.subject.differs_from(asked_about)
}

// Takes a comment that comes after the finding, where a reply link may have kept it. The staff
// speak of trouble as they explain it, so theirs only counts if it's a relapse.
pub fn is_trouble_after_fix(parties: Parties, comment: Clues) -> Bool {
  intent = comment.intent
  comment.author != parties.requester
    and comment.reading is none
    and if parties.staff.has(comment.author) { intent.is_relapse } else { intent.needs_help() }
}

// Takes the comment that reopened the ticket.
fn is_unclear_reopening(exchange: Exchange, canceled: Finding, at: Size) -> Bool {
  if is_taking_back(exchange, at) { return true }

  // If the ticket's very last comment hints at success, that's listed as `possibly_solved` instead.
  complaint = exchange.comments[at]
  if complaint.reading is not none or hints_at_success(exchange, exchange.comments.size - 1) {
    return false
  }

  // Nobody can tell whether a check mark was added before the complaint or after it.
  intent = complaint.intent
  is_clear = (intent.reports_trouble or intent.recurs) and not intent.confirms
  not is_clear or canceled.evidence is :check_mark
}

// Takes the comment that reopened the ticket, and says if that was a helper's doing.
fn is_taking_back(exchange: Exchange, at: Size) -> Bool {
  comment = exchange.comments[at]
  comment.author != exchange.parties.requester and comment.reading is none
}

// Returns an unsolved ticket's last comment if it hints at success, and the last that was set aside
// for silence. A comment that's both is returned once.
fn possibly_solved(exchange: Exchange, verdict: Verdict) -> List<Size> {
  hint = closing_hint(exchange, verdict)
  var found = List<Size>()
  if hint is some(at) { found.push(at) }
  if last_set_aside(exchange) is some(at) and hint != at { found.push(at) }
  found
}

// Comments that are read as `neither` don't count as the last. One that takes a fix back is no
// hint, even if it says "the login is fixed, but it's still dropping".
fn closing_hint(exchange: Exchange, verdict: Verdict) -> Size? {
  last = try exchange.comments.find_last_where(comment => comment.reading != :neither)
  takes_back = verdict is :reopened(_, at) and at == last and is_taking_back(exchange, at)
  if hints_at_success(exchange, last) and not takes_back { last } else { none }
}

fn last_set_aside(exchange: Exchange) -> Size? {
  for at in reverse exchange.request..exchange.comments.size {
    if exchange.comments[at].reading is none and exchange.is_set_aside(at) { return at }
  }

  none
}

fn hints_at_success(exchange: Exchange, at: Size) -> Bool {
  comment = exchange.comments[at]
  if at <= exchange.request or comment.reading is not none { return false }

  intent = comment.intent
  parties = exchange.parties
  if comment.author == parties.requester { return intent.confirms or intent.is_plain_thanks() }
  parties.is_helping(comment.author) and (intent.confirms or intent.completes)
}
