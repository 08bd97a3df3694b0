// What a reviewer has decided about the report. Each decision is one line of a file.
import format { Flat }
import json { Json }
import ./channel { Channel }
import ./doubt { Reason }

pub data Join { other: Text }
pub data Seen { reason: Reason }

pub type Action = join(Join) | drop | open | solves | reopens | neither | seen(Seen)

pub Join is Json { other as "with" }
pub Action is Json { tag = :member("do") }

// `message` is an id, and `line` is where the decision stands in its file.
pub data Decision { line: Int, message: Text, action: Action }

data Fields is Json { message: Text, action: Flat<Action> }

// A decision that can't be carried out.
pub data Refusal { line: Int, problem: Problem }

pub type Problem =
  | malformed(Text)
  | unknown_id(Text)
  | joins_leftover(Text)
  | opened_by_bot(Text)
  | not_a_comment(Text)

pub fn Refusal.explanation(self) -> Text {
  "line {@line}: " + match @problem {
    :malformed(why) => why
    :unknown_id(id) => "no message has the id {json.quote(id)}"
    :joins_leftover(id) => "{json.quote(id)} is left over, so it has no ticket to join"
    :opened_by_bot(id) => "{json.quote(id)} is a bot's message, so it can't open a ticket"
    :not_a_comment(id) =>
      "{json.quote(id)} can't solve or reopen a ticket, since it doesn't end up after a request"
  }
}

pub fn Decision.parse(line: Int, text: [u8]) -> Decision {
  fields = json.decode<Fields>(text) catch e { fail Refusal { line, problem: :malformed("{e}") } }
  Decision { line, message: fields.message, action: fields.action.value }
}

pub spec fn Decision.is_move(self) -> Bool { @action is :join(_) | :drop | :open }

pub spec fn has_moves(decisions: [Decision]) -> Bool {
  any decision in decisions { decision.is_move() }
}

// Returns the position of a message that the decision names.
pub fn Decision.find(self, id: Str, channel: Channel) -> Size {
  channel.position_of(id) else fail Refusal { line: @line, problem: :unknown_id(id) }
}

pub spec fn has_seen(decisions: [Decision], id: Text, reason: Reason) -> Bool {
  any decision in decisions {
    decision.message == id and decision.action is :seen(seen) and seen.reason == reason
  }
}

// Returns the id and the reason of each item that the reviewer has seen.
pub fn seen_items(decisions: [Decision]) -> Set<(Text, Reason)> {
  claim every (id, reason) in result { has_seen(decisions, id, reason) }

  var items = Set<(Text, Reason)>()
  for decision in decisions {
    if decision.action is :seen(seen) { _ = items.add((decision.message, seen.reason)) }
  }

  items
}

// What the reviewer says that a message, with its check marks, does to its ticket's outcome.
pub type Reading = solves | reopens | neither

pub table reading_in(action: Action) -> Reading? {
  :solves  => :solves
  :reopens => :reopens
  :neither => :neither
  _        => none
}

// The last reading that's given to the message with this id.
pub spec fn reading_of(id: Text, decisions: [Decision]) -> Reading? {
  opaque
  last = decisions.last() else return none
  if last.message == id {
    if last.action is :solves { return :solves }
    if last.action is :reopens { return :reopens }
    if last.action is :neither { return :neither }
  }

  reading_of(id, decisions[..decisions.size - 1])
}

spec fn are_standing(standing: Map<Text, Decision>, decisions: [Decision]) -> Bool {
  every id: Text {
    reading_of(id, decisions)
      == if standing.get(id) is some(last) { reading_in(last.action) } else { none }
  }
}

// Returns the last decision that gives each message a reading, by the message's id.
pub fn standing_readings(decisions: [Decision]) -> Map<Text, Decision> {
  claim are_standing(result, decisions)
  claim if decisions.is_empty() { result.is_empty() }

  var standing = Map<Text, Decision>()
  for at, decision in decisions {
    invariant are_standing(standing, decisions[..at])

    if reading_in(decision.action) is not none { standing[decision.message] = decision }
  }

  standing
}
