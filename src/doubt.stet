// What makes a decision uncertain enough for a person to review it.

pub table Reason      | explanation: Str {
  close_call          | "It fits somewhere else nearly as well."
  unclear_request     | "It opened a ticket, but may not be asking for help."
  possible_request    | "It was left over, but may be about a problem."
  missing_parent      | "It replies to a message that isn't in the channel."
  possibly_solved     | "It may mean that the problem was solved, but isn't clear enough to count."
  unclear_resolution  | "The ticket counts as solved, but the requester may be saying otherwise."
  other_subject       | "It solved the ticket, but may be good news about something else."
  unclear_reopening   | "It canceled a resolution, but may not be a later complaint."
  trouble_after_fix   | "The ticket counts as solved, but someone else may still need help."
  complaint_elsewhere | "Its author's ticket counts as solved, but this may say otherwise."
}

// Where a message might go. In the report a ticket is given by its number, and elsewhere by its
// index.
pub type Place = ticket(Size) | new_ticket | leftovers

// `at` is the message's position in the channel.
pub data Doubt { at: Size, reason: Reason, alternatives: List<Place> = [] }

pub data Candidate { place: Place, points: Int }

pub data Choice { best: Candidate, rivals: List<Candidate> }

// Two places are too close to call if no more than this many points lie between them.
const margin = 5

// For claims: the places that were weighed for a message, and the one that it was given.
pub data Weighing { candidates: List<Candidate>, chosen: Candidate }

// Whether it's another place that scored more, or at most five points less.
pub spec fn Weighing.is_rival(self, other: Candidate) -> Bool {
  other.place != @chosen.place and other.points >= @chosen.points - 5
}

pub spec fn Weighing.is_close(self) -> Bool {
  any other in @candidates { @is_rival(other) }
}

// A leftover that a later message takes into a ticket no longer rests on its weighing.
pub spec fn Weighing.stands(self, is_left_over: Bool) -> Bool {
  is_left_over or @chosen.place is not :leftovers
}

pub spec fn has_close_call(doubts: [Doubt], at: Int) -> Bool {
  any doubt in doubts { doubt.at == at and doubt.reason is :close_call }
}

// Whether the message has a close call with this place as an alternative.
pub spec fn offers(doubts: [Doubt], at: Int, place: Place) -> Bool {
  any doubt in doubts {
    doubt.at == at and doubt.reason is :close_call and doubt.alternatives.has(place)
  }
}

// The last of several that tie is the best.
pub fn choose(candidates: [Candidate]) -> Choice {
  require not candidates.is_empty()
  claim candidates.has(result.best)
  claim every other in candidates { other.points <= result.best.points }

  // Every other place that comes close is owned up to.
  claim every other in candidates {
    result.rivals.has(other)
      == (other.place != result.best.place and result.best.points - other.points <= margin)
  }

  var best = candidates[0]
  for candidate in candidates {
    if candidate.points >= best.points { best = candidate }
  }

  rivals =
    candidates.filter(other => other.place != best.place and best.points - other.points <= margin)
  Choice { best, rivals }
}

test "a tie goes to the last candidate, and near misses are its rivals" {
  near = Candidate { place: :leftovers, points: 35 }
  far = Candidate { place: :ticket(0), points: 34 }
  tied = Candidate { place: :ticket(1), points: 40 }
  last = Candidate { place: :ticket(2), points: 40 }
  expect choose([near, far, tied, last]) == Choice { best: last, rivals: [near, tied] }
}
