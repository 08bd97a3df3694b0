// Carries out the reviewer's moves, starting from the places that were guessed.
part mover

import graph
import ./channel { Channel, keeps_replies_together }
import ./decisions { Decision, Refusal, has_moves, standing_readings }
import ./doubt { Doubt, Place, has_close_call }
import ./piles { is_rising }
import ./untangle { Assignment, is_other_place }

// Where everything ends up. It only has the tickets that are left, and refers to them by index.
pub data Layout {
  // For each message, its ticket, or none if it's left over.
  places: List<Size?>,
  // For each ticket, the position of its request, and its number in the report.
  requests: List<Size>,
  numbers: List<Size>,
  // The reviewer opened the tickets whose numbers are above this.
  highest_guessed: Size,
  // The doubts about places that the moves haven't settled.
  doubts: List<Doubt>,
}

// Whether a move names a message of this thread.
pub spec fn is_moved(thread: Size, channel: Channel, decisions: [Decision]) -> Bool {
  any decision in decisions {
    decision.is_move() and any at, message in channel.messages {
      message.id == decision.message and channel.threads[at] == thread
    }
  }
}

// Whether no move names the message's thread, or that of its guessed ticket's request.
pub spec fn is_left_alone(
  at: Int,
  channel: Channel,
  guessed: Assignment,
  decisions: [Decision],
) -> Bool {
  not is_moved(channel.threads[at], channel, decisions)
    and if guessed.places[at] is some(ticket) {
      not is_moved(channel.threads[guessed.requests[ticket]], channel, decisions)
    }
}

// Whether the message is in the place that was guessed as `place`.
pub spec fn Layout.has_in(self, at: Int, place: Size?) -> Bool {
  if @places[at] is some(index) {
    place is some(ticket) and @numbers[index] == ticket + 1
  } else {
    place is none
  }
}

spec fn Layout.has_ticket(self, guessed: Int) -> Bool {
  opaque
  any number in @numbers { number == guessed + 1 }
}

// Whether a guessed place is still there, and isn't where the message is.
pub spec fn Layout.could_take(self, at: Int, other: Place) -> Bool {
  match other {
    :ticket(ticket) => @has_ticket(ticket) and not @has_in(at, ticket)
    :new_ticket => true
    :leftovers => @places[at] is not none
  }
}

// Whether the messages and the tickets that no move bears on are as they were guessed.
pub spec fn Layout.keeps_the_rest(
  self,
  channel: Channel,
  guessed: Assignment,
  decisions: [Decision],
) -> Bool {
  (every at, place in guessed.places {
    if is_left_alone(at, channel, guessed, decisions) { @has_in(at, place) }
  })
    and every ticket, request in guessed.requests {
      is_moved(channel.threads[request], channel, decisions) or @has_ticket(ticket)
    }
}

pub proof fn changes_nothing_without_moves(
  layout: Layout,
  channel: Channel,
  guessed: Assignment,
  decisions: [Decision],
) {
  require guessed.fits(channel.threads), layout.places.size == guessed.places.size
  require every place in layout.places {
    if place is some(index) { index < layout.numbers.size }
  }

  require layout.keeps_the_rest(channel, guessed, decisions)
  claim if not has_moves(decisions) {
    every at, place in guessed.places {
      not is_moved(channel.threads[at], channel, decisions)
        and layout.has_in(at, place)
        and every other: Place {
          if is_other_place(other, place, guessed.requests.size) { layout.could_take(at, other) }
        }
    }
  }
}

spec fn are_peoples(requests: [Size], channel: Channel) -> Bool {
  every at in requests { at < channel.messages.size and not channel.is_from_bot[at] }
}

// Fails at the first decision that has an unknown id, joins a leftover or opens a bot's message.
pub fn Layout.of(channel: Channel, guessed: Assignment, decisions: [Decision]) -> Layout {
  proved require guessed.fits(channel.threads), are_peoples(guessed.requests, channel)
  claim if decisions.is_empty() { succeeds }
  claim if succeeds { are_peoples(result.requests, channel) }
  claim if succeeds { keeps_replies_together(channel.messages, result.places) }
  claim if succeeds {
    result.numbers.size == result.requests.size and is_rising(result.numbers)
  }

  claim if succeeds {
    every place in result.places {
      if place is some(index) { index < result.numbers.size }
    }
  }

  claim if succeeds { result.keeps_the_rest(channel, guessed, decisions) }
  claim if succeeds {
    every doubt in guessed.doubts {
      if doubt.at < channel.threads.size
          and doubt.reason is :close_call
          and not is_moved(channel.threads[doubt.at], channel, decisions) {
        every other in doubt.alternatives {
          if result.could_take(doubt.at, other) { has_close_call(result.doubts, doubt.at) }
        }
      }
    }
  }

  (mover, settled) = make_moves(channel, guessed, decisions)
  Remaining { indexes, requests, numbers } = Remaining.of(mover.requests)
  places = mover.places().map(place => indexes[try place])
  doubts = guessed.doubts
    .filter(doubt => not settled.has(channel.threads[doubt.at]))
    .filter_map(doubt => what_remains(doubt, places[doubt.at], indexes))
  Layout { places, requests, numbers, highest_guessed: guessed.requests.size, doubts }
}

// Also returns the threads that the moves name.
fn make_moves(channel: Channel, guessed: Assignment, decisions: [Decision]) -> (Mover, Set<Size>) {
  proved require guessed.fits(channel.threads), are_peoples(guessed.requests, channel)
  claim if decisions.is_empty() { succeeds }
  claim if succeeds { result.0.has_only_peoples_requests(channel) }
  claim if succeeds {
    result.0.threads == channel.threads and result.0.keeps(guessed, result.1)
  }

  claim if succeeds {
    every thread in result.1 { is_moved(thread, channel, decisions) }
  }

  var mover = Mover(channel.threads, guessed), settled = Set<Size>()
  for decision in decisions {
    invariant mover.threads == channel.threads and mover.keeps(guessed, settled)
    invariant mover.has_only_peoples_requests(channel)
    invariant every thread in settled { is_moved(thread, channel, decisions) }

    at = decision.find(decision.message, channel)
    match decision.action {
      :join(join) => {
        ticket = mover.place_of(decision.find(join.other, channel))
          else fail Refusal { line: decision.line, problem: :joins_leftover(join.other) }
        mover.move(at, ticket)
      }
      :drop => mover.move(at, none)
      :open if channel.is_from_bot[at] => {
        fail Refusal { line: decision.line, problem: :opened_by_bot(decision.message) }
      }
      :open => mover.open(at)
      :solves | :reopens | :neither | :seen(_) => continue
    }

    _ = settled.add(channel.threads[at])
  }

  (mover, settled)
}

spec fn Mover.has_only_peoples_requests(self, channel: Channel) -> Bool {
  every request in @requests {
    if request is some(at) { at < channel.messages.size and not channel.is_from_bot[at] }
  }
}

// Whether all is as it was guessed, but for these threads and the tickets whose requests they hold.
spec fn Mover.keeps(self, guessed: Assignment, settled: Set<Size>) -> Bool {
  guessed.requests.size <= @requests.size
    and (every ticket, request in guessed.requests {
      settled.has(@threads[request]) or @requests[ticket] == request
    })
    and every at, place in guessed.places {
      settled.has(@threads[at])
        or (place is some(ticket) and settled.has(@threads[guessed.requests[ticket]]))
        or @place(at) == place
    }
}

// The tickets that are left. `indexes` has each ticket's index among them, or none if it's gone.
type Remaining { indexes: List<Size?> = [], requests: List<Size> = [], numbers: List<Size> = [] }

spec fn Remaining.is_of(self, all: [Size?]) -> Bool {
  @indexes.size == all.size
    and @requests.size == @numbers.size
    and is_rising(@numbers)
    and (every index, number in @numbers {
      1 <= number <= all.size and @indexes[number - 1] == index
    })
    and every ticket, place in @indexes {
      if place is some(index) {
        index < @numbers.size and @numbers[index] == ticket + 1
      } else {
        all[ticket] is none
      }
    }
}

fn Remaining.of(requests: [Size?]) -> Remaining {
  claim result.is_of(requests)
  claim every at in result.requests { requests.has(at) }

  var remaining = Remaining {}
  for ticket, request in requests {
    remaining.indexes.push(if request is none { none } else { remaining.numbers.size })
    if request is some(at) {
      remaining.requests.push(at)
      remaining.numbers.push(ticket + 1)
    }
  }

  remaining
}

// Only a comment that comes after its ticket's request can solve or reopen it.
pub fn Layout.check_readings(self, channel: Channel, decisions: [Decision]) {
  claim if decisions.is_empty() { succeeds }

  for decision in standing_readings(decisions).values().sorted_by(each => each.line) {
    at = decision.find(decision.message, channel)
    is_comment = @places[at] is some(ticket) and @requests[ticket] < at
    if decision.action is not :neither and not is_comment {
      fail Refusal { line: decision.line, problem: :not_a_comment(decision.message) }
    }
  }
}

// Returns the doubt with just the alternatives that are still open to a message in this place.
fn what_remains(doubt: Doubt, place: Size?, indexes: [Size?]) -> Doubt? {
  here: Place = if place is some(index) { :ticket(index) } else { :leftovers }
  alternatives = doubt.alternatives
    .filter_map(other => if other is :ticket(old_index) {
      Place.ticket(try indexes[old_index])
    } else {
      other
    })
    .filter(other => other != here)
  if doubt.reason is :close_call and alternatives.is_empty() { return none }
  Doubt { ..doubt, alternatives }
}
