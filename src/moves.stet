// Carries out the reviewer's moves, starting from the places that were guessed.
import graph
import ./channel { Channel }
import ./decisions { Decision, Readings, Refusal }
import ./doubt { Doubt, Place }
import ./untangle { Assignment }

// Where everything ends up. It only has the tickets that are left, and refers to them by index.
pub data Layout {
  // For each message, its ticket, or none if it's left over.
  places: List<Size?>,
  // For each ticket, the position of its request, and its number in the report.
  requests: List<Size>,
  numbers: List<Size>,
  // The reviewer opened the tickets whose numbers are above this.
  highest_guessed: Size,
  // The doubts about places that the moves haven't settled.
  doubts: List<Doubt>,
}

// Fails at the first decision that has an unknown id, or that joins a leftover.
pub fn Layout.of(channel: Channel, guessed: Assignment, decisions: [Decision]) -> Layout {
  var mover = Mover(channel.threads, guessed), settled = Set<Size>()
  for decision in decisions {
    at = decision.find(decision.message, channel)
    match decision.action {
      :join(join) => {
        ticket = mover.place_of(decision.find(join.other, channel))
          else fail Refusal { line: decision.line, problem: :joins_leftover(join.other) }
        mover.move(at, ticket)
      }
      :drop => mover.move(at, none)
      :open => mover.open(at)
      :solves | :reopens | :neither | :seen(_) => continue
    }

    _ = settled.add(channel.threads[at])
  }

  var indexes = List<Size?>(), requests = List<Size>(), numbers = List<Size>()
  for ticket, request in mover.requests {
    indexes.push(if request is none { none } else { requests.size })
    if request is some(at) {
      requests.push(at)
      numbers.push(ticket + 1)
    }
  }

  places = mover.places().map(place => indexes[try place])
  doubts = guessed.doubts
    .filter(doubt => not settled.has(channel.threads[doubt.at]))
    .filter_map(doubt => what_remains(doubt, places[doubt.at], indexes))
  Layout { places, requests, numbers, highest_guessed: guessed.requests.size, doubts }
}

// Only a comment that comes after its ticket's request can solve or reopen it.
pub fn Layout.check_readings(self, channel: Channel, readings: Readings) {
  for decision in readings.standing.values().sorted_by(each => each.line) {
    at = decision.find(decision.message, channel)
    is_comment = @places[at] is some(ticket) and @requests[ticket] < at
    if decision.action is not :neither and not is_comment {
      fail Refusal { line: decision.line, problem: :not_a_comment(decision.message) }
    }
  }
}

// Returns the doubt with just the alternatives that are still open to a message in this place.
// `indexes` has each ticket's index in the layout, or none if it's gone.
fn what_remains(doubt: Doubt, place: Size?, indexes: [Size?]) -> Doubt? {
  here: Place = if place is some(index) { :ticket(index) } else { :leftovers }
  alternatives = doubt.alternatives
    .filter_map(other => if other is :ticket(old_index) {
      Place.ticket(try indexes[old_index])
    } else {
      other
    })
    .filter(other => other != here)
  if doubt.reason is :close_call and alternatives.is_empty() { return none }
  Doubt { ..doubt, alternatives }
}

// The places as they change. A ticket here is its number less one, even once others have gone.
// Nothing visits a ticket's messages to move it, since a huge one may be moved again and again.
type Mover {
  threads: [Size],
  // For each thread, at its first message, the ticket that it was last put in.
  put_in: List<Size?>,
  // Tickets that were joined make up a set. For the first in each set, `heirs` has the place where
  // the messages of all of them now are.
  joined: graph.UnionFind,
  heirs: List<Size?>,
  // For each ticket, the position of its request, or none if the ticket is gone.
  requests: List<Size?>,
}

fn Mover.new(threads: [Size], guessed: Assignment) -> Mover {
  Mover {
    threads,
    put_in: guessed.places,
    joined: graph.UnionFind.new(),
    heirs: List.filled_by(guessed.requests.size, ticket => some(ticket)),
    requests: guessed.requests.map(at => some(at)),
  }
}

fn Mover.place_of(edit self, at: Size) -> Size? {
  ticket = try @put_in[@threads[at]]
  @heirs[@joined.find(ticket)]
}

fn Mover.places(self) -> List<Size?> {
  firsts = @joined.labels(@heirs.size)
  @threads.map(thread => @heirs[firsts[try @put_in[thread]]])
}

// Returns the ticket whose request is in this message's thread, if there is one.
fn Mover.ticket_asked_in(edit self, at: Size) -> Size? {
  ticket = try @place_of(at)
  request = @requests[ticket] else panic("a ticket that's gone has no messages")
  if @threads[request] == @threads[at] { ticket } else { none }
}

fn Mover.move(edit self, at: Size, to: Size?) {
  ticket = @ticket_asked_in(at) else {
    @put_in[@threads[at]] = to
    return
  }

  if to == ticket { return }
  if to is some(other) { _ = @joined.union(ticket, other) }
  first = @joined.find(ticket)
  @heirs[first] = to
  @requests[ticket] = none
}

fn Mover.open(edit self, at: Size) {
  if @ticket_asked_in(at) is some(ticket) {
    @requests[ticket] = at
  } else {
    @put_in[@threads[at]] = @requests.size
    @heirs.push(@requests.size)
    @requests.push(at)
  }
}
