// Sorts the messages into one pile for each ticket, and one for the leftovers.
import ./channel { Message, has_unique_ids }

// Each pile has the positions of its messages.
pub data Piles { tickets: List<List<Size>>, leftovers: List<Size> }

// Whether the pile has just the positions that are assigned to `place`, in rising order.
pub spec fn is_pile_of(pile: [Size], places: [Size?], place: Size?) -> Bool {
  (every at in pile { at < places.size and places[at] == place })
    and (every at in 0..places.size {
      if places[at] == place { pile.has(at) }
    })
    and is_rising(pile)
}

pub spec fn is_rising(pile: [Size]) -> Bool {
  every a in 0..pile.size {
    every b in a + 1..pile.size { pile[a] < pile[b] }
  }
}

pub fn Piles.of(places: [Size?], ticket_count: Size) -> Piles {
  claim result.tickets.size == ticket_count
  claim every place in places {
    if place is some(index) { index < ticket_count }
  }

  claim is_pile_of(result.leftovers, places, none)
  claim every index, pile in result.tickets { is_pile_of(pile, places, index) }

  var tickets = List.filled(ticket_count, List<Size>()), leftovers = List<Size>()
  for at, place in places {
    invariant every index, pile in tickets { is_pile_of(pile, places[..at], index) }

    if place is some(index) { tickets[index].push(at) } else { leftovers.push(at) }
  }

  Piles { tickets, leftovers }
}

// Whether `part` has only messages of the channel, unchanged, each once and in the channel's order.
pub spec fn is_excerpt(part: [Message], messages: [Message]) -> Bool {
  (every message in part { messages.has(message) }) and every a in 0..part.size {
    every b in a + 1..part.size {
      every i in 0..messages.size {
        every j in 0..messages.size {
          if part[a] == messages[i] and part[b] == messages[j] { i < j }
        }
      }
    }
  }
}

// Whether `part` is the excerpt that has just the messages that are assigned to `place`.
pub spec fn is_excerpt_for(
  part: [Message],
  messages: [Message],
  places: [Size?],
  place: Size?,
) -> Bool {
  is_excerpt(part, messages)
    and every at, message in messages { part.has(message) == (places[at] == place) }
}

pub fn pick(messages: [Message], pile: [Size]) -> List<Message> {
  proved require has_unique_ids(messages)
  proved require is_rising(pile), every at in pile { at < messages.size }
  claim is_excerpt(result, messages)
  claim every at, message in messages { result.has(message) == pile.has(at) }

  pile.map(at => messages[at])
}
