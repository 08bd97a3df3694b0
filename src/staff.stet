// Works out who is on the help desk, from who answers other people's requests.
import ./clues { Clues }
import ./outcome { is_helpful }
import ./people { Person }
import ./untangle { Assignment }

// Answering once only makes someone a kind colleague.
const tickets_to_count = 2

// Over the years everyone answers a few times, so the staff also have to have answered at least
// this fraction of what the busiest helper did.
const share_of_busiest = 20

// Returns those who answered in several of other people's tickets, and did that more than twice as
// often as they asked for help.
pub fn infer_staff(clues: [Clues], assignment: Assignment) -> Set<Person> {
  var asked = Map<Person, Int>(), helped = Map<Person, Set<Size>>()
  for at in assignment.requests {
    if clues[at].intent.is_request() { asked.increment(clues[at].author) }
  }

  for at, comment in clues {
    ticket = assignment.places[at] else continue
    if is_helpful(comment) and comment.author != clues[assignment.requests[ticket]].author {
      _ = helped.get_or_insert(comment.author, Set()).add(ticket)
    }
  }

  busiest = helped.map((_, tickets) => tickets.size).max() else return Set()
  needed = max(tickets_to_count, busiest / share_of_busiest)
  helped.retain(
    (name, tickets) => tickets.size >= needed and tickets.size > 2 * (asked.get(name) else 0)
  )
  Set.of(helped.keys())
}
