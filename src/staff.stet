// Works out who is on the help desk, from who answers other people's requests.
import ./clues { Clues, Person }
import ./untangle { Assignment }

// Answering once only makes someone a kind colleague.
const tickets_to_count = 2

// Returns those who took part in several other people's tickets as a helper would, and did that
// more than twice as often as they asked for help.
pub fn infer_staff(clues: [Clues], assignment: Assignment) -> Set<Person> {
  var asked = Map<Person, Int>(), helped = Map<Person, Set<Size>>()
  for request in assignment.requests { asked.increment(clues[request].author) }

  for at, comment in clues {
    ticket = assignment.places[at] else continue
    intent = comment.intent
    is_helping = intent.advises or intent.completes or (intent.confirms and intent.is_final())
    if is_helping and comment.author != clues[assignment.requests[ticket]].author {
      _ = helped.get_or_insert(comment.author, Set()).add(ticket)
    }
  }

  helped.retain(
    (name, tickets) => tickets.size >= tickets_to_count
      and tickets.size > 2 * (asked.get(name) else 0)
  )
  Set.of(helped.keys())
}
