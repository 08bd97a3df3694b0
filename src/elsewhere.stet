// Finds what a requester said outside their solved ticket that may show that it isn't solved.
import ./channel { Channel, Message }
import ./chatter { without_chatter }
import ./clues { Clues }
import ./conversation { follow_up_limit }
import ./doubt { Doubt }
import ./moves { Layout }
import ./outcome { is_content }
import ./people { People, Person, person }
import ./shortlist
import ./subject { Subject }
import ./ticket { Ticket }

// A solved ticket, from its resolution on.
type Watch { ticket: Size, until: Moment, is_reviewers: Bool, has_heard_more: Bool = false }

// `layout` and `piles` say where each message went, and which went to each ticket.
pub fn find_complaints_elsewhere(
  channel: Channel,
  clues: [Clues],
  staff: Set<Person>,
  tickets: [Ticket],
  layout: Layout,
  piles: [List<Size>],
) -> List<Doubt> {
  messages = channel.messages
  var doubts = List<Doubt>(), watches = Map<Person, List<Watch>>()
  var subjects = Subjects { clues, piles }
  for at, message in messages {
    said = clues[at]
    place = layout.places[at]
    if said.reading is none and edit watches.get(said.author) is some(own) {
      is_complaint_to_others = said.intent.complains()
        and place is some(index)
        and person(tickets[index].requester) != said.author
      is_loose = place is none and (message.reply_to is none or channel.replies_to_bot(message))
      var newest: Size? = none
      for edit watch in own {
        if place == watch.ticket or message.time.moment() > watch.until { continue }

        is_first =
          not watch.has_heard_more and not is_small_talk(said, message.text, channel.people)
        if not (is_first or is_complaint_to_others) { continue }
        if subjects.is_about_other_thing(said, place, watch.ticket) { continue }

        if is_first { watch.has_heard_more = true }
        if is_complaint_to_others or is_loose { newest = max(newest else 0, watch.ticket) }
      }

      if newest is some(index) {
        doubts.push(Doubt { at, reason: :complaint_elsewhere, alternatives: [:ticket(index)] })
      }
    }

    if place is some(index) and is_solved_at(tickets[index], message) {
      requester = person(tickets[index].requester)
      if not staff.has(requester) {
        last = piles[index].last_where(each => clues[each].counts()) else panic("a request counts")
        until = messages[last].time.moment() + follow_up_limit
        start_watch(edit watches.get_or_insert(requester, []), index, until, layout)
      }
    }
  }

  doubts
}

fn is_solved_at(ticket: Ticket, comment: Message) -> Bool {
  ticket.outcome is :solved and ticket.resolution is some(found) and found.message == comment.id
}

// Keeps the requester's newest few. Those that the reviewer opened have high numbers however old
// they are, so they're counted apart, and go by their requests.
fn start_watch(edit watches: List<Watch>, index: Size, until: Moment, layout: Layout) {
  is_reviewers = layout.numbers[index] > layout.highest_guessed
  watches.push(Watch { ticket: index, until, is_reviewers })

  alike = watches.filter(watch => watch.is_reviewers == is_reviewers).map(watch => watch.ticket)
  if alike.size > shortlist.length {
    oldest = alike.min_by(each => if is_reviewers { layout.requests[each] } else { each })
    watches.retain(watch => watch.ticket != oldest)
  }
}

// Chatter, thanks or good news. "The coffee machine is broken" is chatter, but "FYI, nope" isn't.
fn is_small_talk(clues: Clues, text: Str, people: People) -> Bool {
  if not clues.intent.complains() { return is_content(clues) }
  clues.intent.is_social and without_chatter(clues, text, people).intent.is_social
}

// What tickets are about. Each answer is kept, since a ticket may be very long.
type Subjects {
  clues: [Clues],
  piles: [List<Size>],
  of_ticket: Map<Size, Subject> = Map(),
  differences: Map<(Size, Size), Bool> = Map(),
}

// A message that names no device or kind of thing is about the ticket that it's in, if any.
fn Subjects.is_about_other_thing(edit self, said: Clues, place: Size?, solved: Size) -> Bool {
  if said.subject.is_technical() {
    @load(solved)
    return said.subject.differs_from(@of_ticket[solved])
  }

  host = place else return false
  if @differences.get((host, solved)) is some(known) { return known }

  @load(host)
  @load(solved)
  (smaller, larger) = if @of_ticket[host].size() <= @of_ticket[solved].size() {
    (host, solved)
  } else {
    (solved, host)
  }

  differs = @of_ticket[smaller].differs_from(@of_ticket[larger])
  @differences[(host, solved)] = differs
  differs
}

fn Subjects.load(edit self, ticket: Size) {
  if @of_ticket.has(ticket) { return }

  var subject = Subject.empty()
  for at in @piles[ticket] { subject.add(@clues[at].subject) }
  @of_ticket[ticket] = subject
}
