// Decides which ticket each message belongs to.
import ./channel { Channel, keeps_replies_together }
import ./clues { Clues, Person }
import ./conversation { Conversation, points_to_join }
import ./shortlist { Shortlist }

pub data Assignment {
  // For each message, the index of its ticket, or none if it's left over.
  places: List<Size?>,
  // For each ticket, the position of the message that asked for help.
  requests: List<Size>,
}

// It places whole threads, so no guess can part a reply from its parent.
pub fn untangle(channel: Channel, clues: [Clues], staff: Set<Person>) -> Assignment {
  claim keeps_replies_together(channel.messages, result.places)

  var untangler = Untangler { channel, clues, staff }
  for at in 0..channel.messages.size { untangler.place(at) }
  Assignment {
    places: channel.threads.map(thread => untangler.ticket_of_thread.get(thread)),
    requests: untangler.conversations.map(conversation => conversation.request),
  }
}

type Untangler {
  channel: read Channel,
  clues: [Clues],
  staff: read Set<Person>,
  conversations: List<Conversation> = [],  // one for each ticket
  ticket_of_thread: Map<Size, Size> = Map(),
  shortlist: Shortlist = Shortlist.new(),
}

fn Untangler.time_of(self, at: Size) -> Moment { @channel.messages[at].time.moment() }

fn Untangler.place(edit self, at: Size) {
  thread = @channel.threads[at]
  if @ticket_of_thread.get(thread) is some(ticket) { return @add(at, ticket) }

  // A reply to chatter is chatter too, unless it has enough in it to move its whole thread.
  clues = @clues[at]
  if thread != at and not has_substance(clues) { return }

  if @best_fit(at) is some(ticket) {
    @add(at, ticket)
  } else if opens_ticket(clues, @staff.has(clues.author)) {
    _ = @open(at)
  }
}

// Of two that fit equally well, it takes the newer ticket.
fn Untangler.best_fit(self, at: Size) -> Size? {
  fits = @shortlist.candidates(@clues[at]).filter_map(ticket => {
    (try @conversations[ticket].fit(@clues[at], @time_of(at), @staff), ticket)
  })

  (points, best) = try fits.max()
  if points >= points_to_join { best } else { none }
}

fn Untangler.open(edit self, request: Size) -> Size {
  ticket = @conversations.size
  @conversations.push(Conversation(request, @clues[request].author, @time_of(request)))
  @add(request, ticket)
  ticket
}

fn Untangler.add(edit self, at: Size, ticket: Size) {
  @ticket_of_thread[@channel.threads[at]] = ticket
  @conversations[ticket].add(@clues[at], @time_of(at), @staff)
  @shortlist.note(ticket, @clues[at])
}

fn has_substance(clues: Clues) -> Bool {
  clues.intent.is_request() or clues.intent.recurs or clues.subject.is_technical()
}

// Whether a message that fits no conversation starts one.
fn opens_ticket(clues: Clues, is_staff: Bool) -> Bool {
  intent = clues.intent
  is_technical = clues.subject.is_technical()
  if intent.is_request() {
    return not intent.is_social or (is_technical and not is_staff)
  }

  if is_staff or not is_technical { return false }

  // Trouble has more wordings than any list, as in "my screen has gone purple".
  intent.complains() or not (intent.is_social or intent.confirms or intent.advises)
}
