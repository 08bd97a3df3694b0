// The places while the moves are being made, and what one move does to them.
part of moves

// A ticket here is its number less one, even once others have gone.
// Nothing visits a ticket's messages to move it, since a huge one may be moved again and again.
type Mover {
  threads: [Size],
  // For each thread, at its first message, the ticket that it was last put in.
  put_in: List<Size?>,
  // Tickets that were joined make up a set. For the first in each set, `heirs` has the place where
  // the messages of all of them now are.
  joined: graph.UnionFind,
  heirs: List<Size?>,
  // For each ticket, the position of its request, or none if the ticket is gone.
  requests: List<Size?>,
}
  claim @put_in.size == @threads.size and @heirs.size == @requests.size
  claim every thread in @threads { thread < @threads.size }
  claim every place in @put_in {
    if place is some(ticket) { ticket < @requests.size }
  }
  claim every request in @requests {
    if request is some(at) { at < @threads.size }
  }
  claim every ticket: Int {
    first = @joined.smallest_in_set(ticket)
    if 0 <= ticket < @requests.size { 0 <= first < @requests.size } else { first == ticket }
  }

  // A ticket that's left is its own heir, and it's the only heir in its set.
  claim every ticket, request in @requests {
    if request is not none { @heir_of(ticket) == ticket }
  }

  claim every ticket in 0..@requests.size {
    if @heir_of(ticket) is some(heir) {
      @has_ticket(heir) and @joined.smallest_in_set(heir) == @joined.smallest_in_set(ticket)
    }
  }

spec fn Mover.has_ticket(self, ticket: Int) -> Bool {
  0 <= ticket < @requests.size and @requests[ticket] is not none
}

spec fn Mover.heir_of(self, ticket: Int) -> Size? { @heirs[@joined.smallest_in_set(ticket)] }

spec fn Mover.place(self, at: Int) -> Size? {
  if @put_in[@threads[at]] is some(ticket) { @heir_of(ticket) } else { none }
}

// Whether the message at `at` is in a ticket whose request is in this thread.
spec fn Mover.is_asked_in(self, at: Int, thread: Size) -> Bool {
  @place(at) is some(ticket) and @requests[ticket] is some(request) and @threads[request] == thread
}

spec fn Mover.is_same_as(self, other: Mover) -> Bool {
  @threads == other.threads
    and @put_in == other.put_in
    and @heirs == other.heirs
    and @requests == other.requests
    and every ticket: Int {
      @joined.smallest_in_set(ticket) == other.joined.smallest_in_set(ticket)
    }
}

fn Mover.new(threads: [Size], guessed: Assignment) -> Mover {
  proved require guessed.fits(threads)
  claim result.threads == threads and result.requests.size == guessed.requests.size
  claim every at in 0..threads.size { result.place(at) == guessed.places[at] }
  claim every ticket, at in guessed.requests { result.requests[ticket] == at }

  Mover {
    threads,
    put_in: guessed.places,
    joined: graph.UnionFind.new(),
    heirs: List.filled_by(guessed.requests.size, ticket => some(ticket)),
    requests: guessed.requests.map(at => some(at)),
  }
}

fn Mover.place_of(edit self, at: Size) -> Size? {
  claim result == @place(at), @is_same_as(old self)

  ticket = try @put_in[@threads[at]]
  @heirs[@joined.find(ticket)]
}

fn Mover.places(self) -> List<Size?> {
  claim result.size == @threads.size
  claim every at in 0..@threads.size { result[at] == @place(at) }

  firsts = @joined.labels(@heirs.size)
  @threads.map(thread => @heirs[firsts[try @put_in[thread]]])
}

// Returns the ticket whose request is in this message's thread, if there is one.
fn Mover.ticket_asked_in(edit self, at: Size) -> Size? {
  claim @is_same_as(old self)
  claim result == if @is_asked_in(at, @threads[at]) { @place(at) } else { none }

  ticket = try @place_of(at)
  request = @requests[ticket] else panic("a ticket that's gone has no messages")
  if @threads[request] == @threads[at] { ticket } else { none }
}

fn Mover.move(edit self, at: Size, to: Size?) {
  proved require at < @threads.size, if to is some(ticket) { @has_ticket(ticket) }
  claim @threads == old @threads and @requests.size == old @requests.size

  // The thread moves, and so does the ticket whose request is in it, but nothing else.
  spec takes_ticket = (old self).is_asked_in(at, (old @threads)[at])
  claim every each, thread in @threads {
    goes =
      thread == @threads[at] or (takes_ticket and (old self).place(each) == (old self).place(at))
    @place(each) == if goes { to } else { (old self).place(each) }
  }

  claim every ticket, request in old @requests {
    is_gone = takes_ticket and (old self).place(at) == ticket and to != ticket
    @requests[ticket] == if is_gone { none } else { request }
  }

  ticket = @ticket_asked_in(at) else {
    @put_in[@threads[at]] = to
    return
  }

  if to == ticket { return }
  if to is some(other) { _ = @joined.union(ticket, other) }
  first = @joined.find(ticket)
  @heirs[first] = to
  @requests[ticket] = none
}

fn Mover.open(edit self, at: Size) {
  proved require at < @threads.size
  claim @threads == old @threads and @requests.size >= old @requests.size

  // Only the thread moves, to a ticket that's never been used, and only if it has no request in it.
  spec is_new = not (old self).is_asked_in(at, (old @threads)[at])
  claim every each, thread in @threads {
    @place(each)
      == if is_new and thread == @threads[at] { old @requests.size } else { (old self).place(each) }
  }

  claim @place(at) is some(ticket) and @requests[ticket] == at
  claim every ticket, request in old @requests {
    @place(at) == ticket or @requests[ticket] == request
  }

  claim every request in @requests { request == at or (old @requests).has(request) }

  if @ticket_asked_in(at) is some(ticket) {
    @requests[ticket] = at
  } else {
    @put_in[@threads[at]] = @requests.size
    @heirs.push(@requests.size)
    @requests.push(at)
  }
}
