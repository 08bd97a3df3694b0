// Checks generated moves against a slow model of their rules, which starts from the report without
// decisions and moves one message at a time.
import ./channel { Message }
import ./clues { find_clues }
import ./doubt { Reason }
import ./report { Report }
import ./review { ReviewItem }
import ./samples { decide, message }
import ./untangle { untangle }

table Line | text: Str {
  vpn      | "VPN won't connect"
  printer  | "PRN-12 is jammed"
  other    | "unrelated, my mouse is dead"
  unknown  | "the standing desk just blinks"
  question | "where are the expense forms?"
  on_it    | "on it"
  me_too   | "same here"
  works    | "works now"
  chatter  | "lunch?"
}

type Author = ann | bob | cy | raj
type Minute = Int where 0 <= it <= 30

// A parent may be missing, but a move's ids wrap around to messages that exist.
type Id = Int where 0 <= it <= 15

type Post { line: Line, author: Author, minute: Minute, parent: Id? }
type Move = join(Id, Id) | drop(Id) | open(Id)

// Three requests and a close call come first, so that there's always something to move.
fn channel_for(posts: [Post]) -> Channel {
  var messages: List<Message> = [
    message("0", 0, "ann", Line.vpn.text),
    message("1", 1, "bob", Line.printer.text),
    message("2", 1, "cy", Line.other.text),
    message("3", 2, "raj", Line.on_it.text),
  ]
  for at, post in posts {
    parent = post.parent.map(id => "{id}")
    messages.push(message("{at + 4}", post.minute, post.author.name, post.line.text, parent))
  }

  Channel(messages) catch _ { panic("the ids differ") }
}

fn thread_of(id: Text, messages: [Message]) -> Set<Text> {
  var ids = Set.of([copy id])
  for _ in messages {
    for each in messages {
      parent = each.reply_to else continue
      if ids.has(each.id) or ids.has(parent) { ids.extend([copy each.id, copy parent]) }
    }
  }

  ids
}

// Tickets are given by their numbers, and 0 stands for the leftovers.
type Model {
  messages: [Message],
  places: Map<Text, Int> = Map(),
  requests: Map<Int, Text> = Map(),
  highest: Int = 0,
  settled: Set<Text> = Set(),
}

fn Model.of(channel: Channel, guessed: Report) -> Model {
  var model = Model { messages: channel.messages, highest: guessed.tickets.size }
  for each in guessed.leftovers { model.places[each.id] = 0 }

  clues = find_clues(channel.messages, channel.people)
  for index, at in untangle(channel, clues, Set.of(guessed.staff)).requests {
    model.requests[index + 1] = channel.messages[at].id
    for each in guessed.tickets[index].comments { model.places[each.id] = index + 1 }
  }

  model
}

// `to` is none to open a ticket.
fn Model.move(edit self, id: Text, to: Int?) {
  thread = thread_of(id, @messages)
  @settled.add_all(thread)
  from = @places[id]
  holds_request = from != 0 and thread.has(@requests[from])
  if to is none and not holds_request { @highest += 1 }

  target = to else (if holds_request { from } else { @highest })
  if to is none { @requests[target] = id }
  if holds_request and target != from { _ = @requests.swap_remove(from) }
  for each in @messages {
    if thread.has(each.id) or (holds_request and @places[each.id] == from) {
      @places[each.id] = target
    }
  }
}

fn Model.messages_in(self, number: Int) -> List<Message> {
  @messages.filter(each => @places[each.id] == number)
}

fn is_about_place(reason: Reason) -> Bool {
  reason is :close_call | :unclear_request | :possible_request | :missing_parent
}

fn Model.item_after_moves(self, item: ReviewItem) -> ReviewItem? {
  if not is_about_place(item.reason) or @settled.has(item.message) { return none }

  place = @places[item.message]
  alternatives = item.alternatives.filter(other => match other {
    :ticket(number) => @requests.has(number) and number != place
    :leftovers => place != 0
    :new_ticket => true
  })

  if item.reason is :close_call and alternatives.is_empty() { return none }
  ReviewItem { ..item, ticket: if place == 0 { none } else { place }, alternatives }
}

fn Model.check(self, report: Report, guessed: Report) {
  expect report.staff == guessed.staff
  expect report.leftovers == @messages_in(0)
  expect report.tickets.map(ticket => ticket.number) == @requests.keys().sorted()
  for ticket in report.tickets {
    expect ticket.comments == @messages_in(ticket.number)
    expect ticket.comments.any(each => {
      each.id == @requests[ticket.number]
        and (each.author, each.time, each.text)
          == (ticket.requester, ticket.opened_at, ticket.title)
    })
  }

  expect report.review.filter(item => is_about_place(item.reason))
    == guessed.review.filter_map(item => @item_after_moves(item))
  for item in report.review { expect (item.ticket else 0) == @places[item.message] }
}

test "moves do just what the model says" (posts: List<Post>, moves: List<Move>, names_staff: Bool) {
  channel = channel_for(posts)
  staff: List<Text> = if names_staff { ["raj"] } else { [] }
  guessed = Report.of(channel, staff)
  count = channel.messages.size
  var model = Model.of(channel, guessed), script = List<Text>()
  for move in moves {
    :join(number, _) | :drop(number) | :open(number) = move
    id = "{number % count}"
    match move {
      :join(_, other) => {
        line = "{id} join {other % count}"
        to = model.places["{other % count}"]
        if to == 0 {
          expect Report.of(channel, staff, decide((script + [line]).join(";"))) fails Refusal {
            line: script.size + 1,
            problem: :joins_leftover("{other % count}"),
          }

          continue
        }

        script.push(line)
        model.move(id, to)
      }
      :drop(_) => {
        script.push("{id} drop")
        model.move(id, 0)
      }
      :open(_) => {
        script.push("{id} open")
        model.move(id, none)
      }
    }

    model.check(Report.of(channel, staff, decide(script.join(";"))), guessed)
  }
}
