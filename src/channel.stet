// The chat history that's read in: its messages, in the order that they were said.
import graph
import json { Json }
import time
import unicode
import ./clues { Person, is_named_in, person }

pub type Name = Text where not unicode.trim(it).is_empty(), "can't be blank"

// An emoji, by its name or as itself, and the people who put it on a message.
pub data Reaction { emoji: Text, by: List<Name> }

pub data Message {
  id: Name,
  time: time.Timestamp,
  author: Name,
  text: Text,
  mentions: List<Name> = [],
  reactions: List<Reaction> = [],
  reply_to: Name? = none,
}

pub Message is Json

pub fn Message.is_from(self, people: Set<Person>) -> Bool {
  not people.is_empty() and people.has(person(@author))
}

pub data DuplicateId { id: Text }

pub spec fn is_in_time_order(messages: [Message]) -> Bool {
  every i in 0..messages.size {
    every j in i..messages.size { messages[i].time <= messages[j].time }
  }
}

// Whether they're in time order, and any with the same time are in the order of `given`.
pub spec fn is_in_order_said(messages: [Message], given: [Message]) -> Bool {
  every j in 0..messages.size {
    every i in 0..j {
      messages[i].time <= messages[j].time
        and if messages[i].time == messages[j].time {
          appears_before(given, messages[i], messages[j])
        }
    }
  }
}

pub spec fn has_unique_ids(messages: [Message]) -> Bool {
  every i in 0..messages.size {
    every j in 0..i { messages[i].id != messages[j].id }
  }
}

pub spec fn is_reply_to(reply: Message, parent: Message) -> Bool { reply.reply_to == parent.id }

// The rest of the program refers to a message by its position in `messages`.
pub type Channel {
  pub readonly messages: List<Message>,
  pub readonly bots: Set<Person>,
  // A thread is a group of messages that reply links connect. For each message, this has the
  // position of its thread's start. That's the first message that isn't a bot's, if there is one.
  pub readonly threads: List<Size>,
  positions: Map<Text, Size>,
}
  claim is_in_time_order(@messages)
  claim has_unique_ids(@messages)
  claim keeps_replies_together(@messages, @threads)
  claim every id, at in @positions { at < @messages.size and @messages[at].id == id }
  claim are_starts(@threads, @messages, @bots)

spec fn are_starts(threads: [Size], messages: [Message], bots: Set<Person>) -> Bool {
  threads.size == messages.size and every at, thread in threads {
    thread < threads.size
      and threads[thread] == thread
      and (messages[at].is_from(bots) or (thread <= at and not messages[thread].is_from(bots)))
  }
}

pub spec fn keeps_replies_together<T: Exact>(messages: [Message], groups: [T]) -> Bool {
  groups.size == messages.size and every i in 0..messages.size {
    every j in 0..messages.size {
      if is_reply_to(messages[i], messages[j]) { groups[i] == groups[j] }
    }
  }
}

// Messages that have the same time stay in the order that they were given.
pub fn Channel.new(take messages: List<Message>, bot_names: [Text] = []) -> Channel {
  claim succeeds == has_unique_ids(old messages)
  claim if succeeds { is_permutation(result.messages, old messages) }
  claim if succeeds { is_in_order_said(result.messages, old messages) }
  claim if succeeds {
    every who: Person { result.bots.has(who) == is_named_in(bot_names, who) }
  }

  messages.sort_by(message => message.time)
  positions = positions_by_id(messages)
  bots = Set.of(bot_names.map(name => person(name)))
  threads = start_at_people(find_threads(messages, positions, bots), messages, bots)
  Channel { messages, bots, threads, positions }
}

pub fn Channel.is_from_bot(self, at: Size) -> Bool { @messages[at].is_from(@bots) }

pub fn Channel.position_of(self, id: Str) -> Size? {
  claim if result is some(at) { at < @messages.size and @messages[at].id == id }

  @positions.get(id)
}

// Whether the message replies to one that isn't in the channel, such as one that was deleted.
pub fn Channel.lacks_parent(self, message: Message) -> Bool {
  message.reply_to is some(parent) and not @positions.has(parent)
}

fn positions_by_id(messages: [Message]) -> Map<Text, Size> {
  claim succeeds == has_unique_ids(messages)
  claim if succeeds {
    every at, message in messages { result.get(message.id) == at }
  }

  claim if succeeds {
    every id, at in result { at < messages.size and messages[at].id == id }
  }

  var positions = Map<Text, Size>()
  for at, message in messages {
    invariant every id, seen in positions { seen < at and messages[seen].id == id }
    invariant every seen in 0..at { positions.get(messages[seen].id) == seen }

    if positions.has(message.id) { fail DuplicateId { id: message.id } }
    positions[message.id] = at
  }

  positions
}

// Returns the first message in each one's thread. Links may point forward or form a loop, since
// clocks and exports aren't always right.
fn find_threads(messages: [Message], positions: Map<Text, Size>, bots: Set<Person>) -> List<Size> {
  proved require every at, message in messages { positions.get(message.id) == at }
  claim keeps_replies_together(messages, result)
  claim every at, thread in result { thread <= at and result[thread] == thread }

  // The first reply to a missing parent stands in for it, so that people's replies stay together.
  var threads = graph.UnionFind.new(), stand_ins = Map<Text, Size>()
  for at, message in messages {
    invariant every i in 0..at {
      every j in 0..messages.size {
        if is_reply_to(messages[i], messages[j]) {
          threads.smallest_in_set(i) == threads.smallest_in_set(j)
        }
      }
    }

    parent_id = message.reply_to else continue
    if message.is_from(bots) and not positions.has(parent_id) { continue }

    parent = positions.get(parent_id) else stand_ins.get_or_insert(parent_id, at)
    _ = threads.union(at, parent)
  }

  threads.labels(messages.size)
}

// Given the first message in each one's thread, returns the thread's start.
fn start_at_people(firsts: [Size], messages: [Message], bots: Set<Person>) -> List<Size> {
  proved require keeps_replies_together(messages, firsts)
  proved require every at, first in firsts { first <= at and firsts[first] == first }
  claim keeps_replies_together(messages, result), are_starts(result, messages, bots)

  var starts = List.filled_by(firsts.size, at => at)
  for at, message in reverse messages {
    if not message.is_from(bots) { starts[firsts[at]] = at }
  }

  firsts.map(first => starts[first])
}
