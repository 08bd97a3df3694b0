// The chat history that's read in: its messages, in the order that they were said.
import graph
import json { Json }
import time
import unicode
import ./people { People, Person, is_named_in, person }

pub type Name = Text where not unicode.trim(it).is_empty(), "can't be blank"

// An emoji, by its name or as itself, and the people who put it on a message.
pub data Reaction { emoji: Text, by: List<Name> }

pub data Message {
  id: Name,
  time: time.Timestamp,
  author: Name,
  text: Text,
  mentions: List<Name> = [],
  reactions: List<Reaction> = [],
  reply_to: Name? = none,
}

pub Message is Json

pub data DuplicateId { id: Text }

pub spec fn is_in_time_order(messages: [Message]) -> Bool {
  every i in 0..messages.size {
    every j in i..messages.size { messages[i].time <= messages[j].time }
  }
}

// Whether they're in time order, and any with the same time are in the order of `given`.
pub spec fn is_in_order_said(messages: [Message], given: [Message]) -> Bool {
  every j in 0..messages.size {
    every i in 0..j {
      messages[i].time <= messages[j].time
        and if messages[i].time == messages[j].time {
          appears_before(given, messages[i], messages[j])
        }
    }
  }
}

pub spec fn has_unique_ids(messages: [Message]) -> Bool {
  every i in 0..messages.size {
    every j in 0..i { messages[i].id != messages[j].id }
  }
}

pub spec fn is_reply_to(reply: Message, parent: Message) -> Bool { reply.reply_to == parent.id }

// The rest of the program refers to a message by its position in `messages`.
pub type Channel {
  pub readonly messages: List<Message>,
  pub readonly people: People,
  pub readonly bots: Set<Person>,
  pub readonly is_from_bot: List<Bool>,  // for each message
  // A thread is a group of messages that reply links connect. For each message, this has the
  // position of its thread's start. That's the first message that isn't a bot's, if there is one.
  pub readonly threads: List<Size>,
  positions: Map<Text, Size>,
}
  claim is_in_time_order(@messages)
  claim has_unique_ids(@messages)
  claim keeps_replies_together(@messages, @threads)
  claim every id, at in @positions { at < @messages.size and @messages[at].id == id }
  claim @is_from_bot.size == @messages.size and are_starts(@threads, @is_from_bot)
  claim every at, message in @messages { @is_from_bot[at] == @bots.has(person(message.author)) }
  claim every who, name in @people.names { person(name) == who and not @bots.has(who) }
  claim every at, message in @messages {
    @is_from_bot[at] or @people.names.has(person(message.author))
  }

spec fn are_starts(threads: [Size], is_from_bot: [Bool]) -> Bool {
  threads.size == is_from_bot.size and every at, thread in threads {
    thread < threads.size
      and threads[thread] == thread
      and (is_from_bot[at] or (thread <= at and not is_from_bot[thread]))
  }
}

pub spec fn keeps_replies_together<T: Exact>(messages: [Message], groups: [T]) -> Bool {
  groups.size == messages.size and every i in 0..messages.size {
    every j in 0..messages.size {
      if is_reply_to(messages[i], messages[j]) { groups[i] == groups[j] }
    }
  }
}

// Messages that have the same time stay in the order that they were given.
pub fn Channel.new(take messages: List<Message>, bot_names: [Text] = []) -> Channel {
  claim succeeds == has_unique_ids(old messages)
  claim if succeeds { is_permutation(result.messages, old messages) }
  claim if succeeds { is_in_order_said(result.messages, old messages) }
  claim if succeeds {
    every who: Person { result.bots.has(who) == is_named_in(bot_names, who) }
  }

  messages.sort_by(message => message.time)
  positions = positions_by_id(messages)
  bots = Set.of(bot_names.map(name => person(name)))
  is_from_bot = messages.map(message => not bots.is_empty() and bots.has(person(message.author)))
  threads = start_at_people(find_threads(messages, positions, is_from_bot), is_from_bot)
  people = People(find_people(messages, bots))
  Channel { messages, people, bots, is_from_bot, threads, positions }
}

pub fn Channel.position_of(self, id: Str) -> Size? {
  claim if result is some(at) { at < @messages.size and @messages[at].id == id }

  @positions.get(id)
}

// Whether the message replies to one that isn't in the channel, such as one that was deleted.
pub fn Channel.lacks_parent(self, message: Message) -> Bool {
  message.reply_to is some(parent) and not @positions.has(parent)
}

pub fn Channel.replies_to_bot(self, message: Message) -> Bool {
  message.reply_to is some(parent) and @positions.get(parent) is some(at) and @is_from_bot[at]
}

// Everyone who wrote or reacted in the channel, with their name as it was first spelled. It's as if
// the bots had done neither.
pub fn find_people(messages: [Message], bots: Set<Person> = Set()) -> Map<Person, Text> {
  claim every who, name in result { person(name) == who and not bots.has(who) }
  claim every message in messages {
    bots.has(person(message.author)) or result.has(person(message.author))
  }

  var people = Map<Person, Text>()
  for message in messages {
    author = person(message.author)
    if bots.has(author) { continue }

    _ = people.get_or_insert(author, message.author)
    for reaction in message.reactions {
      for name in reaction.by {
        who = person(name)
        if not bots.has(who) { _ = people.get_or_insert(who, name) }
      }
    }
  }

  people
}

fn positions_by_id(messages: [Message]) -> Map<Text, Size> {
  claim succeeds == has_unique_ids(messages)
  claim if succeeds {
    every at, message in messages { result.get(message.id) == at }
  }

  claim if succeeds {
    every id, at in result { at < messages.size and messages[at].id == id }
  }

  var positions = Map<Text, Size>()
  for at, message in messages {
    invariant every id, seen in positions { seen < at and messages[seen].id == id }
    invariant every seen in 0..at { positions.get(messages[seen].id) == seen }

    if positions.has(message.id) { fail DuplicateId { id: message.id } }
    positions[message.id] = at
  }

  positions
}

// Returns the first message in each one's thread. Links may point forward or form a loop, since
// clocks and exports aren't always right.
fn find_threads(
  messages: [Message],
  positions: Map<Text, Size>,
  is_from_bot: [Bool],
) -> List<Size> {
  proved require every at, message in messages { positions.get(message.id) == at }
  claim keeps_replies_together(messages, result)
  claim every at, thread in result { thread <= at and result[thread] == thread }

  // The first reply to a missing parent stands in for it, so that people's replies stay together.
  var threads = graph.UnionFind.new(), stand_ins = Map<Text, Size>()
  for at, message in messages {
    invariant every i in 0..at {
      every j in 0..messages.size {
        if is_reply_to(messages[i], messages[j]) {
          threads.smallest_in_set(i) == threads.smallest_in_set(j)
        }
      }
    }

    parent_id = message.reply_to else continue
    if is_from_bot[at] and not positions.has(parent_id) { continue }

    parent = positions.get(parent_id) else stand_ins.get_or_insert(parent_id, at)
    _ = threads.union(at, parent)
  }

  threads.labels(messages.size)
}

// Given the first message in each one's thread, returns the thread's start.
fn start_at_people(firsts: [Size], is_from_bot: [Bool]) -> List<Size> {
  proved require firsts.size == is_from_bot.size
  proved require every at, first in firsts { first <= at and firsts[first] == first }
  claim are_starts(result, is_from_bot)
  claim every at, first in firsts { result[at] == result[first] }

  var starts = List.filled_by(firsts.size, at => at)
  for at, is_bots in reverse is_from_bot {
    invariant every first, start in starts {
      start < firsts.size and firsts[start] == firsts[first]
    }

    invariant every done in at..firsts.size {
      start = starts[firsts[done]]
      is_from_bot[done] or (start <= done and not is_from_bot[start])
    }

    if not is_bots { starts[firsts[at]] = at }
  }

  firsts.map(first => starts[first])
}
