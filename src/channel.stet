// The chat history that's read in: its messages, in the order that they were said.
import json { Json }
import time
import unicode

pub type Name = Text where not unicode.trim(it).is_empty(), "can't be blank"

// An emoji, by its name or as itself, and the people who put it on a message.
pub data Reaction { emoji: Text, by: List<Name> }

pub data Message {
  id: Name,
  time: time.Timestamp,
  author: Name,
  text: Text,
  mentions: List<Name> = [],
  reactions: List<Reaction> = [],
  reply_to: Name? = none,
}

pub Message is Json

pub data DuplicateId { id: Text }

pub spec fn is_in_time_order(messages: [Message]) -> Bool {
  every i in 0..messages.size {
    every j in i..messages.size { messages[i].time <= messages[j].time }
  }
}

pub spec fn has_unique_ids(messages: [Message]) -> Bool {
  every i in 0..messages.size {
    every j in 0..i { messages[i].id != messages[j].id }
  }
}

// The rest of the program refers to a message by its position in `messages`.
pub type Channel { pub readonly messages: List<Message> }
  claim is_in_time_order(@messages)
  claim has_unique_ids(@messages)

// Messages that have the same time stay in the order that they were given.
pub fn Channel.new(take messages: List<Message>) -> Channel {
  claim if succeeds { is_permutation(result.messages, old messages) }

  messages.sort_by(message => message.time)
  _ = positions_by_id(messages)
  Channel { messages }
}

fn positions_by_id(messages: [Message]) -> Map<Text, Size> {
  claim succeeds == has_unique_ids(messages)
  claim if succeeds {
    every at, message in messages { result.get(message.id) == at }
  }

  var positions = Map<Text, Size>()
  for at, message in messages {
    invariant every id, seen in positions { seen < at and messages[seen].id == id }
    invariant every seen in 0..at { positions.get(messages[seen].id) == seen }

    if positions.has(message.id) { fail DuplicateId { id: message.id } }
    positions[message.id] = at
  }

  positions
}
