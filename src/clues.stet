// Gathers all that one message reveals about where it belongs and what it means.
import ./channel { Channel, Message }
import ./decisions { Decision, Reading, reading_in, reading_of, standing_readings }
import ./intent { Intent }
import ./people { People, Person, is_named_in, person }
import ./subject { Subject }
import ./wording { Wording, word_set }

const check_marks: Set<Text> = word_set(
  "white_check_mark heavy_check_mark ballot_box_with_check check done resolved solved ✅ ✔ ☑"
)

fn is_check_mark(emoji: Str) -> Bool {
  // Some keyboards add a variation selector to an emoji.
  check_marks.has(emoji.trim_chars(":").trim_suffix("\u{fe0f}"))
}

pub data Clues {
  author: Person,
  is_bot: Bool = false,
  addressed: List<Person> = [],
  reacted: List<Person> = [],
  checked_by: List<Person> = [],  // those whose reaction is a check mark
  subject: Subject,
  intent: Intent,
  reading: Reading? = none,  // the reviewer's, which is only added once the places are guessed
}

// A bot's message reveals nothing, and nor does a bot's reaction.
pub fn Clues.of(message: Message, people: People, bots: Set<Person> = Set()) -> Clues {
  claim result.are_of(message, people, bots)

  author = person(message.author)
  if bots.has(author) {
    return Clues { author, is_bot: true, subject: Subject.empty(), intent: Intent {} }
  }

  wording = Wording.of(message.text, people)
  names = message.mentions.map(name => person(name)) + wording.names
  Clues {
    author,
    addressed: Set.of(names.filter(name => name != author and people.names.has(name))).keys(),
    reacted: message.reactions
      .flat_map(reaction => reaction.by.map(name => person(name)))
      .filter(who => not bots.has(who)),
    checked_by: who_checked(message).filter(who => not bots.has(who)),
    subject: Subject.of(wording),
    intent: Intent.of(wording),
  }
}

// Whether it bears on its ticket. A bot's comment only does if the reviewer says so.
pub fn Clues.counts(self) -> Bool { not @is_bot or @reading is some(:solves | :reopens) }

fn who_checked(message: Message) -> List<Person> {
  claim every who in result { is_checked_by(message, who) }
  claim every reaction in message.reactions {
    if is_check_mark(reaction.emoji) {
      every name in reaction.by { result.has(person(name)) }
    }
  }

  var people = List<Person>()
  for reaction in message.reactions {
    if is_check_mark(reaction.emoji) { people += reaction.by.map(name => person(name)) }
  }

  people
}

// The claims about outcomes use this to speak of a comment's own text.
pub fn intent_of(text: Str, people: People) -> Intent { Intent.of(Wording.of(text, people)) }

pub spec fn Clues.are_of(self, message: Message, people: People, bots: Set<Person>) -> Bool {
  @author == person(message.author)
    and @is_bot == bots.has(@author)
    and (@is_bot or @intent == intent_of(message.text, people))
    and every who: Person {
      @checked_by.has(who) == (is_checked_by(message, who) and not @is_bot and not bots.has(who))
    }
}

pub spec fn is_checked_by(message: Message, who: Person) -> Bool {
  any reaction in message.reactions {
    is_check_mark(reaction.emoji) and is_named_in(reaction.by, who)
  }
}

pub spec fn are_clues_of(
  clues: [Clues],
  messages: [Message],
  people: People,
  bots: Set<Person>,
) -> Bool {
  clues.size == messages.size
    and every at, message in messages { clues[at].are_of(message, people, bots) }
}

pub fn find_clues(messages: [Message], people: People, bots: Set<Person> = Set()) -> List<Clues> {
  claim are_clues_of(result, messages, people, bots)

  var clues = List<Clues>()
  for message in messages { clues.push(Clues.of(message, people, bots)) }

  clues
}

pub spec fn have_readings(clues: [Clues], messages: [Message], decisions: [Decision]) -> Bool {
  clues.size == messages.size
    and every at, message in messages { clues[at].reading == reading_of(message.id, decisions) }
}

pub fn with_readings(
  take clues: List<Clues>,
  channel: Channel,
  decisions: [Decision],
) -> List<Clues> {
  proved require are_clues_of(clues, channel.messages, channel.people, channel.bots)
  claim are_clues_of(result, channel.messages, channel.people, channel.bots)
  claim have_readings(result, channel.messages, decisions)

  standing = standing_readings(decisions)
  for at, message in channel.messages {
    clues[at].reading = if standing.get(message.id) is some(last) {
      reading_in(last.action)
    } else {
      none
    }
  }

  clues
}
