// Gathers all that one message reveals about where it belongs and what it means.
import unicode
import ./channel { Message }
import ./decisions { Decision, Reading, reading_in, reading_of, standing_readings }
import ./intent { Intent }
import ./subject { Subject }
import ./wording { Wording, word_set }

// A name in the form that's used to compare it, so that "Ann" and "@ann" are one person.
pub type Person = Text

pub fn person(name: Str) -> Person { unicode.name_key(name.trim().trim_prefix("@")) }

// Whether one of the names is this person's.
pub spec fn is_named_in(names: [Text], who: Person) -> Bool {
  any name in names { person(name) == who }
}

// Everyone who wrote or reacted in the channel, with their name as it was first spelled.
pub fn find_people(messages: [Message]) -> Map<Person, Text> {
  claim every who, name in result { person(name) == who }
  claim every message in messages { result.has(person(message.author)) }

  var people = Map<Person, Text>()
  for message in messages {
    _ = people.get_or_insert(person(message.author), message.author)
    for reaction in message.reactions {
      for name in reaction.by { _ = people.get_or_insert(person(name), name) }
    }
  }

  people
}

const check_marks: Set<Text> = word_set(
  "white_check_mark heavy_check_mark ballot_box_with_check check done resolved solved ✅ ✔ ☑"
)

fn is_check_mark(emoji: Str) -> Bool {
  // Some keyboards add a variation selector to an emoji.
  check_marks.has(emoji.trim_chars(":").trim_suffix("\u{fe0f}"))
}

pub data Clues {
  author: Person,
  addressed: List<Person>,
  reacted: List<Person>,
  checked_by: List<Person>,  // those whose reaction is a check mark
  subject: Subject,
  intent: Intent,
  reading: Reading? = none,  // the reviewer's, which is only added once the places are guessed
}

pub fn Clues.of(message: Message, people: Map<Person, Text>) -> Clues {
  claim result.are_of(message)

  wording = Wording.of(message.text)
  author = person(message.author)
  names = message.mentions.map(name => person(name))
    + wording.names.map(name => longest_known(name, people))
  Clues {
    author,
    addressed: Set.of(names.filter(name => name != author and people.has(name))).keys(),
    reacted: message.reactions.flat_map(reaction => reaction.by.map(name => person(name))),
    checked_by: who_checked(message),
    subject: Subject.of(wording),
    intent: Intent.of(wording),
  }
}

// Drops words from the end until it's someone's name, or only one is left.
fn longest_known(words: Str, people: Map<Person, Text>) -> Person {
  if people.has(words) { return words }
  (shorter, some(_)) = words.cut_last(' ') else return words
  longest_known(shorter, people)
}

fn who_checked(message: Message) -> List<Person> {
  claim every who in result { is_checked_by(message, who) }
  claim every reaction in message.reactions {
    if is_check_mark(reaction.emoji) {
      every name in reaction.by { result.has(person(name)) }
    }
  }

  var people = List<Person>()
  for reaction in message.reactions {
    if is_check_mark(reaction.emoji) { people += reaction.by.map(name => person(name)) }
  }

  people
}

// The claims about outcomes use this to speak of a comment's own text.
pub fn intent_of(text: Str) -> Intent { Intent.of(Wording.of(text)) }

pub spec fn Clues.are_of(self, message: Message) -> Bool {
  @author == person(message.author)
    and @intent == intent_of(message.text)
    and every who: Person { @checked_by.has(who) == is_checked_by(message, who) }
}

pub spec fn is_checked_by(message: Message, who: Person) -> Bool {
  any reaction in message.reactions {
    is_check_mark(reaction.emoji) and is_named_in(reaction.by, who)
  }
}

pub spec fn are_clues_of(clues: [Clues], messages: [Message]) -> Bool {
  clues.size == messages.size and every at, message in messages { clues[at].are_of(message) }
}

pub fn find_clues(messages: [Message], people: Map<Person, Text>) -> List<Clues> {
  claim are_clues_of(result, messages)

  var clues = List<Clues>()
  for message in messages { clues.push(Clues.of(message, people)) }

  clues
}

pub spec fn have_readings(clues: [Clues], messages: [Message], decisions: [Decision]) -> Bool {
  clues.size == messages.size
    and every at, message in messages { clues[at].reading == reading_of(message.id, decisions) }
}

pub fn with_readings(
  take clues: List<Clues>,
  messages: [Message],
  decisions: [Decision],
) -> List<Clues> {
  proved require are_clues_of(clues, messages)
  claim are_clues_of(result, messages), have_readings(result, messages, decisions)

  standing = standing_readings(decisions)
  for at, message in messages {
    clues[at].reading = if standing.get(message.id) is some(last) {
      reading_in(last.action)
    } else {
      none
    }
  }

  clues
}
