// Finds the few conversations that are worth weighing for a message, so that the time that a
// message takes doesn't grow with the length of the history.
import ./clues { Clues }
import ./people { Person }

// How many conversations are remembered for the channel, and for each person, device and topic.
pub const length = 12

type Key = channel | person(Person) | subject(Text) | requester(Person)

// Each list has the indexes of conversations, with the last one that was active at the end.
pub type Shortlist { recent: Map<Key, List<Size>> = Map() }

pub fn Shortlist.new() -> Shortlist { Shortlist {} }

fn keys_of(clues: Clues) -> List<Key> {
  var keys: List<Key> = [:channel, :person(clues.author)]
  for name in clues.addressed + clues.reacted { keys.push(:person(name)) }
  for keyword in clues.subject.keywords() { keys.push(:subject(keyword)) }
  keys
}

pub fn Shortlist.note(edit self, conversation: Size, clues: Clues) {
  for key in keys_of(clues) { @remember(key, conversation) }
}

// A person's own tickets have a list of their own, so that those they help with can't crowd out
// the one that they may still complain about.
pub fn Shortlist.note_request(edit self, conversation: Size, requester: Person) {
  @remember(:requester(requester), conversation)
}

fn Shortlist.remember(edit self, key: Key, conversation: Size) {
  edit recent = @recent.get_or_insert(key, [])
  recent.retain(other => other != conversation)
  recent.push(conversation)
  if recent.size > length { _ = recent.remove(0) }
}

pub fn Shortlist.candidates(self, clues: Clues) -> List<Size> {
  var candidates = List<Size>()
  for key in keys_of(clues) {
    if @recent.get(key) is some(recent) { candidates.extend(recent) }
  }

  if @recent.get(:requester(clues.author)) is some(own) { candidates.extend(own) }

  candidates.sort()
  candidates.dedup()
  candidates
}
