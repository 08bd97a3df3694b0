// Works out all that doesn't depend on the reviewer's decisions.
import ./channel { Channel }
import ./clues { Clues, find_clues }
import ./people { Person, person }
import ./roster { Roster }
import ./staff { infer_staff }
import ./untangle { Assignment, untangle }

// What each message means, who the staff are, and where each message belongs.
pub data Guesses { clues: List<Clues>, roster: Roster, assignment: Assignment }

pub fn Guesses.of(channel: Channel, staff_names: [Text]) -> Guesses {
  clues = find_clues(channel.messages, channel.people, channel.bots)
  roster = Roster(channel.people, find_staff(staff_names, channel, clues))
  assignment = untangle(channel, clues, roster.staff)
  Guesses { clues, roster, assignment }
}

// If the user names nobody, a first pass with no staff shows who does the answering.
fn find_staff(named: [Text], channel: Channel, clues: [Clues]) -> Set<Person> {
  if named.is_empty() { return infer_staff(clues, untangle(channel, clues, Set())) }
  Set.of(named.map(name => person(name)))
}
