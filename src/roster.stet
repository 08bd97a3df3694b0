// Which of the people in the channel work on the help desk.
import ./people { People, Person, is_named_in, person }

pub type Roster { pub readonly staff: Set<Person>, pub readonly staff_names: List<Text> }
  // The staff that the report shows are just those who are treated as staff.
  claim every who: Person { @staff.has(who) == is_named_in(@staff_names, who) }

// Leaves out any of the staff who never appear in the channel, and so any bot.
pub fn Roster.new(people: People, staff: Set<Person>) -> Roster {
  proved require every who, name in people.names { person(name) == who }
  claim every who in result.staff { people.names.has(who) }
  claim every name in result.staff_names { staff.has(person(name)) }
  claim every who in staff {
    if people.names.has(who) { is_named_in(result.staff_names, who) }
  }

  staff_names = people.names.filter((who, _) => staff.has(who)).values()
  Roster { staff: Set.of(staff_names.map(name => person(name))), staff_names }
}
