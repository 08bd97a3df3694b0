// The names in the channel, which of those people work on the help desk, and the bots.
import ./people { Person, is_named_in, person }

pub type Roster {
  pub readonly names: Map<Person, Text>,
  pub readonly staff: Set<Person>,
  pub readonly staff_names: List<Text>,
  pub readonly bots: Set<Person>,
}
  claim every who, name in @names { person(name) == who and not @bots.has(who) }
  claim every who in @staff { not @bots.has(who) }

  // The staff that the report shows are just those who are treated as staff.
  claim every who: Person { @staff.has(who) == is_named_in(@staff_names, who) }

// Leaves out any of the staff who never appear in the channel.
pub fn Roster.new(take names: Map<Person, Text>, staff: Set<Person>, bots: Set<Person>) -> Roster {
  proved require every who, name in names { person(name) == who and not bots.has(who) }
  claim identical(result.bots, bots)
  claim every name in result.staff_names { staff.has(person(name)) }
  claim every who in staff {
    if (old names).has(who) { is_named_in(result.staff_names, who) }
  }

  staff_names = names.filter((who, _) => staff.has(who)).values()
  Roster { names, staff: Set.of(staff_names.map(name => person(name))), staff_names, bots }
}
