// How names are compared, everyone in the channel, and which of their names a text starts with.
import unicode

// A name in the form that's used to compare it, so that "Ann" and "@ann" are one person.
pub type Person = Text

pub fn person(name: Str) -> Person { unicode.name_key(name.trim().trim_prefix("@")) }

// Whether one of the names is this person's.
pub spec fn is_named_in(names: [Text], who: Person) -> Bool {
  any name in names { person(name) == who }
}

// The names are also kept as a tree of their characters, so that finding one takes no longer in a
// channel with many people. Node 0 is its root.
pub type People {
  pub readonly names: Map<Person, Text>,  // as each was first spelled
  children: Map<(Size, Char), Size>,
  named_at: Map<Size, Person>,
}

pub fn People.new(take names: Map<Person, Text> = Map()) -> People {
  claim identical(result.names, old names)

  var children = Map<(Size, Char), Size>(), named_at = Map<Size, Person>()
  for who, _ in names {
    var node: Size = 0, is_after_gap = false
    for c in who.chars {
      if not (is_gap(c) and is_after_gap) {
        next = children.size + 1
        node = children.get_or_insert((node, label(c)), next)
      }

      is_after_gap = is_gap(c)
    }

    _ = named_at.get_or_insert(node, who)
  }

  People { names, children, named_at }
}

// Any run of these matches any other.
fn is_gap(c: Char) -> Bool { c.is_space() and c != '\n' }

fn label(c: Char) -> Char {
  if is_gap(c) { ' ' } else { c }
}

// Returns who has the longest name that the text starts with, and how much of the text that takes.
// The text is in a Person's form, and `may_follow` judges what comes after a name.
pub fn People.longest_in(self, text: Str, may_follow: fn(Str) -> Bool) -> (Person, Size)? {
  var longest: (Size, Size)? = none, node: Size = 0, is_after_gap = false
  for (at, c) in unicode.char_indices(text) {
    if is_gap(c) and is_after_gap { continue }

    is_after_gap = is_gap(c)
    node = @children.get((node, label(c))) else break
    end = at + c.utf8_size()
    if @named_at.has(node) and may_follow(text[end..]) { longest = (node, end) }
  }

  (found, size) = try longest

  // Two names may differ in nothing but their gaps.
  who: Str = if @names.has(text[..size]) { text[..size] } else { @named_at[found] }
  (who, size)
}
