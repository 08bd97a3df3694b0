import ./channel { Reaction, find_people }
import ./samples { message }

test "only other people in the channel count as addressed, and each once" {
  messages = [
    message("1", 0, "Ann Lee", ""),
    message("2", 1, "bob", ""),
    Message { ..message("3", 2, "Raj", "ok, @Bob @bob @raj @here"), mentions: ["@ann lee"] },
  ]
  clues = find_clues(messages, People(find_people(messages)))[2]
  expect clues.author == "raj" and clues.addressed == ["ann lee", "bob"]
}

test "a check mark is known by its name or as itself" {
  reactions: List<Reaction> = [
    Reaction { emoji: "eyes", by: ["Mei"] },
    Reaction { emoji: ":white_check_mark:", by: ["raj"] },
    Reaction { emoji: "✔\u{fe0f}", by: ["bob"] },
  ]
  messages = [Message { ..message("1", 0, "ann", ""), reactions }]
  people = People(find_people(messages))
  clues = find_clues(messages, people)[0]
  expect clues.reacted == ["mei", "raj", "bob"] and clues.checked_by == ["raj", "bob"]
  expect people.names["mei"] == "Mei"
}

test "an @name counts wherever it stands, and leaves the words around it" {
  name = each("Ann", "Ann Lee", "Ann van Lee", "ann.lee", "o'brien", "ann#1234", "ann@corp.example")
  authors: List<Text> = ["Ann", "Ann Lee", name, "raj"]
  people = People(find_people(authors.map(author => message(author, 0, author, ""))))
  for before in ["", "hi ", "cc:", "(", "<", "*", "\"", "thanks,", "@raj/"] {
    for after in [" ", ",", ", ", ":", "!", "> ", "* ", "\" ", "—", "'s "] {
      text = "{before}@{name}{after}crashed"
      clues = Clues.of(message("1", 0, "raj", text), people)
      expect (text, clues.addressed, clues.intent.reports_trouble) == (text, [person(name)], true)
    }
  }
}

test "an @ in an address or a link names nobody" {
  text = each("mail bob@ann", "see https://wiki.example/@ann")
  people = People(find_people([message("1", 0, "ann", "")]))
  expect Clues.of(message("2", 0, "raj", text), people).addressed == []
}
