import ./channel { Reaction }
import ./samples { message }

test "only other people in the channel count as addressed, and each once" {
  messages = [
    message("1", 0, "Ann Lee", ""),
    message("2", 1, "bob", ""),
    Message { ..message("3", 2, "Raj", "ok, @Bob @bob @raj @here"), mentions: ["@ann lee"] },
  ]
  clues = find_clues(messages, find_people(messages))[2]
  expect clues.author == "raj" and clues.addressed == ["ann lee", "bob"]
}

test "a check mark is known by its name or as itself" {
  reactions: List<Reaction> = [
    Reaction { emoji: "eyes", by: ["Mei"] },
    Reaction { emoji: ":white_check_mark:", by: ["raj"] },
    Reaction { emoji: "✔\u{fe0f}", by: ["bob"] },
  ]
  messages = [Message { ..message("1", 0, "ann", ""), reactions }]
  people = find_people(messages)
  clues = find_clues(messages, people)[0]
  expect clues.reacted == ["mei", "raj", "bob"] and clues.checked_by == ["raj", "bob"]
  expect people["mei"] == "Mei"
}

test "a name is the same in any case, and with a leading @ or spaces around it" {
  expect person(each("Ann", "@ANN", " @ann ")) == "ann"
}
