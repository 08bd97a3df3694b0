import ./samples { message }

test "messages are put in time order, and ties keep the order that they came in" {
  channel = Channel([
    message("late", 5, "ann", ""),
    message("z", 1, "ann", ""),
    message("a", 1, "bob", ""),
    message("early", 0, "bob", ""),
  ])
  expect channel.messages.map(each => each.id).join(" ") == "early z a late"
}

test "two messages can't have the same id" {
  expect Channel([message("a", 0, "ann", "x"), message("a", 9, "bob", "y")]) fails DuplicateId {
    id: "a",
  }
}
