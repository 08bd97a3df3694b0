import ./samples { message }

test "messages are put in time order, and ties keep the order that they came in" {
  channel = Channel([
    message("late", 5, "ann", ""),
    message("z", 1, "ann", ""),
    message("a", 1, "bob", ""),
    message("early", 0, "bob", ""),
  ])
  expect channel.messages.map(each => each.id).join(" ") == "early z a late"
}

test "two messages can't have the same id" {
  expect Channel([message("a", 0, "ann", "x"), message("a", 9, "bob", "y")]) fails DuplicateId {
    id: "a",
  }
}

test "a chain of replies is one thread" {
  channel = Channel([
    message("a", 0, "ann", ""),
    message("b", 1, "bob", ""),
    message("c", 2, "raj", "", reply_to: "a"),
    message("d", 3, "ann", "", reply_to: "c"),
  ])
  expect channel.threads == [0, 1, 0, 0]
}

test "a reply may be dated before its parent, or be part of a loop" {
  channel = Channel([
    message("a", 0, "ann", "", reply_to: "c"),
    message("b", 1, "bob", "", reply_to: "b"),
    message("c", 2, "raj", "", reply_to: "d"),
    message("d", 3, "ann", "", reply_to: "a"),
  ])
  expect channel.threads == [0, 1, 0, 0]
}

test "replies to the same missing parent stay together" {
  channel = Channel([
    message("a", 0, "ann", "", reply_to: "deleted"),
    message("b", 1, "bob", "", reply_to: "also deleted"),
    message("c", 2, "raj", "", reply_to: "deleted"),
    message("d", 3, "raj", "", reply_to: "b"),
  ])
  expect channel.threads == [0, 1, 0, 1]
  expect channel.messages.map(each => channel.lacks_parent(each)) == [true, true, true, false]
}
