// A mention counts the same, whatever the person is called.
import ./channel { Channel, Message }
import ./report { Report }
import ./samples { message }

// Returns a line for each ticket, with its comments and how it ended, and then the items for
// review.
fn outline(messages: [Message], staff: [Text]) -> List<Text> {
  report = Report.of(Channel(messages), staff)
  report.tickets.map(each => "{each.comments.map(comment => comment.id).join(" ")}: {each.outcome}")
    + report.review.map(item => "{item.message}: {item.reason}")
}

test "a condition or a question after a full name doesn't solve a ticket" {
  messages = [
    message("1", 0, "Ann Lee", "VPN won't connect"),
    message("2", 3, "Raj Patel", "@Ann Lee try the new client"),
    message("3", 20, "Raj Patel", "@Ann Lee if that works, you're all set"),
    message("4", 40, "Ann Lee", "@Raj Patel is this resolved yet"),
  ]
  expect outline(messages, ["Raj Patel"]) == ["1 2 3 4: answered"]
}

test "a name may have initials, commas and brackets" {
  messages = [
    message("1", 0, "Ann J. Lee", "VPN won't connect"),
    message("2", 4, "Hart, Bob (Sales)", "Excel keeps crashing"),
    message("3", 8, "cy", "PRN-12 is jammed"),
    message("4", 20, "raj", "@Ann J. Lee fixed"),
    message("5", 22, "raj", "@Hart, Bob (Sales) try safe mode"),
  ]
  expect outline(messages, ["raj"]) == ["1 4: solved", "2 5: answered", "3: unanswered"]
}

test "the longest name wins, in any case, and none of it is read as a word" {
  messages = [
    message("1", 0, "Ann May", "VPN won't connect"),
    message("2", 8, "Ann", "PRN-12 is jammed"),
    message("3", 20, "raj", "@ann may fixed"),
    message("4", 25, "raj", "@Ann try a restart"),
  ]
  expect outline(messages, ["raj"]) == ["1 3: solved", "2 4: answered"]
}
