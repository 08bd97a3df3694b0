import ./report { Report }
import ./samples { chat, decide }

// Returns the id and the reason of each item for review.
fn review(script: Str, decisions: Str) -> Text {
  Report.of(chat(script), ["raj"], decide(decisions)).review
    .map(item => "{item.message}:{item.reason}")
    .join(" ")
}

const vpn_advice = "a 0 ann | VPN won't connect\nb 2 raj >a | try the new client\n"

test "seen removes the item with that reason, and no other" {
  script = vpn_advice + "c 5 ann >a | works now\nd 1440 ann | where are the expense forms?"
  expect review(script, "") == "d:possible_request d:complaint_elsewhere"
  expect review(script, "d seen possible_request") == "d:complaint_elsewhere"
  expect review(script, "d seen complaint_elsewhere") == "d:possible_request"
  expect review(script, "d seen close_call; c seen possible_request") == review(script, "")
}

test "an item that's seen makes way for no other" {
  script = vpn_advice + "c 5 raj >a | fixed\nd 6 ann >a | hmm\ne 7 ann >a | back to square one"
  expect review(script, "") == "d:unclear_resolution"
  expect review(script, "d seen unclear_resolution") == ""
}
