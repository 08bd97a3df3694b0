// A line that starts with ">" is a quotation. phrases.tests tries every phrase in one.
import ./samples { endings, vpn_advice, vpn_fixed }

test "a requester who quotes a fix to deny it reopens the ticket" {
  expect endings(vpn_fixed + `c 30 ann | > fixed\nnope`)
    == ["a b c: reopened, helper_confirmed at b, canceled by c", "c: unclear_reopening"]
}

test "a helper who quotes good news solves nothing" {
  expect endings(vpn_advice + `c 5 raj >a | from the vendor's page:\n  > That worked for us`)
    == ["a b c: answered"]
}

test "an error that's pasted as a quotation is still a complaint" {
  expect endings(vpn_fixed + "c 10 ann >a | > VPN crashed")
    == ["a b c: reopened, helper_confirmed at b, canceled by c"]
}

test "an exception to quoted good news is a complaint, and so is trouble that it would excuse" {
  complaint = each(`> fixed\nthanks, but not from home`, "> it was broken, but it's fixed")
  expect endings(vpn_fixed + "c 10 ann >a | {complaint}")
    == ["a b c: reopened, helper_confirmed at b, canceled by c"]
}
