import ./clues { find_clues }
import ./samples { chat }

// Takes lines such as "raj +check:ann | try now". Ann is the requester, and Raj and Mei are staff.
fn comments(script: Str) -> List<Clues> {
  var numbered = List<Text>()
  for at, line in script.lines() { numbered.push("{at} {at} {line}") }
  channel = chat(numbered.join("\n"))
  find_clues(channel.messages, channel.people)
}

const staff: Set<Person> = Set.of(["raj", "mei"])

// Judges a ticket that has these comments after its request.
fn verdict(script: Str) -> Verdict {
  all = comments("ann | VPN is down\n" + script)
  Exchange(all, 0, staff).judge()
}

fn solved(at: Size, evidence: Evidence) -> Verdict { :solved(Finding { at, evidence }) }

test "each sign of resolution solves a ticket" {
  expect verdict("raj | restart it\nann | works now") == solved(2, :requester_confirmed)
  expect verdict("raj | fixed") == solved(1, :helper_confirmed)
  expect verdict("raj | it was locked, I've reset it\nann | thanks!") == solved(2, :thanked_for_fix)
  expect verdict("raj +check:ann | restart it") == solved(1, :check_mark)
}

test "silence, politeness and bystanders don't solve a ticket" {
  script = each(
    "",
    "raj | restart it",
    "raj | should be fixed",
    "raj | fixed, can you try it?",
    "raj | done",
    "raj | it works fine for me",
    "raj | no reply, marking this resolved",
    "raj | assuming this is fixed",
    "raj | restart it\nann | thanks",
    "raj | restart it\nann | done",
    "raj | I've reset it\nann | thanks, I'll see",
    "raj | looking\nbob | mine works now",
    "raj +check:bob +thumbsup:ann | restart it",
    "ann | works now, but it's still slow",
  )
  expect verdict(script) == :unresolved
}

test "good news or thanks that leaves something open doesn't solve a ticket" {
  script = each(
    "raj | fixed, but the wifi is broken",
    "raj | fixed, but it came back",
    "raj | fixed. Any good?",
    "raj | fixed, restart it",
    "raj | all good here too",
    "raj | done\nann | thanks, where is it?",
    "raj | done, restart it\nann | thanks",
    "raj | looking\nbob | done\nann | thanks",
  )
  expect verdict(script) == :unresolved
}

test "each kind of check mark solves a ticket, and other reactions don't" {
  mark = each(
    "white_check_mark",
    "heavy_check_mark",
    "ballot_box_with_check",
    "check",
    "done",
    "resolved",
    "solved",
    "✅",
    "✔",
    "☑",
  )
  expect verdict("raj +{mark}:ann | restart it") == solved(1, :check_mark)
  expect verdict("raj +{each("eyes", "x", "thumbsup")}:ann | restart it") == :unresolved
}

test "only the requester can close a ticket for want of a reply" {
  expect verdict("ann | no reply, marking resolved") == solved(1, :requester_confirmed)

  // Bob is the helper here, and then Raj is, with Mei as one of the other staff.
  others = each("bob | try x\nbob", "raj | try x\nraj", "raj | try x\nmei")
  expect verdict("{others} | no reply, marking resolved") == :unresolved
  expect verdict("{others} | marking resolved") == solved(2, :helper_confirmed)
}

test "a hope or a question solves nothing, whoever it's from" {
  author = each("ann", "bob", "raj")
  expect verdict("{author} | {each("should be fixed", "fixed?")}") == :unresolved
}

test "the requester's complaint cancels a resolution, until there's a new one" {
  canceled = Finding { at: 1, evidence: :helper_confirmed }
  expect verdict("raj | fixed\nann | nope\nraj | hmm") == :reopened(canceled, 2)
  expect verdict("raj | fixed\nann | nope\nann | now it's working fine")
    == solved(3, :requester_confirmed)
  expect verdict("raj | fixed\nbob | mine is still broken") == :solved(canceled)
  expect verdict("raj +check:raj | restart it\nann | still down") is :reopened(_, 2)
}

test "the helper is the member of staff who answered most, or else a colleague" {
  cases: List<(Str, Text?)> = [
    ("raj | looking\nmei | try x\nmei | try y", "mei"),
    ("raj | looking\nmei | try x", "raj"),
    ("bob | try x\nbob | try y\nraj | try z", "raj"),
    ("eve | same here\nbob | try x", "bob"),
    ("eve | same here\nann | hello?", none),
    ("ann +check:mei | hello?", "mei"),
  ]
  for (script, helper) in cases { expect find_helper(comments(script), "ann", staff) == helper }
}
