fn clauses(text: Str) -> Text {
  shown = Wording.of(text, People()).clauses.map(clause => {
    clause.words.join(" ") + if clause.is_question { "?" } else { "" }
  })

  shown.join(" | ")
}

test "a message is split into clauses of plain words" {
  expect clauses("Wi-Fi's back, but I can’t print - any idea?!")
    == "wifis back | i cant print | any idea?"
  expect clauses("LT-4471's fan\nis it dead ?") == "lt4471 s fan | is it dead?"
  expect clauses("@raj see https://wiki.example/broken-vpn.") == "see"
  expect clauses(" ... ") == ""
}

test "a tag is split from the words around it, unless they're part of an address or a URL" {
  expect chunks_in("cc:@ann,please @a/@b@c") == ["cc:", "@ann,", "please", "@a/", "@b@c"]
  expect chunks_in("bob@ann, @ann,https://x/@bob") == ["bob@ann,", "@ann,https://x/@bob"]
  expect names("@ann,https://x/@bob", ["ann", "bob"]) == ["ann"]
}

// Returns the names in the text, in a channel that has these people.
fn names(text: Str, everyone: [Text] = []) -> List<Text> {
  Wording.of(text, People(Map.of(everyone, name => (name, name)))).names
}

test "people are called on by a tag, at the start, or after a greeting" {
  everyone: List<Text> = ["ann.lee", "u12", "raj"]
  expect names("cc @Ann.Lee, (<@U12>) and @raj's team", everyone) == everyone
  expect names("Bob: is it on?") == ["bob"]
  expect names("thanks, Zoë!") == ["thanks", "zoë"]
  expect names("will mail ann@example.com", ["example.com"]) == []
}

test "a tag takes the longest name that's whole" {
  everyone: List<Text> = ["ann", "ann lee", "ann_", "राज"]
  whole = each("@Ann Lee", "@[Ann Lee] hi", "@ann \u{a0}lee's", "@Ann Lee✔\u{fe0f}")
  expect names(whole, everyone) == ["ann lee"]
  expect names(each("@Ann Leeds", "@Ann Lee-Ray", "@Ann, Lee", "@Ann\nLee", "@_ann"), everyone)
    == ["ann"]
  expect names("@ann_ hi", everyone) == ["ann_"]
  expect names(each("@anna", "@ann_lee", "@ann.lee", "@ann@corp", "@ ann"), everyone) == []
  expect names("@राजू", everyone) == []
}

test "of names that differ only in their spaces, the one that's spelled out wins" {
  everyone: List<Text> = ["ann lee", "ann  lee"]
  expect names("@Ann  Lee and @Ann Lee", everyone) == ["ann  lee", "ann lee"]
}

test "any text gives clauses that have words" (text: Text) {
  for clause in Wording.of(text, People()).clauses {
    expect not clause.words.is_empty() and not clause.words.has("")
  }
}
