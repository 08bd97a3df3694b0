fn clauses(text: Str) -> Text {
  shown = Wording.of(text).clauses.map(clause => {
    clause.words.join(" ") + if clause.is_question { "?" } else { "" }
  })

  shown.join(" | ")
}

test "a message is split into clauses of plain words" {
  expect clauses("Wi-Fi's back, but I can’t print - any idea?!")
    == "wifis back | i cant print | any idea?"
  expect clauses("LT-4471's fan\nis it dead ?") == "lt4471 s fan | is it dead?"
  expect clauses("@raj see https://wiki.example/broken-vpn.") == "see"
  expect clauses(" ... ") == ""
}

test "people are called on by a tag, at the start, or after a greeting" {
  expect Wording.of("cc @Ann.Lee, (<@U12>) and @raj's team").names == ["ann.lee", "u12", "raj"]
  expect Wording.of("Bob: is it on?").names == ["bob"]
  expect Wording.of("thanks, Zoë!").names == ["thanks", "zoë"]
  expect Wording.of("will mail ann@example.com").names == []
}

test "any text gives clauses that have words" (text: Text) {
  for clause in Wording.of(text).clauses {
    expect not clause.words.is_empty() and not clause.words.has("")
  }
}
