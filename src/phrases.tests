import ./wording { Wording }

fn cues(text: Str) -> List<Cue> {
  find_cues(Wording.of(text).clauses[0].words).map(found => found.cue)
}

test "the longest phrase wins, and hides the words in it" {
  expect cues("it's back") == [:recurrence]
  expect cues("it's back up") == [:success]
  expect cues("no problem") == [:harmless]
  expect cues("no new problem") == [:negation, :symptom]
}

test "every phrase can be found, and has one meaning" {
  for cue in Cue.all {
    for phrase in phrases_for(cue).split(',') {
      expect (phrase, cues(phrase.words().list().join(" "))) == (phrase, [cue])
    }
  }
}
