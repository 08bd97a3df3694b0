// Reads a complaint as if its words of chatter weren't there.
import ./clues { Clues }
import ./intent { Intent }
import ./people { People }
import ./phrases { Cue, find_cues }
import ./subject { Subject }
import ./wording { Clause, Wording }

// A phrase stays if it may be what the complaint is about, as in "the coffee machine is broken",
// "is there still cake?" and "the pizza is back".
table is_aside(cue: Cue, names_trouble: Bool, is_technical: Bool) -> Bool {
  :notice or :greeting | _    | _    => true
  :social              | true | _    => true
  :social or :amenity  | _    | true => true
  _                    | _    | _    => false
}

// `text` is that of the message that the clues are from.
pub fn without_chatter(clues: Clues, text: Str, people: People) -> Clues {
  var wording = Wording {}, names_trouble = clues.intent.reports_trouble
  for clause in Wording.of(text, people).clauses {
    var words = List<Text>(), from = 0
    for found in find_cues(clause.words) {
      if found.cue is :recurrence | :same_problem { names_trouble = true }
      if is_aside(found.cue, names_trouble, clues.subject.is_technical()) {
        words.extend(clause.words[from..found.start])
        from = found.end
      }
    }

    words.extend(clause.words[from..])
    if not words.is_empty() { wording.clauses.push(Clause { ..clause, words }) }
  }

  Clues { ..clues, subject: Subject.of(wording), intent: Intent.of(wording) }
}
