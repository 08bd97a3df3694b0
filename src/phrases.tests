import ./intent { Intent }

// Most of these go through the whole table, so they cover any phrase that's added later.
import ./people { People }
import ./samples { intent_in, is_good_news }
import ./wording { Wording }

fn cues(text: Str) -> List<Cue> {
  find_cues(Wording.of(text, People()).clauses[0].words).map(found => found.cue)
}

test "the longest phrase wins, and hides the words in it" {
  expect cues("it's back") == [:recurrence]
  expect cues("it's back up") == [:success]
  expect cues("no problem") == [:harmless]
  expect cues("no new problem") == [:negation, :symptom]
}

test "every phrase can be found, and has one meaning" {
  for cue in Cue.all {
    for phrase in phrases_for(cue).split(',') {
      expect (phrase, cues(phrase.words().list().join(" "))) == (phrase, [cue])
    }
  }
}

test "no phrase is good news as a wish, and a wish ends with its clause" {
  for cue in Cue.all {
    for phrase in phrases_for(cue).split(',') {
      for ending in ["", " now", " errors"] {
        text = phrase.trim() + ending
        for wish in ["need", "I need", "we really need this", "it needs", "PC-22 needs a"] {
          expect (wish, text, is_good_news("{wish} {text}")) == (wish, text, false)
        }

        expect (text, is_good_news("no need, {text}")) == (text, is_good_news(text))
      }
    }
  }
}

test "no phrase of good news is hidden by the words that lead up to it" {
  lead = each("it's", "it is", "the VPN is", "everything came", "it has come", "ok all")
  for phrase in phrases_for(:success).split(',') {
    text = "{lead} {phrase.trim()}"
    expect (text, intent_in(text).confirms, intent_in(text).complains()) == (text, true, false)
  }
}

test "no quoted phrase is good news or thanks, and any other counts as it does unquoted" {
  mark = each(">", "> ", " \t>> ")
  for cue in Cue.all {
    for phrase in phrases_for(cue).split(',') {
      for ending in ["", " now", " again", " errors", " except the VPN"] {
        text = phrase.trim() + ending
        (plain, quoted) = (intent_in(text), intent_in("so\n{mark}{text}"))
        expect (text, quoted.confirms or quoted.completes or quoted.thanks) == (text, false)
        expect (text, quoted.complains()) == (text, plain.complains())
        if not plain.confirms {
          expect (text, quoted) == (text, Intent { ..plain, completes: false, thanks: false })
        }
      }
    }
  }
}

test "a quotation ends with its line, and only starts with one" {
  quotation = each("> fixed", "> done, thanks", "> my VPN works again")
  for cue in Cue.all {
    for phrase in phrases_for(cue).split(',') {
      text = phrase.trim()
      expect (text, intent_in("{quotation}\n{text}")) == (text, intent_in(text))
      expect (text, intent_in("{text}\r\n{quotation}")) == (text, intent_in(text))
      expect (text, intent_in("so > {text}")) == (text, intent_in("so {text}"))
    }
  }
}

// It goes through every way to say that something is fixed, is done or works.
test "thanks beside a wish for the fix aren't plain" {
  var wishes: List<Text> = [
    "I need a fix",
    "it needs fixing",
    "please fix it",
    "fix it please",
    "I need it to work",
    "the VPN needs to connect",
    "it must be fixed",
    "I'd like it fixed",
    "I want this fixed",
  ]
  for cue in [Cue.success, :completion, :working] {
    for phrase in phrases_for(cue).split(',') {
      for wish in ["I need this", "it needs"] { wishes.push("{wish} {phrase.trim()}") }
    }
  }

  form = each("%, thanks", "thanks, %", "% thank you", "cheers\n%")
  for wish in wishes {
    text = form.replace("%", wish)
    expect (text, intent_in(text).is_plain_thanks(), is_good_news(text)) == (text, false, false)
  }
}

test "thanks beside a need for something other than the fix are plain" {
  text = each(
    "thanks, no need to call",
    "thanks, no need for any more fixing",
    "thanks for the fix I need",
    "thanks, that's all I need",
    "thanks, I need to get back to work",
    "thanks, now I can get logged in",
    "thanks, I'd like to say it's fixed",
    "thanks, please close it",
  )
  expect intent_in(text).is_plain_thanks()
}
