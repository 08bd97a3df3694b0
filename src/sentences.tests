// Builds sentences of a whole kind from their parts, and checks what they do to a ticket. The parts
// are everyday English, written here by hand and not taken from phrases.stet.
import ./samples { report_for, vpn_advice, vpn_solved }
import ./ticket { Outcome }

// Returns how Ann's ticket ends if the author adds this comment.
fn outcome_after(author: Str, text: Str) -> Outcome {
  report_for("{vpn_advice}c 10 {author} >a | {text}").tickets[0].outcome
}

fn silences() -> List<Text> {
  var silences: List<Text> = ["heard nothing", "Ann went quiet", "radio silence", "it's gone stale"]
  for lack in ["no", "no further", "zero", "lack of", "without any", "we haven't had a"] {
    for contact in [
      "reply", "replies", "response", "answer", "word", "news", "feedback", "updates",
    ] {
      silences.push("{lack} {contact}")
    }
  }

  for who in ["Ann hasn't", "she never", "nobody has", "you have not yet"] {
    for contact in ["replied", "responded", "answered", "got back to me", "confirmed"] {
      silences.push("{who} {contact}")
    }
  }

  silences
}

test "no way of citing silence lets a helper solve a ticket" {
  closing = each("marking resolved", "I'm calling this fixed", "all good")
  expect outcome_after("raj", "new client installed, {closing}") == :solved
  for silence in silences() {
    for text in [
      "{silence}, {closing}",
      "{closing} ({silence})",
      "{closing}. {silence} since Monday",
    ] {
      expect (text, outcome_after("raj", text)) == (text, :answered)
    }
  }
}

const auxiliaries = "is are was were do does did has have had could would should must need wo ca ai"

test "no negation of good news solves a ticket, whoever writes it and with any apostrophe" {
  var negations: List<Text> = ["not", "never", "hardly", "scarcely", "far from", "nowhere near"]
  for auxiliary in auxiliaries.words() {
    for mark in ["'", "’", "‘", "ʼ", "´", "`", "′", ""] { negations.push("{auxiliary}n{mark}t") }
  }

  author = each("ann", "raj")
  news = each("fixed", "really resolved", "working now")
  expect outcome_after(author, "it {news}") == :solved
  for negation in negations {
    expect (negation, outcome_after(author, "it {negation} {news}")) == (negation, :answered)
  }
}

test "that it worked is good news in the present, and never in the past" {
  author = each("ann", "raj")
  subject = each("it", "the VPN")
  for manner in ["fine", "great", "perfectly"] {
    for verb in ["works", "is working", "has been working"] {
      for time in ["", "now", "since yesterday", "like before"] {
        text = "{subject} {verb} {manner} {time}"
        expect (text, outcome_after(author, text)) == (text, :solved)
      }
    }

    for verb in ["worked", "was working", "was still working", "had been working"] {
      for time in ["yesterday", "before", "last time", "two days ago", "on Friday", "until now"] {
        for text in ["{subject} {verb} {manner} {time}", "{time} {subject} {verb} {manner}"] {
          expect (text, outcome_after(author, text)) == (text, :answered)
        }
      }
    }
  }
}

test "\"ok now\" is good news if it describes something, and not if it leads into what's next" {
  author = each("ann", "raj")
  ok = each("ok now", "okay now", "OK now")
  for good in ["{ok}", "{ok} thanks", "it's {ok}", "the VPN seems {ok} on both laptops"] {
    expect (good, outcome_after(author, good)) == (good, :solved)
  }

  for lead in ["", "so ", "thanks, ", "@bob "] {
    for next in ["restart", "enter your password", "what", "it wants a code", "I see a login box"] {
      text = "{lead}{ok} {next}"
      expect (text, outcome_after(author, text)) == (text, :answered)
    }
  }
}

test "working on, with or from something is good news of a thing, and never of a person" {
  author = each("ann", "raj")
  rest = each("on the laptop", "with the new client", "from home")
  for thing in ["it's", "it is all", "everything is", "the VPN is", "LT-4471 is", "both are"] {
    text = "{thing} working {rest} now"
    expect (text, outcome_after(author, text)) == (text, :solved)
  }

  for who in [
    "",
    "currently",
    "Mei is",
    "she's",
    "they're",
    "the vendor is",
    "the network team is",
  ] {
    text = "{who} working {rest} now"
    expect (text, outcome_after(author, text)) == (text, :answered)
  }
}

test "a condition that opens a sentence, or follows good news at once, covers just that sentence" {
  author = each("ann", "raj")
  news = each("you're all set", "consider it resolved", "it works fine")
  conditions = [
    "if so", "if it stays up", "unless it recurs", "once you restart", "when it's finished",
  ]
  for condition in conditions {
    for text in [
      "{condition} {news}",
      "{condition}, {news}",
      "{condition} - great, {news}",
      "{news} {condition}",
    ] {
      expect (text, outcome_after(author, text)) == (text, :answered)
    }

    for text in ["{news}. {condition}, tell Bob", "{condition}, tell Bob. {news}"] {
      expect (text, outcome_after(author, text)) == (text, :solved)
    }
  }
}

test "a tag turns good news into a question, but another question doesn't" {
  news = each("it's fixed", "so it works now", "all good")
  for tag in ["right", "no", "yes", "correct", "then", "is it", "isn't it", "doesn't it"] {
    expect (tag, outcome_after("ann", "{news}, {tag}?")) == (tag, :answered)
  }

  expect outcome_after("ann", "{news}, {each("what was it?", "coffee?", "yes!")}") == :solved
}

test "good news with a complaint or an exception is a complaint" {
  complaints = ["same problem", "same issue today", "VPN doesn't", "the VPN does not", "it crashed"]
  exceptions = ["except the VPN", "but not the VPN", "but not from home", "though this one isn't"]
  asides = ["but not sure why", "but I changed nothing", "though it took a while"]
  news = each("wifi works fine", "everything is working now", "all good")
  texts = complaints.flat_map(complaint => ["{complaint}, {news}", "{news}. {complaint}"])
    + exceptions.flat_map(exception => ["{news} {exception}", "{news}, {exception}"])
  for text in texts {
    expect (text, outcome_after("ann", "works now\nd 11 ann >a | {text}")) == (text, :reopened)
    expect (text, outcome_after("raj", text)) == (text, :answered)
  }

  for aside in asides {
    expect (aside, outcome_after("ann", "{news}, {aside}")) == (aside, :solved)
  }
}

// Each row has two ways to name one thing.
table Thing | names: Str {
  vpn       | "the VPN,the tunnel"
  printer   | "PRN-12,the printer"
  monitor   | "MON-7,the screen"
  laptop    | "LT-4471,the laptop"
  mail      | "Outlook,email"
}

test "good news that names a thing is listed just if the request was about another" {
  (broken, working) = (each(Thing.all), each(Thing.all))
  author = each("ann", "raj")
  for first in broken.names.split(',') {
    for second in working.names.split(',') {
      for news in ["works now", "is fixed", "is working fine"] {
        script = "a 0 ann | {first} is broken\nb 9 {author} >a | {second} {news}"
        report = report_for(script)
        is_listed = report.review.any(item => item.message == "b")
        expect (script, report.tickets[0].outcome, is_listed)
          == (script, :solved, broken != working)
      }
    }
  }
}

test "good news about chatter, or about a helper's own case, solves nothing" {
  news = each("works again", "is sorted", "is now working fine")
  for chatter in ["the coffee machine", "lunch", "the party"] {
    expect (chatter, outcome_after(each("ann", "raj"), "{chatter} {news}")) == (chatter, :answered)
  }

  for own in ["my VPN {news}", "it {news} here", "it {news} for everyone else", "mine {news}"] {
    expect (own, outcome_after("raj", own)) == (own, :answered)
  }

  expect outcome_after("ann", "back from lunch and my VPN {news}") == :solved
}

test "a requester's trouble with another thing gets its own ticket, however the two are named" {
  (fixed, broken) = (each(Thing.all), each(Thing.all))
  if fixed == broken { return }

  fix = each("raj >a | fixed", "ann >a | works now", "raj >a +check:ann | try a restart")
  for first in fixed.names.split(',') {
    for second in broken.names.split(',') {
      for minute in [10, 30, 1440] {
        script = "a 0 ann | {first} is broken\nb 1 {fix}\nc {minute} ann | {second} is stuck"
        outcomes = report_for(script).tickets.map(ticket => ticket.outcome)
        expect (script, outcomes) == (script, [:solved, :unanswered])
      }
    }
  }
}

test "a denial of the fix reopens its ticket for as long as follow-ups join" {
  minute = each(15, 120, 1440, 10_090)
  for denial in ["not", "this isn't", "sorry, that wasn't", "FYI never got", "far from"] {
    for fix in ["fixed", "solved", "resolved", "sorted", "back to normal"] {
      script = "{vpn_solved}d {minute} ann | {denial} {fix}"
      outcomes = report_for(script).tickets.map(ticket => ticket.outcome)
      expect (script, outcomes) == (script, [:reopened])
    }
  }
}

test "a fix is good news once it has happened, and not before" {
  author = each("ann", "raj")
  fix = each("fixed", "resolved", "sorted", "back to normal")
  for verb in ["is", "has been", "got"] {
    expect (verb, outcome_after(author, "it {verb} {fix}")) == (verb, :solved)
  }

  for modal in "must,can,could,shall,will,should,has to,ought to,had better,is going to".split(
    ','
  ) {
    for text in ["it {modal} be {fix}", "it {modal} get {fix} today", "any chance it gets {fix}"] {
      expect (text, outcome_after(author, text)) == (text, :answered)
    }
  }
}

// Returns how Ann's ticket ends if Raj says that it's fixed, and then adds this.
fn outcome_after_fix(text: Str) -> Outcome { outcome_after("raj", "fixed\nd 11 raj >a | {text}") }

fn relapses() -> List<Text> {
  var relapses: List<Text> = [
    "it's back",
    "the problem is back on the second floor",
    "it came back",
    "it's happening again",
    "it's still happening",
    "it's still there",
    "the error is still there",
    "it's not fixed",
    "it isn't really solved",
    "it's not quite fixed",
    "it's not working",
    "that didn't work",
    "that didn't fix it",
    "the fix didn't work",
    "same problem again",
    "it's still the same",
    "it stopped working again",
  ]
  for subject in ["it", "the VPN"] {
    for state in ["broken", "down", "jammed", "failing", "not working", "giving the same error"] {
      relapses.extend(["{subject} is still {state}", "{subject} is {state} again"])
    }

    for act in ["crashes", "won't connect", "can't connect", "doesn't work", "shows an error"] {
      relapses.extend(["{subject} still {act}", "{subject} {act} again"])
    }
  }

  relapses
}

test "a helper takes a fix back by saying that the trouble is back or still there" {
  lead = each("", "sorry, ", "no ", "I thought it was fixed but ", "it was fine and now ")
  for relapse in relapses() + ["I spoke too soon", "still no luck", "still broken"] {
    for text in ["{lead}{relapse}", "{lead}{relapse}. Can you restart?"] {
      expect (text, outcome_after_fix(text)) == (text, :reopened)
    }
  }
}

test "a helper doesn't take a fix back by asking about the trouble, or in a condition" {
  frame = each("*?", "shout if *", "if *, shout", "let me know when *", "if it's off, or *, shout")
  for relapse in relapses() {
    text = frame.replace("*", relapse)
    expect (text, outcome_after_fix(text)) == (text, :solved)
  }
}

test "an account of the fault, a forecast or a \"still\" with no trouble takes no fix back" {
  var texts: List<Text> = [
    "I still have your pages",
    "I still have your jammed pages",
    "Ann still didn't respond",
    "thanks again for reporting the issue",
    "I took out the jam and it's printing again",
    "it's still under warranty",
    "still no errors",
    "try it again",
    "the VPN is back",
    "your laptop is back on your desk",
    "come back any time",
    "no change needed",
    "feel free to reopen",
    "not yet",
    "the roller is broken, so I took it out",
    "it didn't work because the cert expired",
    "the old client doesn't work on Windows",
    "I still don't know why it crashed",
    "it hasn't happened again",
    "it wasn't working",
    "it wouldn't print",
    "is PRN-12 jammed again",
    "anyone still having issues, shout",
    "I changed the roller to stop it jamming again",
    "it's not the cable that fixed it",
  ]
  for trouble in ["jammed", "still broken", "down again", "not working"] {
    texts.extend(["it was {trouble}", "both were {trouble} this morning", "it had been {trouble}"])
  }

  for modal in ["it won't", "it shouldn't", "it should not", "it might", "it'll"] {
    for trouble in ["jam again", "be jammed again", "come back", "give you that error again"] {
      texts.push("{modal} {trouble}")
    }
  }

  for text in texts { expect (text, outcome_after_fix(text)) == (text, :solved) }
}
