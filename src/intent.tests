import ./samples { intent_in, is_good_news }

// Returns the texts that the test doesn't hold for.
fn exceptions(texts: Str, holds: fn(Intent) -> Bool) -> List<Str> {
  texts.lines().filter(text => not holds(intent_in(text)))
}

test "everyday good news says that it's solved, and doesn't complain" {
  texts = """
    works now, thanks!
    That did the trick
    it works
    I'm in
    I can log in again
    it was broken all morning but it's working fine now
    that fixed the error
    the issue is resolved
    no more crashes
    tried again, and it worked
    no idea what you did but all good
    Sorted. I'll shout if it breaks again
    nvm, figured it out
    still working today, thanks again
    ok now it works
    I restarted last night and it worked
    """
  expect exceptions(texts, each => each.confirms and not each.complains()) == []
}

test "thanks, hopes, questions and denials don't say that it's solved" {
  texts = """
    thanks
    thanks, I'll try that
    is it fixed?
    is it working now
    should be fixed now
    hopefully that's sorted
    let me know if it works
    it worked yesterday
    it works on my phone
    3pm works for me
    working on it now
    I'm working from home now
    I need to get this fixed
    it's not fixed
    I don't think that solved it
    it only works fine at home
    it no longer works
    I'll tell you once it's done
    """
  expect exceptions(texts, each => not each.confirms and not each.completes) == []
}

test "a relapse, a denial and good news with trouble in it are complaints" {
  texts = """
    still broken
    spoke too soon
    same problem today
    It's doing it again
    that didn't help
    nope
    no
    it stopped working
    works now, but it's still slow
    it was fine, now it's crashing
    fixed the login and now I get a new error
    the error is back
    thanks, but it won't print
    Doesn’t work
    why is it down again?
    """
  expect exceptions(texts, each => each.complains()) == []
}

test "harmless uses of \"no\", \"can't\" and \"again\" aren't complaints" {
  texts = """
    no problem
    can't wait for the weekend
    thanks again
    I'll try again after lunch
    no errors so far
    I'm not at work today
    """
  expect exceptions(texts, each => not each.complains()) == []
}

test "a request reports trouble or asks for something" {
  texts = """
    my laptop won't turn on
    My badge stopped working on the side door
    VPN isn't working from home
    I can't get into Jira
    Outlook was crashing all day yesterday
    can I get a Photoshop license?
    does anyone know if the wifi is down
    """
  expect exceptions(texts, each => each.is_request()) == []
  expect not intent_in("can't today, sorry").is_request()
  expect intent_in("unplug it").advises and not intent_in("it dies when I unplug it").advises
  expect intent_in("have you tried a restart?") == Intent { advises: true, is_question: true }
  expect intent_in("done, I've reset it") == Intent { completes: true }
}

table Sequel | text: Str   | is_filler: Bool {
  now        | "now"       | true
  again      | "again"     | true
  thanks     | "thanks"    | true
  thank_you  | "thank you" | true
  cheers     | "cheers"    | true
  place      | "room 4"    | false
  meeting    | "a meeting" | false
  article    | "the"       | false
  great      | "great"     | false
  trouble    | "trouble"   | false
  you        | "you"       | false
}

test "being in is good news just if the rest of its clause is filler" (sequels: List<Sequel>) {
  text = each("I'm in", "ok I'm back in") + sequels.map(sequel => " {sequel.text}").join("")
  expect is_good_news(text + each("", ", see you at the meeting"))
    == sequels.all(sequel => sequel.is_filler)
}

test "a person who's working isn't good news, whatever follows" (sequels: List<Sequel>) {
  who = each("I'm", "I am", "we're", "we are", "ok so I’m", "I'm still", "we are now")
  expect not is_good_news("{who} working" + sequels.map(sequel => " {sequel.text}").join(""))
}

test "\"working\", \"in\" and \"need\" hide no real good news, advice or trouble" {
  good_news = """
    it's working now
    I'm glad it's working now
    both printers are working again
    I'm connected now
    I'm logged in now
    fixed it so you have what you need
    """
  expect exceptions(good_news, each => each.confirms and not each.complains()) == []
  expect intent_in("I'm working on it").advises
  expect intent_in("I need help it's not working").reports_trouble
  expect intent_in("I don't think I'm in the right group").reports_trouble
}
