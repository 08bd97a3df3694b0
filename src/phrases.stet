// The English phrases that show what a message is for. Write them as `wording` gives them: in lower
// case, without apostrophes or hyphens.
import ./wording { word_set }

pub type Cue =
  | trouble     // "crashed"
  | symptom     // "error", which may also be what was fixed
  | inability   // "can't"
  | function    // "connect", which is trouble if it's negated
  | recurrence  // "spoke too soon"
  | still
  | again
  | denial      // "nope"
  | success     // "that worked"
  | entry       // "I'm in", which is a success unless it goes on to say where
  | working     // "works", which is a success with "now"
  | assurance   // "now"
  | completion  // "I've reset"
  | negation
  | ceasing    // "no longer"
  | condition  // "if"
  | hedge      // "should"
  | past       // "yesterday"
  | bygone     // "last time", which only matters beside "worked" or "working"
  | silence    // "no reply"
  | asking
  | advice
  | command    // "restart", which is advice if it starts a clause
  | agreement  // "sure", which answers something if it starts a clause
  | own_case   // "on my end"
  | thanks
  | me_too
  | same_problem  // It's a "me too" from a colleague, and a relapse from the requester.
  | new_subject
  | social
  | notice   // "FYI"
  | amenity  // It can break, but isn't the help desk's to mend.
  | greeting
  | harmless  // It hides the words in it, as "no problem" hides "problem".

table phrases_for(cue: Cue) -> Str {
  :trouble      => """
    broken, broke, breaks, crashed, crashes, crashing, frozen, froze, freezes, freezing, hangs,
    hanging, stuck, jammed, jams, jamming, dead, died, dies, failed, fails, failing, slow, laggy,
    is down, are down, its down, went down, down again, still down, offline, locked out, locked,
    expired, denied, rejected, blocked, missing, disappeared, vanished, lost, stolen, dropping, drops,
    dropped, disconnects, disconnected, disconnecting, flickers, flickering, blank, black screen,
    blue screen, bsod, timing out, timed out, times out, bouncing, bounced, overheating, cracked,
    corrupted, out of toner, out of paper, out of space, is full, acting up, playing up, keeps,
    forgot my, no sound, no audio, no internet, no signal, no power, no access, nothing happens, worse,
    shuts down, shuts off, takes forever, throwing, weird, strange, nobody can, no one can
    """
  :symptom      => """
    problem, problems, issue, issues, error, errors, trouble, crash, jam, failure, outage, 403, 404
    """
  :inability    => "cant, cannot, can not, couldnt, unable"
  :function     => """
    connect, connects, connecting, load, loads, loading, open, opening, print, prints, printing, boot,
    booting, start, starting, sync, syncing, turn on, turning on, charge, charging, log in, login,
    sign in, let me, letting me, respond, responding, send, sending, showing, detected, recognized,
    recognised, work, helped, help, fix, solve, access, get in, get on, get into, get to, find, hear, use,
    reach, save, join, edit, share
    """
  :recurrence   => """
    spoke too soon, no luck, no joy, no change, no difference, no dice, no good, same error,
    same thing, same as before, its back, is back, came back, come back, has returned, doing it again,
    did it again, happening again, happened again, reopen, reopening, not yet, not really, not quite
    """
  :still        => "still"
  :again        => "again"
  :denial       => "nope, nah, afraid not"
  :success      => """
    fixed, solved, resolved, sorted, that worked, it worked, this worked, that did it, did the trick,
    all good, all set, good now, fine now, ok now, okay now, back up and running,
    is back up, its back up, back online, back to normal, up and running, error is gone, errors gone,
    problem is gone, issue is gone, error went away, problem went away, never mind, nevermind, nvm,
    figured it out, still good, still fine, still works, still working, much better, good to go, that was it
    """
  :entry        => "im in, im back in"
  :working      => """
    works, working, worked, connected, logged in, can connect, can print, can log in, can login, can sign in,
    can open, can access, can see, can hear, can get in
    """
  :assurance    => "now, fine, perfectly, great, like a charm"
  :completion   => """
    done, ive reset, have reset, ive unlocked, unlocked, replaced, swapped, granted,
    added you, cleared, restored, reinstalled, ive installed
    """
  :negation     => """
    not, no, never, nothing, neither, none, isnt, arent, doesnt, dont, didnt, wont, hasnt, havent,
    hadnt, wasnt, werent, wouldnt, shouldnt, mustnt, neednt, aint, without, barely, hardly, scarcely,
    far from, nowhere near, nobody, zero, lack of
    """
  :ceasing      => "no longer, no more, stopped, stops"
  :condition    => "if, in case, unless, whether"
  :hedge        => """
    should, will, ill, would, might, may, maybe, hope, hoping, hopefully, wish, once, when,
    until, trying, to be, being, getting, get it, get this, get that, want, almost, nearly, partly,
    partially, half, only, sometimes, confirm, make sure, let me know, thought, supposedly, said, says,
    assume, assuming, doubt
    """
  :past         => "was, were, yesterday, earlier, used to, last week, for a while, for a bit, briefly"
  :bygone       => """
    before, previously, originally, ago, last time, last night, last month, for an hour, on monday,
    on tuesday, on wednesday, on thursday, on friday
    """
  :silence      => """
    no reply, no response, no answer, havent heard, not heard, heard nothing, inactivity, silence,
    went quiet, gone quiet, stale, unresponsive
    """
  :asking       => """
    can someone, could someone, can somebody, can anyone, could anyone, does anyone know,
    anyone know, can i get, could i get, can i have, could i have, can we get, could we get, i need,
    we need, needs a, needs access, need access, need help, please help, any ideas, how do i,
    how can i, how do we, where do i, who do i, requesting, id like, is it possible, could you set up,
    can you set up, can you add, could you add, can you reset, could you reset
    """
  :advice       => """
    have you, did you, can you, could you, are you, do you, you need, youll need, you can,
    on it, looking, ill look, take a look, checking, on my way, bring it, come by, swing by, go to,
    send me, working on it, working on this, working on that
    """
  :command      => """
    try, click, restart, reboot, unplug, install, update, check, clear, press, hold, remove, switch,
    turn off, sign out, log out, which, what, how old, how big, how long
    """
  :agreement    => "ok, okay, sure, yes, yep, yeah, right, hmm, probably, sounds like, looks like"
  :own_case     => "for me, on my end, on my side, from here, mine, for everyone else"
  :thanks       => "thanks, thank you, thx, ty, cheers, thanks again, appreciated, cant thank, lifesaver"
  :me_too       => """
    me too, same here, mine too, same for me, for me too, here too, me neither, yep same,
    yeah same, that too, this too
    """
  :same_problem => "same problem, same issue"
  :new_subject  => """
    unrelated, separately, separate issue, different issue, another issue, new issue, another thing,
    different question
    """
  :social       => """
    lunch, coffee, cake, pizza, donuts, doughnuts, cookies, snacks, drinks, beer, birthday, congrats,
    congratulations, weekend, holiday, vacation, party, weather, football, the game, welcome to,
    has joined, has left
    """
  :notice       => "fyi, reminder, heads up, psa"
  :amenity      => "coffee machine, coffee maker"
  :greeting     => """
    happy friday, happy monday, good morning, morning all, morning everyone, good night, see you
    """
  :harmless     => """
    no problem, not a problem, no worries, no rush, no idea, cant wait, cant make it, cant believe,
    at work, for work, to work from, im working from, be working, can confirm, for the trouble,
    im back, welcome back, well done, fingers crossed, before lunch, after lunch, over the weekend,
    from vacation, from holiday, like before, as before
    """
}

// Soon after a negation, any of these cites silence, as in "hasn't replied" and "no further news".
pub const contact_words: Set<Text> = word_set("""
  reply replies replied respond responded response responses answer answers answered hear heard
  back word news feedback update updates activity reports complaints confirmed confirmation
  """)

// After "need" or "please", any of these asks for the fix, as in "it needs fixing".
pub const fix_words: Set<Text> = word_set("fix fixing solve solving resolve resolving repair")

type Phrase { words: List<Text>, cue: Cue }

// The phrases that start with each word, longest first.
const phrases_by_first_word: Map<Text, List<Phrase>> = index_phrases()

fn index_phrases() -> Map<Text, List<Phrase>> {
  var index = Map<Text, List<Phrase>>()
  for cue in Cue.all {
    for phrase in phrases_for(cue).split(',') {
      words: List<Text> = phrase.words().map(word => copy word)
      index.get_or_insert(words[0], []).push(Phrase { words, cue })
    }
  }

  for _, edit phrases in index { phrases.sort_by(phrase => -phrase.words.size) }
  index
}

// A phrase that covers `words[start..end]`.
pub data Found { cue: Cue, start: Size, end: Size }

// Takes the longest phrase at each point, from the left, so that no two overlap.
pub fn find_cues(words: [Text]) -> List<Found> {
  var found = List<Found>(), at = 0
  while at < words.size {
    if phrase_at(words[at..]) is some(phrase) and not hides_success(phrase, words[at..]) {
      found.push(Found { cue: phrase.cue, start: at, end: at + phrase.words.size })
      at += phrase.words.size
    } else {
      at += 1
    }
  }

  found
}

// "It's back" is a relapse, but not in "it's back online". `words` start with the phrase.
fn hides_success(phrase: Phrase, words: [Text]) -> Bool {
  phrase.cue is :recurrence
    and phrase_at(words[phrase.words.size - 1..]) is some(next)
    and next.cue is :success
}

fn phrase_at(words: [Text]) -> read Phrase? {
  phrases = try phrases_by_first_word.get(words[0])
  phrases.first_where(phrase => words.first_items(phrase.words.size) == phrase.words)
}
