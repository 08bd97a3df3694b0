// Works out what a message is for, from its phrases and how they qualify one another.
part context, quotation, relapse, wish

import ./phrases { Cue, Found, contact_words, find_cues, fix_words }
import ./subject { is_technical_word }
import ./wording { Clause, Wording, word_set }

pub data Intent {
  reports_trouble: Bool = false,   // "the VPN won't connect"
  recurs: Bool = false,            // "spoke too soon"
  is_relapse: Bool = false,        // "still broken", stated as a fact, unlike "is it still broken?"
  may_complain: Bool = false,      // "nope", with nothing to say that all is well
  confirms: Bool = false,          // "works now"
  names_what_works: Bool = false,  // "the printer works now"
  completes: Bool = false,         // "done, I've reset it"
  asks_for_help: Bool = false,     // "can I get a license?"
  is_question: Bool = false,
  advises: Bool = false,      // "try a restart"
  responds: Bool = false,     // "sure, what's her name?"
  is_own_case: Bool = false,  // "it's fine on my end"
  thanks: Bool = false,
  is_tentative: Bool = false,   // "I'll see"
  wants_fix: Bool = false,      // "I need this fixed"
  cites_silence: Bool = false,  // "no reply, so I'm closing this"
  is_me_too: Bool = false,
  changes_subject: Bool = false,  // "unrelated, but"
  is_social: Bool = false,
  refers_back: Bool = false,  // "it stopped working"
}

// A message can both confirm and complain, as in "works now, but it's still slow".
pub fn Intent.complains(self) -> Bool { @reports_trouble or @recurs or @may_complain }

pub fn Intent.is_request(self) -> Bool { @reports_trouble or @asks_for_help }

pub fn Intent.needs_help(self) -> Bool { @complains() or @asks_for_help }

// Whether it leaves nothing to be done, unlike "fixed, can you try it?".
pub fn Intent.leaves_nothing_open(self) -> Bool {
  not (@reports_trouble or @recurs or @advises or @is_question or @is_me_too or @is_own_case)
}

// Whether it also doesn't rest on silence, unlike "no reply, marking this resolved".
pub fn Intent.is_final(self) -> Bool { @leaves_nothing_open() and not @cites_silence }

// "Thanks!", but not "thanks, I'll try it" or "I need this fixed, thanks".
pub fn Intent.is_plain_thanks(self) -> Bool {
  @thanks and @is_final() and not (@is_tentative or @wants_fix)
}

pub fn Intent.of(wording: Wording) -> Intent {
  var notes = Notes {}, is_conditional = false
  for clause in wording.clauses {
    is_conditional =
      (is_conditional and clause.link is :comma) or starts_with_condition(clause.words)
    notes.add_clause(Context.of(clause, is_conditional))
  }

  notes.conclude(wording.clauses)
}

// What a message's clauses have said so far. What the flags mean depends on the rest of it.
type Notes {
  intent: Intent = Intent {},
  had_trouble: Bool = false,  // "it was broken"
  greets: Bool = false,
  opens_with_same_problem: Bool = false,  // in any clause
  has_good_news: Bool = false,            // the author's own, or quoted
}

fn Notes.add_clause(edit self, context: Context) {
  if context.is_question { @intent.is_question = true }
  if context.refers_back() { @intent.refers_back = true }
  if context.denies_contact() { @intent.cites_silence = true }
  if context.wishes_for_fix() { @intent.wants_fix = true }
  if context.has(:greeting) { @greets = true }
  if context.opens_with(:same_problem) { @opens_with_same_problem = true }

  for at, found in context.cues {
    meaning = context.own_meaning(at)
    if found.cue is :success and meaning is :trouble { @intent.refers_back = true }  // "not fixed"
    if context.is_relapse(at, meaning) { @intent.is_relapse = true }
    match meaning {
      :trouble if context.is_past() => @had_trouble = true
      :trouble => @intent.reports_trouble = true
      :recurrence => @intent.recurs = true
      :doubt => @intent.may_complain = true
      :success => {
        @has_good_news = true
        @intent.note_success(context.words, found)
      }
      :quoted_success => @has_good_news = true
      :completion => @intent.completes = true
      :plain => @intent.note(found)
      :nothing => {}
    }
  }
}

fn Notes.conclude(self, clauses: [Clause]) -> Intent {
  var intent = @intent

  // "It was broken" and "I tried again" are only complaints if nothing says that it works now.
  if intent.confirms {
    intent.may_complain = false
    if @opens_with_same_problem { intent.recurs = true }
  } else if @had_trouble and intent.completes {
    intent.may_complain = true  // "it was locked, I've reset it"
  } else if @had_trouble {
    intent.reports_trouble = true
  }

  // An exception is a complaint, whoever's good news it's to.
  if @has_good_news and clauses.any(limits_good_news) { intent.reports_trouble = true }

  // A greeting is only chatter if it doesn't lead into something.
  if @greets and not (intent.is_request() or intent.recurs or intent.confirms) {
    intent.is_social = true
  }

  intent
}

// "except the VPN", "but not from home", "VPN doesn't"
fn limits_good_news(clause: Clause) -> Bool {
  if clause.link is :exception { return true }

  words = clause.words[..]
  is_contrast = clause.link is :contrast
  if is_contrast and words is ["not", next, ..] {
    return next is "the" | "my" | "on" | "in" | "at" | "from" | "for" | "with"
      or is_technical_word(next)
  }

  words is [.., "not" | "doesnt" | "dont" | "isnt" | "arent" | "wont" | "cant"]
    and (is_contrast or words.any(word => is_technical_word(word)))
}

// "When" and "once" may also tell what happened, as in "when I restarted, it worked".
fn starts_with_condition(words: [Text]) -> Bool {
  words is ["if" | "unless" | "assuming" | "provided", ..]
    | ["when" | "once", "you" | "youre" | "youve" | "its" | "thats", ..]
}

fn Intent.note_success(edit self, words: [Text], found: Found) {
  @confirms = true
  names_thing = subject_in(words[..found.start]) is some(subject) and is_technical_word(subject)
  if names_thing { @names_what_works = true }
  if (names_thing and words is ["my", ..]) or words is [.., "here"] { @is_own_case = true }
}

const verb_fillers: Set<Text> = word_set("is are has have been all now still finally")

// Takes the words before a verb, and returns the one that it's about: "vpn" in "the vpn is now".
fn subject_in(words: [Text]) -> read Text? { words.last_where(word => not verb_fillers.has(word)) }

fn Intent.note(edit self, found: Found) {
  match found.cue {
    :asking => @asks_for_help = true
    :advice => @advises = true
    :command => if found.start <= 1 { @advises = true }
    :agreement => if found.start == 0 { @responds = true }
    :own_case => @is_own_case = true
    :thanks => @thanks = true
    :hedge => @is_tentative = true
    :silence => @cites_silence = true
    :me_too | :same_problem => {
      @is_me_too = true
      @may_complain = true  // The requester may say "same problem" too.
    }
    :new_subject => @changes_subject = true
    :social | :notice | :amenity => @is_social = true
    else => {}  // The other cues only mean something in their context.
  }
}

// What a phrase says about the state of a problem, given the rest of its clause.
type Meaning =
  | trouble
  | recurrence
  | doubt
  | success
  | completion
  | plain  // It says nothing about that, but its cue still counts.
  | quoted_success
  | nothing  // Not even its cue counts.

fn Context.is_past(self) -> Bool {
  @has(:past) and not @has(:again) and not @has(:still) and not @has(:assurance)
}

// "it crashed", "ok now it's slow", or a bare "not working"
fn Context.refers_back(self) -> Bool {
  opening = @words.first_items(if starts_with_ok_now(@words.first_items(2)) { 3 } else { 2 })
  opening.any(word => word is "it" | "its")
    or (@words is [_, "work" | "working"]
      and @cues[..] is [first, ..]
      and first.cue is :negation | :ceasing)
}

// "Ann never got back to me"
fn Context.denies_contact(self) -> Bool {
  @cues.any(
    found => found.cue is :negation | :inability
      and @words[found.end..].first_items(3).any(word => contact_words.has(word))
  )
}

fn Context.meaning(self, at: Size) -> Meaning {
  if @follows(at, :condition) { return :plain }  // "tell me if it breaks"

  match @cues[at].cue {
    :trouble => @meaning_of_trouble(at)
    :symptom => if @is_what_was_fixed(at) { :plain } else { @meaning_of_trouble(at) }
    :inability => if @is_followed_by(at, :function) or @is_followed_by(at, :working) {
      :trouble
    } else {
      :doubt
    }
    :function => if @closely_follows(at, :negation, 2) or @closely_follows(at, :ceasing, 0) {
      :trouble
    } else {
      :plain
    }
    :success | :entry => @meaning_of_success(at, :success)
    :working => @meaning_of_success(at, if @is_assured(at) { :success } else { :plain })
    :completion => @meaning_of_success(at, :completion)
    :recurrence | :still => :recurrence
    :again => if @follows(at, :hedge) { :plain } else { :doubt }
    :denial => :doubt
    :negation => if @words.size == 1 { :doubt } else { :plain }  // a bare "no"
    else => :plain
  }
}

fn Context.meaning_of_trouble(self, at: Size) -> Meaning {
  // "no more errors"
  if @closely_follows(at, :ceasing, 0) { return @meaning_of_claim(at, :success) }
  if @closely_follows(at, :negation, 0) { :plain } else { :trouble }
}

// "that fixed the error", "the issue is resolved"
fn Context.is_what_was_fixed(self, at: Size) -> Bool {
  for other in max(at - 3, 0)..min(at + 2, @cues.size) {
    gap = @cues[max(at, other)].start - @cues[min(at, other)].end
    if @cues[other].cue is :success | :entry and gap <= 2 and not @only_sounds_good(other) {
      return true
    }
  }

  false
}

// "Works" alone says little, as in "it works on my phone".
fn Context.is_assured(self, at: Size) -> Bool {
  is_short = @words.size <= 2 and @cues[at].end == @words.size  // "it works"

  // In "ok now it works", another phrase has taken the "now".
  is_short or @has(:assurance) or @has(:again) or @words.first_items(3).has("now")
}

// Any negation earlier in the clause counts, since a false "solved" costs more than a missed one.
fn Context.meaning_of_success(self, at: Size, meaning: Meaning) -> Meaning {
  is_negated =
    @follows(at, :negation) or @follows(at, :inability) or @closely_follows(at, :ceasing, 0)
  if is_negated { :trouble } else { @meaning_of_claim(at, meaning) }
}

// Good news only counts if it's stated as a fact about the present.
fn Context.meaning_of_claim(self, at: Size, meaning: Meaning) -> Meaning {
  if @is_question or @follows(at, :hedge) or @only_sounds_good(at) { return :plain }
  if meaning is :success and @meaning_if_it_used_to_work(at) is some(other) { return other }
  if @is_past() or @depends_on_condition(at) { :plain } else { meaning }
}

// "if so, it's fixed", "it works fine if I use a cable"
fn Context.depends_on_condition(self, at: Size) -> Bool {
  last = if @is_followed_by(at, :assurance) { at + 1 } else { at }
  @is_conditional or starts_with_condition(@words[@cues[last].end..])
}

const present_verbs: Set<Text> = word_set("is its are has have")

// "It worked fine until noon" says that it stopped, and "it was working fine" suggests so.
fn Context.meaning_if_it_used_to_work(self, at: Size) -> Meaning? {
  phrase_and_verb = @words[..@cues[at].end].last_items(4)
  if phrase_and_verb is not [.., "worked" | "working"] { return none }
  if @says_it_stopped { return :trouble }

  is_result = phrase_and_verb is [.., "and", _, "worked"]  // "I restarted last night and it worked"
  if is_result or phrase_and_verb.any(word => present_verbs.has(word)) { return none }
  if not @reaches_present and (@names_past_time or @closely_follows(at, :past, 1)) {
    :doubt
  } else {
    none
  }
}

// "I need this fixed", "it must be fixed", "I'm in room 4", "I'm working on PRN-12 now"
fn Context.only_sounds_good(self, at: Size) -> Bool {
  found = @cues[at]
  @follows_need(at)
    or @is_to_come(at)
    or (found.cue is :entry and not @is_filler_after(at))
    or (starts_with_ok_now(@words[..found.end]) and not @is_filler_after(at))
    or is_person_working(@words[..found.end])
    or is_work_under_way(@words[..found.end], @words[found.end..])
    or @is_about_chatter(at)
}

// "lunch is sorted", "the coffee machine is now working"
fn Context.is_about_chatter(self, at: Size) -> Bool {
  @cues[..at].last_items(2).any(
    other => other.cue is :social | :amenity
      and @words[other.end..@cues[at].start].all(word => verb_fillers.has(word))
  )
}

// "ok now restart" leads into what's next, unlike "it's ok now".
fn starts_with_ok_now(words: [Text]) -> Bool {
  words is ["ok" | "okay", "now"] | ["so" | "and" | "oh" | "ah" | "right", "ok" | "okay", "now"]
}

const things: Set<Text> = word_set("it its that thats this everything everythings both")

// "Mei is working on the VPN", but not "the VPN is working on my laptop".
fn is_work_under_way(words: [Text], rest: [Text]) -> Bool {
  if words is not [.., "working"] or rest is not ["on" | "with" | "from", ..] { return false }
  worker = subject_in(words[..words.size - 1]) else return true
  not (things.has(worker) or is_technical_word(worker))
}

// Whether the rest of the clause has nothing but "now", "again" and thanks.
fn Context.is_filler_after(self, at: Size) -> Bool {
  var end = @cues[at].end
  for next in @cues[at + 1..] {
    is_filler = next.cue is :again | :thanks or @words[next.start] == "now"
    if next.start != end or not is_filler { return false }
    end = next.end
  }

  end == @words.size
}

// Whether the words end in "I'm working", or with one word between, as in "I'm still working".
fn is_person_working(words: [Text]) -> Bool {
  if words is not [.., "working"] { return false }
  ends_in_person(words[..words.size - 1]) or ends_in_person(words[..max(words.size - 2, 0)])
}

fn ends_in_person(words: [Text]) -> Bool {
  words is [.., "im"] | [.., "i", "am"] | [.., "were"] | [.., "we", "are"]
}
