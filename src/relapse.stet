// Finds where a message says that trouble is back or still there. It asks more than `complains`
// does, since it's for the help desk, who also speak of trouble as they explain it.
part of intent

fn Context.is_relapse(self, at: Size, meaning: Meaning) -> Bool {
  cue = @cues[at].cue
  names_trouble = meaning is :trouble | :recurrence or cue is :same_problem
  if not names_trouble or not @is_stated(at) { return false }
  if cue is :success { return @is_negated(at, 1) }  // "not fixed"
  if not @is_present(at) { return false }

  match cue {
    :trouble | :symptom | :same_problem =>
      @persists(at) and not @is_negated(at, 3) and not @describes_thing(at)
    :function if contact_words.has(@phrase(at)[0]) => false  // "Ann still didn't respond"
    :function | :working | :inability => @persists(at) or @is_flat_failure(at)
    :recurrence => @means_relapse(at) and not @is_negated(at, 3)
    :still => @is_still_so(at)
    else => false
  }
}

// How many words a verb may be from the trouble that it's about.
const reach = 6

// It's in no question or condition. "Tell me when it's jammed again" is a condition, but "when I
// print it's jammed again" isn't.
fn Context.is_stated(self, at: Size) -> Bool {
  if @is_question or @words is ["is" | "are" | "does" | "anyone" | "anybody", ..] { return false }
  if @is_conditional or @follows(at, :condition) { return false }

  when = @first_when else return true
  when > @cues[at].start or @words[when + 1..] is ["i" | "we", ..]
}

const words_of_present: Set<Text> = word_set("is its are isnt arent has now")
const words_of_other_times: Set<Text> = word_set("""
  was were wasnt werent had hadnt will ill itll youll would should shouldnt might may could couldnt
  wouldnt stop prevent avoid
  """)

// Not "it was still jammed", or "it might jam again".
fn Context.is_present(self, at: Size) -> Bool {
  if @words is ["were", "still", ..] { return true }  // "we're"
  verb = @lead(at, reach)
    .last_where(word => words_of_present.has(word) or words_of_other_times.has(word))
  verb is not some(word) or words_of_present.has(word)
}

// "It won't jam again", but not "no it jams again" or "didn't last it's jammed again".
fn Context.is_negated(self, at: Size, gap: Size) -> Bool {
  @cues[..at].last_items(gap + 1).any(other => {
    between = @words[other.end..@cues[at].start]
    other.cue is :negation
      and @words[..other.end] is not ["no"]
      and between.size <= gap
      and not between.any(word => word is "its" | "is" | "still")
  })
}

// "still broken" or "jammed again", but not "I took out the jam and it prints again"
fn Context.persists(self, at: Size) -> Bool {
  next = @words[@cues[at].start..].first_items(reach)
    .first_where(word => word is "still" | "again" | "and" | "so" | "try")
  @lead(at, 4).has("still") or next is some("still" | "again")
}

// "your jammed pages"
fn Context.describes_thing(self, at: Size) -> Bool {
  @cues[at].cue is :trouble
    and @lead(at, 1) is ["the" | "your"]
    and @rest(at) is not [] | ["again", ..]
}

fn Context.is_about_it(self, at: Size) -> Bool {
  @lead(at, 3).any(word => word is "it" | "its" | "that" | "this" | "fix")
}

// "it's not working" or "that didn't fix it", with nothing to make it an account of the fault
fn Context.is_flat_failure(self, at: Size) -> Bool {
  (@is_about_it(at) or @cues[at].start == 1)
    and @rest(at) is [] | ["it" | "anymore" | "now" | "yet"] | ["after", "all"]
}

// The phrases of recurrence have other uses, as in "it's back on your desk" and "no change needed".
fn Context.means_relapse(self, at: Size) -> Bool {
  rest = @rest(at)
  is_placed = rest is ["in" | "on" | "at" | "to" | "with" | "from", ..]
  match @phrase(at) {
    ["spoke", ..] | [.., "again"] => true
    ["its", "back"] => not is_placed
    [_, "back" | "returned"] => @follows(at, :symptom) or (@is_about_it(at) and not is_placed)
    ["not", _] => @is_followed_by(at, :success) or @is_followed_by(at, :working)
    ["reopen"] => false
    else => is_placed or rest is [] | ["again" | "now" | "today" | "after" | "as" | "this", ..]
  }
}

// "it's still happening"
fn Context.is_still_so(self, at: Size) -> Bool {
  rest = @rest(at)
  rest is ["happening" | "happens", ..]
    or (@is_about_it(at) and rest is ["there"] | ["the", "same"] | ["doing", "it"])
}
