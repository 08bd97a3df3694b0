// Finds where a message wishes for a fix, which sounds much like saying that it has one.
part of intent

// "I'd like to" leads into what its author will do, as in "I'd like to say that it works".
fn find_need(words: [Text]) -> Size? {
  for at, word in words {
    if word is "need" | "needs" { return at }
    if words[at..] is ["id", "like", next, ..] and next != "to" { return at }
  }

  none
}

fn Context.follows_need(self, at: Size) -> Bool {
  @first_need is some(need) and need < @cues[at].start
}

// "it must be fixed"
fn Context.is_to_come(self, at: Size) -> Bool { @lead(at, 1) is ["be" | "get" | "gets"] }

// "I need this fixed" or "please fix it", but not "no need to call" or "I need to print"
fn Context.wishes_for_fix(self) -> Bool {
  if @cues.any(found => found.cue is :negation | :ceasing and @first_need == found.end) {
    return false
  }

  if @words is ["fix", "it" | "this", ..] { return true }

  asked_at = @first_need else @words.find_where(word => word is "please" | "pls")
  if asked_at is some(from) and @words[from..].any(word => fix_words.has(word)) { return true }

  for at, found in @cues {
    is_wish = match found.cue {
      :success | :completion => @follows_need(at) or @is_to_come(at)
      :working => @follows_need(at)
      :function => @follows_need(at) and @is_job_of_thing(at)
      else => false
    }

    if is_wish { return true }
  }

  false
}

// "I need it to work", "the VPN needs to connect"
fn Context.is_job_of_thing(self, at: Size) -> Bool {
  @lead(at, 3) is [thing, "needs", "to"] | [.., thing, "to"]
    and (things.has(thing) or is_technical_word(thing))
}
