// What a phrase counts for in a quoted line. Good news, a "done" and thanks there aren't the
// author's own. All else counts as usual, since people paste errors that way.
part of intent

// Returns what the phrase means as its message's author's.
fn Context.own_meaning(self, at: Size) -> Meaning {
  meaning = @meaning(at)
  if not @is_quoted { return meaning }

  match (meaning, @cues[at].cue) {
    (:success, _) => :quoted_success
    (:completion, _) | (_, :thanks) => :nothing
    (_, :again) if @quotes_success => :nothing  // It's part of the good news, in "works again".
    else => meaning
  }
}

fn Context.has_success(self) -> Bool {
  for at in 0..@cues.size {
    if @meaning(at) is :success { return true }
  }

  false
}
