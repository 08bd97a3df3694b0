// One clause with its phrases, and the ways to ask what stands around each. `at` is always the
// index of a phrase.
part of intent

// The phrases of one clause, and for each cue, the word where it's first found.
type Context {
  words: [Text],
  cues: List<Found>,
  starts: Map<Cue, Size>,
  first_need: Size?,  // where "need", "needs" or "I'd like" is, even as part of a phrase
  first_when: Size?,  // where "when", "whenever" or "once" is
  is_question: Bool,
  is_quoted: Bool,
  quotes_success: Bool = false,
  is_conditional: Bool,   // like the second clause of "if that works, you're all set"
  names_past_time: Bool,  // "yesterday", but not "was"
  reaches_present: Bool,  // "now" or "since"
  says_it_stopped: Bool,  // "until" or "stopped"
}

const auxiliaries: Set<Text> = word_set("is are does do did has have was can could will would")
const subjects: Set<Text> = word_set("it that this you your the my we there anyone everything")

fn Context.of(clause: Clause, is_conditional: Bool) -> Context {
  cues = find_cues(clause.words)
  var starts = Map<Cue, Size>()
  for found in cues { _ = starts.get_or_insert(found.cue, found.start) }

  // People leave out the question mark, as in "is it fixed".
  is_inverted =
    clause.words[..] is [first, second, ..] and auxiliaries.has(first) and subjects.has(second)
  var context = Context {
    words: clause.words,
    cues,
    starts,
    first_need: find_need(clause.words),
    first_when: clause.words.find_where(word => word is "when" | "whenever" | "once"),
    is_question: clause.is_question or is_inverted,
    is_quoted: clause.is_quoted,
    is_conditional,
    names_past_time: cues.any(
      found => found.cue is :past | :bygone and clause.words[found.start] is not "was" | "were"
    ),
    reaches_present: clause.words.any(word => word is "now" | "since"),
    says_it_stopped: clause.words.any(word => word is "until" | "till")
      or clause.words[..] is [.., "stopped"],
  }

  context.quotes_success = clause.is_quoted and context.has_success()
  context
}

fn Context.has(self, cue: Cue) -> Bool { @starts.has(cue) }

fn Context.opens_with(self, cue: Cue) -> Bool {
  @cues.first() is some(first) and first.cue == cue and first.start == 0
}

// Whether the cue comes anywhere before the phrase at `at`.
fn Context.follows(self, at: Size, cue: Cue) -> Bool {
  @starts.get(cue) is some(start) and start < @cues[at].start
}

// Whether the cue comes before the phrase at `at`, with at most `gap` words between them.
fn Context.closely_follows(self, at: Size, cue: Cue, gap: Size) -> Bool {
  @cues[..at].last_items(gap + 1)
    .any(other => other.cue == cue and @cues[at].start - other.end <= gap)
}

fn Context.is_followed_by(self, at: Size, cue: Cue) -> Bool {
  @cues.get(at + 1) is some(next) and next.cue == cue
}

fn Context.phrase(self, at: Size) -> [Text] { @words[@cues[at].start..@cues[at].end] }

// The last few words before the phrase at `at`.
fn Context.lead(self, at: Size, count: Size) -> [Text] {
  @words[..@cues[at].start].last_items(count)
}

fn Context.rest(self, at: Size) -> [Text] { @words[@cues[at].end..] }
