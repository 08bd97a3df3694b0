// Finds the tags in a message, such as "@ann", and who they name.
part of wording

// A URL runs from this to the next space.
const url_mark = "://"

fn has_url(run: Str) -> Bool { run.contains(url_mark) }

// Returns where the first tag starts, from `from` on. An @ starts one unless it's in a URL, or
// follows a word, as in an address. What comes before `from` isn't looked at.
fn find_tag(text: Str, from: Size) -> Size? {
  rest = text[from..]
  var is_after_word = false, is_in_url = false
  for (at, c) in unicode.char_indices(rest) {
    is_in_url = (is_in_url or rest[at..].starts_with(url_mark)) and not c.is_space()
    if c == '@' and not is_after_word and not is_in_url { return from + at }
    is_after_word = is_word_char(c)
  }

  none
}

fn ends_tag(c: Char) -> Bool {
  c is ',' | ':' | ';' | '!' | '?' | '/' | '|' | '>' | ')' | '–' | '—' | '…'
}

// Notes who is tagged, and returns the text with one and the same tag in place of each of theirs.
// So the rest of the reading can't depend on what anyone is called.
fn Wording.take_mentions(edit self, take text: Text, people: People) -> Text {
  if not text.has('@') { return text }

  var plain = "", from: Size = 0
  while find_tag(text, from) is some(at) {
    plain.add(text[from..at + 1])
    from = at + 1
    if find_tagged(text[from..], people) is some((who, size)) {
      @names.push(who)
      plain.add("someone")
      from += size
    }
  }

  plain + text[from..]
}

// Takes what follows an @, and returns who it names and how much of it that takes.
fn find_tagged(text: Str, people: People) -> (Text, Size)? {
  for (at, c) in unicode.char_indices(text) {
    if people.longest_in(text[at..], may_follow_name) is some((who, size)) {
      return (who, at + size)
    }

    if not may_wrap_name(c) { break }
  }

  none
}

// It may be in a tag without being part of the name, as in "@[Ann Lee]" and "*@ann*".
fn may_wrap_name(c: Char) -> Bool {
  not (is_word_char(c) or is_accent(c) or c.is_space() or ends_tag(c) or c == '@')
}

// Whether a name before this is whole, as "ann" is in "@ann's" but isn't in "@anna" or "@ann.lee".
fn may_follow_name(rest: Str) -> Bool {
  (apostrophes, ending) = unicode.split_prefix_where(rest, is_apostrophe)
  after = if not apostrophes.is_empty() and ending.starts_with("s") { ending[1..] } else { rest }

  // An @ right after a name starts no tag, since it may be an address.
  (_, beyond) = unicode.split_prefix_where(after.trim_prefix("@"), may_wrap_name)
  next = beyond.chars.first() else return true
  next.is_space() or ends_tag(next) or next == '@'
}

// Splits at spaces, and around each tag, so that "cc:@ann,please" is "cc:", "@ann," and "please".
// A run that has a URL stays whole.
fn chunks_in(line: Str) -> List<Str> {
  var chunks = List<Str>()
  for run in unicode.words(line) {
    var start: Size = 0
    if run.has('@') and not has_url(run) {
      while find_tag(run, start) is some(at) {
        if at > start { chunks.push(run[start..at]) }
        start = end_of_tag(run, at)
        chunks.push(run[at..start])
      }
    }

    if start < run.size { chunks.push(run[start..]) }
  }

  chunks
}

// A tag takes in the punctuation that ends it, and stops at the next word or tag.
fn end_of_tag(run: Str, start: Size) -> Size {
  next_tag = find_tag(run, start + 1) else run.size
  var has_ended = false
  for (at, c) in unicode.char_indices(run[start..next_tag]) {
    if has_ended and is_word_char(c) { return start + at }
    if ends_tag(c) { has_ended = true }
  }

  next_tag
}
