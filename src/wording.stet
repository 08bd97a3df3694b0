// Splits a chat message into clauses of plain words, and finds the names that it calls on.
import unicode

// The words are in lower case, without apostrophes or hyphens: "Can't" is "cant", and "LT-44" is
// "lt44".
pub data Clause { words: List<Text> = [], is_question: Bool = false, link: Link = :full_stop }

// What comes between a clause and the one before it.
pub type Link = full_stop | comma | contrast | exception

pub data Wording {
  clauses: List<Clause> = [],
  // Words that may be people's names. Only some are, so look them up among the channel's people. A
  // tag comes with the words after it that may be the rest of the name, as in "ann lee try".
  names: List<Text> = [],
}

table linking_word(word: Str) -> Link? {
  "but" or "though" or "although" or "however" => :contrast
  "except" => :exception
  _        => none
}

const salutations: Set<Text> = word_set("hi hey hello morning thanks thx cheers ty sorry")

pub fn word_set(list: Str) -> Set<Text> { Set.of(list.words().map(word => copy word)) }

pub fn Wording.of(text: Str) -> Wording {
  var wording = Wording {}, clause = Clause {}
  for line in unicode.name_key(text).lines() {
    chunks = chunks_in(line)
    for at, chunk in chunks {
      is_tag = chunk.starts_with("@")
      is_called = if at == 0 {
        chunk.ends_with(":") or chunk.ends_with(",")
      } else {
        salutations.has(without_punctuation(chunks[at - 1]))
      }

      if is_tag {
        wording.names.push(tagged_name(chunks[at..]))
      } else if is_called {
        wording.names.push(without_punctuation(chunk))
      }

      if not is_tag and not chunk.contains("://") {
        for word in words_in(chunk) {
          if linking_word(word) is some(link) {
            wording.end(edit clause, link)
          } else {
            clause.words.push(word)
          }
        }
      }

      (_, ending) = unicode.split_suffix_where(chunk, c => not is_word_char(c))
      if ending.has('?') { clause.is_question = true }
      if link_in(ending) is some(link) { wording.end(edit clause, link) }
    }

    wording.end(edit clause, :full_stop)
  }

  wording
}

// Splits at spaces, and around each tag, so that "cc:@ann,please" is "cc:", "@ann," and "please".
fn chunks_in(line: Str) -> List<Str> {
  var chunks = List<Str>()
  for run in unicode.words(line) {
    var start = 0, is_after_word = false, is_after_tag = false
    if run.has('@') and not run.contains("://") {
      for (at, c) in unicode.char_indices(run) {
        starts_chunk = (c == '@' and not is_after_word) or (is_after_tag and is_word_char(c))
        if starts_chunk and at > start {
          chunks.push(run[start..at])
          start = at
          is_after_tag = false
        }

        if run[start] == '@' and ends_tag(c) { is_after_tag = true }
        is_after_word = is_word_char(c)
      }
    }

    chunks.push(run[start..])
  }

  chunks
}

fn ends_tag(c: Char) -> Bool {
  c is ',' | ':' | ';' | '!' | '?' | '/' | '|' | '>' | ')' | '–' | '—' | '…'
}

const max_words_in_name = 4

// The first chunk is the tag. A name ends at punctuation, or at the next tag.
fn tagged_name(chunks: [Str]) -> Text {
  var words = List<Str>()
  for chunk in chunks.first_items(max_words_in_name) {
    if chunk.starts_with("@") and not words.is_empty() { break }
    (start, _) = unicode.split_prefix_where(chunk, c => not ends_tag(c))  // "lee" in "lee,please"
    word = without_punctuation(start)
    words.push(word)
    if word.is_empty() or not chunk.ends_with(word) { break }
  }

  words.join(" ")
}

fn Wording.end(edit self, edit clause: Clause, next: Link) {
  finished = replace(edit clause, Clause { link: next })
  if finished.is_tag_question() and edit @clauses.last() is some(asked) { asked.is_question = true }
  if not finished.words.is_empty() { @clauses.push(finished) }
}

// The end of "it's fixed, right?"
fn Clause.is_tag_question(self) -> Bool {
  is_tag = @words[..] is ["right" | "correct" | "yes" | "yeah" | "no" | "then"]
    | ["is" | "isnt" | "does" | "doesnt", "it"]
  is_tag and @is_question and @link is :comma
}

// People type any of these for one. Unicode counts 'ʼ' as a letter.
fn is_apostrophe(c: Char) -> Bool { c is '\'' | '’' | '‘' | 'ʼ' | '´' | '`' | '′' }

fn is_word_char(c: Char) -> Bool {
  (unicode.is_letter(c) or unicode.is_digit(c)) and not is_apostrophe(c)
}

// Returns none if the punctuation doesn't end a clause.
fn link_in(punctuation: Str) -> Link? {
  if punctuation.chars.any(c => c is '.' | ';' | '!' | '?' | '…') { return :full_stop }
  if punctuation.chars.any(c => c is ',' | ':' | '-' | '–' | '—') { :comma } else { none }
}

// Trims a chunk to the word or name in it, which drops a possessive too.
fn without_punctuation(chunk: Str) -> Str {
  word = unicode.trim_where(chunk, c => not is_word_char(c))
  (owner, marks) = unicode.split_suffix_where(word.trim_suffix("s"), is_apostrophe)
  if marks.is_empty() { word } else { owner }
}

fn words_in(chunk: Str) -> List<Text> {
  var words = List<Text>(), word = ""
  for c in chunk.chars {
    is_after_digit = word.bytes.last() is some(last) and last.is_digit()
    if is_word_char(c) {
      word.push_char(c)
    } else if c == '-' or (is_apostrophe(c) and not is_after_digit) {
      continue
    } else if not word.is_empty() {
      words.push(replace(edit word, ""))
    }
  }

  if not word.is_empty() { words.push(word) }
  words
}
