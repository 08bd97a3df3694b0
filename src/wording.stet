// Splits a chat message into clauses of plain words, and finds the names that it calls on.
part tags

import unicode
import ./people { People }

// The words are in lower case, without apostrophes or hyphens: "Can't" is "cant", and "LT-44" is
// "lt44".
pub data Clause {
  words: List<Text> = [],
  is_question: Bool = false,
  is_quoted: Bool = false,  // whether its line starts with ">"
  link: Link = :full_stop,
}

// What comes between a clause and the one before it.
pub type Link = full_stop | comma | contrast | exception

pub data Wording {
  clauses: List<Clause> = [],
  // Those who are tagged, and then words that may be people's names, as in "Bob: is it on?". Only
  // some are, so look them up among the channel's people.
  names: List<Text> = [],
}

table linking_word(word: Str) -> Link? {
  "but" or "though" or "although" or "however" => :contrast
  "except" => :exception
  _        => none
}

const salutations: Set<Text> = word_set("hi hey hello morning thanks thx cheers ty sorry")

pub fn word_set(list: Str) -> Set<Text> { Set.of(list.words().map(word => copy word)) }

pub fn Wording.of(text: Str, people: People) -> Wording {
  var wording = Wording {}, clause = Clause {}
  for line in wording.take_mentions(unicode.name_key(text), people).lines() {
    clause.is_quoted = unicode.trim(line).starts_with(">")
    chunks = chunks_in(line)
    for at, chunk in chunks {
      is_tag = chunk.starts_with("@")
      is_called = if at == 0 {
        chunk.ends_with(":") or chunk.ends_with(",")
      } else {
        salutations.has(without_punctuation(chunks[at - 1]))
      }

      if is_called and not is_tag { wording.names.push(without_punctuation(chunk)) }

      if not is_tag and not has_url(chunk) {
        for word in words_in(chunk) {
          if linking_word(word) is some(link) {
            wording.end(edit clause, link)
          } else {
            clause.words.push(word)
          }
        }
      }

      (_, ending) = unicode.split_suffix_where(chunk, c => not is_word_char(c))
      if ending.has('?') { clause.is_question = true }
      if link_in(ending) is some(link) { wording.end(edit clause, link) }
    }

    wording.end(edit clause, :full_stop)
  }

  wording
}

fn Wording.end(edit self, edit clause: Clause, next: Link) {
  finished = replace(edit clause, Clause { link: next, is_quoted: clause.is_quoted })
  if finished.is_tag_question() and edit @clauses.last() is some(asked) { asked.is_question = true }
  if not finished.words.is_empty() { @clauses.push(finished) }
}

// The end of "it's fixed, right?"
fn Clause.is_tag_question(self) -> Bool {
  is_tag = @words[..] is ["right" | "correct" | "yes" | "yeah" | "no" | "then"]
    | ["is" | "isnt" | "does" | "doesnt", "it"]
  is_tag and @is_question and @link is :comma
}

// People type any of these for one. Unicode counts 'ʼ' as a letter.
fn is_apostrophe(c: Char) -> Bool { c is '\'' | '’' | '‘' | 'ʼ' | '´' | '`' | '′' }

fn is_word_char(c: Char) -> Bool {
  (unicode.is_letter(c) or unicode.is_digit(c)) and not is_apostrophe(c)
}

// It's part of the letter before it, as are the vowels in "राजू".
fn is_accent(c: Char) -> Bool {
  unicode.category(c) is :nonspacing_mark | :spacing_mark and not unicode.is_default_ignorable(c)
}

// Returns none if the punctuation doesn't end a clause.
fn link_in(punctuation: Str) -> Link? {
  if punctuation.chars.any(c => c is '.' | ';' | '!' | '?' | '…') { return :full_stop }
  if punctuation.chars.any(c => c is ',' | ':' | '-' | '–' | '—') { :comma } else { none }
}

// Trims a chunk to the word or name in it, which drops a possessive too.
fn without_punctuation(chunk: Str) -> Str {
  word = unicode.trim_where(chunk, c => not is_word_char(c))
  (owner, marks) = unicode.split_suffix_where(word.trim_suffix("s"), is_apostrophe)
  if marks.is_empty() { word } else { owner }
}

fn words_in(chunk: Str) -> List<Text> {
  var words = List<Text>(), word = ""
  for c in chunk.chars {
    is_after_digit = word.bytes.last() is some(last) and last.is_digit()
    if is_word_char(c) {
      word.push_char(c)
    } else if c == '-' or (is_apostrophe(c) and not is_after_digit) {
      continue
    } else if not word.is_empty() {
      words.push(replace(edit word, ""))
    }
  }

  if not word.is_empty() { words.push(word) }
  words
}
