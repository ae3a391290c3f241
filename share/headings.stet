// How a heading is read, in the book and at the start of a clause.
import unicode
import ./clauses

// The words of a heading that a lawyer typed, without its closing mark.
pub fn words_of(text: Str) -> Text { unicode.trim(without_mark(clauses.words_of(text))) }

// Takes off one closing full stop or colon.
pub fn without_mark(heading: Str) -> Str {
  from heading

  heading.strip_suffix(".") else heading.strip_suffix(":") else heading
}

// A heading with no closing mark is only the start of a sentence if a small letter comes next, as
// in "Payment is due".
pub fn may_precede(heading: Str, rest: Str) -> Bool {
  claim if is_closed(heading) { result }
  claim if not is_closed(heading) and rest.bytes.first() is some('a'..='z') { not result }

  heading.ends_with(".")
    or heading.ends_with(":")
    or unicode.split_prefix_where(rest, unicode.is_lower).0.is_empty()
}

// What stands before this wording in a clause that ends with it, if that could be its heading.
pub fn before(words: Str, wording: Str) -> Str? {
  from words

  claim if result is some(heading) {
    words == "{heading} {wording}" and may_precede(heading, wording)
  }

  claim every heading: Text {
    if words == "{heading} {wording}" and may_precede(heading, wording) { result == heading }
  }

  heading = try (try words.strip_suffix(wording)).strip_suffix(" ")
  if may_precede(heading, wording) { heading } else { none }
}

// All of the words, less this heading if they open with it.
pub fn after(heading: Text?, words: Str) -> Str {
  from words

  opening = heading else return words
  words.strip_prefix("{opening} ") else words
}

pub data Opening { heading: Str, rest: Str }

// Each way to read a clause as a heading and then more words, with the longest heading first.
// `longest` is the size of the longest heading that's of interest, without its mark.
pub fn openings(words: Str, longest: Size) -> List<Opening> {
  from words

  claim every opening in result { words == "{opening.heading} {opening.rest}" }

  var found = List<Opening>()
  for at in reverse 0..min(words.size, longest + 2) {
    if words[at] != ' ' { continue }
    (heading, rest) = (words[..at], words[at + 1..])
    if may_precede(heading, rest) { found.push(Opening { heading, rest }) }
  }

  found
}

// ## What the claims mean

spec fn is_closed(heading: Str) -> Bool { heading.bytes.last() is some('.' | ':') }
