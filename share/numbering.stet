// Tells a clause's numbering from its wording. Numbering is ignored when clauses are compared, so
// taking an amount for it would let a changed amount pass. Whatever could be either is wording.
import unicode

// Returns how many of the words at the start of a clause are its label, as "4.2 (a)" is.
pub fn label_size(words: [Str]) -> Size {
  // A label is short, and is never the whole clause.
  claim result <= 2 and (result == 0 or result < words.size)

  match words {
    [first, second, third, ..] if is_two_word_label(first, second, third) => 2
    [first, second, ..] if is_label(first, second) => 1
    else => 0
  }
}

// Whether a line that begins with `word` and `next` carries on the numbering from `previous`, as
// 4.1 does from 4, and 4.2 does from 4.1 or 4.1.3.
pub fn continues(previous: Str, word: Str, next: Str) -> Bool {
  earlier = levels(previous) else return false
  later = levels(word) else return false
  depth = later.size - 1
  1 <= depth <= earlier.size
    and later[..depth] == earlier[..depth]
    and later[depth] == (earlier.get(depth) else 0) + 1
    and is_label(word, next)
}

// Whether a number after this word is that of a clause, in a label or in a cross-reference.
pub fn names_a_clause(word: Str) -> Bool {
  word.lower_ascii() is "article" | "clause" | "paragraph" | "section" | "§"
}

fn is_two_word_label(first: Str, second: Str, next: Str) -> Bool {
  if names_a_clause(first) {
    // With no full stop or colon, "Article 28 GDPR applies" is a reference.
    is_label(second, next) or (second.strip_suffix(":") is some(number) and is_number(number))
  } else {
    is_decimal(first)
      and second.starts_with("(")
      and is_label(second, next)
      and not second.bytes.any(c => c.is_digit())
  }
}

fn is_label(word: Str, next: Str) -> Bool {
  if word.strip_suffix(")") is some(opened) {
    mark = opened.strip_prefix("(") else opened
    is_letter(mark) or (is_number(mark) and not is_unit(next))
  } else if word.strip_suffix(".") is some(mark) {
    // A capital may be someone's initial.
    is_number(mark) or (is_letter(mark) and (not is_capitalized(mark) or is_opener(next)))
  } else {
    is_decimal(word) and is_capitalized(next) and not is_unit(next)
  }
}

// Reads "4.2" or "4.2." as [4, 2]. Amounts such as "0.5", "2.05" and "1.000" give none.
fn levels(word: Str) -> List<Size>? {
  var found = List<Size>()
  for digits in (word.strip_suffix(".") else word).split('.') {
    if digits.size > (if found.is_empty() { 3 } else { 2 }) or digits.starts_with("0") {
      return none
    }

    found.push(try Size.of(try digits.parse_digits(10)))
  }

  found
}

fn is_number(mark: Str) -> Bool { levels(mark) is not none or is_roman(mark) }
fn is_decimal(word: Str) -> Bool { word.has('.') and levels(word) is not none }
fn is_letter(mark: Str) -> Bool { mark.size == 1 and mark[0] is 'a'..='z' | 'A'..='Z' }

const roman_ones: List<Text> = ["", "i", "ii", "iii", "iv", "v", "vi", "vii", "viii", "ix"]

// Knows the numerals from i to xxxix.
fn is_roman(mark: Str) -> Bool {
  lower = mark.lower_ascii()
  (tens, ones) = unicode.split_prefix_where(lower, c => c == 'x')
  not mark.is_empty() and tens.size <= 3 and roman_ones.any(it => it == ones)
}

// The letters that a word begins with, after any opening quotation mark.
fn letters_of(word: Str) -> Str {
  unquoted = unicode.trim_where(word, c => c is '"' | '\'' | '“' | '‘')
  unicode.split_prefix_where(unquoted, unicode.is_letter).0
}

fn is_capitalized(word: Str) -> Bool {
  not unicode.split_prefix_where(letters_of(word), unicode.is_upper).0.is_empty()
}

const units = """
  percent per times hundred thousand million billion minute hour day week month year business
  calendar working euro dollar pound cent gigabyte terabyte mbps gbps
  """

// Short words that begin clauses, and so are neither surnames nor abbreviations.
const openers =
  "a all an any as at both by each fees for if in it no on term the this to upon we whereas you"

fn is_opener(word: Str) -> Bool { is_among(letters_of(word).lower_ascii(), openers) }

// Whether a number before this word is probably an amount, as it is before "Days", "GB" or "USD".
fn is_unit(word: Str) -> Bool {
  letters = letters_of(word)
  lower = letters.lower_ascii()
  is_abbreviation = letters.size <= 4 and letters == letters.upper_ascii() and not is_opener(word)
  is_abbreviation or is_among(lower, units) or is_among(lower.strip_suffix("s") else lower, units)
}

fn is_among(word: Str, known: Str) -> Bool { known.words().any(it => it == word) }
