// Tells a clause's numbering from its wording. Numbering is ignored when clauses are compared, so
// taking an amount for it would let a changed amount pass. One clause can't settle whether an open
// number such as "1.5" is an amount, so that's left to its neighbors. `is_label_form` lists the
// forms of a label.
import unicode

// As in "4.", "4", "(4)" and "Clause 4 applies". A bracketed number is open too, but is in a
// sequence of its own. A cross-reference is in none.
pub type Form = closed | open | bracketed | reference

pub data Number { written: Text, parts: List<Size>, form: Form }

// The number that a clause starts with, after any word such as "Section". Letters, Roman numerals
// and years give none.
pub fn opening_number(words: [Str]) -> Number? {
  // No open number is overlooked or taken for a closed one, which would skip the test of sequence.
  claim if opening_word(words) is some(first) and is_number(first) {
    result is some(number)
      and number.parts == parts_of(first)
      and (number.form is :reference
        or number.form == (if first.ends_with(".") { Form.closed } else { Form.open }))
  }

  claim if opening_word(words) is some(first)
      and in_brackets(first) is some(inner)
      and is_number(inner) {
    result is some(number)
      and number.parts == parts_of(inner)
      and number.form is :bracketed | :reference
  }

  claim if result is some(number) { (number.form is :reference) == opens_with_reference(words) }

  at = try marker_position(words)
  marker = Marker(words[at])
  if marker.closing is :colon and at == 0 { return none }
  Number {
    written: words[..at + 1].join(" "),
    parts: try levels(marker.digits()),
    form: if opens_with_reference(words) { :reference } else { form_of(marker.closing) },
  }
}

table form_of(closing: Closing) -> Form {
  :open                       => :open
  :brackets                   => :bracketed
  :stop or :colon or :bracket => :closed
}

// Where a clause's first marker would be, which is after any word such as "Section".
fn marker_position(words: [Str]) -> Size? {
  at = if names_a_clause(try words.first()) { 1 } else { 0 }
  if at < words.size { at } else { none }
}

// A sentence runs on from a cross-reference, as in "Clause 2.2 applies" or "Clause (b) (Fees) is
// void".
fn opens_with_reference(words: [Str]) -> Bool {
  claim if plainly_opens_with_reference(words) { result }
  claim if result {
    words is [noun, marker, ..] and names_a_clause(noun) and marker.bytes.last() != ':'
  }

  [noun, marker, next, ..] = words else return false
  names_a_clause(noun)
    and not marker.ends_with(":")
    and (next.bytes.first() is some('(' | '[' | '{')
      or not unicode.split_prefix_where(next, unicode.is_lower).0.is_empty())
}

// Whether the clause at `at` starts with a number that's part of its wording. `numbers` has each
// clause's opening number, down the page.
pub fn is_wording(numbers: [Number?], at: Size) -> Bool {
  require at < numbers.size
  claim result
    == (numbers[at] is some(number)
      and number.form is not :closed
      and not (any above in 0..at { are_in_sequence(numbers, above, at) })
      and not (any below in at + 1..numbers.size { are_in_sequence(numbers, at, below) }))

  number = numbers[at] else return false
  if number.form is :closed { return false }
  if number.form is :reference { return true }
  if numbers[..at].find_last_where(it => is_same_kind(it, number)) is some(above)
      and numbers[above] is some(earlier)
      and follows(earlier.parts, number.parts) {
    return false
  }

  below = numbers[at + 1..].find_where(it => is_same_kind(it, number)) else return true
  not (numbers[at + 1 + below] is some(later) and follows(number.parts, later.parts))
}

fn is_same_kind(other: Number?, number: Number) -> Bool {
  other is some(it)
    and it.form is not :reference
    and (it.form is :bracketed) == (number.form is :bracketed)
}

fn follows(earlier: [Size], later: [Size]) -> Bool {
  claim result == is_next(earlier, later)

  // A number that repeats or goes back is never in sequence.
  claim if result { earlier < later }

  for at, part in later {
    if at == earlier.size { return later[at..].all(added => added <= 1) }
    if part != earlier[at] {
      return part == earlier[at] + 1 and later[at + 1..].all(added => added <= 1)
    }
  }

  false
}

// Returns how many of the words at the start of a clause are its label, as "4.2 (a)" is. This takes
// any open number for a label, so ask `is_wording` first.
pub fn label_size(words: [Str]) -> Size {
  // A label is short, and is never the whole clause.
  claim result <= 2 and (result == 0 or result < words.size)
  claim looks_like_a_label(words[..result])
  claim if words.size > 1 and is_number(words[0]) { result > 0 }

  if opens_with_reference(words) { return 0 }
  match words {
    [noun, word, next, ..] if names_a_clause(noun) and is_label(word, :after_noun, next) => 2
    [first, word, next, ..] if levels(first) is not none and is_label(word, :after_number, next) =>
      2
    [word, next, ..] if is_label(word, :first, next) => 1
    else => 0
  }
}

// Whether a word that ends with a bracket is a label doesn't depend on the words after it. If it
// did, renumbering a list could change how one of its items is read.
pub proof fn a_bracket_settles_a_label(one: [Str], other: [Str]) {
  require one.size > 1, other.size > 1, one[0] == other[0], one[0].ends_with(")")
  claim label_size(one) == label_size(other)

  // Such a word can't start a label of two words, so it's a label by itself or not at all.
  prove not names_a_clause(one[0]) and not is_number(one[0])
  prove is_label(one[0], :first, one[1]) == is_label(other[0], :first, other[1])
}

// The number that a clause's later lines carry on from, as 4 is in "Section 4:", "4)" and "4 (a)".
// One in brackets gives none.
pub fn number_in_label(label: [Str]) -> Str? {
  from label

  claim if result is some(number) {
    opening_word(label) is some(marker)
      and (marker == number or marker == "{number}:" or marker == "{number})")
  }

  marker = Marker(label[try marker_position(label)])
  if marker.closing is :brackets or levels(marker.digits()) is none { return none }
  marker.digits()
}

// Whether a later line that begins with `word` and `next` carries on the numbering from `previous`,
// as 4.1 does from 4, and 4.2 does from 4.1 or 4.1.3.
pub fn continues(previous: Str, word: Str, next: Str) -> Bool {
  claim if result {
    is_under(previous, word) and is_next(parts_of(previous), parts_of(word))
  }

  earlier = levels(previous) else return false
  later = levels(word) else return false
  depth = later.size - 1
  1 <= depth <= earlier.size
    and later[..depth] == earlier[..depth]
    and later[depth] == (earlier.get(depth) else 0) + 1
    and (later.size >= 3 or word.ends_with(".") or (is_capitalized(next) and not is_unit(next)))
}

// Whether a number that starts a later line, between these two words, is a cross-reference that has
// wrapped, as in "(sub-clause 4.2 aside)".
pub fn is_wrapped_reference(previous: Str, next: Str) -> Bool {
  lower = unicode.trim_where(previous, c => c is '(' | '[' | '"' | '\'' | '“' | '‘').lower_ascii()
  noun = lower.strip_prefix("sub-") else lower.strip_prefix("sub") else lower
  if names_a_clause(noun) { return true }

  // Before a capital, a plural is the end of a heading such as "General Clauses".
  singular = noun.strip_suffix("s") else noun.strip_suffix("§") else return false
  names_a_clause(singular) and not is_capitalized(next)
}

// Whether a number after this word is that of a clause, in a label or in a cross-reference.
pub fn names_a_clause(word: Str) -> Bool {
  word.lower_ascii() is "article" | "clause" | "paragraph" | "section" | "§"
}

// ## The forms of a label

// A word that may be a label, taken apart. "(a)" is the mark "a", closed by brackets.
data Marker { word: Str, mark: Str, closing: Closing }

// As in "4", "4.", "4:", "4)" and "(4)".
type Closing = open | stop | colon | bracket | brackets

fn Marker.new(word: Str) -> Marker {
  from word

  if word.strip_suffix(")") is some(opened) {
    mark = opened.strip_prefix("(") else return Marker { word, mark: opened, closing: :bracket }
    return Marker { word, mark, closing: :brackets }
  }

  if word.strip_suffix(":") is some(mark) { return Marker { word, mark, closing: :colon } }
  if word.strip_suffix(".") is some(mark) { return Marker { word, mark, closing: :stop } }
  Marker { word, mark: word, closing: :open }
}

// The part to read as a number, which may end with a full stop.
fn Marker.digits(self) -> Str {
  from self

  if @closing is :stop { @word } else { @mark }
}

// `initial` is a capital that may be someone's, as in "J. Smith". `items` is as in "2.1(a)(ii)".
type Kind = number | roman | letter | initial | items | other

fn Marker.kind(self, next: Str) -> Kind {
  if levels(@mark) is not none { return :number }
  if @closing is :open { return :other }  // Without a closing, "A" and "I" are ordinary words.
  if is_roman(@mark) { return :roman }
  if is_letter(@mark) {
    return if is_capitalized(@mark) and not is_opener(next) { :initial } else { :letter }
  }

  if is_item_label(@word) { :items } else { :other }
}

// A marker is a clause's first word, or follows a word like "Section", or a number as in "4.2 (a)".
type Place = first | after_noun | after_number

// Every form that a label can take. The first row that fits applies.
table is_label_form(place: Place, closing: Closing, kind: Kind) -> Bool {
  _             | _                     | :other            => false
  :after_number | :brackets             | :number           => false  // 4. (5) Users
  :after_number | :brackets             | _                 => true   // 4.2 (a)
  :after_number | _                     | _                 => false
  _             | :bracket or :brackets | _                 => true   // 4) (A) (iv) (aa)
  _             | :stop                 | :initial          => false  // J. Smith
  _             | :stop                 | _                 => true   // 4. a. IV.
  :after_noun   | :colon                | :number or :roman => true   // Article IV:
  _             | :open                 | :number           => true   // 4.2
  _             | _                     | _                 => false
}

fn is_label(word: Str, place: Place, next: Str) -> Bool {
  claim if result { is_marker(word) }

  marker = Marker(word)
  is_label_form(place, marker.closing, marker.kind(next))
}

// As in "(aa)", "(a)(i)" or "2.1(a)(ii)". The number needs two parts, since "4(a)" can't be told
// from "401(k)".
fn is_item_label(word: Str) -> Bool {
  claim if result { is_item_marker(word) }

  pieces = word.split('(').list()
  pieces.size > 1
    and (pieces[0].is_empty() or (levels(pieces[0]) is some(parts) and parts.size > 1))
    and pieces[1..].all(piece => piece.strip_suffix(")") is some(mark) and is_item(mark))
}

// A small letter, which may be doubled, or a Roman numeral.
fn is_item(mark: Str) -> Bool {
  (1 <= mark.size <= 2 and mark[0] is 'a'..='z' and mark[mark.size - 1] == mark[0])
    or is_roman(mark)
}

// ## Numbers, letters and words

// Reads "4.2", "4.02" or "4.2." as [4, 2]. A year, or an amount such as "1.000", gives none.
fn levels(word: Str) -> List<Size>? {
  claim (result is not none) == is_number(word)
  claim if result is some(parts) { parts == parts_of(word) }

  var found = List<Size>()
  for digits in (word.strip_suffix(".") else word).split('.') {
    if digits.size > (if found.is_empty() { 3 } else { 2 }) { return none }
    found.push(try Size.of(try digits.parse_digits(10)))
  }

  found
}

fn is_letter(mark: Str) -> Bool { mark.size == 1 and mark[0] is 'a'..='z' | 'A'..='Z' }

const roman_ones: List<Text> = ["", "i", "ii", "iii", "iv", "v", "vi", "vii", "viii", "ix"]

// Knows the numerals from i to xxxix.
fn is_roman(mark: Str) -> Bool {
  claim if result { looks_roman(mark) }

  lower = mark.lower_ascii()
  (tens, ones) = unicode.split_prefix_where(lower, c => c == 'x')
  not mark.is_empty() and tens.size <= 3 and roman_ones.any(it => it == ones)
}

// The letters that a word begins with, after any opening quotation mark.
fn letters_of(word: Str) -> Str {
  unquoted = unicode.trim_where(word, c => c is '"' | '\'' | '“' | '‘')
  unicode.split_prefix_where(unquoted, unicode.is_letter).0
}

fn is_capitalized(word: Str) -> Bool {
  not unicode.split_prefix_where(letters_of(word), unicode.is_upper).0.is_empty()
}

const units = """
  percent per times hundred thousand million billion minute hour day week month year business
  calendar working euro dollar pound cent gigabyte terabyte mbps gbps
  """

// Short words that begin clauses, and so are neither surnames nor abbreviations.
const openers =
  "a all an any as at both by each fees for if in it no on term the this to upon we whereas you"

fn is_opener(word: Str) -> Bool { is_among(letters_of(word).lower_ascii(), openers) }

// Whether a number before this word is probably an amount, as it is before "Days", "GB" or "USD".
fn is_unit(word: Str) -> Bool {
  letters = letters_of(word)
  lower = letters.lower_ascii()
  is_abbreviation = letters.size <= 4 and letters == letters.upper_ascii() and not is_opener(word)
  is_abbreviation or is_among(lower, units) or is_among(lower.strip_suffix("s") else lower, units)
}

fn is_among(word: Str, known: Str) -> Bool { known.words().any(it => it == word) }

// ## What the claims mean

// Two numbers of one kind, with no other of that kind between them, and the lower one comes next.
// A cross-reference is nobody's neighbor.
spec fn are_in_sequence(numbers: [Number?], above: Int, below: Int) -> Bool {
  numbers.get(above) is some(some(earlier))
    and numbers.get(below) is some(some(later))
    and earlier.form is not :reference
    and later.form is not :reference
    and (earlier.form is :bracketed) == (later.form is :bracketed)
    and (every between in above + 1..below {
      if numbers[between] is some(other) {
        other.form is :reference or (other.form is :bracketed) != (later.form is :bracketed)
      }
    })
    and is_next(earlier.parts, later.parts)
}

// The next number raises one part by one and drops those after it, or adds parts of 0 or 1, or does
// both. So 4.3, 4.2.1, 5, 5.0 and 5.1 can each follow 4.2.
spec fn is_next(earlier: [Int], later: [Int]) -> Bool {
  (earlier.size < later.size and earlier.is_prefix_of(later) and are_added(later[earlier.size..]))
    or (any raised in 0..min(earlier.size, later.size) {
      later[..raised] == earlier[..raised]
        and later[raised] == earlier[raised] + 1
        and are_added(later[raised + 1..])
    })
}

spec fn are_added(parts: [Int]) -> Bool {
  every part in parts { part == 0 or part == 1 }
}

// Digits and stops alone, with up to three digits in the first part and two in each other.
spec fn is_number(word: [u8]) -> Bool {
  every at, digits in groups_of(word) {
    1 <= digits.size <= (if at == 0 { 3 } else { 2 }) and (every c in digits { c is '0'..='9' })
  }
}

spec fn groups_of(word: [u8]) -> [[u8]] { (word.strip_suffix(".") else word).parts('.') }
spec fn parts_of(word: [u8]) -> [Int] { groups_of(word).map(digits => value_of_digits(digits, 10)) }

spec fn in_brackets(word: [u8]) -> [u8]? { (try word.strip_suffix(")")).strip_prefix("(") }

spec fn opening_word(words: [Str]) -> Str? {
  words.get(if names_a_clause(try words.first()) { 1 } else { 0 })
}

// The words open with a cross-reference. Of the small letters, this only knows a to z.
pub spec fn plainly_opens_with_reference(words: [Str]) -> Bool {
  words is [noun, marker, next, ..]
    and names_a_clause(noun)
    and marker.bytes.last() != ':'
    and next.bytes.first() is some('a'..='z' | '(' | '[' | '{')
}

// An open number, or a number, a letter or a Roman numeral that's closed, as in "(a)" or "IV:", or
// an item's label.
spec fn is_marker(word: [u8]) -> Bool {
  is_number(word)
    or is_item_marker(word)
    or (in_brackets(word) is some(mark) and is_mark(mark))
    or (word.last() is some(')' | '.' | ':') and is_mark(word[..word.size - 1]))
}

spec fn is_mark(mark: [u8]) -> Bool {
  is_number(mark) or (mark.size == 1 and mark[0] is 'a'..='z' | 'A'..='Z') or looks_roman(mark)
}

spec fn looks_roman(mark: [u8]) -> Bool {
  mark.size > 0 and (every c in mark { c is 'i' | 'v' | 'x' | 'I' | 'V' | 'X' })
}

// Small letters or Roman numerals, each in its brackets, with nothing before them but a number of
// several parts. A letter may be doubled.
spec fn is_item_marker(word: [u8]) -> Bool {
  pieces = word.parts('(')
  pieces.size > 1
    and (pieces[0].is_empty() or (is_number(pieces[0]) and parts_of(pieces[0]).size >= 2))
    and (every piece in pieces[1..] {
      piece.strip_suffix(")") is some(mark)
        and (looks_roman(mark)
          or (any c in mark { c is 'a'..='z' and (mark == [c] or mark == [c, c]) }))
    })
}

pub spec fn looks_like_a_label(words: [Str]) -> Bool {
  match words {
    [] => true
    [marker] => is_marker(marker)
    [first, marker] => (names_a_clause(first) or is_number(first)) and is_marker(marker)
    else => false
  }
}

// Whether `word` numbers a part of the same clause as `label` does, as 4.2 does for 4 or 4.1.
pub spec fn is_under(label: Str, word: Str) -> Bool {
  is_number(label)
    and is_number(word)
    and parts_of(word).size >= 2
    and parts_of(word)[0] == parts_of(label)[0]
}
