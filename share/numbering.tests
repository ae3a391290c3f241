// These draw whole contracts, since a number's meaning depends on its neighbors. They build each
// number from its parts, and share no helper with the code that reads it.
import ./clauses { Clause }

// Words that look as if they follow an amount, and words that don't. That must make no difference.
// `runs_on` says that they could be the rest of a sentence that opens with a cross-reference.
table Body | words: Str                        | runs_on: Bool {
  sentence | "The fee is due."                 | false
  term     | "Service Credits are due."        | false
  unit     | "Days are counted."               | false
  quoted   | "“Business Day” means a weekday." | false
  small    | "provide the Services;"           | true
  accented | "échoue."                         | true
  aside    | "(Liability) is void."            | true
  square   | "[Liability] is void."            | true
  initials | "VAT is due."                     | false
  amount   | "30 Users are included."          | false
}

table Style       | pattern: Str   | is_closed: Bool | can_refer: Bool {
  bare            | "#"            | false           | false
  named           | "Section #"    | false           | true
  sign            | "§ #"          | false           | true
  bracketed       | "(#)"          | false           | false
  named_bracketed | "Clause (#)"   | false           | true
  stop            | "#."           | true            | false
  half            | "#)"           | true            | false
  named_stop      | "Article #."   | true            | true
  named_half      | "paragraph #)" | true            | true
  named_colon     | "SECTION #:"   | true            | false
}

data Paragraph { parts: List<Int>, style: Style, is_padded: Bool, body: Body }

fn Paragraph.label(self) -> Text {
  later = @parts[1..].map(part => ".{part.zero_pad(if @is_padded { 2 } else { 1 })}")
  @style.pattern.replace("#", "{@parts[0]}{later.join("")}")
}

fn Paragraph.text(self) -> Text { "{@label()} {@body.words}" }
fn Paragraph.as_numbered(self) -> Clause { Clause { label: @label(), words: @body.words } }
fn Paragraph.as_wording(self) -> Clause { Clause { label: "", words: @text() } }
fn Paragraph.is_reference(self) -> Bool { @style.can_refer and @body.runs_on }

fn dotted(parts: [Int]) -> Text { parts.map(part => "{part}").join(".") }

// A clause with no number stands after each paragraph, and is left out of the result.
fn read_all(paragraphs: [Paragraph]) -> List<Clause> {
  contract = paragraphs.map(it => "{it.text()}\n\n(a) Unnumbered.").join("\n\n")
  clauses.split(contract).filter(clause => clause.words != "Unnumbered.")
}

// Every number of up to four parts that can come next.
fn next_numbers(parts: [Int]) -> List<List<Int>> {
  var found = extended(parts)
  for at, part in parts {
    raised = parts[..at] + [part + 1]
    found += [raised] + extended(raised)
  }

  found
}

fn extended(parts: [Int]) -> List<List<Int>> {
  if parts.size >= 4 { return [] }
  (zero, one) = (parts + [0], parts + [1])
  [zero, one] + extended(zero) + extended(one)
}

type Steps = List<(u8, Body)> where 2 <= it.size <= 30

// A label that would be read as a cross-reference gets another style of the same kind.
fn sequence(steps: Steps, style: Style, is_padded: Bool) -> List<Paragraph> {
  var paragraphs = List<Paragraph>(), parts: List<Int> = [1]
  for (pick, body) in steps {
    choices = next_numbers(parts)
    parts = choices[pick % choices.size]
    var paragraph = Paragraph { parts, style, is_padded, body }
    if paragraph.is_reference() {
      paragraph.style = if style is :named_bracketed { :bracketed } else { :named_colon }
    }

    paragraphs.push(paragraph)
  }

  paragraphs
}

test "however a sequence is numbered, its words are the same" (
  steps: Steps,
  style: Style,
  is_padded: Bool,
) {
  paragraphs = sequence(steps, style, is_padded)
  expect read_all(paragraphs) == paragraphs.map(it => it.as_numbered())
}

test "an opening amount that's far from the clause numbers stays in the words" (
  steps: Steps,
  style: Style,
  amount: (u8, u8?),
  body: Body,
  place: u8,
) {
  var parts: List<Int> = [Int(amount.0) + 40]
  if amount.1 is some(fraction) { parts.push(fraction % 100) }
  for amount_style in Style.all.filter(it => not it.is_closed) {
    term = Paragraph { parts, style: amount_style, is_padded: false, body }
    var paragraphs = sequence(steps, style, false)
    at = place % (paragraphs.size + 1)
    paragraphs.insert(at, term)
    expect read_all(paragraphs)[at] == term.as_wording()
  }
}

// With so few numbers, many neighbors are in sequence, and many just miss.
type SmallPart = Int where 0 <= it <= 3
type SmallNumber = List<SmallPart> where 1 <= it.size <= 3

test "an open number is numbering exactly when it's in sequence with a neighbor of its kind" (
  drawn: List<(SmallNumber, Style, Bool, Body)>,
) {
  paragraphs = drawn.map(((parts, style, is_padded, body)) => {
    Paragraph { parts: parts.map(it => Int(it)), style, is_padded, body }
  })

  var expected =
    paragraphs.map(it => if it.style.is_closed { it.as_numbered() } else { it.as_wording() })
  var last_of_kind = Map<Bool, Size>()
  for at, paragraph in paragraphs {
    if paragraph.is_reference() {
      expected[at] = paragraph.as_wording()
      continue
    }

    kind = paragraph.style is :bracketed | :named_bracketed
    if last_of_kind.get(kind) is some(above)
        and next_numbers(paragraphs[above].parts).has(paragraph.parts) {
      expected[above] = paragraphs[above].as_numbered()
      expected[at] = paragraph.as_numbered()
    }

    last_of_kind[kind] = at
  }

  expect read_all(paragraphs) == expected
}

// ## Letters and Roman numerals

// These start with i, and end with xxxix.
fn roman_numerals() -> List<Text> {
  ones = ["", "i", "ii", "iii", "iv", "v", "vi", "vii", "viii", "ix"]
  List.filled_by(39, at => "x".repeat((at + 1) / 10) + ones[(at + 1) % 10])
}

// The rule for cross-references comes first. The label stands between 1.1 and 1.2, whose sequence
// has to skip it.
fn expect_closed_label(marker: Str) {
  for body in Body.all {
    for label in [Text(marker), "Clause {marker}"] {
      text = "{label} {body.words}"
      expected = if label != marker and body.runs_on {
        Clause { label: "", words: text }
      } else {
        Clause { label, words: body.words }
      }

      read = clauses.split("1.1 One\n\n{text}\n\n1.2 Two")
      expect read[1] == expected and read[0].label == "1.1" and read[2].label == "1.2"
      expect clauses.words_of(text) == expected.words
    }

    if marker.starts_with("(") {
      expect clauses.words_of("4. {marker} {body.words}") == body.words
    }
  }
}

test "a closed Roman numeral is a label, whatever word comes next" {
  pattern = each("(#)", "#)", "#.")
  for numeral in roman_numerals() {
    expect_closed_label(pattern.replace("#", numeral))
    expect_closed_label(pattern.replace("#", numeral.upper_ascii()))
  }
}

type Mark = letter(u8) | doubled(u8) | numeral(u8) | capital_numeral(u8)
type Marks = List<Mark> where 1 <= it.size <= 4

fn Mark.bracketed(self) -> Text {
  numerals = roman_numerals()
  match self {
    :letter(pick) => "({Char('a' + pick % 26)})"
    :doubled(pick) => "({Char('a' + pick % 26)}{Char('a' + pick % 26)})"
    :numeral(pick) => "({numerals[pick % numerals.size]})"
    :capital_numeral(pick) => "({numerals[pick % numerals.size].upper_ascii()})"
  }
}

fn joined(marks: Marks) -> Text { marks.map(mark => mark.bracketed()).join("") }

test "bracketed letters and numerals are a label, alone or joined to a number of several parts" (
  first: u8,
  others: SmallNumber,
  marks: Marks,
) {
  number = dotted([Int(first)] + others.map(it => Int(it)))
  expect_closed_label(joined(marks))
  expect_closed_label("{number}{joined(marks)}")

  later = "Fees\n{number}.1 Pay us.\n{first}.{others[0] + 1}. Pay soon."
  expect clauses.words_of("{number}{joined(marks)} {later}") == later.replace("\n", " ")
}

// Each # stands for some marks.
const near_misses: List<Text> = [
  "4#", "401#", "4.#", "2027.1#", "1.000#", "a#", "§2.1#", "#2.1", "#s", "#,", "#(A)", "(A)#",
  "#(1)", "(1)#", "#(ab)", "#()", "#(a", "#a)", "(#)", "2.1(A)", "2.1(1)", "2.1(aaa)", "2.1()",
  "(AA)", "(ab)", "(aA)", "(aaa)", "aa)", "aa.", "(xl)", "§4.", "4.The",
]

test "what only looks like such a label is wording" (marks: Marks, body: Body) {
  for pattern in near_misses {
    text = "{pattern.replace("#", joined(marks))} {body.words}"
    expect clauses.split("2. One\n\n{text}")[1] == Clause { label: "", words: text }
  }
}

// ## Later lines

const lettered_patterns: List<Text> = ["# (a)", "#. (B)", "# (iv)"]

// The words of a clause that has this label, and is in sequence with the one below it.
fn words_under(pattern: Str, parts: [Int], rest: Str) -> Text {
  label = pattern.replace("#", dotted(parts))
  clauses.split("{label} {rest}\n\n{parts[0] + 1}. Next\n\n({parts[0] + 1}) Next")[0].words
}

test "however a clause and its lines are numbered, its words are the same" (
  first: u8,
  others: List<SmallPart>,
  picks: [u8; 5],
) {
  label_parts = [Int(first)] + others[..min(others.size, 2)].map(it => Int(it))
  var parts = copy label_parts, rest = "Fees"
  for pick in picks {
    depth = 1 + pick % parts.size
    parts = parts[..depth] + [(parts.get(depth) else 0) + 1]
    rest.add("\n{dotted(parts)} Pay us.")
  }

  for pattern in Style.all.map(it => Text(it.pattern)) + lettered_patterns {
    // A number in brackets is in a sequence of its own, so nothing carries on from it.
    expected = if pattern.contains("(#)") {
      rest.replace("\n", " ")
    } else {
      "Fees" + " Pay us.".repeat(picks.size)
    }

    expect words_under(pattern, label_parts, rest) == expected
  }
}

test "which later numbers are wording doesn't depend on how the label is written" (
  number: SmallNumber,
  lines: List<(SmallNumber, Bool, Body)>,
) {
  parts = number.map(it => Int(it))
  var rest = "Fees"
  for (later, is_closed, body) in lines {
    stop = if is_closed { "." } else { "" }
    rest.add("\n{dotted(parts[..1] + later.map(it => Int(it)))}{stop} {body.words}")
  }

  for pattern in lettered_patterns + ["Section #:", "#)", "Clause #)"] {
    expect words_under(pattern, parts, rest) == words_under("#.", parts, rest)
  }
}

// ## Cross-references

table Noun  | word: Str {
  article   | "Article"
  clause    | "clause"
  paragraph | "PARAGRAPH"
  section   | "Section"
}

test "a sentence that opens with a lettered reference keeps it, and a heading doesn't" (
  noun: Noun,
) {
  reference = "{noun.word} {each("(b)", "b)", "(B)", "(iv)", "(X)")}"
  for rest in ["does not apply.", "of Schedule 2 is void.", "(Liability) is void.", "échoue."] {
    expect clauses.words_of("{reference} {rest}") == "{reference} {rest}"
  }

  for words in ["The fee is due.", "“Fee” means the price.", "– Fees", "30 Users are included."] {
    expect clauses.words_of("{noun.word} (b) {words}") == words
  }
}

test "wherever a cross-reference is put, it keeps its words, and no other clause changes" (
  drawn: List<(SmallNumber, Style, Body)>,
  noun: Noun,
  cited: SmallNumber,
  place: u8,
) {
  texts = drawn.map(((parts, style, body)) => {
    Paragraph { parts: parts.map(it => Int(it)), style, is_padded: false, body }.text()
  })

  others = clauses.split(texts.join("\n\n"))
  at = place % (texts.size + 1)
  number = dotted(cited.map(it => Int(it)))
  for marker in ["#", "#.", "#)", "(#)", "b", "b.", "b)", "(B)", "IV", "IV.", "iv)", "(iv)"] {
    for body in Body.all.filter(it => it.runs_on) {
      words = "{noun.word} {marker.replace("#", number)} {body.words}"
      contract = (texts[..at] + [words] + texts[at..]).join("\n\n")
      expect clauses.split(contract) == others[..at] + [Clause { label: "", words }] + others[at..]
    }
  }
}

// Each number here could carry on from 4.1.
table Citation   | pattern: Str {
  plain          | "@ # (Fees) only."
  before_capital | "@ # The rest stands."
  bracketed      | "the cap (@ # aside)."
  quoted         | "“@ # Fees”."
  hyphenated     | "Sub-@ # Fees."
  joined         | "sub@ # below."
  several        | "@s # and 9."
  several_parts  | "sub-@s # to 9."
  signs          | "§§ # and 9."
}

test "a cross-reference is wording wherever its line wraps" (noun: Noun, citation: Citation) {
  cited = citation.pattern.replace("@", noun.word).replace("#", each("4.1.1", "4.2.", "4.2"))
  sentence = "We pay under {cited}"
  words = sentence.words().list()
  for at in 1..words.size {
    wrapped = "4.1. {words[..at].join(" ")}\n{words[at..].join(" ")}"
    expect clauses.words_of(wrapped) == sentence
  }
}

test "a heading that ends like a cross-reference doesn't stop the numbering below it" {
  heading = each("Standard Contractual Clauses", "Other sections", "Intersection")
  expect clauses.words_of("4. {heading}\n4.1 The fee is due.") == "{heading} The fee is due."
}
