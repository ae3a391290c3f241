import random

fn clause_words(contract: Str) -> List<Text> { split(contract).map(clause => clause.words) }

test "a contract is split at blank lines, however they're written" {
  gap = each("\n\n", "\r\n\r\n", "\r\r", "\n \t\n\n\n", "\n\u{a0}\n", "\u{2029}\u{2029}")
  expect clause_words("{gap}One\r\ntwo.{gap}Three.{gap}") == ["One two.", "Three."]
  expect clause_words(gap).is_empty() and clause_words("").is_empty()
}

test "the amount of space makes no difference, but where words end does" {
  expect words_of("  Pay\u{a0}in\t30 \n  days. ") == "Pay in 30 days."
  expect words_of("We are not able.") != words_of("We are notable.")
}

test "a byte order mark can't pass for the space between two words" {
  expect words_of("We are not\u{feff}able.") == "We are not\u{feff}able."
  expect words_of("\u{feff}4. We are\u{feff} not \u{feff} able.\n\u{feff}") == "We are not able."
}

test "a label is kept apart from the words" {
  label = each(
    "4.",
    "120.",
    "4.2.",
    "4)",
    "(a)",
    "b)",
    "c.",
    "A.",
    "(iv)",
    "XII.",
    "4.2. (a)",
    "Section 4.",
    "Section 2.01.",
    "ARTICLE IV:",
    "Clause 12:",
    "Paragraph 7.",
    "§ 3.",
  )
  expect split("{label}\tThe fee is due.") == [Clause { label, words: "The fee is due." }]
}

test "an open number is a label beside its neighbor, and wording when it's alone" {
  (above, label) = each(
    ("4.1", "4.2"),
    ("4.2.9", "4.2.10"),
    ("1.09", "1.10"),
    ("(3)", "(4)"),
    ("4.1", "4.2 (a)"),
    ("3)", "4 (a)"),
    ("4.1", "Section 4.2"),
  )
  expect split("{above} Fees\n\n{label}\tThe fee is due.")[1]
    == Clause { label, words: "The fee is due." }
  expect words_of("{label}\tThe fee is due.") == "{label} The fee is due."
}

test "only the next number is in sequence, and only down the page" {
  for next in ["4.3", "4.2.1", "5", "5.0", "5.1", "4.03"] {
    expect clause_words("4.2 One\n\n{next} Two") == ["One", "Two"]
  }

  for other in ["4.2", "4.02", "4.1", "4", "4.4", "4.2.2", "5.2", "6", "(5)", "4.30", "5.000"] {
    expect clause_words("4.2 One\n\n{other} Two") == ["4.2 One", "{other} Two"]
  }
}

test "a sequence skips what isn't a number of its kind, but not an amount that is" {
  between = each(
    "(7) Users",
    "(a) Fees",
    "II. Fees",
    "2027. That is the year.",
    "1.5% is added.",
    "7: Fees",
  )
  expect split("1.1 One\n\n{between}\n\n1.2 Two")[2].label == "1.2"
  expect clause_words("1.1 One\n\n30 days\n\n1.2 Two") == ["1.1 One", "30 days", "1.2 Two"]
  expect clause_words("2026 One\n\n2027 Two") == ["2026 One", "2027 Two"]
}

test "a heading that's only a number is wording, and still counts as a neighbor" {
  expect clause_words("Article 4\n\n4.1 Pay us.") == ["Article 4", "Pay us."]
}

test "a decimal is a label before capitals or a defined term too" {
  words = each(
    "THE SUPPLIER DISCLAIMS IT.",
    "WARRANTIES",
    "“Fees” means the price.",
    "Échéance",
    "Time is of the essence.",
  )
  expect clause_words("9.1 Fees\n\n9.2 {words}") == ["Fees", words]
}

test "an amount, a reference or an initial is never taken for numbering" {
  text = each(
    "30 days' notice is needed.",
    "30 Users are included.",
    "(30) days is the limit.",
    "1.5 times the fees is the cap.",
    "1.5% is added each month.",
    "2.5 Million Euros is the cap.",
    "99.9 Percent is the target.",
    "2.5 GB is included.",
    "7.5 Hours make a day.",
    "1.000 Seats are included.",
    "0.5 Credits are due.",
    "2027. That is the last year.",
    "Section 4 does not apply.",
    "Section 4.2 does not apply.",
    "Article 28 GDPR applies.",
    "Article 28.3 GDPR applies.",
    "Schedule 4. The fees are there.",
    "XXXX. The name is withheld.",
    "J. Smith signs for us.",
    "No. The fee stays.",
    "This is subject to clause 4.2. The rest stands.",
    "4.",
  )
  expect words_of(text) == text
}

test "numbers that carry on from the label are numbering too" {
  n = each(4, 11)
  clause = "{n}. Fees\n{n}.1 Pay us.\n{n}.1.1 Pay in euros.\n{n}.2. Pay on time."
  expect words_of(clause) == "Fees Pay us. Pay in euros. Pay on time."
}

// The words of a clause that stands below one with this label.
fn words_after(label: Str, clause: Str) -> Text { clause_words("{label} Fees\n\n{clause}")[1] }

test "a later line's number carries on with a leading zero, or with three parts before any word" {
  expect words_after("1.", "2.01 Pay us.\n2.02 Pay on time.") == "Pay us. Pay on time."
  expect words_after("1.", "2.1 We give:\n2.1.1 help;\n2.1.2 GB of space;\n2.1.4 more.")
    == "We give: help; GB of space; 2.1.4 more."
}

test "nothing carries on from a number that's wording" {
  expect words_of("1.5 Credits are due.\n1.6 Credits are due later.")
    == "1.5 Credits are due. 1.6 Credits are due later."
}

test "a number that has only wrapped onto a new line is wording" {
  expect words_of("4. Pay within thirty\n(30) days.") == "Pay within thirty (30) days."
  expect words_of("4. The fee in euros is\n5. It is fixed.")
    == "The fee in euros is 5. It is fixed."
  expect words_after("4.", "4.1 See clause\n4.7. It prevails.") == "See clause 4.7. It prevails."
  expect words_after("4.", "4.1 See clause\n4.2. It prevails.") == "See clause 4.2. It prevails."
  expect words_after("4.", "4.1 The rate is\n4.2 percent.") == "The rate is 4.2 percent."
}

test "the next number is wording anywhere but at the start of a line" {
  (above, before) = ("word ".repeat(each(0..6)), "word ".repeat(each(1..6)))
  expect words_of("4. {above}\n{before}4.1 Credits") == "{above}{before}4.1 Credits"
  expect words_of("4. {above}4.1 Credits") == "{above}4.1 Credits"
}

test "the next number is wording before a unit or a small letter, unless it's closed" {
  after = each("GB", "Days", "Million", "credits")
  expect words_of("4. We give\n4.1 {after}") == "We give 4.1 {after}"
  expect words_of("4. We give\n4.1. {after}") == "We give {after}"
}

test "an amount or an initial that comes right after a label is wording" {
  words = each("(5) Users are included.", "5 Users are included.", "A. The party signs.")
  expect words_of("4. {words}") == words
}

const pieces: List<Text> = [
  "4.", "4.1", "4.2", "(a)", "30", "Section", "The", "fee.", "not", "Days", "é",
]

pub const gaps: List<Text> = [" ", "  ", "\t", "\u{a0}", "\n", "\n\n"]

pub fn written(choices: [(u8, u8)], gap_count: Int) -> Text {
  choices.map(((piece, gap)) => pieces[piece % pieces.size] + gaps[gap % gap_count]).join("")
}

test "no ordinary word is ever lost, added or moved" (choices: List<(u8, u8)>) {
  text = written(choices, gaps.size)
  expect ordinary_words(clause_words(text).join(" ")) == ordinary_words(text)
}

fn ordinary_words(text: Str) -> List<Str> {
  unicode.words(text).filter(word => word is "30" | "The" | "fee." | "not" | "Days" | "é")
}

test "respacing a line never changes its words" (choices: List<(u8, u8)>) {
  expect words_of(written(choices, 4)) == words_of(written(choices, 1))
}

// A fingerprint relies on this, since it puts each clause on a line.
test "every clause of any text has words, and no line break" (text: Text) {
  expect clause_words(text).all(words => not unicode.trim(words).is_empty() and not words.has('\n'))
}

test "an invisible character is wording, even when it's alone" {
  hidden = each("\u{200b}", "\u{200c}", "\u{200d}", "\u{2060}")
  expect clause_words(hidden) == [hidden]
}

// Saved drafts and wordings have to pass `count` each time that they're read back.
test "there's a clause for each run of lines that aren't blank" (parts: List<(Text, u8)>) {
  breaks = ["\n", "\n\n", "\r\n", "\n\u{feff}\n", "\n\u{a0}\n", "\n\u{200b}\n"]
  text = parts.map(((part, pick)) => part + breaks[pick % breaks.size]).join("")
  blanks = [true] + lines_of(text).map(line => unicode.trim(line).is_empty())
  var runs = 0
  for at in 1..blanks.size {
    if blanks[at - 1] and not blanks[at] { runs += 1 }
  }

  expect count(text) == runs and split(text).size == runs
}

const line_ends: Str = "\n\u{b}\u{c}\r\u{85}\u{2028}\u{2029}"
const spaces: Str = " \t\u{a0}\u{2003}\u{202f}\u{3000}\u{feff}"
const inks: Str = "q%é“語😀\u{0}\u{1f}\u{ad}\u{200b}\u{202e}\u{2060}"

// The proofs start from a text's lines and words, so this finds them again, a character at a time.
test "nothing but spacing is lost in finding lines and words" (picks: List<u8>) {
  alphabet = (line_ends + spaces + inks).chars.list()
  var text = "", expected = List<Text>(), breaks = 2, gap = ""
  for pick in picks {
    c = alphabet[pick % alphabet.size]
    if inks.contains("{c}") {
      if breaks >= 2 { expected.push("") }
      between = if breaks >= 2 {
        ""
      } else if gap.replace("\u{feff}", "").is_empty() {
        copy gap
      } else {
        " "
      }

      expected[expected.size - 1].add("{between}{c}")
      (breaks, gap) = (0, "")
    } else {
      gap.push_char(c)
      if line_ends.contains("{c}") and not (c == '\n' and text.ends_with("\r")) { breaks += 1 }
    }

    text.push_char(c)
  }

  expect clause_words(text) == expected and count(text) == expected.size
}

// ## Revised drafts

fn revised_clause_words(first: Str, second: Str) -> List<Text> {
  split_revision(second, Reading { text: first, clauses: split(first) }).map(clause => clause.words)
}

test "moving and respacing paragraphs changes no clause, draft after draft" (
  drawn: List<List<(u8, u8)>>,
  seeds: [u8; 3],
) {
  var paragraphs = drawn.map(choices => written(choices[..min(choices.size, 4)], 5))
  text = paragraphs.join("\n\n")
  var before = Reading { text, clauses: split(text) }
  for seed in seeds {
    var rng = random.new(seed)
    rng.shuffle(edit paragraphs)
    moved = paragraphs.map(it => unicode.words(it).join(gaps[seed % 5])).join("\n\n")
    before = Reading { text: moved, clauses: split_revision(moved, before) }
    expect before.clauses.map(clause => clause.words).sorted() == clause_words(text).sorted()
  }
}

test "a revised draft's clauses have its own ordinary words" (
  first: List<(u8, u8)>,
  added: List<(u8, u8)>,
  place: u8,
) {
  at = place % (first.size + 1)
  second = written(first[at..] + added + first[..at], gaps.size)
  revised = revised_clause_words(written(first, gaps.size), second)
  expect ordinary_words(revised.join(" ")) == ordinary_words(second)
}

test "an unchanged paragraph keeps its reading when its neighbor changes, and is still a neighbor" {
  expect revised_clause_words("4.2 One\n\n4.3 Two", "4.2 One\n\n9.7 Two") == ["One", "9.7 Two"]
  expect revised_clause_words("4.2 One\n\n9.7 Two", "4.2 One\n\n4.3 Two") == ["4.2 One", "Two"]
}

test "an amount doesn't take the reading of a copy that was in sequence" {
  first = "1. One\n\n2 Users\n\n7. Two\n\n2 Users"
  expect revised_clause_words(first, "7. Two\n\n2 Users\n\n2 Users") == ["Two", "Users", "2 Users"]
  expect revised_clause_words(first, "7. Two\n\n2 Users") == ["Two", "2 Users"]
}

test "a paragraph that an earlier release read differently keeps its reading until it's edited" {
  saved = Clause { label: "Clause 2.2.", words: "does not apply." }
  before = Reading { text: "Clause 2.2. does not apply.", clauses: [saved] }
  expect split_revision("1. Fees\n\nClause 2.2. does\nnot apply.", before)[1] == saved
  expect split_revision("Clause 2.1. does not apply.", before)
    == [Clause { label: "", words: "Clause 2.1. does not apply." }]
}
