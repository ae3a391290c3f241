fn wordings(contract: Str) -> List<Text> { split(contract).map(clause => clause.words) }

test "a contract is split at blank lines, however they're written" {
  gap = each("\n\n", "\r\n\r\n", "\r\r", "\n \t\n\n\n", "\n\u{a0}\n", "\u{2029}\u{2029}")
  expect wordings("{gap}One\r\ntwo.{gap}Three.{gap}") == ["One two.", "Three."]
  expect wordings(gap).is_empty() and wordings("").is_empty()
}

test "the amount of space makes no difference, but where words end does" {
  expect words_of("  Pay\u{a0}in\t30 \n  days. ") == "Pay in 30 days."
  expect words_of("We are not able.") != words_of("We are notable.")
}

test "a label is kept apart from the words" {
  label = each(
    "4.",
    "120.",
    "4.2",
    "4.2.",
    "4.2.10",
    "4)",
    "(4)",
    "(a)",
    "b)",
    "c.",
    "A.",
    "(iv)",
    "XII.",
    "4.2 (a)",
    "Section 4.",
    "Section 4.2",
    "ARTICLE IV:",
    "Clause 12:",
    "§ 3.",
  )
  expect split("{label}\tThe fee is due.") == [Clause { label, words: "The fee is due." }]
}

test "a decimal is a label before capitals or a defined term too" {
  words = each(
    "THE SUPPLIER DISCLAIMS IT.",
    "WARRANTIES",
    "“Fees” means the price.",
    "Échéance",
    "Time is of the essence.",
  )
  expect words_of("9.2 {words}") == words
}

test "an amount, a reference or an initial is never taken for numbering" {
  text = each(
    "30 days' notice is needed.",
    "30 Users are included.",
    "(30) days is the limit.",
    "1.5 times the fees is the cap.",
    "1.5% is added each month.",
    "2.5 Million Euros is the cap.",
    "99.9 Percent is the target.",
    "2.5 GB is included.",
    "7.5 Hours make a day.",
    "1.000 Seats are included.",
    "0.5 Credits are due.",
    "2027. That is the last year.",
    "Section 4 does not apply.",
    "Section 4.2 does not apply.",
    "Article 28 GDPR applies.",
    "Article 28.3 GDPR applies.",
    "J. Smith signs for us.",
    "No. The fee stays.",
    "This is subject to clause 4.2. The rest stands.",
    "4.",
  )
  expect words_of(text) == text
}

test "numbers that carry on from the label are numbering too" {
  n = each(4, 11)
  clause = "{n}. Fees\n{n}.1 Pay us.\n{n}.1.1 Pay in euros.\n{n}.2. Pay on time."
  expect words_of(clause) == "Fees Pay us. Pay in euros. Pay on time."
}

test "a number that has only wrapped onto a new line is wording" {
  expect words_of("4. Pay within thirty\n(30) days.") == "Pay within thirty (30) days."
  expect words_of("4. The fee in euros is\n5. It is fixed.")
    == "The fee in euros is 5. It is fixed."
  expect words_of("4.1 See clause\n4.7. It prevails.") == "See clause 4.7. It prevails."
  expect words_of("4.1 See clause\n4.2. It prevails.") == "See clause 4.2. It prevails."
  expect words_of("4.1 The rate is\n4.2 percent.") == "The rate is 4.2 percent."
}

const pieces: List<Text> = [
  "4.", "4.1", "4.2", "(a)", "30", "Section", "The", "fee.", "not", "Days", "é",
]

const gaps: List<Text> = [" ", "  ", "\t", "\u{a0}", "\n", "\n\n"]

fn written(choices: [(u8, u8)], gap_count: Int) -> Text {
  choices.map(((piece, gap)) => pieces[piece % pieces.size] + gaps[gap % gap_count]).join("")
}

test "no ordinary word is ever lost, added or moved" (choices: List<(u8, u8)>) {
  text = written(choices, gaps.size)
  expect ordinary_words(wordings(text).join(" ")) == ordinary_words(text)
}

fn ordinary_words(text: Str) -> List<Str> {
  unicode.words(text).filter(word => word is "30" | "The" | "fee." | "not" | "Days" | "é")
}

test "respacing a line never changes its words" (choices: List<(u8, u8)>) {
  expect words_of(written(choices, 4)) == words_of(written(choices, 1))
}

test "every clause of any text has words" (text: Text) {
  expect wordings(text).all(words => not words.is_blank())
}
