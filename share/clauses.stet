// Splits a contract into clauses, and finds the words by which each is compared.
import unicode
import ./numbering

// `label` is the clause's number as it was written, or "". `words` is the rest, with one space
// between each word and the next. Two clauses say the same thing only if their `words` are equal.
pub data Clause { label: Text, words: Text }

// A draft's text, and the clause that each of its paragraphs was read as.
pub data Reading { text: Text = "", clauses: List<Clause> = [] }

// Splits a first draft at its blank lines.
pub fn split(contract: Str) -> List<Clause> {
  lines = lines_of(contract)
  read_clauses(paragraphs_of(lines))
}

// Splits a revised draft. A paragraph that's unchanged apart from spacing is read as it was before,
// so that moving it, or changing its neighbors, undoes no decision.
pub fn split_revision(contract: Str, before: Reading) -> List<Clause> {
  (lines, earlier_lines) = (lines_of(contract), lines_of(before.text))
  (paragraphs, earlier_places) =
    (paragraphs_of(lines), places_by_text(paragraphs_of(earlier_lines)))
  var clauses = read_clauses(paragraphs)
  for text, places in places_by_text(paragraphs) {
    earlier = earlier_places.get(text) else continue

    // Copies of a paragraph may have been read differently. If one has come or gone, there's no
    // telling which is which, so each gets the reading that leaves out least.
    fullest = earlier.max_by(at => before.clauses[at].words.size) else panic("a text has a place")
    for nth, at in places {
      clauses[at] = before.clauses[if places.size == earlier.size { earlier[nth] } else { fullest }]
    }
  }

  clauses
}

// How many clauses `split` finds. Saved types use this, so it looks at nothing but blank lines.
pub fn count(contract: Str) -> Int {
  var found = 0, is_after_blank = true
  for line in lines_of(contract) {
    is_blank = unicode.trim(line).is_empty()
    if is_after_blank and not is_blank { found += 1 }
    is_after_blank = is_blank
  }

  found
}

// The words of a text that's a single clause, such as a wording in the book. It has no neighbors,
// so an open number at its start is wording.
pub fn words_of(text: Str) -> Text { split(text).map(clause => clause.words).join(" ") }

// The open number that such a text starts with, as it's written.
pub fn number_in_wording(text: Str) -> Text? {
  number = try numbering.opening_number(unicode.words(text))
  if numbering.is_wording([some(number)], 0) { number.written } else { none }
}

// Word processors and PDF readers each end their lines in their own way.
fn lines_of(text: Str) -> List<Text> {
  unified = text.replace("\r\n", "\n")
  unicode.split_where(unified, ends_a_line).map(line => Text(line))
}

fn ends_a_line(c: Char) -> Bool { c is '\n'..='\r' | '\u{85}' | '\u{2028}' | '\u{2029}' }

// A clause before its numbering is taken out. `line_starts` are positions among its words.
data Paragraph { words: List<Str> = [], line_starts: Set<Int> = Set() }

fn paragraphs_of(lines: [Text]) -> List<Paragraph> {
  from lines

  var paragraphs = List<Paragraph>(), current = Paragraph {}
  for line in lines {
    words = unicode.words(line)
    if not words.is_empty() {
      _ = current.line_starts.add(current.words.size)
      current.words.extend(words)
    } else if not current.words.is_empty() {
      paragraphs.push(replace(edit current, Paragraph {}))
    }
  }

  if not current.words.is_empty() { paragraphs.push(current) }
  paragraphs
}

fn places_by_text(paragraphs: [Paragraph]) -> Map<Text, List<Size>> {
  var places = Map<Text, List<Size>>()
  for at, paragraph in paragraphs { places.get_or_insert(paragraph.words.join(" "), []).push(at) }
  places
}

fn read_clauses(paragraphs: [Paragraph]) -> List<Clause> {
  numbers = paragraphs.map(paragraph => numbering.opening_number(paragraph.words))
  List.filled_by(paragraphs.size, at => {
    if numbering.is_wording(numbers, at) {
      Clause { label: "", words: paragraphs[at].words.join(" ") }
    } else {
      without_numbering(paragraphs[at])
    }
  })
}

fn without_numbering(paragraph: Paragraph) -> Clause {
  Paragraph { words, line_starts } = paragraph
  label = words[..numbering.label_size(words)]
  var kept = List<Str>(), last_number = label.last() else ""
  for at in label.size..words.size {
    if line_starts.has(at)
        and not numbering.names_a_clause(kept.last() else "")
        and words.get(at + 1) is some(next)
        and numbering.continues(last_number, words[at], next) {
      last_number = words[at]
    } else {
      kept.push(words[at])
    }
  }

  Clause { label: label.join(" "), words: kept.join(" ") }
}
