// Splits a contract into clauses, and finds the words by which each is compared.
part proofs/moves

import unicode
import ./numbering

// `label` is the clause's number as it was written, or "". `words` is the rest, with one space
// between each word and the next. Two clauses say the same thing only if their `words` are equal.
pub data Clause { label: Text, words: Text }

// A draft's text, and the clause that each of its paragraphs was read as.
pub data Reading { text: Text = "", clauses: List<Clause> = [] }

// A paragraph as it was pasted, and the label that it starts with. `has_inner_numbers` says that
// its clause's words leave out some of it after that.
pub data Pasted { label: Text, lines: List<Text>, has_inner_numbers: Bool }

// Each clause's paragraph. What's left out goes by the clause, which an earlier draft may have
// given.
pub fn Reading.pasted(self) -> List<Pasted> {
  claim result.size == @clauses.size
  claim every at, pasted in result { shows_whole_paragraph(self, at, pasted) }

  lines = lines_of(@text)
  paragraphs = paragraphs_of(lines)
  List.filled_by(@clauses.size, at => {
    (clause, paragraph) = (@clauses[at], paragraphs[at])
    gap = if clause.label.is_empty() { "" } else { " " }
    Pasted {
      label: clause.label,
      lines: paragraph.lines.map(line => Text(line)),
      has_inner_numbers: paragraph.words.join(" ") != "{clause.label}{gap}{clause.words}",
    }
  })
}

// Splits a first draft at its blank lines.
pub fn split(contract: Str) -> List<Clause> {
  claim are_clauses_of(result, contract)

  lines = lines_of(contract)
  read_clauses(paragraphs_of(lines))
}

// Splits a revised draft. A paragraph that's unchanged apart from spacing is read as it was before,
// so that moving it, or changing its neighbors, undoes no decision.
pub fn split_revision(contract: Str, before: Reading) -> List<Clause> {
  spec texts = paragraph_texts(contract)
  spec earlier_texts = paragraph_texts(before.text)
  claim result.size == texts.size
  claim if before.clauses.is_empty() or are_clauses_of(before.clauses, before.text) {
    are_clauses_of(result, contract)
  }

  claim every at, text in texts {
    if earlier_texts.has(text) {
      is_carried_over(result[at], at, texts, before.clauses, earlier_texts)
    } else {
      result[at] == split(contract)[at]
    }
  }

  // If the paragraphs have only been moved or respaced, the clauses have only been moved.
  claim if before.clauses.size == earlier_texts.size and is_permutation(texts, earlier_texts) {
    is_permutation(result, before.clauses)
  }

  (lines, earlier_lines) = (lines_of(contract), lines_of(before.text))
  (paragraphs, earlier_paragraphs) = (paragraphs_of(lines), paragraphs_of(earlier_lines))
  (found, found_earlier) = (texts_of(paragraphs), texts_of(earlier_paragraphs))
  prove found == texts and found_earlier == earlier_texts
  var clauses = read_clauses(paragraphs)
  carry_over(edit clauses, found, before.clauses, found_earlier)
  proof clauses_move_with_texts(clauses, texts, before.clauses, earlier_texts)
  clauses
}

// `texts` has the paragraph that each clause was read from, and so does `earlier_texts`.
fn carry_over(edit clauses: List<Clause>, texts: [Text], before: [Clause], earlier_texts: [Text]) {
  require clauses.size == texts.size
  claim clauses.size == texts.size
  claim every at, text in texts {
    if earlier_texts.has(text) {
      is_carried_over(clauses[at], at, texts, before, earlier_texts)
    } else {
      clauses[at] == (old clauses)[at]
    }
  }

  (new_places, earlier_places) = (places_by_text(texts), places_by_text(earlier_texts))
  for text, places in new_places {
    invariant clauses.size == texts.size
    invariant every i, other in texts {
      if earlier_texts.has(other) and not _rest.has(other) {
        is_carried_over(clauses[i], i, texts, before, earlier_texts)
      } else {
        clauses[i] == (old clauses)[i]
      }
    }

    earlier = earlier_places.get(text) else continue

    // Copies of a paragraph may have been read differently. If one has come or gone, there's no
    // telling which is which, so each gets the reading that leaves out least.
    fullest = earlier.max_by(at => before[at].words.size) else panic("a text has a place")
    spec so_far = clauses
    for nth, at in places {
      invariant clauses.size == texts.size
      invariant every i, other in texts {
        if other == text and copies_above(texts, i) < nth {
          is_carried_over(clauses[i], i, texts, before, earlier_texts)
        } else {
          clauses[i] == so_far[i]
        }
      }

      clauses[at] = before[if places.size == earlier.size { earlier[nth] } else { fullest }]
    }
  }
}

// How many clauses `split` finds. Saved types use this, so it looks at nothing but blank lines.
pub fn count(contract: Str) -> Int {
  var found = 0, is_after_blank = true
  for line in lines_of(contract) {
    is_blank = unicode.trim(line).is_empty()
    if is_after_blank and not is_blank { found += 1 }
    is_after_blank = is_blank
  }

  found
}

// A saved type uses this too, so it stays beside `count`.
pub fn is_one_line(text: Str) -> Bool { lines_of(text).size <= 1 }

// The words of a text that's a single clause, such as a wording in the book. It has no neighbors,
// so an open number at its start is wording.
pub fn words_of(text: Str) -> Text {
  claim if split(text) is [clause] { result == clause.words }

  split(text).map(clause => clause.words).join(" ")
}

pub fn nonblank_lines(text: Str) -> List<Text> {
  lines_of(text).filter(line => not words_in(line).is_empty())
}

// Word processors and PDF readers each end their lines in their own way.
fn lines_of(text: Str) -> List<Text> {
  unified = text.replace("\r\n", "\n")
  unicode.split_where(unified, ends_a_line).map(line => Text(line))
}

fn ends_a_line(c: Char) -> Bool { c is '\n'..='\r' | '\u{85}' | '\u{2028}' | '\u{2029}' }

// A byte order mark has no width, so "not", that mark and "able" read as "notable", and are one
// word. At either end of a word it's only left over from a file, and is dropped.
pub fn words_in(line: Str) -> List<Str> {
  from line

  if not line.contains("\u{feff}") { return unicode.words(line) }
  spaced = unicode.split_where(line, c => c.is_space())
  spaced.map(piece => unicode.trim(piece)).filter(word => not word.is_empty())
}

// A clause before its numbering is taken out. `line_starts` are positions among its words.
data Paragraph { lines: List<Str> = [], words: List<Str> = [], line_starts: Set<Int> = Set() }

fn paragraphs_of(lines: [Text]) -> List<Paragraph> {
  from lines

  claim result.map(paragraph => paragraph.words) == runs_in(lines.map(line => words_in(line)))
  claim every paragraph in result { has_its_lines(paragraph) }

  var paragraphs = List<Paragraph>(), current = Paragraph {}
  spec all_words = lines.map(line => words_in(line))
  for at, line in lines {
    invariant has_its_lines(current)
      and (every paragraph in paragraphs { has_its_lines(paragraph) })
    invariant current.words.is_empty() == (at == 0 or all_words[at - 1].is_empty())
    invariant runs_in(all_words[..at])
      == paragraphs.map(paragraph => paragraph.words)
        + (if current.words.is_empty() { [] } else { [current.words] })

    words = words_in(line)
    if not words.is_empty() {
      current.lines.push(line)
      _ = current.line_starts.add(current.words.size)
      current.words.extend(words)
    } else if not current.words.is_empty() {
      paragraphs.push(replace(edit current, Paragraph {}))
    }
  }

  if not current.words.is_empty() { paragraphs.push(current) }
  paragraphs
}

fn texts_of(paragraphs: [Paragraph]) -> List<Text> {
  paragraphs.map(paragraph => paragraph.words.join(" "))
}

fn places_by_text(texts: [Text]) -> Map<Text, List<Size>> {
  claim are_places_of(result, texts, texts.size)

  var places = Map<Text, List<Size>>()
  for at, text in texts {
    invariant are_places_of(places, texts, at)

    places.get_or_insert(text, []).push(at)
  }

  places
}

fn read_clauses(paragraphs: [Paragraph]) -> List<Clause> {
  claim result.size == paragraphs.size
  claim every at, paragraph in paragraphs { is_reading_of(result[at], paragraph) }

  // An open number that's out of sequence stays in the words, and any other label is taken off.
  spec openings = paragraphs.map(paragraph => numbering.opening_number(paragraph.words))
  claim every at, paragraph in paragraphs {
    if numbering.is_wording(openings, at) {
      result[at].label == "" and result[at].words == paragraph.words.join(" ")
    } else {
      result[at].label == paragraph.words[..numbering.label_size(paragraph.words)].join(" ")
    }
  }

  // A cross-reference can't be changed unseen, whatever stands around it.
  claim every at, paragraph in paragraphs {
    if numbering.plainly_opens_with_reference(paragraph.words) {
      result[at].words == paragraph.words.join(" ")
    }
  }

  numbers = paragraphs.map(paragraph => numbering.opening_number(paragraph.words))
  List.filled_by(paragraphs.size, at => {
    if numbering.is_wording(numbers, at) {
      as_wording(paragraphs[at])
    } else {
      without_numbering(paragraphs[at])
    }
  })
}

fn as_wording(paragraph: Paragraph) -> Clause {
  claim is_reading_of(result, paragraph)
  claim result.label == "" and result.words == paragraph.words.join(" ")

  // By induction on `end`.
  prove every end in 0..=paragraph.words.size {
    is_left_of(paragraph.words[..end], paragraph, 0, end)
  }

  Clause { label: "", words: paragraph.words.join(" ") }
}

fn without_numbering(paragraph: Paragraph) -> Clause {
  claim is_reading_of(result, paragraph)
  claim result.label == paragraph.words[..numbering.label_size(paragraph.words)].join(" ")
  claim if numbering.label_size(paragraph.words) == 0 { result.words == paragraph.words.join(" ") }

  Paragraph { words, line_starts, .. } = paragraph
  label = words[..numbering.label_size(words)]
  first_number = numbering.number_in_label(label)
  var kept = List<Str>(), last_number = first_number else ""
  for at in label.size..words.size {
    invariant is_left_of(kept, paragraph, label.size, at)
    invariant if label.is_empty() { kept == words[..at] }
    invariant last_number == (first_number else "")
      or (first_number is some(number) and numbering.is_under(number, last_number))

    if line_starts.has(at)
        and words.get(at + 1) is some(next)
        and not numbering.is_wrapped_reference(kept.last() else "", next)
        and numbering.continues(last_number, words[at], next) {
      last_number = words[at]
    } else {
      kept.push(words[at])
    }
  }

  Clause { label: label.join(" "), words: kept.join(" ") }
}

// ## What the claims mean

// There's a clause for each paragraph, in order, and it has lost nothing but spacing and numbering.
pub spec fn are_clauses_of(clauses: [Clause], contract: Str) -> Bool {
  opaque

  texts = paragraph_texts(contract)
  clauses.size == texts.size and (every at, text in texts { is_clause_of(clauses[at], text) })
}

// Each paragraph, number included, with one space between each word and the next.
pub spec fn paragraph_texts(contract: Str) -> [[u8]] {
  runs_in(lines_of(contract).map(line => words_in(line))).map(words => words.join(" "))
}

// The words of each run of lines that aren't blank.
spec fn runs_in(lines: [[Str]]) -> [[Str]] {
  last = lines.last() else return []
  runs = runs_in(lines[..lines.size - 1])
  if last.is_empty() { return runs }
  if lines.size > 1 and not lines[lines.size - 2].is_empty() and runs.last() is some(open) {
    runs[..runs.size - 1] + [open + last]
  } else {
    runs + [last]
  }
}

spec fn has_its_lines(paragraph: Paragraph) -> Bool {
  paragraph.words == paragraph.lines.flat_map(line => words_in(line))
}

// The pasted lines have just the words of the paragraph at `at`, in order. Unless it's said to
// have inner numbers, so do its clause's label and words.
pub spec fn shows_whole_paragraph(reading: Reading, at: Int, pasted: Pasted) -> Bool {
  text = paragraph_texts(reading.text).get(at) else return false
  clause = reading.clauses.get(at) else return false
  text == pasted.lines.flat_map(line => words_in(line)).join(" ")
    and (pasted.has_inner_numbers
      or text == clause.words
      or text == "{clause.label} {clause.words}")
}

// A revision may break a paragraph's lines elsewhere and keep its reading, so any breaks will do.
spec fn is_clause_of(clause: Clause, text: [u8]) -> Bool {
  any paragraph: Paragraph {
    paragraph.words.join(" ") == text and is_reading_of(clause, paragraph)
  }
}

spec fn is_reading_of(clause: Clause, paragraph: Paragraph) -> Bool {
  any label_size in 0..=min(2, paragraph.words.size) {
    numbering.looks_like_a_label(paragraph.words[..label_size])
      and clause.label == paragraph.words[..label_size].join(" ")
      and (any kept: List<Str> {
        clause.words == kept.join(" ")
          and is_left_of(kept, paragraph, label_size, paragraph.words.size)
      })
  }
}

// `kept` is the words after the label and before `end`, in order. Any that it lacks begins a line,
// and is a number under the label's.
spec fn is_left_of(kept: [Str], paragraph: Paragraph, label_size: Int, end: Int) -> Bool {
  decreases end - label_size

  if end <= label_size { return kept.is_empty() }
  word = paragraph.words.get(end - 1) else return false
  (kept.last() == word and is_left_of(kept[..kept.size - 1], paragraph, label_size, end - 1))
    or (paragraph.line_starts.has(end - 1)
      and label_size > 0
      and numbering.number_in_label(paragraph.words[..label_size]) is some(number)
      and numbering.is_under(number, word)
      and is_left_of(kept, paragraph, label_size, end - 1))
}

// The paragraph at `at` is read as a copy of it was before. That's the same copy, counting down the
// page, or if there are now more or fewer, the one whose reading left out least.
spec fn is_carried_over(
  clause: Clause,
  at: Int,
  texts: [[u8]],
  before: [Clause],
  earlier_texts: [[u8]],
) -> Bool {
  text = texts.get(at) else return false
  any source, earlier in earlier_texts {
    earlier == text
      and before.get(source) == clause
      and (if texts.count_of(text) == earlier_texts.count_of(text) {
        copies_above(earlier_texts, source) == copies_above(texts, at)
      } else {
        every i, other in before {
          earlier_texts.get(i) != text or other.words.size <= clause.words.size
        }
      })
  }
}

spec fn copies_above(texts: [[u8]], at: Int) -> Int {
  if texts.get(at) is some(text) { texts[..at].count_of(text) } else { 0 }
}

// `places` lists where each of the texts before `end` stands, in order.
spec fn are_places_of(places: Map<Text, List<Size>>, texts: [Text], end: Int) -> Bool {
  0 <= end <= texts.size
    and (every at in 0..end {
      places.get(texts[at]) is some(found) and found.get(copies_above(texts, at)) == at
    })
    and (every text, found in places {
      found.size == texts[..end].count_of(text)
        and found.size > 0
        and (every nth, at in found {
          at < end and texts[at] == text and copies_above(texts, at) == nth
        })
    })
}
