// Splits a contract into clauses, and finds the words by which each is compared.
import unicode
import ./numbering

// `label` is the clause's number as it was written, or "". `words` is the rest, with one space
// between each word and the next. Two clauses say the same thing only if their `words` are equal.
pub data Clause { label: Text, words: Text }

// Splits a contract at its blank lines.
pub fn split(contract: Str) -> List<Clause> {
  var clauses = List<Clause>(), paragraph = List<Text>()
  for line in lines_of(contract) + [""] {
    if not unicode.trim(line).is_empty() {
      paragraph.push(line)
    } else if not paragraph.is_empty() {
      clauses.push(read_clause(paragraph))
      paragraph.clear()
    }
  }

  clauses
}

// The words of a text that's a single clause, such as a wording in the book.
pub fn words_of(text: Str) -> Text { read_clause(lines_of(text)).words }

// Word processors and PDF readers each end their lines in their own way.
fn lines_of(text: Str) -> List<Text> {
  unified = text.replace("\r\n", "\n")
  unicode
    .split_where(unified, c => c is '\n'..='\r' | '\u{85}' | '\u{2028}' | '\u{2029}')
    .map(line => Text(line))
}

fn read_clause(lines: [Text]) -> Clause {
  var words = List<Str>(), line_starts = Set<Int>()
  for line in lines {
    _ = line_starts.add(words.size)
    words.extend(unicode.words(line))
  }

  label = words[..numbering.label_size(words)]
  var kept = List<Str>(), last_number = label.last() else ""
  for at in label.size..words.size {
    if line_starts.has(at)
        and not numbering.names_a_clause(kept.last() else "")
        and words.get(at + 1) is some(next)
        and numbering.continues(last_number, words[at], next) {
      last_number = words[at]
    } else {
      kept.push(words[at])
    }
  }

  Clause { label: label.join(" "), words: kept.join(" ") }
}
