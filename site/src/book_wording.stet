// Writes a customer's clause as a wording for the book.
import ../../share/clauses { Pasted, words_in }
import ../../share/numbering
import ./wording { after_heading }

// `words` are those of the paragraph's clause. Any `heading` that they open with is left off. The
// book has to read the result as just those words, so the numbers are only kept in a way that does.
pub fn wording_for(pasted: Pasted, words: Str, heading: Text? = none) -> Text {
  approved = after_heading(heading, words)
  if pasted.has_inner_numbers or is_a_list(pasted) {
    for rest in layouts(pasted, words, heading else "") {
      for label in spellings(pasted.label) {
        numbered = "{label}{rest}"
        if clauses.words_of(numbered) == approved { return numbered }
      }
    }
  }

  clauses.text_with_words(approved)
}

// Its label may be that of its first item, as "(a)" is above a line that starts with "(b)".
fn is_a_list(pasted: Pasted) -> Bool {
  not pasted.label.is_empty()
    and pasted.lines[1..].any(line => clauses.split(line).any(it => not it.label.is_empty()))
}

// All that follows the label and the heading, laid out in two ways. The first has the customer's
// line breaks. Those may have changed since the paragraph was read, so the second has a break
// before each number that `words` leaves out, and no others.
fn layouts(pasted: Pasted, words: Str, heading: Str) -> [Text; 2] {
  var gaps_and_words = List<(Text, Str)>()
  for line in pasted.lines {
    for at, word in words_in(line) {
      gaps_and_words.push((if at == 0 { "\n" } else { " " }, word))
    }
  }

  (compared, heading_size) = (words_in(words), words_in(heading).size)
  var as_pasted = "", as_read = "", matched = 0
  for (gap, word) in gaps_and_words[words_in(pasted.label).size..] {
    is_compared = compared.get(matched) == word
    if is_compared { matched += 1 }
    if is_compared and matched <= heading_size { continue }
    as_pasted.add("{gap}{word}")
    as_read.add(if is_compared { " {word}" } else { "\n{word}" })
  }

  [as_pasted, as_read]
}

// A wording has no neighbors, so an open number has to be closed to stay a label. One with a colon
// stays just that, whatever word comes next.
fn spellings(label: Str) -> List<Text> {
  words = words_in(label)
  number = numbering.number_in_label(words) else return [label]
  bare = number.strip_suffix(".") else number
  [label, label.replace(number, "{bare}."), "Clause {bare}:"]
}
