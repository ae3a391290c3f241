// Writes a customer's clause as text for the book. The book takes a label off whatever is typed, so
// each of these tries spellings in turn, until one is read back as just the words to be approved.
import ./clauses { Pasted, words_in }
import ./headings
import ./numbering

// `words` are those of the paragraph's clause. Any `heading` that they open with is left off.
pub fn for_wording(pasted: Pasted, words: Str, heading: Text? = none) -> Text {
  approved = headings.after(heading, words)
  spellings = with_numbers(pasted, words, heading else "") + [approved]
  first_read_as(approved, spellings, clauses.words_of) else behind_a_label(approved)
}

// Returns none if nothing would approve these words as a heading.
pub fn for_heading(heading: Str) -> Text? {
  bare = headings.without_mark(heading)
  if bare.is_empty() { return none }

  // "Fees etc.:" has to keep its colon, or it would lose its full stop instead.
  spellings: List<Text> = [bare, behind_a_label(bare), heading, behind_a_label(heading)]
  first_read_as(bare, spellings, headings.words_of)
}

fn first_read_as(words: Str, spellings: [Text], words_of: fn(Str) -> Text) -> Text? {
  spellings.first_where(text => words_of(text) == words)
}

// Words that start like a label need one before them, to be taken off in their place.
fn behind_a_label(words: Str) -> Text { "{firm_label("1")} {words}" }

// This is read as a label whatever comes next, and nothing more is then taken for part of it.
fn firm_label(number: Str) -> Text { "Clause {number}:" }

// ## Keeping a clause's numbers

// The ways to write a clause with its label and its inner numbers, if it needs them.
fn with_numbers(pasted: Pasted, words: Str, heading: Str) -> List<Text> {
  if not pasted.has_inner_numbers and not is_a_list(pasted) { return [] }
  body = without_heading(after_label(pasted, words), heading)

  // The customer's line breaks come first. Those may have changed since the paragraph was read, so
  // the second layout has a break before each number that `words` leaves out, and no others.
  layouts = [laid_out(body, word => word.starts_line), laid_out(body, word => word.is_numbering)]
  labels = label_spellings(pasted.label)
  layouts.flat_map(layout => labels.map(label => "{label}{layout}"))
}

// Its label may be that of its first item, as "(a)" is above a line that starts with "(b)".
fn is_a_list(pasted: Pasted) -> Bool {
  not pasted.label.is_empty()
    and pasted.lines[1..].any(line => clauses.split(line).any(it => not it.label.is_empty()))
}

// A wording has no neighbors, so an open number has to be closed to stay a label.
fn label_spellings(label: Str) -> List<Text> {
  words = words_in(label)
  number = numbering.number_in_label(words) else return [label]
  bare = number.strip_suffix(".") else number
  [label, label.replace(number, "{bare}."), firm_label(bare)]
}

data Word { text: Str, starts_line: Bool, is_numbering: Bool }

// A paragraph's words after its label. Those that its clause's `words` leave out are numbering.
fn after_label(pasted: Pasted, words: Str) -> List<Word> {
  from pasted

  compared = words_in(words)
  var found = List<Word>(), matched = 0, label_left = words_in(pasted.label).size
  for line in pasted.lines {
    for at, text in words_in(line) {
      if label_left > 0 {
        label_left -= 1
        continue
      }

      is_numbering = compared.get(matched) != text
      if not is_numbering { matched += 1 }
      found.push(Word { text, starts_line: at == 0, is_numbering })
    }
  }

  found
}

// Any numbers before or among the heading's words stay.
fn without_heading(body: [Word], heading: Str) -> List<Word> {
  from body

  var kept = List<Word>(), heading_left = words_in(heading).size
  for word in body {
    if heading_left > 0 and not word.is_numbering { heading_left -= 1 } else { kept.push(word) }
  }

  kept
}

// Each word follows a line break or a space.
fn laid_out(body: [Word], follows_break: fn(Word) -> Bool) -> Text {
  var text = ""
  for word in body {
    text.push(if follows_break(word) { '\n' } else { ' ' })
    text.add(word.text)
  }

  text
}
