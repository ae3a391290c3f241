import ./clauses { Clause, Reading, gaps, written }
import ./drawn_paragraphs { Item, labels, spaced }

const openings: List<Text> = ["Fees", "(b) Fees", "fees", "Section 9. Fees", "Clause"]

// An item follows a line break or a space, in the first draft and in the second.
data Wrapped { item: Item, starts_line: [Bool; 2] }

// An open label is in sequence, below the "2." and "(2)" that each draft starts with.
fn draft_of(opening: Str, items: [Wrapped], draft: Size) -> Text {
  later = items.map(it => "{if it.starts_line[draft] { "\n" } else { " " }}{it.item.text()}")
  "2. Above\n\n(2) Above\n\n{opening}{later.join("")}"
}

test "a wording approves just its clause's words, and has every number after the label" (
  opening: u8,
  items: List<Wrapped>,
  has_heading: Bool,
) {
  heading: Text? = if has_heading { "Payment." } else { none }
  for label in labels {
    start = "{label}{heading else ""} {openings[opening % openings.size]}"
    var reading = Reading {}
    for draft in 0..2 {
      text = draft_of(start, items, draft)
      reading = Reading { text, clauses: clauses.split_revision(text, reading) }
      (clause, pasted) = (copy reading.clauses[2], copy reading.pasted()[2])
      wording = for_wording(pasted, clause.words, heading)
      approved = headings.after(heading, clause.words)
      expect clauses.count(wording) == 1 and clauses.words_of(wording) == approved

      whole = spaced(pasted.lines.join(" "))
      rest = spaced(whole[clause.label.size..])
      expect spaced(wording).ends_with(headings.after(heading, rest))
    }
  }
}

test "any clause can be written for the book, and is read back the same" (choices: List<(u8, u8)>) {
  for Clause { words, .. } in clauses.split(written(choices, gaps.size)) {
    pasted = Pasted { label: "", lines: [words], has_inner_numbers: false }
    expect clauses.split(for_wording(pasted, words)).map(it => it.words) == [words]
  }
}
