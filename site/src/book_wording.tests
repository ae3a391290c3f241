import unicode
import ../../share/clauses { Reading }

// An open label is in sequence, below the "2." and "(2)" that each draft starts with.
const labels: List<Text> = [
  "3.", "3", "3.1", "3.1.", "3)", "(3)", "Section 3", "Section 3.", "Section 3:", "3.1 (a)", "(a)",
  "",
]

const openings: List<Text> = ["Fees", "(b) Fees", "fees", "Section 9. Fees", "Clause"]
const numbers: List<Text> = ["3.1", "3.1.", "3.1.1", "3.1.2", "3.2", "3.2.", "9.9", "(b)"]
const phrases: List<Text> = ["Hosting is extra.", "below;", "See clause", "as in 3.2.", "3.1. GB"]

// Each item follows a line break or a space, in the first draft and in the second.
data Item { number: u8, phrase: u8, starts_line: [Bool; 2] }

fn draft_of(opening: Str, items: [Item], draft: Size) -> Text {
  later = items.map(it => {
    gap = if it.starts_line[draft] { "\n" } else { " " }
    "{gap}{numbers[it.number % numbers.size]} {phrases[it.phrase % phrases.size]}"
  })

  "2. Above\n\n(2) Above\n\n{opening}{later.join("")}"
}

fn spaced(text: Str) -> Text { unicode.words(text).join(" ") }

test "a wording approves just its clause's words, and has every number after the label" (
  opening: u8,
  items: List<Item>,
  has_heading: Bool,
) {
  heading: Text? = if has_heading { "Payment." } else { none }
  for label in labels {
    start = "{label} {heading else ""} {openings[opening % openings.size]}"
    var reading = Reading {}
    for draft in 0..2 {
      text = draft_of(start, items, draft)
      reading = Reading { text, clauses: clauses.split_revision(text, reading) }
      (clause, pasted) = (copy reading.clauses[2], copy reading.pasted()[2])
      wording = wording_for(pasted, clause.words, heading)
      approved = after_heading(heading, clause.words)
      expect clauses.count(wording) == 1 and clauses.words_of(wording) == approved

      whole = spaced(pasted.lines.join(" "))
      rest = spaced(whole[clause.label.size..])
      expect spaced(wording).ends_with(after_heading(heading, rest))
    }
  }
}
