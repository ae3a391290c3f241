// Writes a customer's clause as a wording for the book.
import ../../share/clauses { Pasted }
import ./wording { after_heading }

// `words` are those of the paragraph's clause. Any `heading` that they open with is left off.
pub fn wording_for(_pasted: Pasted, words: Str, heading: Text? = none) -> Text {
  clauses.text_with_words(after_heading(heading, words))
}
