// How a heading is read, in the book and at the start of a clause.
import unicode
import ../share/clauses

// The words of a heading that a lawyer typed, without its closing mark.
pub fn words_of(text: Str) -> Text { unicode.trim(without_mark(clauses.words_of(text))) }

// Takes off one closing full stop or colon.
pub fn without_mark(heading: Str) -> Str {
  from heading

  heading.strip_suffix(".") else heading.strip_suffix(":") else heading
}
