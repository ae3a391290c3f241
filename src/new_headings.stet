// Finds the heading that a lawyer could add to the book from a clause that they've accepted.
import ../share/clauses
import ./entries { Book, HeadingText }
import ./headings

// With no `entry_id`, the heading is all of the clause, and the lawyer chooses its entry.
pub data NewHeading { text: Text, entry_id: Text? = none }

// A short clause that ends with a wording could be a heading as a whole, but is seldom meant as
// one.
pub fn find(book: Book, words: Str) -> NewHeading? {
  var found = List<(Size, NewHeading)>()
  for entry in book.entries {
    for wording in entry.wordings {
      heading = headings.before(words, wording) else continue
      text = text_for(heading) else continue
      found.push((heading.size, NewHeading { text, entry_id: entry.id }))
    }
  }

  found.min_by(it => it.0)?.1 else NewHeading { text: try text_for(words) }
}

// What to enter in the book to approve these words as a heading, if anything would.
fn text_for(heading: Str) -> Text? {
  bare = headings.without_mark(heading)
  if bare.is_empty() or HeadingText.of(bare) is none { return none }

  // "Fees etc.:" has to keep its colon, or it would lose its full stop instead.
  texts = [bare, heading].map(it => clauses.text_with_words(it))
  texts.first_where(text => HeadingText.of(text) is not none and headings.words_of(text) == bare)
}
