// Finds the heading that a lawyer could add to the book from a clause that they've accepted.
import ../share/book_text
import ../share/headings
import ./entries { Book, HeadingText }

// With no `entry_id`, the heading is all of the clause, and the lawyer chooses its entry.
pub data NewHeading { text: Text, entry_id: Text? = none }

// A short clause that ends with a wording could be a heading as a whole, but is seldom meant as
// one.
pub fn find(book: Book, words: Str) -> NewHeading? {
  var found = List<(Size, NewHeading)>()
  for entry in book.entries {
    for wording in entry.wordings {
      heading = headings.before(words, wording) else continue
      text = fitting_text(heading) else continue
      found.push((heading.size, NewHeading { text, entry_id: entry.id }))
    }
  }

  found.min_by(it => it.0)?.1 else NewHeading { text: try fitting_text(words) }
}

// The first test spares the work of reading a clause that's far too long.
fn fitting_text(heading: Str) -> Text? {
  if HeadingText.of(headings.without_mark(heading)) is none { return none }
  HeadingText.of(try book_text.for_heading(heading))
}
