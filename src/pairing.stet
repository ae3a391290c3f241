// Finds the wording in the book that's closest to a clause. This only chooses what a lawyer is
// shown beside the clause, and never whether it passes.
import unicode
import ../share/headings
import ./entries { Book, Standard }

// Below this likeness, a comparison would be all red and green, and of no help.
const least_percent = 30

// Nearly every clause has these, so they say nothing about its subject.
const common_words = """
  a agreement all an and any are as at be by customer each for from has have if in is it its may not
  of on or other parties party s shall such supplier that the this to under will with
  """

pub data Pairing { entry: read Standard, wording: Str }

data Candidate { entry_at: Size, wording: Text, keyword_count: Size }

pub type Index {
  book: read Book,
  candidates: List<Candidate> = [],
  by_wording: Map<Text, Size> = Map(),
  by_keyword: Map<Text, List<Size>> = Map(),
  by_heading: Map<Str, Size> = Map(),  // the entry that the book lists first, of those that have it
  longest_heading: Size = 0,
  ignored: Set<Text>,
}

pub fn Index.new(book: Book) -> Index {
  var index = Index { book, ignored: Set.of(unicode.words(common_words).map(word => Text(word))) }
  for entry_at, entry in book.entries {
    for wording in entry.wordings { index.add(entry_at, wording) }
  }

  positions = List.filled_by(book.entries.size, at => at)
  for entry_at in positions.sorted_by(at => unicode.name_key(book.entries[at].title)) {
    for heading in book.entries[entry_at].headings {
      _ = index.by_heading.get_or_insert(heading, entry_at)
      index.longest_heading = max(index.longest_heading, heading.size)
    }
  }

  index
}

fn Index.add(edit self, entry_at: Size, wording: Str) {
  (at, keywords) = (@candidates.size, @keywords(wording))
  for keyword in keywords { @by_keyword.get_or_insert(keyword, []).push(at) }
  @by_wording[wording] = at
  @candidates.push(Candidate { entry_at, wording, keyword_count: keywords.size })
}

// Returns none for a lone heading, or if nothing in the book is much like these words and they open
// with none of its headings.
pub fn Index.closest(self, words: Str) -> Pairing? {
  from self

  if @by_wording.get(words) is some(at) { return @pairing(at) }
  openings = headings.openings(words, @longest_heading).filter(it => @book.has_heading(it.heading))
  for opening in openings {
    paired = @pairing(@by_wording.get(opening.rest) else continue)
    if paired.entry.has_heading(opening.heading) { return paired }
  }

  if @book.is_lone_heading(words) { return none }
  if @most_alike(words) is some(at) { return @pairing(at) }
  heading = (try openings.first()).heading
  entry = @book.entries[
    try (@by_heading.get(heading) else @by_heading.get(headings.without_mark(heading)))
  ]
  Pairing { entry, wording: entry.wordings[0] }
}

fn Index.pairing(self, at: Size) -> Pairing {
  from self

  candidate = @candidates[at]
  Pairing { entry: @book.entries[candidate.entry_at], wording: candidate.wording }
}

// Likeness is the share of two texts' keywords that they have in common. The earlier candidate wins
// a tie, so a preferred wording beats its alternatives.
fn Index.most_alike(self, words: Str) -> Size? {
  keywords = @keywords(words)
  var shared = List.filled(@candidates.size, 0)
  for keyword in keywords {
    for at in @by_keyword.get(keyword) else continue { shared[at] += 1 }
  }

  var best: Size? = none, best_percent = least_percent - 1
  for at, candidate in @candidates {
    if shared[at] == 0 { continue }
    percent = 200 * shared[at] / (keywords.size + candidate.keyword_count)
    if percent > best_percent { (best, best_percent) = (at, percent) }
  }

  best
}

// Only a word's start is kept, so that "terminate" meets "termination".
fn Index.keywords(self, text: Str) -> Set<Text> {
  lower = unicode.lower(text)
  var keywords = Set<Text>()
  for word in unicode.split_where(lower, c => not unicode.is_word_char(c)) {
    if not word.is_empty() and not @ignored.has(word) {
      _ = keywords.add(unicode.first_graphemes(word, 6))
    }
  }

  keywords
}
