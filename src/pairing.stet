// Finds the wording in the book that's closest to a clause. This only chooses what a lawyer is
// shown beside the clause, and never whether it passes.
import unicode
import ./entries { Book, Standard }

// Below this likeness, a comparison would be all red and green, and of no help.
const least_percent = 30

// Nearly every clause has these, so they say nothing about its subject.
const common_words = """
  a agreement all an and any are as at be by customer each for from has have if in is it its may not
  of on or other parties party s shall such supplier that the this to under will with
  """

pub data Pairing { entry: Standard, wording: Text }

data Candidate { entry_at: Size, wording: Text, keyword_count: Size }

pub type Index {
  book: read Book,
  candidates: List<Candidate> = [],
  by_wording: Map<Text, Size> = Map(),
  by_keyword: Map<Text, List<Size>> = Map(),
  ignored: Set<Text>,
}

pub fn Index.new(book: Book) -> Index {
  var index = Index { book, ignored: Set.of(unicode.words(common_words).map(word => Text(word))) }
  for entry_at, entry in book.entries {
    for wording in entry.wordings { index.add(entry_at, wording) }
  }

  index
}

fn Index.add(edit self, entry_at: Size, wording: Str) {
  (at, keywords) = (@candidates.size, @keywords(wording))
  for keyword in keywords { @by_keyword.get_or_insert(keyword, []).push(at) }
  @by_wording[wording] = at
  @candidates.push(Candidate { entry_at, wording, keyword_count: keywords.size })
}

// Returns none for a lone heading, or if nothing in the book is much like these words.
pub fn Index.closest(self, words: Str) -> Pairing? {
  if @book.is_lone_heading(words) { return none }
  at = @by_wording.get(words) else try @most_alike(words)
  candidate = @candidates[at]
  Pairing { entry: @book.entries[candidate.entry_at], wording: candidate.wording }
}

// Likeness is the share of two texts' keywords that they have in common. The earlier candidate wins
// a tie, so a preferred wording beats its alternatives.
fn Index.most_alike(self, words: Str) -> Size? {
  keywords = @keywords(words)
  var shared = List.filled(@candidates.size, 0)
  for keyword in keywords {
    for at in @by_keyword.get(keyword) else continue { shared[at] += 1 }
  }

  var best: Size? = none, best_percent = least_percent - 1
  for at, candidate in @candidates {
    if shared[at] == 0 { continue }
    percent = 200 * shared[at] / (keywords.size + candidate.keyword_count)
    if percent > best_percent { (best, best_percent) = (at, percent) }
  }

  best
}

// Only a word's start is kept, so that "terminate" meets "termination".
fn Index.keywords(self, text: Str) -> Set<Text> {
  lower = unicode.lower(text)
  var keywords = Set<Text>()
  for word in unicode.split_where(lower, c => not unicode.is_word_char(c)) {
    if not word.is_empty() and not @ignored.has(word) {
      _ = keywords.add(unicode.first_graphemes(word, 6))
    }
  }

  keywords
}
