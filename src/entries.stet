// What the clause book holds.
import json { Json }
import unicode
import ../share/clauses
import ../share/headings

// A form shows the message that follows each `where`.
pub type Title = Text
  where not it.is_blank() and it.char_count() <= 100, "Enter a title of up to 100 characters."

pub type Guidance = Text where it.char_count() <= 1_000, "Keep the guidance to 1,000 characters."

// A contract is split at blank lines, so a wording that had one could never be matched.
pub type WordingText = Text
  where it.char_count() <= 10_000 and clauses.count(it) == 1,
    "Enter one clause of up to 10,000 characters, with no blank lines in it."

// The id only tells a form's rows apart.
pub data Alternative { key id: Int, text: WordingText }

pub type Alternatives = List<Alternative> where it.size <= 30, "An entry can have 30 alternatives."

// book.stet refuses an empty one. A saved type can't, since the rules for reading it may change.
pub type HeadingText = Text
  where it.char_count() <= 80 and clauses.is_one_line(it),
    "Enter a heading of up to 80 characters, on one line."

pub data ApprovedHeading { key id: Int, text: HeadingText }

pub type Headings = List<ApprovedHeading> where it.size <= 20, "An entry can have 20 headings."

// One subject, such as payment, as a lawyer typed it. `preferred` is the wording that the company
// would like, and the alternatives are just as acceptable.
pub data Entry {
  title: Title,
  is_mandatory: Bool,
  preferred: WordingText,
  alternatives: Alternatives = [],
  guidance: Guidance = "",
  headings: Headings = [],
}

pub Entry is Json

// The words of each approved wording, beginning with the preferred one.
pub fn Entry.wordings(self) -> List<Text> {
  claim result.size == 1 + @alternatives.size and result[0] == clauses.words_of(@preferred)
  claim every at, other in @alternatives { result.get(at + 1) == clauses.words_of(other.text) }

  [clauses.words_of(@preferred)] + @alternatives.map(it => clauses.words_of(it.text))
}

// Each heading as it's written and in capitals, with no closing mark.
pub fn Entry.heading_spellings(self) -> List<Text> {
  claim every text: Text {
    result.has(text) == (any heading in @headings {
      text == headings.words_of(heading.text)
        or text == unicode.upper(headings.words_of(heading.text))
    })
  }

  written = @headings.map(it => headings.words_of(it.text))
  written + written.map(it => unicode.upper(it))
}

// An entry as contracts are compared with it, with the numbering and spacing taken out.
pub data Standard {
  id: Text,
  title: Text,
  is_mandatory: Bool,
  wordings: List<Text>,
  guidance: Text = "",
  headings: List<Text> = [],  // from `Entry.heading_spellings`

  // The preferred wording as it was typed, to be quoted. Early releases signed without it.
  written: Text? = none,
} where not wordings.is_empty()

pub fn Standard.new(id: Str, entry: Entry) -> Standard {
  claim is_standard_for(result, id, entry)

  Entry { title, is_mandatory, guidance, .. } = entry
  Standard {
    id,
    title,
    is_mandatory,
    wordings: entry.wordings(),
    guidance,
    headings: entry.heading_spellings(),
    written: entry.preferred,
  }
}

pub fn Standard.has_heading(self, text: Str) -> Bool {
  claim result == (any heading in @headings {
    text == heading or text == "{heading}." or text == "{heading}:"
  })

  bare = headings.without_mark(text)
  @headings.any(heading => heading == text or heading == bare)
}

// Whether a clause's words are just one of this entry's headings and then `wording`.
pub fn Standard.is_headed(self, words: Str, wording: Str) -> Bool {
  claim result == (any heading: Text {
    words == "{heading} {wording}"
      and @has_heading(heading)
      and headings.may_precede(heading, wording)
  })

  headings.before(words, wording) is some(heading) and @has_heading(heading)
}

// The longest of this entry's headings that a longer clause opens with, as the clause has it.
pub fn Standard.opening_heading(self, words: Str) -> Text? {
  claim if result is some(heading) { @has_heading(heading) and words.starts_with("{heading} ") }

  longest = try @headings.map(heading => heading.size).max()
  headings.openings(words, longest).first_where(it => @has_heading(it.heading))?.heading
}

// Whether a clause is one of this entry's wordings, bare or under one of its headings.
pub fn Standard.approves(self, words: Str) -> Bool {
  claim result == (any wording in @wordings { words == wording or @is_headed(words, wording) })

  @wordings.any(wording => wording == words or @is_headed(words, wording))
}

pub spec fn is_standard_for(standard: Standard, id: Str, entry: Entry) -> Bool {
  standard.id == id
    and standard.is_mandatory == entry.is_mandatory
    and standard.wordings == entry.wordings()
    and standard.headings == entry.heading_spellings()
    and standard.written == entry.preferred
}

// The entries that a contract is judged by. Any clause may be a heading of any of them, and there
// can be thousands of those, so they're gathered once for each request.
pub type Book { pub readonly entries: List<Standard>, headings: Set<Text> }
  claim every text: Text {
    @headings.has(text) == (any entry in @entries { entry.headings.has(text) })
  }

pub fn Book.new(take entries: List<Standard>) -> Book {
  claim result.entries == entries

  var gathered = Set<Text>()
  for entry in entries {
    for heading in entry.headings { _ = gathered.add(heading) }
  }

  Book { entries, headings: gathered }
}

pub fn Book.has_heading(self, text: Str) -> Bool {
  claim result == (any entry in @entries { entry.has_heading(text) })

  @headings.has(text) or @headings.has(headings.without_mark(text))
}

pub fn Book.approves(self, words: Str) -> Bool { @entries.any(entry => entry.approves(words)) }

// Whether a clause is only a heading. Words that are a wording as well count as that.
pub fn Book.is_lone_heading(self, words: Str) -> Bool {
  @has_heading(words) and not @approves(words)
}

// A mandatory entry, with the preferred wording that a lawyer is shown when it's missing. If that
// wording changes, this is a new requirement, which earlier decisions don't cover.
pub data Requirement { entry_id: Text, words: Text }

pub fn Standard.requirement(self) -> Requirement {
  claim result.entry_id == @id and result.words == @wordings[0]

  Requirement { entry_id: @id, words: @wordings[0] }
}
