// What's saved about each contract.
import calls
import ../share/clauses { Clause, Reading }
import ./entries { Book }
import ./verdicts { Decision, Facts }

pub type Name = Text
  where not it.is_blank() and it.char_count() <= 120, "Enter a name of up to 120 characters."

pub type Note = Text where it.char_count() <= 2_000, "Keep the note to 2,000 characters."

pub type DraftText = Text
  where it.char_count() <= 300_000 and 1 <= clauses.count(it) <= 1_000,
    "Paste in the contract, which can have up to 1,000 clauses and 300,000 characters."

// Who did something, and when.
pub data Stamp { user_id: Text, at: Moment }

// `By` says who ended the contract. It's saved as a Stamp, and a screen gets only what it shows.
pub type Stage<By> = open | signed(By) | dropped(By)

pub fn Stage.map<By, Other>(self, show: fn(By) -> Other) -> Stage<Other> {
  match self {
    :open => :open
    :signed(ending) => :signed(show(ending))
    :dropped(ending) => :dropped(show(ending))
  }
}

pub data Contract { customer: Name, title: Name, stage: Stage<Stamp> = :open }

// `text` is just as it was pasted, and `note` is for the lawyers.
pub data Draft {
  text: DraftText,
  note: Note,
  pasted: Stamp,

  // These depend on every earlier draft, so they're saved. Early releases' drafts have none.
  clauses: List<Clause>? = none,
}

// Reads a contract's drafts in turn, beginning with its first, and returns the last one's reading.
pub fn read_in_turn(drafts: [Draft]) -> Reading {
  claim if drafts.last() is some(last) {
    result.text == last.text and clauses.are_clauses_of(result.clauses, last.text)
  }

  var reading = Reading {}
  for at, draft in drafts {
    invariant if at == 0 {
      reading.clauses.is_empty()
    } else {
      reading.text == drafts[at - 1].text and clauses.are_clauses_of(reading.clauses, reading.text)
    }

    reading = Reading { text: draft.text, clauses: clauses.split_revision(draft.text, reading) }
  }

  reading
}

// A decision, and how it came to be made. `point_name` is what its point was called in that draft.
pub data Ruling { decision: Decision, point_name: Text, draft_number: Int, note: Note, made: Stamp }

// A contract with its latest draft, which is the only one that's reviewed. This isn't saved.
pub data Matter {
  id: Text,
  owner_id: Text,
  contract: Contract,
  draft_number: Int,
  draft: Draft,
  reading: Reading,
  rulings: List<Ruling>,
}

pub fn Matter.clause_words(self) -> List<Text> { @reading.clauses.map(clause => clause.words) }

pub fn Matter.fingerprint(self) -> Text {
  // This lets a proof tell that two calls agree. verdicts.stet says what a fingerprint means.
  claim result == verdicts.fingerprint_of(@clause_words())

  verdicts.fingerprint_of(@clause_words())
}

pub fn Matter.facts(self, book: Book) -> Facts {
  from book

  claim result.book == book
  claim result.clauses == @reading.clauses.map(clause => clause.words)
  claim result.decisions == @rulings.map(ruling => ruling.decision)

  Facts { clauses: @clause_words(), book, decisions: @rulings.map(ruling => ruling.decision) }
}

pub fn Matter.check_is_unsigned(self) {
  if @contract.stage is :signed(_) {
    fail calls.invalid("This contract has been signed, so it can't be changed.")
  }
}

// Refuses someone whose screen was showing a draft that's no longer under review.
pub fn Matter.check_is_current(self, seen_draft: Int) {
  @check_is_unsigned()
  if @contract.stage is :dropped(_) {
    fail calls.invalid("This contract has been dropped. Reopen it first.")
  }

  if seen_draft != @draft_number {
    fail calls.invalid(
      "Draft {@draft_number} has been pasted in meanwhile. Look at that one first."
    )
  }
}
