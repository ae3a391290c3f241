// What's saved about each contract.
import calls
import ../share/clauses
import ./entries { Standard }
import ./verdicts { Decision, Facts }

pub type Name = Text
  where not it.is_blank() and it.char_count() <= 120, "Enter a name of up to 120 characters."

pub type Note = Text where it.char_count() <= 2_000, "Keep the note to 2,000 characters."

pub type DraftText = Text
  where it.char_count() <= 300_000 and 1 <= clauses.split(it).size <= 1_000,
    "Paste in the contract, which can have up to 1,000 clauses and 300,000 characters."

// Who did something, and when.
pub data Stamp { user_id: Text, at: Moment }

pub data Contract { customer: Name, title: Name }

// `text` is just as it was pasted, and `note` is for the lawyers.
pub data Draft { text: DraftText, note: Note, pasted: Stamp }

// A decision, and how it came to be made. `point_name` is what its point was called in that draft.
pub data Ruling { decision: Decision, point_name: Text, draft_number: Int, note: Note, made: Stamp }

// A contract with its latest draft, which is the only one that's reviewed. This isn't saved.
pub data Matter {
  id: Text,
  owner_id: Text,
  contract: Contract,
  draft_number: Int,
  draft: Draft,
  rulings: List<Ruling>,
}

pub fn Matter.facts(self, book: [Standard]) -> Facts {
  from book

  Facts {
    clauses: clauses.split(@draft.text).map(clause => clause.words),
    book,
    decisions: @rulings.map(ruling => ruling.decision),
  }
}

// Refuses someone whose screen was showing an earlier draft.
pub fn Matter.check_is_current(self, seen_draft: Int) {
  if seen_draft != @draft_number {
    fail calls.invalid(
      "Draft {@draft_number} has been pasted in meanwhile. Look at that one first."
    )
  }
}
