// A contract ends by being signed, or by being dropped.
part proofs/signing

import calls
import server/backend { Tx, User }
import server/private_rows { Private }
import ./access
import ./entries { Book, Entry, Standard }
import ./pairing { Index }
import ./records { Contract, Matter, Stage, Stamp }
import ./state { State }
import ./verdicts { Decision, Facts, Verdict }

// `draft_number` is the draft that was on the screen, and so is the one that's being signed.
export mutation sign(user: User, edit db: State, edit tx: Tx, id: Text, draft_number: Int) {
  claim succeeds
    == ((old db).stored_matter(id) is some(stored)
      and (user.id == stored.owner_id or access.is_lawyer(user))
      and stored.contract.stage is :open
      and stored.draft_number == draft_number
      and (old db).may_sign(stored))

  claim if succeeds { db.stored_contract(id)?.stage is some(:signed(_)) }

  // These read the tables themselves, and not through `State.matter` or verdicts.stet.
  claim if succeeds and (old db).is_numbered() {
    every number: Int {
      number <= draft_number or (old db).drafts.row((id, number)) is none
    }
  }

  claim if succeeds
      and (old db).stored_draft(id, draft_number) is some(draft)
      and draft.clauses is some(saved) {
    (every clause in saved { is_approved(old db, id, clause.words) })
      and (every row in (old db).book.entries() {
        not row.1.entry.is_mandatory
          or (any clause in saved { is_wording_of(row.1.entry, clause.words) })
          or is_given_up(old db, id, row.0)
      })
  }

  matter = access.matter(db, user, id)
  matter.check_is_current(draft_number)
  if not db.may_sign(matter) {
    fail calls.invalid("Something blocks signing now. The review shows what it is.")
  }

  spec facts = matter.facts(Book(db.standards()))
  prove every words in facts.clauses { is_approved(db, id, words) } by {
    passing_words_are_approved(db, id, facts, words)
  }

  prove every entry in facts.book.entries {
    not entry.is_mandatory
      or (any words in facts.clauses { entry.approves(words) })
      or is_given_up(db, id, entry.id)
  } by {
    settled_entry_is_given_up(db, id, facts, entry)
  }

  db.signed_books.insert(
    id,
    Private(matter.owner_id, entries_used_by(matter, Book(db.standards()))),
  )
  set_stage(edit db, matter, :signed(Stamp { user_id: user.id, at: tx.now }))

  // Signing leaves the parties alone, as `State.rules` asks.
  prove db.contracts.differs_only_at((old db).contracts, id)
    and state.has_same_parties(old db, db, id)
}

export mutation drop(user: User, edit db: State, edit tx: Tx, id: Text, draft_number: Int) {
  matter = access.matter(db, user, id)
  matter.check_is_current(draft_number)
  set_stage(edit db, matter, :dropped(Stamp { user_id: user.id, at: tx.now }))
}

export mutation reopen(user: User, edit db: State, id: Text) {
  matter = access.matter(db, user, id)
  matter.check_is_unsigned()
  set_stage(edit db, matter, :open)
}

fn set_stage(edit db: State, matter: Matter, stage: Stage<Stamp>) {
  db.contracts.put(matter.id, Private(matter.owner_id, Contract { ..matter.contract, stage }))
}

// The rest of the book makes no difference to this contract's review.
fn entries_used_by(matter: Matter, book: Book) -> List<Standard> {
  claim every words in matter.clause_words() {
    matter.facts(Book(result)).clause_standing(words) == matter.facts(book).clause_standing(words)
  }

  claim every entry in book.entries { result.has(entry) or not entry.is_mandatory }
  claim every entry in result { book.entries.has(entry) }

  (index, clause_words) = (Index(book), matter.clause_words())
  paired = clause_words.filter_map(words => index.closest(words)?.entry.id)
  lone_headings = clause_words.filter(words => book.has_heading(words))
  used = book.entries.filter(
    entry => entry.is_mandatory
      or paired.has(entry.id)
      or clause_words.any(words => entry.approves(words))
      or lone_headings.any(words => entry.has_heading(words))
  )

  prove every words in clause_words {
    matter.facts(Book(used)).clause_standing(words) == matter.facts(book).clause_standing(words)
  } by {
    verdicts.other_entries_are_ignored(matter.facts(book), Book(used), words)
  }

  used
}

// ## What the claims mean

// The words are in the book or were accepted, and any refusal of them was later overruled.
spec fn is_approved(db: State, id: Str, words: Text) -> Bool {
  opaque

  count = db.rulings.count_under(id)
  ((any row in db.book.entries() {
    is_wording_of(row.1.entry, words) or is_heading_of(row.1.entry, words)
  }) or (any at in 0..count { verdict_on(db, id, at + 1, words) == :accepted }))
    and (every at in 0..count {
      verdict_on(db, id, at + 1, words) != :refused
        or (any later in at + 1..count { verdict_on(db, id, later + 1, words) == :accepted })
    })
}

// The words are one of this entry's wordings, perhaps after one of its headings.
spec fn is_wording_of(entry: Entry, words: Text) -> Bool {
  any wording in entry.wordings() {
    words == wording
      or (any heading: Text {
        words == "{heading} {wording}" and is_heading_of(entry, heading)
      })
  }
}

spec fn is_heading_of(entry: Entry, text: Text) -> Bool {
  any heading in entry.heading_spellings() {
    text == heading or text == "{heading}." or text == "{heading}:"
  }
}

spec fn verdict_on(db: State, id: Str, number: Int, words: Text) -> Verdict? {
  decision = (try db.stored_ruling(id, number)).decision
  if decision.subject == :clause(words) { decision.verdict } else { none }
}

// A lawyer has accepted this entry's omission, or other words in its place.
spec fn is_given_up(db: State, id: Str, entry_id: Str) -> Bool {
  opaque

  any at in 0..db.rulings.count_under(id) {
    db.stored_ruling(id, at + 1)?.decision is some(decision)
      and decision.verdict is :accepted
      and (decision.in_place_of?.entry_id == entry_id
        or (decision.subject is :omission(required) and required.entry_id == entry_id))
  }
}
