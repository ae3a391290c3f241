// A contract ends by being signed, or by being dropped.
import calls
import server/backend { Tx, User }
import server/private_rows { Private }
import ./access
import ./entries { Standard }
import ./pairing { Index }
import ./records { Contract, Matter, Stage, Stamp }
import ./state { State }

// `draft_number` is the draft that was on the screen, and so is the one that's being signed.
export mutation sign(user: User, edit db: State, edit tx: Tx, id: Text, draft_number: Int) {
  matter = access.matter(db, user, id)
  matter.check_is_current(draft_number)
  if not db.may_sign(matter) {
    fail calls.invalid("Something blocks signing now. The review shows what it is.")
  }

  db.signed_books.insert(id, Private(matter.owner_id, entries_used_by(matter, db.standards())))
  set_stage(edit db, matter, :signed(Stamp { user_id: user.id, at: tx.now }))
}

export mutation drop(user: User, edit db: State, edit tx: Tx, id: Text, draft_number: Int) {
  matter = access.matter(db, user, id)
  matter.check_is_current(draft_number)
  set_stage(edit db, matter, :dropped(Stamp { user_id: user.id, at: tx.now }))
}

export mutation reopen(user: User, edit db: State, id: Text) {
  matter = access.matter(db, user, id)
  matter.check_is_unsigned()
  set_stage(edit db, matter, :open)
}

fn set_stage(edit db: State, matter: Matter, stage: Stage) {
  db.contracts.put(matter.id, Private(matter.owner_id, Contract { ..matter.contract, stage }))
}

// The rest of the book makes no difference to this contract's review.
fn entries_used_by(matter: Matter, book: [Standard]) -> List<Standard> {
  index = Index(book)
  paired = matter.facts(book).clauses.filter_map(words => index.closest(words)?.entry.id)
  book.filter(entry => entry.is_mandatory or paired.has(entry.id))
}
