// A contract's drafts. Each revision adds one, and the earlier ones are kept.
import calls { Seen }
import server/backend { Tx, User }
import server/private_rows { Private }
import ../share/clauses { Reading }
import ./access
import ./records { Draft, DraftText, Note, Stamp }
import ./state { State }

export query text_of(user: User, db: State, id: Text, number: Int) -> Text {
  access.draft(db, user, id, number).text
}

export query reading_of(user: User, db: State, id: Text, number: Int) -> Reading {
  access.reading(db, user, id, number)
}

// `seen` is the number of the draft that this one is meant to replace.
export mutation add(
  user: User,
  edit db: State,
  edit tx: Tx,
  id: Text,
  seen: Seen<Int>,
  text: DraftText,
  note: Note,
) {
  matter = access.matter(db, user, id)
  matter.check_is_current(seen.value)
  if text == matter.draft.text {
    fail calls.invalid("This is the same as draft {matter.draft_number}.", field: "text")
  }

  pasted = Stamp { user_id: user.id, at: tx.now }
  draft = Draft { text, note, pasted, clauses: clauses.split_revision(text, matter.reading) }
  db.drafts.insert((id, matter.draft_number + 1), Private(matter.owner_id, draft))
}
