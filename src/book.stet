// The clause book, which everyone reads and the lawyers keep.
import calls { Edit, Seen }
import unicode
import server/backend { Staff, Tx, User }
import ../share/headings
import ./account
import ./entries { Entry }
import ./state { SavedEntry, State }

pub data ListedEntry { key id: Text, entry: Entry, editor: Text, edited_at: Moment }

export query list(_: User, db: State) -> List<ListedEntry> {
  listed = db.book.all().map(row => {
    SavedEntry { entry, editor_id, edited_at } = row.value()
    ListedEntry { id: row.key(), entry, editor: account.name_of(db, editor_id), edited_at }
  })

  listed.sorted_by(it => unicode.name_key(it.entry.title))
}

export mutation add(_: Staff, edit db: State, edit tx: Tx, entry: Entry) -> Text {
  id = tx.new_id()
  save(edit db, tx, id, entry)
  id
}

export mutation update(
  _: Staff,
  edit db: State,
  edit tx: Tx,
  id: Text,
  change: Edit<Entry>,
) -> Entry {
  saved = find(db, id)
  entry = change.over(saved)
  if entry != saved { save(edit db, tx, id, entry) }
  entry
}

export mutation remove(_: Staff, edit db: State, id: Text, seen: Seen<Entry>) {
  seen.check_unchanged(find(db, id))
  db.book.remove(id)
}

fn find(db: State, id: Str) -> Entry {
  db.book.get(id)?.entry else fail calls.not_found("That entry has been removed from the book.")
}

// A title or a wording belongs to one entry, so there's no doubt which one a clause has matched.
fn save(edit db: State, tx: Tx, id: Str, entry: Entry) {
  wordings = entry.wordings()
  if Set.of(wordings).size < wordings.size {
    fail calls.invalid("Two of these wordings are the same.")
  }

  if entry.headings.any(it => headings.words_of(it.text).is_empty()) {
    fail calls.invalid("A heading needs some words, besides a closing full stop or colon.")
  }

  for row in db.book.all() {
    if row.key() == id { continue }
    other = row.value().entry
    if unicode.name_key(other.title) == unicode.name_key(entry.title) {
      fail calls.invalid("The book already has an entry called “{other.title}”.")
    }

    if other.wordings().any(words => wordings.has(words)) {
      fail calls.invalid("That wording is already in the book, under “{other.title}”.")
    }
  }

  db.book.put(id, SavedEntry { entry, editor_id: tx.user_id, edited_at: tx.now })
}
