// The clause book, which everyone reads and the lawyers keep.
import unicode
import server/backend { User }
import ./account
import ./entries { Entry }
import ./state { SavedEntry, State }

pub data ListedEntry { key id: Text, entry: Entry, editor: Text, edited_at: Moment }

export query list(_: User, db: State) -> List<ListedEntry> {
  listed = db.book.all().map(row => {
    SavedEntry { entry, editor_id, edited_at } = row.value()
    ListedEntry { id: row.key(), entry, editor: account.name_of(db, editor_id), edited_at }
  })

  listed.sorted_by(it => unicode.name_key(it.entry.title))
}
