// What the server saves, and the rules that it follows. Rows are held in memory, and each change is
// synced to a log on disk before the reply is sent.
import server/members
import server/private_rows { Private, Reader }
import server/saved_state
import server/store
import ./entries { Entry, Standard }
import ./records { Contract, Draft, Matter, Ruling }
import ./roles { Role }

// A form shows the message that follows each `where`.
pub type UserName = Text
  where not it.is_blank() and it.char_count() <= 100, "Enter a name of up to 100 characters."

pub data SavedEntry { entry: Entry, editor_id: Text, edited_at: Moment }

pub type State {
  // By user id. Show these to others, and not email addresses.
  pub names: store.Table<Text, UserName> = store.Table(),
  pub book: store.Table<Text, SavedEntry> = store.Table(),  // by id

  // These rows belong to whoever first pasted the contract in. A key starts with the contract's id,
  // and any number after that counts from 1.
  pub contracts: store.Table<Text, Private<Contract>> = store.Table(),
  pub drafts: store.Table<(Text, Int), Private<Draft>> = store.Table(),
  pub rulings: store.Table<(Text, Int), Private<Ruling>> = store.Table(),
}

pub State is store.Tables

pub fn State.standards(self) -> List<Standard> {
  @book.all().map(row => Standard(row.key(), row.value().entry))
}

// Returns none if there's no such contract, or if it isn't the reader's.
pub fn State.matter(self, id: Str, reader: Reader) -> Matter? {
  draft_number = @drafts.count_under(id)
  Matter {
    id,
    owner_id: reader.owner,
    contract: try (try @contracts.get(id)).read(reader),
    draft_number,
    draft: try (try @drafts.get((id, draft_number))).read(reader),
    rulings: opened(@rulings.all().under(id).values(), reader),
  }
}

fn opened<T: Copy + Owned>(rows: [Private<T>], reader: Reader) -> List<T> {
  rows.map(row => copy (row.read(reader) else panic("a contract's rows all have its owner")))
}

pub const database = saved_state.Database<State>.new()

// Users sign in with an email address that they've shown is theirs. Their session is in a cookie.
pub const store_options: saved_state.Options = saved_state.Options {
  members: members.Options {
    token_transport: :cookie,
    names: :confirmed_emails,
    // So that an admin who leaves can be removed by another. Any admin can then demote or disable
    // the rest, so say that in your README.
    top_role: Role.admin.rank(),
  },
}

pub State is saved_state.Stored {
  keeps_members = true
  keeps_jobs = true
  staff_role = Role.lawyer.rank()  // The lowest rank for an export that takes `Staff`.

  // This runs after every change, whichever mutation, job or sign-up made it. If a rule is broken,
  // nothing is saved. A rule with a `proved require` is also proved of every mutation.
  fn rules(before: State, after: State, edit tx: saved_state.Tx) {
    // A new table won't compile until it's listed here.
    State { names, book, contracts, drafts, rulings } = after
    is_lawyer = tx.role >= Role.lawyer.rank()

    only_own_name = names.all_changes(before.names, (member_id, _, _) => member_id == tx.user_id)
    tx.guard_rule("only a lawyer can set someone else's name", is_lawyer or only_own_name)

    is_book_unchanged = book.all_changes(before.book, (_, _, _) => false)
    kept_book = tx.keeps_rule("only a lawyer changes the book", is_lawyer or is_book_unchanged)
    proved require kept_book

    is_owner = contracts.all_old_rows(before.contracts, row => row.owner == tx.user_id)
      and contracts.all_new_values(before.contracts, row => row.owner, id => id == tx.user_id)
      and drafts.all_changes(
        before.drafts,
        (key, _, _) => contracts.get(key.0)?.owner == tx.user_id,
      )
    kept_owners =
      tx.keeps_rule("a salesperson only changes their own contracts", is_lawyer or is_owner)
    proved require kept_owners

    is_only_adding = drafts.all_old_rows(before.drafts, _ => false)
      and rulings.all_old_rows(before.rulings, _ => false)
    kept_history = tx.keeps_rule("the history is never edited or removed", is_only_adding)
    proved require kept_history

    is_own_ruling = rulings.all_changes(before.rulings, (_, _, new_row) => {
      row = new_row else return true
      is_lawyer and row.read(private_rows.read_as(row.owner))?.made.user_id == tx.user_id
    })

    kept_rulings = tx.keeps_rule("only a lawyer decides, and in their own name", is_own_ruling)
    proved require kept_rulings
  }
}
