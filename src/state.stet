// What the server saves, and the rules that it follows. Rows are held in memory, and each change is
// synced to a log on disk before the reply is sent.
part rules

import sha256
import server/members
import server/private_rows { Private, Reader }
import server/saved_state
import server/store
import ../share/clauses { Reading }
import ./entries { Book, Entry, Standard }
import ./records { Contract, Draft, Matter, Ruling }
import ./roles { Role }

// A form shows the message that follows each `where`.
pub type UserName = Text
  where not it.is_blank() and it.char_count() <= 100, "Enter a name of up to 100 characters."

pub data SavedEntry { entry: Entry, editor_id: Text, edited_at: Moment }

pub type State {
  // By user id. Show these to others, and not email addresses.
  pub names: store.Table<Text, UserName> = store.Table(),
  pub book: store.Table<Text, SavedEntry> = store.Table(),  // by id

  // These rows belong to whoever first pasted the contract in. A key starts with the contract's id,
  // and any number after that counts from 1.
  pub contracts: store.Table<Text, Private<Contract>> = store.Table(),
  pub drafts: store.Table<(Text, Int), Private<Draft>> = store.Table(),
  pub rulings: store.Table<(Text, Int), Private<Ruling>, store.InMemory, RulingIndexes> =
    store.Table(),

  // The entries that a signed contract was judged by, so that its review outlasts the book.
  pub signed_books: store.Table<Text, Private<List<Standard>>> = store.Table(),
}

pub State is store.Tables

// Finds the rulings on a clause's words, in every contract.
pub data RulingIndexes { words: store.Index<[u8; 32]> }

pub RulingIndexes is store.Indexes<(Text, Int), Private<Ruling>> {
  fn add_keys(edit self, _key: (Text, Int), row: Private<Ruling>) {
    if row.read_for_index(@words).decision.subject is :clause(words) {
      @words.add(words_key(words))
    }
  }
}

// A clause can be too long for a key, and an index's keys aren't private.
pub fn words_key(words: Str) -> [u8; 32] { sha256.sha256(words) }

pub fn State.standards(self) -> List<Standard> {
  claim is_whole_book(result, @book.entries())

  standards_of(@book.all().to_list())
}

// This takes a list and not the table, so that a proof can tell that two calls agree.
fn standards_of(rows: [(Text, SavedEntry)]) -> List<Standard> {
  claim is_whole_book(result, rows)

  var standards = List<Standard>()
  for (id, saved) in rows { standards.push(Standard(id, saved.entry)) }
  standards
}

// Returns none if there's no such contract, or if it isn't the reader's.
pub fn State.matter(self, id: Str, reader: Reader) -> Matter? {
  spec latest = row_of(@drafts, id, @drafts.count_under(id), reader)
  spec contract = @contracts.row(id)?.read(reader)
  claim (result is none) == (contract is none or latest is none or @drafts.count_under(id) == 0)
  claim if result is some(found) {
    found.id == id
      and found.owner_id == reader.owner
      and found.contract == contract
      and found.draft_number == @drafts.count_under(id)
      and found.draft == latest
      and is_reading_of(found.reading, found.draft)
      and are_all_rows(found.rulings, @rulings, id, reader)
  }

  draft_number = @drafts.count_under(id)
  if draft_number == 0 { return none }
  row = try @drafts.get((id, draft_number))
  draft = try row.read(reader)
  Matter {
    id,
    owner_id: reader.owner,
    contract: try (try @contracts.get(id)).read(reader),
    draft_number,
    draft,
    reading: @reading(id, draft_number, draft, reader),
    rulings: numbered_rows(@rulings, id, reader),
  }
}

// How `draft`, which has this number in this contract, is read.
pub fn State.reading(self, id: Str, number: Int, draft: Draft, reader: Reader) -> Reading {
  claim if row_of(@drafts, id, number, reader) == draft and number >= 1 {
    is_reading_of(result, draft)
  }

  if draft.clauses is some(saved) { return Reading { text: draft.text, clauses: saved } }
  records.read_in_turn(numbered_rows(@drafts, id, reader)[..number])
}

pub fn State.may_sign(self, matter: Matter) -> Bool { matter.facts(Book(@standards())).may_sign() }

// All of a contract's drafts or rulings, in order.
pub fn numbered_rows<T: Copy + Owned + store.Row, By: store.Indexes<(Text, Int), Private<T>>>(
  rows: store.Table<(Text, Int), Private<T>, store.InMemory, By>,
  id: Str,
  reader: Reader,
) -> List<T> {
  claim are_all_rows(result, rows, id, reader)

  List.filled_by(rows.count_under(id), at => {
    row = rows.get((id, at + 1)) else panic("a contract's rows are numbered with no gaps")
    copy (row.read(reader) else panic("a contract's rows all have its owner"))
  })
}

pub const database = saved_state.Database<State>.new()

// Users sign in with an email address that they've shown is theirs. Their session is in a cookie.
pub const store_options: saved_state.Options = saved_state.Options {
  members: members.Options {
    token_transport: :cookie,
    names: :confirmed_emails,
    // So that an admin who leaves can be removed by another. Any admin can then demote or disable
    // the rest.
    top_role: Role.admin.rank(),
  },
}

pub State is saved_state.Stored {
  keeps_members = true
  keeps_jobs = true
  staff_role = Role.lawyer.rank()  // The lowest rank for an export that takes `Staff`.

  // This runs after every change, whichever mutation, job or sign-up made it. If a rule is broken,
  // nothing is saved. A rule with a `proved require` is also proved of every mutation.
  fn rules(before: State, after: State, edit tx: saved_state.Tx) {
    // A new table won't compile until it's listed here, as a reminder to give it a rule.
    State { names: _, book: _, contracts: _, drafts: _, rulings: _, signed_books: _ } = after
    (user_id, is_lawyer) = (copy tx.user_id, tx.role >= Role.lawyer.rank())

    is_own_name = after.names.all_changes(before.names, (id, _, _) => id == user_id)
    tx.guard_rule("only a lawyer can set someone else's name", is_lawyer or is_own_name)

    is_book_unchanged = after.book.all_changes(before.book, (_, _, _) => false)
    kept_book = tx.keeps_rule("only a lawyer changes the book", is_lawyer or is_book_unchanged)
    proved require kept_book

    kept_owners = tx.keeps_rule(
      "a salesperson only changes their own contracts",
      is_lawyer or changes_only_own(before, after, user_id),
    )
    proved require kept_owners

    kept_rulings = tx.keeps_rule(
      "only a lawyer decides, and in their own name",
      decides_as_lawyer(before, after, user_id, is_lawyer),
    )
    proved require kept_rulings

    kept_history =
      tx.keeps_rule("the history is never edited or removed", keeps_history(before, after))
    proved require kept_history

    kept_open = tx.keeps_rule(
      "only an open contract gets drafts and decisions",
      adds_only_to_open(before, after),
    )
    proved require kept_open

    kept_clear = tx.keeps_rule(
      "a contract is only signed when nothing blocks it",
      signs_only_clear(before, after),
    )
    proved require kept_clear

    kept_signed = tx.keeps_rule("a signed contract never changes", keeps_signed(before, after))
    proved require kept_signed

    kept_clauses = tx.keeps_rule(
      "a new draft is saved with the clauses of its text",
      splits_new_drafts(before, after),
    )
    proved require kept_clauses

    kept_subjects = tx.keeps_rule(
      "a decision is about the latest draft and its words",
      decides_on_latest(before, after),
    )
    proved require kept_subjects

    kept_copy = tx.keeps_rule(
      "a contract gets its copy of the book when it's signed, and only then",
      copies_book_on_signing(before, after),
    )
    proved require kept_copy

    kept_parties = tx.keeps_rule(
      "a contract keeps its owner, and only a lawyer renames it after a decision",
      keeps_parties(before, after, is_lawyer),
    )
    proved require kept_parties

    // `invariants` checks this one as the server runs.
    if not tx.skips_proof {
      proved require if before.is_numbered() { after.is_numbered() }
    }
  }

  // This is also tested of all the rows when a release starts on data that another has saved.
  fn invariants(before: State, after: State, edit checks: saved_state.Checks) {
    checks.guard_rule(
      "drafts and decisions are numbered from 1 with no gaps",
      has_no_gaps(before.drafts, after.drafts) and has_no_gaps(before.rulings, after.rulings),
    )
  }
}

pub proof fn new_state_is_valid() { claim State {}.is_numbered() and State {}.has_true_clauses() }

// ## What the claims mean

// No draft or decision is numbered past its contract's count, so `matter` overlooks none.
pub spec fn State.is_numbered(self) -> Bool { are_numbered(@drafts) and are_numbered(@rulings) }

spec fn are_numbered<T: Copy + Owned + store.Row, By: store.Indexes<(Text, Int), Private<T>>>(
  rows: store.Table<(Text, Int), Private<T>, store.InMemory, By>,
) -> Bool {
  every key: (Text, Int) {
    rows.row(key) is none or 1 <= key.1 <= rows.count_in(:under(key.0))
  }
}

// The clauses that are saved with each draft are all of its text, but for spacing and numbering.
spec fn State.has_true_clauses(self) -> Bool {
  every key: (Text, Int) {
    if @drafts.row(key) is some(row)
        and row.read(reader_of(row)) is some(draft)
        and draft.clauses is some(saved) {
      clauses.are_clauses_of(saved, draft.text)
    }
  }
}

pub spec fn State.stored_matter(self, id: Str) -> Matter? {
  @matter(id, reader_of(try @contracts.row(id)))
}

pub spec fn State.stored_contract(self, id: Str) -> Contract? {
  row = try @contracts.row(id)
  row.read(reader_of(row))
}

pub spec fn has_same_parties(before: State, after: State, id: Str) -> Bool {
  was = before.contracts.row(id) else return false
  now = after.contracts.row(id) else return false
  now.owner == was.owner and customer_and_title(now) == customer_and_title(was)
}

pub spec fn State.stored_draft(self, id: Str, number: Int) -> Draft? {
  row = try @drafts.row((id, number))
  row.read(reader_of(row))
}

pub spec fn State.stored_ruling(self, id: Str, number: Int) -> Ruling? {
  row = try @rulings.row((id, number))
  row.read(reader_of(row))
}

pub spec fn is_whole_book(standards: [Standard], rows: [(Text, SavedEntry)]) -> Bool {
  standards.size == rows.size
    and (every at, row in rows { entries.is_standard_for(standards[at], row.0, row.1.entry) })
}

spec fn is_reading_of(reading: Reading, draft: Draft) -> Bool {
  reading.text == draft.text
    and (if draft.clauses is some(saved) {
      reading.clauses == saved
    } else {
      clauses.are_clauses_of(reading.clauses, draft.text)
    })
}

spec fn are_all_rows<T: Copy + Owned + store.Row, By: store.Indexes<(Text, Int), Private<T>>>(
  found: [T],
  rows: store.Table<(Text, Int), Private<T>, store.InMemory, By>,
  id: Str,
  reader: Reader,
) -> Bool {
  found.size == rows.count_under(id)
    and (every at, item in found { identical(row_of(rows, id, at + 1, reader), some(item)) })
}

spec fn row_of<T: Copy + Owned + store.Row, By: store.Indexes<(Text, Int), Private<T>>>(
  rows: store.Table<(Text, Int), Private<T>, store.InMemory, By>,
  id: Str,
  number: Int,
  reader: Reader,
) -> T? {
  (try rows.row((id, number))).read(reader)
}
