// The tests that `State.rules` puts each change to. They compare the State before and after it.
part of state

fn changes_only_own(before: State, after: State, user_id: Str) -> Bool {
  State { contracts, drafts, signed_books, .. } = after
  contracts.all_old_rows(before.contracts, row => row.owner == user_id)
    and contracts.all_new_values(before.contracts, row => row.owner, owner => owner == user_id)
    and drafts.all_changes(before.drafts, (key, _, _) => contracts.get(key.0)?.owner == user_id)
    and signed_books.all_changes(
      before.signed_books,
      (id, _, _) => contracts.get(id)?.owner == user_id,
    )
}

fn decides_as_lawyer(before: State, after: State, user_id: Str, is_lawyer: Bool) -> Bool {
  after.rulings.all_changes(before.rulings, (_, _, new_row) => {
    row = new_row else return true
    is_lawyer and row.read(reader_of(row))?.made.user_id == user_id
  })
}

fn keeps_history(before: State, after: State) -> Bool {
  after.drafts.all_old_rows(before.drafts, _ => false)
    and after.rulings.all_old_rows(before.rulings, _ => false)
    and after.signed_books.all_old_rows(before.signed_books, _ => false)
}

fn adds_only_to_open(before: State, after: State) -> Bool {
  after.drafts.all_changes(before.drafts, (key, _, row) => is_in_open_contract(after, key.0, row))
    and after.rulings.all_changes(
      before.rulings,
      (key, _, row) => is_in_open_contract(after, key.0, row),
    )
}

// This is also false if the row and the contract have different owners.
fn is_in_open_contract<T>(db: State, id: Str, new_row: Private<T>?) -> Bool {
  row = new_row else return true
  db.contracts.get(id) is some(contract) and contract.read(reader_of(row))?.stage is some(:open)
}

// The change that signs can't add a draft too, since the contract isn't open after it.
fn signs_only_clear(before: State, after: State) -> Bool {
  after.contracts.all_changes(before.contracts, (id, _, new_row) => {
    row = new_row else return true
    if not is_signed(row) { return true }
    matter = before.matter(id, reader_of(row)) else return false
    before.may_sign(matter)
  })
}

fn keeps_signed(before: State, after: State) -> Bool {
  after.contracts.all_old_rows(before.contracts, row => not is_signed(row))
}

// Otherwise a signed review could change, or an open one stop following the book.
fn copies_book_on_signing(before: State, after: State) -> Bool {
  State { contracts, signed_books, .. } = after
  contracts.all_changes(
    before.contracts,
    (id, _, _) => signed_books.has(id) or not has_signed(after, id),
  )
    and signed_books.all_changes(
      before.signed_books,
      (id, _, _) => has_signed(after, id) and not has_signed(before, id),
    )
}

fn has_signed(db: State, id: Str) -> Bool { db.contracts.get(id) is some(row) and is_signed(row) }

fn keeps_parties(before: State, after: State, is_lawyer: Bool) -> Bool {
  after.contracts.all_changes(before.contracts, (id, old_row, new_row) => {
    was = old_row else return true
    now = new_row else return false
    now.owner == was.owner
      and (customer_and_title(now) == customer_and_title(was)
        or is_lawyer
        or before.rulings.count_under(id) == 0)
  })
}

fn customer_and_title(row: Private<Contract>) -> (Text, Text)? {
  contract = try row.read(reader_of(row))
  (contract.customer, contract.title)
}

fn splits_new_drafts(before: State, after: State) -> Bool {
  after.drafts.all_changes(before.drafts, (key, _, new_row) => {
    row = new_row else return true
    draft = row.read(reader_of(row)) else return false
    is_read_in_turn(before, key, draft, reader_of(row))
  })
}

// A revision comes next after the latest draft, and is read in the light of that one.
fn is_read_in_turn(before: State, key: (Text, Int), draft: Draft, reader: Reader) -> Bool {
  claim if result and before.has_true_clauses() {
    draft.clauses is some(saved) and clauses.are_clauses_of(saved, draft.text)
  }

  if key.1 == 1 { return draft.clauses == clauses.split(draft.text) }
  matter = before.matter(key.0, reader) else return false
  key.1 == matter.draft_number + 1
    and draft.clauses == clauses.split_revision(draft.text, matter.reading)
}

fn decides_on_latest(before: State, after: State) -> Bool {
  after.rulings.all_changes(before.rulings, (key, _, new_row) => {
    row = new_row else return true
    ruling = row.read(reader_of(row)) else return false
    matter = before.matter(key.0, reader_of(row)) else return false
    ruling.draft_number == matter.draft_number
      and ruling.decision.fingerprint == matter.fingerprint()
      and match ruling.decision.subject {
        :clause(words) => matter.clause_words().has(words)
        :omission(required) => before.book.get(required.entry_id)?.entry.is_mandatory == true
      }
  })
}

fn has_no_gaps<T: Copy + Owned + Equal + store.Row, By: store.Indexes<(Text, Int), Private<T>>>(
  before: store.Table<(Text, Int), Private<T>, store.InMemory, By>,
  after: store.Table<(Text, Int), Private<T>, store.InMemory, By>,
) -> Bool {
  after.all_changes(
    before,
    (key, _, row) => row is not none and 1 <= key.1 <= after.count_under(key.0),
  )
}

fn is_signed(row: Private<Contract>) -> Bool { row.read(reader_of(row))?.stage is some(:signed(_)) }

// The claim in main.stet keeps any query or mutation from reaching this.
fn reader_of<T>(row: Private<T>) -> Reader { private_rows.read_as(row.owner) }
