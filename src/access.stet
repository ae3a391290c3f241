// Who may see a contract. Whoever may see one may also revise it, drop it or mark it as signed.
// What only lawyers may do is in exports that take `Staff`, and in `State.rules`.
import calls
import server/backend { User }
import server/private_rows { Reader }
import ../share/clauses { Reading }
import ./entries { Book }
import ./records { Contract, Draft, Matter, Ruling }
import ./roles { Role }
import ./state { State }

// This is the only way for a query or a mutation to look inside a contract's rows.
pub fn reader_for(user: User, owner_id: Str) -> Reader? {
  claim (result is not none) == (user.id == owner_id or user.role >= Role.lawyer.rank())
  claim if result is some(reader) { reader.owner == owner_id }

  if is_lawyer(user) or user.id == owner_id { private_rows.read_as(owner_id) } else { none }
}

pub fn is_lawyer(user: User) -> Bool { user.role >= Role.lawyer.rank() }

// Otherwise a salesperson could hand one customer's concessions to another.
pub fn may_rename(user: User, matter: Matter) -> Bool {
  is_lawyer(user) or matter.rulings.is_empty()
}

// Someone else's contract gets the same answer as one that doesn't exist.
fn no_such_contract() -> calls.CallError {
  calls.not_found("That contract doesn't exist, or isn't yours.")
}

fn contract_reader(db: State, user: User, id: Str) -> Reader? {
  reader_for(user, (try db.contracts.get(id)).owner)
}

fn find_matter(db: State, user: User, id: Str) -> Matter? {
  db.matter(id, try contract_reader(db, user, id))
}

pub fn matter(db: State, user: User, id: Str) -> Matter {
  find_matter(db, user, id) else fail no_such_contract()
}

// Every contract that the user may see, oldest first. Fetch their matters one at a time, since
// together they can outgrow a request's memory.
pub fn contract_ids(db: State, user: User) -> List<Text> {
  db.contracts.all().keys().filter(id => find_contract(db, user, id) is not none)
}

pub fn open_contract_ids(db: State, user: User) -> List<Text> {
  db.contracts.all().keys().filter(id => find_contract(db, user, id)?.stage is some(:open))
}

pub fn find_contract(db: State, user: User, id: Str) -> Contract? {
  row = try db.contracts.get(id)
  row.read(try reader_for(user, row.owner))
}

pub fn find_ruling(db: State, user: User, id: Str, number: Int) -> Ruling? {
  reader = try contract_reader(db, user, id)
  row = try db.rulings.get((id, number))
  copy (row.read(reader) else panic("a contract's rows all have its owner"))
}

pub fn draft(db: State, user: User, id: Str, number: Int) -> Draft {
  reader = contract_reader(db, user, id) else fail no_such_contract()
  row = db.drafts.get((id, number)) else fail calls.not_found("There's no such draft.")
  row.read(reader) else fail no_such_contract()
}

pub fn reading(db: State, user: User, id: Str, number: Int) -> Reading {
  reader = contract_reader(db, user, id) else fail no_such_contract()
  db.reading(id, number, draft(db, user, id, number), reader)
}

// The book that a contract is judged by, which is today's until it's signed.
pub fn book_for(db: State, user: User, id: Str) -> Book {
  reader = contract_reader(db, user, id) else fail no_such_contract()
  row = db.signed_books.get(id) else return Book(db.standards())
  Book(row.read(reader) else fail no_such_contract())
}
