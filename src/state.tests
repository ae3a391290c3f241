// These tests break each rule in `State.rules` on purpose. The mutations never do, so nothing else
// would notice if a rule were weakened or removed.
import ../share/clauses { Clause }
import ./verdicts

const payment = Entry { title: "Payment", is_mandatory: true, preferred: "Pay in 30 days." }

const acme = Contract { customer: "Acme", title: "Order" }
const signed = Contract { ..acme, stage: :signed(stamp("sam")) }

fn stamp(user_id: Str) -> records.Stamp { records.Stamp { user_id, at: Moment.epoch() } }

fn draft(text: records.DraftText) -> Private<Draft> { draft_read_as(text, clauses.split(text)) }

fn draft_read_as(text: records.DraftText, found: List<Clause>?) -> Private<Draft> {
  Private("sam", Draft { text, note: "", pasted: stamp("sam"), clauses: found })
}

fn acceptance_by(user_id: Str) -> Private<Ruling> {
  Private("sam", acceptance_of("Pay in 90 days.", user_id))
}

// For a first draft that has only these words.
fn acceptance_of(words: Text, user_id: Str) -> Ruling {
  fingerprint = verdicts.fingerprint_of([words])
  decision = verdicts.Decision { subject: :clause(words), verdict: :accepted, fingerprint }
  Ruling { decision, point_name: "Clause 1", draft_number: 1, note: "", made: stamp(user_id) }
}

fn is_allowed(user_id: Str, make_edit: fn(edit State)) -> Bool {
  rule_broken_by(user_id, make_edit) is none
}

// Returns the first rule that stops `user_id` from making this edit. Lena is the only lawyer.
fn rule_broken_by(user_id: Str, make_edit: fn(edit State)) -> Text? {
  before = sample_state()
  role = if user_id == "lena" { Role.lawyer } else { Role.salesperson }
  var after = copy before, tx = saved_state.fake_tx(user_id, Moment.epoch(), role.rank())
  make_edit(edit after)
  saved_state.run_rules(before, after, edit tx)
  Text((try tx.broken_rule).text())
}

fn saved(entry: Entry) -> SavedEntry {
  SavedEntry { entry, editor_id: "lena", edited_at: Moment.epoch() }
}

fn sample_state() -> State {
  var sample = State {}
  sample.book.insert("payment", saved(payment))
  sample.contracts.insert("acme", Private("sam", acme))
  sample.drafts.insert(("acme", 1), draft("Pay in 90 days."))
  sample.rulings.insert(("acme", 1), acceptance_by("lena"))
  for (id, contract) in [("clear", acme), ("signed", signed)] {
    sample.contracts.insert(id, Private("sam", contract))
    sample.drafts.insert((id, 1), draft("Pay in 30 days."))
  }

  sample.contracts.insert("numbered", Private("sam", acme))
  sample.drafts.insert(("numbered", 1), draft("1.1 One\n\n1.2 Two"))
  sample.signed_books.insert("signed", Private("sam", sample.standards()))
  sample
}

test "only a lawyer can set someone else's name" {
  expect is_allowed(each("sam", "lena"), db => db.names.put("sam", "Sam"))
  expect not is_allowed("tess", db => db.names.put("sam", "Sam"))
}

test "only a lawyer changes the book" {
  optional = saved(Entry { ..payment, is_mandatory: false })
  expect is_allowed("lena", db => db.book.put("payment", optional))
  expect not is_allowed("sam", db => db.book.put(each("payment", "new"), optional))
  expect not is_allowed("sam", db => db.book.remove("payment"))
}

test "a salesperson only changes their own contracts" {
  expect is_allowed(each("sam", "lena"), db => db.drafts.put(("acme", 2), draft("New.")))
  expect rule_broken_by("tess", db => db.signed_books.put("acme", Private("sam", List<Standard>())))
    == "a salesperson only changes their own contracts"
  expect not is_allowed("tess", db => db.drafts.put(("acme", 2), draft("New.")))
  expect rule_broken_by("tess", db => db.contracts.put("acme", Private("tess", acme)))
    == "a salesperson only changes their own contracts"
  expect not is_allowed("tess", db => db.contracts.put("new", Private("sam", acme)))
}

// Other rules stop some of these too, so this asks which one did.
test "the history is never edited or removed" {
  rule = "the history is never edited or removed"
  expect rule_broken_by("lena", db => db.signed_books.remove("signed")) == rule
  expect rule_broken_by("lena", db => db.rulings.remove(("acme", 1))) == rule
  expect rule_broken_by(each("sam", "lena"), db => db.drafts.put(("acme", 1), draft("New.")))
    == rule
  expect rule_broken_by("lena", db => db.drafts.remove(("acme", 1))) == rule
  edited = Private("sam", Ruling { ..acceptance_of("Pay in 90 days.", "lena"), note: "Edited." })
  expect rule_broken_by("lena", db => db.rulings.put(("acme", 1), edited)) == rule
}

test "only a lawyer decides, and in their own name" {
  expect is_allowed("lena", db => db.rulings.put(("acme", 2), acceptance_by("lena")))
  expect not is_allowed("lena", db => db.rulings.put(("acme", 2), acceptance_by("omar")))
  expect not is_allowed(
    "sam",
    db => db.rulings.put(("acme", 2), acceptance_by(each("sam", "lena"))),
  )
}

fn sign(edit db: State, id: Str) {
  db.contracts.put(id, Private("sam", signed))
  db.signed_books.put(id, Private("sam", db.standards()))
}

test "a contract is only signed when nothing blocks it" {
  expect is_allowed("sam", db => sign(edit db, "clear"))
  expect not is_allowed("lena", db => sign(edit db, each("acme", "new")))
  expect not is_allowed("sam", db => {
    db.drafts.put(("clear", 2), draft("Slipped in."))
    sign(edit db, "clear")
  })
}

test "a contract gets its copy of the book when it's signed, and only then" {
  expect not is_allowed("sam", db => db.contracts.put("clear", Private("sam", signed)))
  expect not is_allowed("sam", db => db.signed_books.put("clear", Private("sam", db.standards())))
}

test "a signed contract never changes, and gets no drafts or decisions" {
  expect not is_allowed("lena", db => db.contracts.put("signed", Private("sam", acme)))
  expect rule_broken_by("lena", db => db.contracts.remove("signed"))
    == "a signed contract never changes"
  expect not is_allowed("lena", db => db.drafts.put(("signed", 2), draft("New.")))
  late = Private("sam", acceptance_of("Pay in 30 days.", "lena"))
  expect is_allowed("lena", db => db.rulings.put(("clear", 1), late))
  expect not is_allowed("lena", db => db.rulings.put(("signed", 1), late))
}

test "a new draft is saved with the clauses of its text" {
  text = "1. Pay in 30 days.\n\n2. Odd."
  expect is_allowed("sam", db => db.drafts.put(("acme", 2), draft(text)))
  wrong: List<Clause>? = each(
    none,
    clauses.split("1. Pay in 30 days."),
    clauses.split("1. Pay in 30 days.\n\n2. Even."),
    clauses.split("2. Odd.\n\n1. Pay in 30 days."),
    clauses.split("{text}\n\n3. More."),
  )
  broken = rule_broken_by("sam", db => {
    db.contracts.put("new", Private("sam", acme))
    db.drafts.put(each(("acme", 2), ("new", 1)), draft_read_as(text, wrong))
  })

  expect broken == "a new draft is saved with the clauses of its text"
}

test "a revision isn't read as if it were a first draft" {
  moved = "1.2 Two\n\n1.1 One"
  kept = clauses.split("1.1 One\n\n1.2 Two").reversed()
  expect is_allowed("sam", db => db.drafts.put(("numbered", 2), draft_read_as(moved, kept)))
  expect not is_allowed("sam", db => db.drafts.put(("numbered", 2), draft(moved)))
}

test "drafts and decisions are numbered from 1 with no gaps" {
  number = each(-1, 0, 3)
  expect not is_allowed("sam", db => db.drafts.put(("acme", number), draft("New.")))
  expect rule_broken_by("lena", db => db.rulings.put(("acme", number), acceptance_by("lena")))
    == "drafts and decisions are numbered from 1 with no gaps"
}

fn may_save_decision(change: fn(edit Ruling)) -> Bool {
  var ruling = acceptance_of("Pay in 90 days.", "lena")
  change(edit ruling)
  is_allowed("lena", db => db.rulings.put(("acme", 2), Private("sam", ruling)))
}

fn omission_of(entry_id: Str) -> verdicts.Subject {
  :omission(Standard(entry_id, payment).requirement())
}

test "a decision is about the latest draft and its words" {
  expect may_save_decision(it => { it.decision.subject = omission_of("payment") })
  expect not may_save_decision(it => { it.decision.subject = omission_of("unknown") })
  expect not may_save_decision(it => { it.decision.subject = :clause("Pay in 900 days.") })
  expect not may_save_decision(it => { it.draft_number = each(0, 2) })
  expect not may_save_decision(it => {
    it.decision.fingerprint = verdicts.fingerprint_of(["Odd."])
  })
}

test "a contract keeps its owner, and only a lawyer renames it after a decision" {
  renamed = Private(
    "sam",
    each(Contract { ..acme, customer: "Zenith" }, Contract { ..acme, title: "Lease" }),
  )
  expect is_allowed("sam", db => db.contracts.put("clear", renamed))
  expect is_allowed("lena", db => db.contracts.put("acme", renamed))
  expect not is_allowed("sam", db => db.contracts.put("acme", renamed))
  expect not is_allowed("lena", db => db.contracts.put("clear", Private("tess", acme)))
  expect not is_allowed("lena", db => db.contracts.remove("clear"))
}
