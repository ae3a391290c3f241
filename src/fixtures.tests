// The people and the wordings that the scenes share.
import calls
import server/scenarios { TestClient }
import ./book
import ./cards { Card }
import ./closing
import ./contracts { Reviewed }
import ./deciding { Answer }
import ./drafts
import ./entries { Alternative, ApprovedHeading, Entry }
import ./people { invited }
import ./precedents { Precedent }
import ./review { Question }

pub const pay_in_30 = "The Customer shall pay each invoice within 30 days."
pub const pay_in_45 = "The Customer shall pay each invoice within 45 days."
pub const pay_in_60 = "The Customer shall pay each invoice within 60 days."
pub const pay_in_90 = "The Customer shall pay each invoice within 90 days."
pub const english_law = "This Agreement is governed by English law."
pub const audit = "The Customer may inspect the Supplier's premises at any time."
pub const publicity = "Neither party may issue a press release without consent."
pub const zebras = "Zebras may graze."
pub const cows = "Cows may graze."
pub const goats = "Goats may graze."

// Two wordings whose inner numbers are needed to make sense of them.
pub const our_exclusions = """
  3. We are not liable for:
  3.1. lost profits; or
  3.2. lost data.
  The exclusion in 3.2 does not apply to personal data.
  """

pub const our_cap =
  "(a) We cap our liability at the fees.\n(b) Paragraph (a) does not apply to fraud."

// Stet only plays a scene in a few orders, so each one has several races. This says how long each
// of a race's two callers waits before they start.
pub type Milliseconds = Int where 0 <= it <= 2
pub type Races = [[Milliseconds; 2]; 10]

// Lena is a lawyer, and Sam is a salesperson.
pub data Office { lena: TestClient, sam: TestClient }

// Payment, in 30 or 45 days, and governing law are mandatory. Publicity is optional.
pub fn open_office() -> Office {
  lena = invited("lena", :lawyer).0
  alternatives = [Alternative { id: 1, text: pay_in_45 }]
  for entry in [
    Entry { title: "Publicity", is_mandatory: false, preferred: publicity },
    Entry { title: "Payment", is_mandatory: true, preferred: "3. {pay_in_30}", alternatives },
    Entry { title: "Governing law", is_mandatory: true, preferred: english_law },
  ] {
    _ = lena.send(Server.book.add(entry))
  }

  Office { lena, sam: invited("sam").0 }
}

// This book has only payment in 30 days, which is mandatory.
pub fn open_small_office() -> Office {
  lena = invited("lena", :lawyer).0
  require_clause(lena, "Payment", pay_in_30)
  Office { lena, sam: invited("sam").0 }
}

pub fn require_clause(lawyer: TestClient, title: Str, wording: Str) {
  _ = lawyer.send(Server.book.add(Entry { title, is_mandatory: true, preferred: wording }))
}

// Only payment and governing law are in this book, and they have headings.
pub fn open_office_with_headings() -> Office {
  Office { lena, sam } = open_office()
  press = entry_called(lena, "Publicity")
  lena.send(Server.book.remove(press.id, calls.Seen.of(press.entry)))
  set_headings(lena, "Payment", ["Payment", "Fees and Payment"])
  set_headings(lena, "Governing law", ["Governing Law"])
  Office { lena, sam }
}

pub fn set_headings(lawyer: TestClient, title: Str, texts: [Str]) {
  rows = List.filled_by(texts.size, at => ApprovedHeading { id: at, text: texts[at] })
  edit_entry(lawyer, title, it => { it.headings = rows })
}

pub fn entry_called(reader: TestClient, title: Str) -> book.ListedEntry {
  entries = reader.send(Server.book.list())
  copy (entries.first_where(it => it.entry.title == title) else panic("it isn't in the book"))
}

pub fn edit_entry(lawyer: TestClient, title: Str, change: fn(edit Entry)) {
  listed = entry_called(lawyer, title)
  var edited = copy listed.entry
  change(edit edited)
  _ = lawyer.send(Server.book.update(listed.id, calls.Edit.of(listed.entry, edited)))
}

pub fn numbered(clauses: [Str]) -> Text {
  List.filled_by(clauses.size, at => "{at + 1}. {clauses[at]}").join("\n\n")
}

// Returns the new contract's id.
pub fn paste(owner: TestClient, clauses: [Str], customer: Str = "Acme") -> Text {
  paste_as_written(owner, [numbered(clauses)], customer: customer)
}

pub fn revise(owner: TestClient, id: Str, clauses: [Str]) {
  revise_as_written(owner, id, [numbered(clauses)])
}

// These two add no numbers of their own.
pub fn paste_as_written(owner: TestClient, paragraphs: [Str], customer: Str = "Acme") -> Text {
  owner.send(Server.contracts.add(customer, "MSA", paragraphs.join("\n\n"), ""))
}

pub fn revise_as_written(owner: TestClient, id: Str, paragraphs: [Str]) {
  seen = calls.Seen.of(owner.send(Server.contracts.get(id)).draft_number)
  owner.send(Server.drafts.add(id, seen, paragraphs.join("\n\n"), ""))
}

// Describes each point of a review, as in "Clause 2, Payment: waiting".
pub fn standings(reader: TestClient, id: Str) -> List<Text> {
  cards = reader.send(Server.contracts.get(id)).cards
  cards.map(card => "{card.name.place}, {card.ours?.title else "new"}: {card.standing.name}")
}

pub fn decided_before(card: Card) -> List<Precedent> { card.theirs?.decided_before?.lines else [] }

pub fn is_ready(reader: TestClient, id: Str) -> Bool {
  reader.send(Server.contracts.get(id)).may_sign
}

pub fn expect_unsignable(signer: TestClient, id: Str) {
  signing = Server.closing.sign(id, signer.send(Server.contracts.get(id)).draft_number)
  expect signer.send(signing) fails e and e.message.starts_with("Something blocks signing")
}

// The call that a page would make now, for the first point that has this name.
pub fn decision_call(
  reader: TestClient,
  id: Str,
  name: Str,
  answer: Answer,
) -> calls.ExportCall<()> {
  shown = reader.send(Server.contracts.get(id))
  card = shown.cards.first_where(it => it.name.place == name) else panic("there's no such point")
  answer_call(shown, card.question, answer)
}

fn answer_call(shown: Reviewed, question: Question, answer: Answer) -> calls.ExportCall<()> {
  note = if answer is :refuse { "Too risky." } else { "" }
  Server.deciding.decide(shown.id, shown.draft_number, calls.Seen.of(question), answer, note)
}

pub fn settle(lawyer: TestClient, id: Str, name: Str, answer: Answer) {
  lawyer.send(decision_call(lawyer, id, name, answer))
}

// Gives this answer to each waiting point. The contract is then ready, unless those were refused.
pub fn settle_all(lawyer: TestClient, id: Str, answer: Answer) {
  shown = lawyer.send(Server.contracts.get(id))
  for card in shown.cards.filter(it => it.standing is :waiting) {
    lawyer.send(answer_call(shown, card.question, answer))
  }

  expect is_ready(lawyer, id) == (answer is not :refuse)
}
