import server/private_rows { Private }
import ./state { State }

test "drafts that were saved without their clauses are read in turn" {
  var db = State {}
  db.contracts.insert("acme", Private("sam", Contract { customer: "Acme", title: "Order" }))
  pasted = Stamp { user_id: "sam", at: Moment.epoch() }
  for at, text in ["1.1 One\n\n1.2 Two", "1.2 Two\n\n1.1 One", "1.2 Two\n\n7.5 Credits"] {
    db.drafts.insert(("acme", at + 1), Private("sam", Draft { text, note: "", pasted }))
  }

  matter = db.matter("acme", private_rows.read_as("sam")) else panic("it's Sam's")
  expect matter.facts(entries.Book([])).clauses == ["Two", "7.5 Credits"]
}

// Past nine, numbers sort differently as text, and one id here begins with the other.
test "a contract's latest draft is its own, and is read by its saved clauses" {
  var db = State {}
  pasted = Stamp { user_id: "sam", at: Moment.epoch() }
  for (id, last) in [("acme", 11), ("acme2", 12)] {
    db.contracts.insert(id, Private("sam", Contract { customer: id, title: "Order" }))
    for number in 1..=last {
      clause = Clause { label: "{number}", words: id }
      draft = Draft { text: "{number} {id}", note: "", pasted, clauses: [clause] }
      db.drafts.insert((id, number), Private("sam", draft))
    }
  }

  matter = db.matter("acme", private_rows.read_as("sam")) else panic("it's Sam's")
  expect matter.draft.text == "11 acme" and matter.facts(entries.Book([])).clauses == ["acme"]
  expect db.matter("acme", private_rows.read_as("tess")) is none
}
