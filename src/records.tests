import server/private_rows { Private }
import ./state { State }

test "drafts that were saved without their clauses are read in turn" {
  var db = State {}
  db.contracts.insert("acme", Private("sam", Contract { customer: "Acme", title: "Order" }))
  pasted = Stamp { user_id: "sam", at: Moment.epoch() }
  for at, text in ["1.1 One\n\n1.2 Two", "1.2 Two\n\n1.1 One", "1.2 Two\n\n7.5 Credits"] {
    db.drafts.insert(("acme", at + 1), Private("sam", Draft { text, note: "", pasted }))
  }

  matter = db.matter("acme", private_rows.read_as("sam")) else panic("it's Sam's")
  expect matter.facts([]).clauses == ["Two", "7.5 Credits"]
}
