// A book and a contract to try the app with.
import calls
import json
import server/backend { Staff, Tx, User }
import ./book
import ./contracts
import ./entries { Entry }
import ./state { State }

// Returns the contract's id.
export mutation load(lawyer: Staff, edit db: State, edit tx: Tx) -> Text {
  if db.book.size() > 0 {
    fail calls.invalid("The sample can only be loaded into an empty book.")
  }

  sample = json.decode<List<Entry>>(sample_book) catch _ { panic("the sample book is valid") }
  for entry in sample { _ = book.add(lawyer, edit db, edit tx, entry) }
  note = "They'd like to sign by the end of the month."
  contracts.add(
    User.of_staff(lawyer),
    edit db,
    edit tx,
    "Larkspur Logistics",
    "Sample services agreement",
    sample_contract,
    note,
  )
}

const sample_contract: Str = embed "sample_contract.txt"
const sample_book: Str = embed "sample_book.json"
