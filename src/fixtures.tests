// The people and the wordings that the scenes share.
import calls
import server/scenarios { TestClient }
import ./book
import ./entries { Alternative, Entry }
import ./people { invited }

pub const pay_in_30 = "The Customer shall pay each invoice within 30 days."
pub const pay_in_45 = "The Customer shall pay each invoice within 45 days."
pub const pay_in_90 = "The Customer shall pay each invoice within 90 days."
pub const english_law = "This Agreement is governed by English law."
pub const publicity = "Neither party may issue a press release without consent."

// Lena is a lawyer, and Sam is a salesperson.
pub data Office { lena: TestClient, sam: TestClient }

// Payment, in 30 or 45 days, and governing law are mandatory. Publicity is optional.
pub fn open_office() -> Office {
  lena = invited("lena", :lawyer).0
  alternatives = [Alternative { id: 1, text: pay_in_45 }]
  for entry in [
    Entry { title: "Publicity", is_mandatory: false, preferred: publicity },
    Entry { title: "Payment", is_mandatory: true, preferred: "3. {pay_in_30}", alternatives },
    Entry { title: "Governing law", is_mandatory: true, preferred: english_law },
  ] {
    _ = lena.send(Server.book.add(entry))
  }

  Office { lena, sam: invited("sam").0 }
}

pub fn entry_called(reader: TestClient, title: Str) -> book.ListedEntry {
  entries = reader.send(Server.book.list())
  copy (entries.first_where(it => it.entry.title == title) else panic("it isn't in the book"))
}

pub fn edit_entry(lawyer: TestClient, title: Str, change: fn(edit Entry)) {
  listed = entry_called(lawyer, title)
  var edited = copy listed.entry
  change(edit edited)
  _ = lawyer.send(Server.book.update(listed.id, calls.Edit.of(listed.entry, edited)))
}
