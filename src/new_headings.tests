import ./entries { ApprovedHeading, Entry, Standard }

const book = Book([
  Standard { id: "late", title: "Late", is_mandatory: false, wordings: ["Pay.", "are due."] },
  Standard { id: "pay", title: "Payment", is_mandatory: true, wordings: ["Be prompt. Pay."] },
])

test "the heading is what stands before the longest wording, or else all of a short clause" {
  expect find(book, "Fees: Be prompt. Pay.") == NewHeading { text: "Fees", entry_id: "pay" }
  expect find(book, "Fees etc.: Pay.") == NewHeading { text: "Fees etc.:", entry_id: "late" }
  expect find(book, "Fees are due.") == NewHeading { text: "Fees are due" }
  longest = "é".repeat(80)
  expect find(book, "{longest}. Pay.") == NewHeading { text: longest, entry_id: "late" }
  expect find(book, each("{longest}x", "{longest}x. Pay.", ":")) is none
}

const pieces: List<Text> = [
  "Fees", "etc.", "(a)", "4.2", "4.", "Section", "due:", ":", "Pay.", "are due.",
]

test "saving the heading that's offered approves the clause" (picks: [u8; 3], count: u8) {
  words = picks[..1 + count % 3].map(pick => pieces[pick % pieces.size]).join(" ")
  offered = find(book, words) else return
  rows = [ApprovedHeading { id: 1, text: offered.text }]
  spellings = Entry {
    title: "Any",
    is_mandatory: false,
    preferred: "Any.",
    headings: rows,
  }.heading_spellings()

  chosen =
    book.entries.first_where(it => it.id == (offered.entry_id else "pay")) else panic("it's there")
  saved = Standard { ..chosen, headings: spellings }
  expect if offered.entry_id is none { saved.has_heading(words) } else { saved.approves(words) }
}
