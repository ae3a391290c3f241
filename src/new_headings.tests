import test_tabs { css }
import server/scenarios
import ./entries { ApprovedHeading, Entry, Standard }
import ./fixtures {
  Office, english_law, is_ready, open_office_with_headings, paste, paste_as_written, pay_in_30,
  pay_in_45, pay_in_60, revise, settle, standings,
}
import ./main { play }

const book = Book([
  Standard { id: "late", title: "Late", is_mandatory: false, wordings: ["Pay.", "are due."] },
  Standard { id: "pay", title: "Payment", is_mandatory: true, wordings: ["Be prompt. Pay."] },
])

test "the heading is what stands before the longest wording, or else all of a short clause" {
  expect find(book, "Fees: Be prompt. Pay.") == NewHeading { text: "Fees", entry_id: "pay" }
  expect find(book, "Fees etc.: Pay.") == NewHeading { text: "Fees etc.:", entry_id: "late" }
  expect find(book, "Fees are due.") == NewHeading { text: "Fees are due" }
  longest = "é".repeat(80)
  expect find(book, "{longest}. Pay.") == NewHeading { text: longest, entry_id: "late" }
  expect find(book, each("{longest}x", "{longest}x. Pay.", ":")) is none
}

const pieces: List<Text> = [
  "Fees", "etc.", "(a)", "4.2", "4.", "Section", "due:", ":", "Pay.", "are due.",
]

test "saving the heading that's offered approves the clause" (picks: [u8; 3], count: u8) {
  words = picks[..1 + count % 3].map(pick => pieces[pick % pieces.size]).join(" ")
  offered = find(book, words) else return
  rows = [ApprovedHeading { id: 1, text: offered.text }]
  spellings = Entry {
    title: "Any",
    is_mandatory: false,
    preferred: "Any.",
    headings: rows,
  }.heading_spellings()

  chosen =
    book.entries.first_where(it => it.id == (offered.entry_id else "pay")) else panic("it's there")
  saved = Standard { ..chosen, headings: spellings }
  expect if offered.entry_id is none { saved.has_heading(words) } else { saved.approves(words) }
}

test "an acceptance covers its heading, and an alternative leaves that off"
    with scenarios, test_tabs {
  play(() => {
    Office { lena, sam } = open_office_with_headings()
    id = paste(sam, ["Payment. {pay_in_60}", english_law])
    settle(lena, id, "Clause 1", :accept_in_place)
    revise(sam, id, [english_law, "Payment.\n{pay_in_60}"])
    expect is_ready(sam, id)
    others = ["Fees and Payment. {pay_in_60}", "PAYMENT. {pay_in_60}", pay_in_60]
    for words in others {
      revise(sam, id, [english_law, words])
      expect standings(sam, id)
        == ["Clause 1, Governing law: standard", "Clause 2, Payment: waiting"]
    }

    revise(sam, id, ["Payment. {pay_in_60}", english_law])
    tab = lena.open_tab("/contracts/{id}")
    tab.click("Add to the book: Clause 1: Payment")
    tab.click("As an alternative for “Payment”")
    expect tab.value("Alternative 2") == pay_in_60
    tab.click("Save")
    expect standings(sam, id)[0] == "Clause 1, Payment: standard"
    for words in others {
      revise(sam, id, [english_law, words])
      expect is_ready(sam, id)
    }
  })
}

test "a lawyer approves the headings of clauses that they've accepted" with scenarios, test_tabs {
  play(() => {
    Office { lena, sam } = open_office_with_headings()
    id = paste_as_written(sam, ["1. Charges. {pay_in_30}", "2. DISPUTES", "2.1 {english_law}"])
    for name in ["Clause 1", "Clause 2"] { settle(lena, id, name, :accept) }

    tab = lena.open_tab("/contracts/{id}")
    tab.click("Add to the book: Clause 1: Payment")
    tab.click("As a heading")
    expect tab.value("Title") == "Payment" and tab.value("Heading 3") == "Charges"
    tab.click("Save")
    tab.click("Add to the book: Clause 2: Not in the book")
    tab.click("As a heading")
    expect tab.texts(css("[role=option]")) == ["Governing law", "Payment"]
    tab.type("Search the entries", "law")
    tab.click(css("[role=option]"))
    expect tab.value("Title") == "Governing law" and tab.value("Heading 2") == "DISPUTES"
    tab.click("Save")

    payment = "1. CHARGES\n\n1.1 {pay_in_45}"
    expect is_ready(sam, paste_as_written(sam, [payment, "2. DISPUTES: {english_law}"]))
    other = paste_as_written(sam, [payment, "2. Disputes: {english_law}"])
    expect standings(sam, other)[2..] == ["Clause 2, Governing law: waiting"]
  })
}

test "a long clause isn't offered as a heading" with scenarios, test_tabs {
  play(() => {
    Office { lena, sam } = open_office_with_headings()
    id = paste(sam, ["Charges. {pay_in_30} Unless it's disputed in good faith."])
    settle(lena, id, "Clause 1", :accept)
    tab = lena.open_tab("/contracts/{id}")
    tab.click("Add to the book: Clause 1: Payment")
    expect tab.texts(css("[role=menuitem]"))
      == ["As an alternative for “Payment”", "As a new entry"]
  })
}

type Ending = click | enter | cancel | escape | reload

test "searching for a heading's entry leaves no message about unsaved text"
    with scenarios, test_tabs {
  ending = each(Ending.click, :enter, :cancel, :escape, :reload)
  play(() => {
    Office { lena, sam } = open_office_with_headings()
    id = paste(sam, ["DISPUTES"])
    settle(lena, id, "Clause 1", :accept)
    tab = lena.open_tab("/contracts/{id}")
    tab.click("Add to the book: Clause 1: Not in the book")
    tab.click("As a heading")
    tab.type("Search the entries", "zebra")
    tab.press("enter")
    expect tab.value("Search the entries") == "zebra" and tab.is_visible("No entry was found.")
    tab.type("Search the entries", "pay")
    match ending {
      :click => tab.click(css("[role=option]", text: "Payment"))
      :enter => tab.press("enter")
      :escape => tab.press("escape")
      :cancel => tab.click("Cancel")
      :reload => tab.reload()
    }

    if ending is :click | :enter {
      expect tab.value("Title") == "Payment" and tab.value("Heading 3") == "DISPUTES"
    } else {
      expect tab.count(css("dialog[open]")) == 0
    }

    expect not tab.screen().contains("may not have been saved")
      and not tab.screen().contains("You had typed")
  })
}
