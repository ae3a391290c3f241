// A lawyer adds a clause that they've accepted to the book, as a wording or as a heading.
import test_tabs { css }
import server/scenarios
import ./fixtures {
  Office, audit, english_law, is_ready, open_office, open_office_with_headings, open_small_office,
  paste, paste_as_written, pay_in_30, pay_in_45, pay_in_60, pay_in_90, revise, settle, settle_all,
  standings,
}
import ./main { play }

with scenarios, test_tabs

test "an accepted clause that's added to the book passes in other contracts" {
  play(() => {
    Office { lena, sam } = open_office()
    (id, other) = (paste(sam, [pay_in_90, audit]), paste(sam, [audit, pay_in_90]))
    settle(lena, id, "Clause 1", :accept_in_place)
    settle(lena, id, "Clause 2", :accept)

    tab = lena.open_tab("/contracts/{id}")
    tab.click("Add to the book: Clause 1: Payment")
    tab.click("As an alternative for “Payment”")
    expect tab.value("Alternative 2") == pay_in_90
    tab.click("Save")
    tab.click("Add to the book: Clause 2: Not in the book")
    tab.click("As a new entry")
    tab.type("Title", "Audit")
    tab.click("Save")
    expect standings(sam, other)[..2]
      == ["Clause 1, Audit: standard", "Clause 2, Payment: standard"]
  })
}

test "adding a clause to the book approves all of its words, and no others" {
  rest = each("does not apply.", "Liability does not apply.")
  play(() => {
    Office { lena, sam } = open_office()
    words = "Section 9. {rest}"
    (id, same) = (paste(sam, [words]), paste(sam, [words]))
    other = paste_as_written(sam, ["Section 2. {rest}"])
    settle(lena, id, "Clause 1", :accept)

    tab = lena.open_tab("/contracts/{id}")
    tab.click("Add to the book: Clause 1: Not in the book")
    tab.click("As a new entry")
    tab.type("Title", "Exclusion")
    tab.click("Save")
    expect standings(sam, other)[0].ends_with("waiting")
    expect standings(sam, same)[0] == "Clause 1, Exclusion: standard"
  })
}

test "a new entry keeps the numbers in the customer's clause" {
  items = "We are not liable for:\n2.1.1 lost profits; or\n2.1.2 lost data."
  cap = "(a) We cap our liability.\n(b) Paragraph (a) does not apply to fraud."
  (pasted, name, wording) =
    each(("2.1 {items}", "Clause 2.1", "2.1. {items}"), (cap, "Clause (a)", cap))
  play(() => {
    Office { lena, sam } = open_small_office()
    id = paste_as_written(sam, ["1. {pay_in_30}", pasted])
    settle(lena, id, name, :accept)

    tab = lena.open_tab("/contracts/{id}")
    tab.click("Add to the book: {name}: Not in the book")
    tab.click("As a new entry")
    expect tab.value("Preferred wording") == wording
    tab.type("Title", "Liability")
    tab.click("Save")
    expect is_ready(sam, paste_as_written(sam, ["1. {pay_in_30}", pasted]))
  })
}

test "a new entry gets a label only if its words or its numbers need one" {
  items = "(a) Fees are fixed.\n2.2 Expenses are extra."
  (pasted, wording) = each(
    ("2. Section 9. Liability is capped.", "Clause 1: Section 9. Liability is capped."),
    ("2.1 {items}", "2.1. {items}"),
    ("2. Fees are\nfixed.", "Fees are fixed."),
  )
  play(() => {
    Office { lena, sam } = open_small_office()
    id = paste_as_written(sam, ["1. {pay_in_30}", pasted])
    settle_all(lena, id, :accept)
    tab = lena.open_tab("/contracts/{id}")
    tab.click(css("[aria-label^='Add to the book']"))
    tab.click("As a new entry")
    expect tab.value("Preferred wording") == wording
  })
}

test "an alternative keeps them too, and still leaves its heading off" {
  play(() => {
    Office { lena, sam } = open_office_with_headings()
    items = "1.1 {pay_in_90}\n1.2 Clause 1.1 applies to fees."
    id = paste(sam, ["PAYMENT\n{items}", english_law])
    settle(lena, id, "Clause 1", :accept_in_place)

    tab = lena.open_tab("/contracts/{id}")
    tab.click("Add to the book: Clause 1: Payment")
    tab.click("As an alternative for “Payment”")
    expect tab.value("Alternative 2") == "1.\n{items}"
    tab.click("Save")
    expect is_ready(sam, paste(sam, ["Fees and Payment\n{items}", english_law]))
  })
}

// ## Headings

test "an acceptance covers its heading, and an alternative leaves that off" {
  play(() => {
    Office { lena, sam } = open_office_with_headings()
    id = paste(sam, ["Payment. {pay_in_60}", english_law])
    settle(lena, id, "Clause 1", :accept_in_place)
    revise(sam, id, [english_law, "Payment.\n{pay_in_60}"])
    expect is_ready(sam, id)
    others = ["Fees and Payment. {pay_in_60}", "PAYMENT. {pay_in_60}", pay_in_60]
    for words in others {
      revise(sam, id, [english_law, words])
      expect standings(sam, id)
        == ["Clause 1, Governing law: standard", "Clause 2, Payment: waiting"]
    }

    revise(sam, id, ["Payment. {pay_in_60}", english_law])
    tab = lena.open_tab("/contracts/{id}")
    tab.click("Add to the book: Clause 1: Payment")
    tab.click("As an alternative for “Payment”")
    expect tab.value("Alternative 2") == pay_in_60
    tab.click("Save")
    expect standings(sam, id)[0] == "Clause 1, Payment: standard"
    for words in others {
      revise(sam, id, [english_law, words])
      expect is_ready(sam, id)
    }
  })
}

test "a lawyer approves the headings of clauses that they've accepted" {
  play(() => {
    Office { lena, sam } = open_office_with_headings()
    id = paste_as_written(sam, ["1. Charges. {pay_in_30}", "2. DISPUTES", "2.1 {english_law}"])
    for name in ["Clause 1", "Clause 2"] { settle(lena, id, name, :accept) }

    tab = lena.open_tab("/contracts/{id}")
    tab.click("Add to the book: Clause 1: Payment")
    tab.click("As a heading")
    expect tab.value("Title") == "Payment" and tab.value("Heading 3") == "Charges"
    tab.click("Save")
    tab.click("Add to the book: Clause 2: Not in the book")
    tab.click("As a heading")
    expect tab.texts(css("[role=option]")) == ["Governing law", "Payment"]
    tab.type("Search the entries", "law")
    tab.click(css("[role=option]"))
    expect tab.value("Title") == "Governing law" and tab.value("Heading 2") == "DISPUTES"
    tab.click("Save")

    payment = "1. CHARGES\n\n1.1 {pay_in_45}"
    expect is_ready(sam, paste_as_written(sam, [payment, "2. DISPUTES: {english_law}"]))
    other = paste_as_written(sam, [payment, "2. Disputes: {english_law}"])
    expect standings(sam, other)[2..] == ["Clause 2, Governing law: waiting"]
  })
}

test "a long clause isn't offered as a heading" {
  play(() => {
    Office { lena, sam } = open_office_with_headings()
    id = paste(sam, ["Charges. {pay_in_30} Unless it's disputed in good faith."])
    settle(lena, id, "Clause 1", :accept)
    tab = lena.open_tab("/contracts/{id}")
    tab.click("Add to the book: Clause 1: Payment")
    expect tab.texts(css("[role=menuitem]"))
      == ["As an alternative for “Payment”", "As a new entry"]
  })
}

type Ending = click | enter | cancel | escape | reload

test "searching for a heading's entry leaves no message about unsaved text" {
  ending = each(Ending.click, :enter, :cancel, :escape, :reload)
  play(() => {
    Office { lena, sam } = open_office_with_headings()
    id = paste(sam, ["DISPUTES"])
    settle(lena, id, "Clause 1", :accept)
    tab = lena.open_tab("/contracts/{id}")
    tab.click("Add to the book: Clause 1: Not in the book")
    tab.click("As a heading")
    tab.type("Search the entries", "zebra")
    tab.press("enter")
    expect tab.value("Search the entries") == "zebra" and tab.is_visible("No entry was found.")
    tab.type("Search the entries", "pay")
    match ending {
      :click => tab.click(css("[role=option]", text: "Payment"))
      :enter => tab.press("enter")
      :escape => tab.press("escape")
      :cancel => tab.click("Cancel")
      :reload => tab.reload()
    }

    if ending is :click | :enter {
      expect tab.value("Title") == "Payment" and tab.value("Heading 3") == "DISPUTES"
    } else {
      expect tab.count(css("dialog[open]")) == 0
    }

    expect not tab.screen().contains("may not have been saved")
      and not tab.screen().contains("You had typed")
  })
}
