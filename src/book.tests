import test_tabs { css }
import server/scenarios
import ./fixtures {
  Office, edit_entry, english_law, entry_called, open_office, open_office_with_headings, pay_in_30,
  pay_in_45, pay_in_90, set_headings,
}
import ./main { play }

with scenarios

test "the book is listed by title, and can be searched" with test_tabs {
  play(() => {
    tab = open_office().sam.open_tab("/book")
    expect tab.is_visible("3 entries, 2 mandatory")
    expect tab.texts(css(".entry h2")) == ["Governing law", "Payment", "Publicity"]
    expect tab.count(css(".entry .badge")) == 2
    tab.type("Search the book", "45 days")
    expect tab.texts(css(".entry .wording")) == ["3. {pay_in_30}", pay_in_45]
    tab.type("Search the book", "escrow")
    expect tab.is_visible("Nothing in the book has those words.")
  })
}

test "a lawyer adds an entry, edits it and removes it" with test_tabs {
  play(() => {
    lena = open_office().lena
    tab = lena.open_tab("/book")
    tab.click("New entry")
    tab.type("Title", "Notices")
    tab.type("Preferred wording", "Notices must be written.\n\nEmail will do.")
    tab.click("Save")
    expect tab.has_text(css("dialog"), "with no blank lines in it")
    tab.type("Preferred wording", "Notices must be written.")
    tab.click("Save")
    expect tab.is_visible("4 entries, 2 mandatory")

    tab.click("Edit Notices")
    tab.click("Mandatory in every contract")
    tab.click("Add an alternative")
    tab.type("Alternative 1", "Email will do.")
    tab.click("Save")
    expect tab.is_visible("4 entries, 3 mandatory") and tab.is_visible("Email will do.")

    tab.click("Remove Notices")
    tab.click("Remove it")
    expect tab.is_visible("3 entries, 2 mandatory")
  })
}

test "the form says when a wording's opening number will count as wording" with test_tabs {
  play(() => {
    tab = open_office().lena.open_tab("/book")
    advice = "will count as wording. Remove it if it's only a clause number."
    tab.click("New entry")
    tab.type("Title", "Fee")
    for label in ["4.", "4.2.", "4)", "Section 4:", "(a)", ""] {
      tab.type("Preferred wording", "{label} The fee is due.")
      expect tab.count(css("dialog .warning")) == 0
    }

    for reference in ["Clause 9.2", "Clause 9.2."] {
      tab.type("Preferred wording", "{reference} does not apply.")
      expect tab.texts(css("dialog .warning")) == ["{reference} {advice}"]
    }

    for number in ["(4)", "Section 4", "4.2"] {
      tab.type("Preferred wording", "{number} The fee is due.")
      expect tab.texts(css("dialog .warning")) == ["{number} {advice}"]
    }

    tab.click("Save")
    tab.click("Edit Fee")
    tab.click("Add an alternative")
    tab.type("Alternative 1", "30 days are allowed.")
    expect tab.texts(css("dialog .warning")) == ["4.2 {advice}", "30 {advice}"]
  })
}

test "a salesperson can't change the book, with the page or without it" with test_tabs {
  play(() => {
    sam = open_office().sam
    expect sam.open_tab("/book").count(css("main button")) == 0
    ListedEntry { id, entry, .. } = entry_called(sam, "Payment")
    lax = Entry { title: "Late payment", is_mandatory: false, preferred: pay_in_90 }
    expect sam.send(Server.book.add(lax)) fails e and e.kind is :forbidden
    expect sam.send(Server.book.update(id, Edit.of(entry, lax))) fails e and e.kind is :forbidden
    expect sam.send(Server.book.remove(id, Seen.of(entry))) fails e and e.kind is :forbidden
  })
}

test "a title or a wording is only in the book once" {
  play(() => {
    lena = open_office().lena
    same_title = Entry { title: "payment", is_mandatory: false, preferred: pay_in_90 }
    expect lena.send(Server.book.add(same_title)) fails e
      and e.message == "The book already has an entry called “Payment”."
    same_words = Entry { title: "Law", is_mandatory: false, preferred: "9.  {english_law}" }
    expect lena.send(Server.book.add(same_words)) fails e
      and e.message == "That wording is already in the book, under “Governing law”."
    ListedEntry { id, entry, .. } = entry_called(lena, "Payment")
    twice = Edit.of(entry, Entry { ..entry, preferred: pay_in_45 })
    expect lena.send(Server.book.update(id, twice)) fails e
      and e.message == "Two of these wordings are the same."
  })
}

test "an entry isn't overwritten or removed from a screen that's out of date" {
  play(() => {
    Office { lena, .. } = open_office()
    ListedEntry { id, entry, .. } = entry_called(lena, "Publicity")
    edit_entry(lena, "Publicity", it => { it.is_mandatory = true })
    renaming = Edit.of(entry, Entry { ..entry, title: "Press" })
    expect lena.send(Server.book.update(id, renaming)) fails e and e.code == "changed_elsewhere"
    expect lena.send(Server.book.remove(id, Seen.of(entry))) fails e
      and e.code == "changed_elsewhere"
    expect entry_called(lena, "Publicity").entry.is_mandatory
  })
}

// ## Headings

test "a salesperson sees the headings, and can't change them" with test_tabs {
  play(() => {
    sam = open_office_with_headings().sam
    tab = sam.open_tab("/book")
    expect tab.texts(css(".headings li")) == ["Governing Law", "Payment", "Fees and Payment"]
    expect tab.count(css("main button")) == 0
    tab.type("Search the book", "fees")
    expect tab.texts(css(".entry h2")) == ["Payment"]
    expect set_headings(sam, "Payment", ["Charges"]) fails e and e.kind is :forbidden
  })
}

test "a lawyer adds and removes headings, and two entries may share one" with test_tabs {
  play(() => {
    tab = open_office_with_headings().lena.open_tab("/book")
    tab.click("Edit Payment")
    tab.click("Remove heading 1")
    tab.click("Add a heading")
    tab.type("Heading 2", "4.2 Governing Law")
    expect tab.has_text(css("dialog .warning"), "4.2 will count as wording.")
    tab.type("Heading 2", "Governing Law")
    tab.click("Save")
    expect tab.texts(css(".headings li")) == ["Governing Law", "Fees and Payment", "Governing Law"]
  })
}

test "a heading that's too long or has no words is refused, and so is a 21st" with test_tabs {
  play(() => {
    lena = open_office().lena
    set_headings(lena, "Payment", ["Fees"; 19])
    tab = lena.open_tab("/book")
    tab.click("Edit Payment")
    tab.click("Add a heading")
    tab.type("Heading 20", "é".repeat(81))
    tab.click("Save")
    expect tab.has_text(css("dialog"), "Enter a heading of up to 80 characters, on one line.")
    tab.type("Heading 20", ":")
    tab.click("Save")
    expect tab.has_text(css("dialog"), "A heading needs some words")
    tab.type("Heading 20", "é".repeat(80))
    tab.click("Save")

    tab.click("Edit Payment")
    tab.click("Add a heading")
    tab.type("Heading 21", "Charges")
    tab.click("Save")
    expect tab.has_text(css("dialog"), "An entry can have 20 headings.")
    expect entry_called(lena, "Payment").entry.headings.size == 20
  })
}

test "a heading is one line, with words after its label" {
  expect entries.HeadingText.of(each("Fees\nand Payment", "Fees\u{2028}and Payment")) is none
  play(() => {
    lena = open_office().lena
    for empty in ["", " ", ".", " : ", "1. :", "\u{feff}"] {
      expect set_headings(lena, "Payment", [empty]) fails e and e.kind is :invalid
    }
  })
}
