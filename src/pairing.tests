const book = Book([
  Standard {
    id: "pay",
    title: "Payment",
    is_mandatory: true,
    wordings: [
      "Pay each invoice within 30 days.",
      "Pay each invoice within 45 days.",
      "Fees are collected monthly by direct debit.",
    ],
    headings: ["Fees", "General"],
  },
  Standard {
    id: "ours",
    title: "Our exit",
    is_mandatory: false,
    wordings: ["The Supplier may terminate on notice."],
    headings: ["General", "Exit"],
  },
  Standard {
    id: "theirs",
    title: "Their exit",
    is_mandatory: false,
    wordings: ["The Customer may terminate on notice."],
    headings: ["General", "Exit", "Fees On Exit"],
  },
])

fn closest_to(words: Str) -> Text? { Index(book).closest(words)?.wording }

test "a clause is paired with the closest wording, and with the preferred one in a tie" {
  expect closest_to("FEES ARE COLLECTED YEARLY BY DIRECT DEBIT.") == book.entries[0].wordings[2]
  expect closest_to("Pay all invoices within 45 days.") == book.entries[0].wordings[1]
  expect closest_to("Pay each invoice within 90 days.") == book.entries[0].wordings[0]
}

test "an exact match beats another wording that has the same keywords" {
  expect Index(book).closest("The Customer may terminate on notice.")?.entry.id == "theirs"
}

test "a clause on another subject isn't paired" {
  expect closest_to(
    each("The Customer may audit our premises on 10 working days of the year.", "The", "***")
  ) is none
  expect Index(Book([])).closest("Pay each invoice.") is none
}

fn entry_for(words: Str) -> Text? { Index(book).closest(words)?.entry.id }

test "a wording under its own heading is paired with that wording, whatever else is as alike" {
  expect entry_for("Exit: The Customer may terminate on notice.") == "theirs"
}

test "a clause that's like nothing goes by its longest heading, and then by the order of titles" {
  expect closest_to(each("Fees. None apply.", "Fees: none apply.", "Fees None apply."))
    == book.entries[0].wordings[0]
  expect entry_for("Fees On Exit: Nothing whatever becomes owed.") == "theirs"
  expect entry_for("General. Nothing is owed.") == "ours"
  expect entry_for(
    each("Fees vanish wholly overnight.", "No Fees. None apply.", "Fees", "Fees On Exit.")
  ) is none
}

test "likeness counts for more than a heading" {
  expect entry_for("Exit. Pay each invoice within 90 days.") == "pay"
}
