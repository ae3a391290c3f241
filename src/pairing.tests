const book = Book([
  Standard {
    id: "pay",
    title: "Payment",
    is_mandatory: true,
    wordings: [
      "Pay each invoice within 30 days.",
      "Pay each invoice within 45 days.",
      "Fees are collected monthly by direct debit.",
    ],
  },
  Standard {
    id: "ours",
    title: "Our exit",
    is_mandatory: false,
    wordings: ["The Supplier may terminate on notice."],
  },
  Standard {
    id: "theirs",
    title: "Their exit",
    is_mandatory: false,
    wordings: ["The Customer may terminate on notice."],
  },
])

fn closest_to(words: Str) -> Text? { Index(book).closest(words)?.wording }

test "a clause is paired with the closest wording, and with the preferred one in a tie" {
  expect closest_to("FEES ARE COLLECTED YEARLY BY DIRECT DEBIT.") == book.entries[0].wordings[2]
  expect closest_to("Pay all invoices within 45 days.") == book.entries[0].wordings[1]
  expect closest_to("Pay each invoice within 90 days.") == book.entries[0].wordings[0]
}

test "an exact match beats another wording that has the same keywords" {
  expect Index(book).closest("The Customer may terminate on notice.")?.entry.id == "theirs"
}

test "a clause on another subject isn't paired" {
  expect closest_to(
    each("The Customer may audit our premises on 10 working days of the year.", "The", "***")
  ) is none
  expect Index(Book([])).closest("Pay each invoice.") is none
}
