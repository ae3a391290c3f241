import test_tabs { css }
import server/scenarios
import ./fixtures {
  Office, audit, cows, english_law, goats, open_office, open_small_office, paste, paste_as_written,
  pay_in_30, pay_in_45, pay_in_60, pay_in_90, publicity, zebras,
}
import ./main { play }

test "the page counts and lists what blocks signing" with scenarios, test_tabs {
  play(() => {
    sam = open_office().sam
    tab = sam.open_tab("/contracts/{paste(sam, [pay_in_90, publicity, audit])}")
    expect tab.is_visible("3 points block signing")
    expect tab.texts(css(".tally li")) == ["Approved wording 1", "Needs a lawyer 3"]
    expect tab.count(css(".stripes .is-waiting")) == 3 and tab.count(css(".stripes span")) == 4
    expect tab.texts(css(".blockers button"))
      == ["Clause 1: Payment", "Clause 3: Not in the book", "Missing: Governing law"]
    expect tab.count(css(".point")) == 3 and not tab.is_visible(publicity)
    tab.click("Whole contract")
    expect tab.count(css(".point")) == 4 and tab.is_visible(publicity)
    tab.click(css(".blockers button", text: "Clause 3: Not in the book"))
    expect tab.is_focused(css("#point-clause-3"))
  })
}

test "a point has one name in the queue, on its buttons and in the history"
    with scenarios, test_tabs {
  play(() => {
    Office { lena, sam } = open_small_office()
    _ = paste_as_written(sam, [
      "1) {pay_in_60}",
      "§ 2. {zebras}",
      "ARTICLE III: {cows}",
      "4. (a) {goats}",
    ])
    names: List<Text> = [
      "Clause 1): Payment",
      "§ 2: Not in the book",
      "ARTICLE III: Not in the book",
      "Clause 4. (a): Not in the book",
    ]
    tab = lena.open_tab("/queue")
    expect tab.texts(css(".request .badge")) == names
    tab.click("Review Acme")
    tab.click("Accept in place of ours: {names[0]}")
    for name in names[1..] { tab.click("Accept: {name}") }
    tab.click("History")
    expect tab.texts(css(".record strong")) == names
  })
}

// ## Without the page

const small_book = entries.Book([
  Standard { id: "pay", title: "Payment", is_mandatory: true, wordings: [pay_in_30] },
  Standard { id: "law", title: "Law", is_mandatory: true, wordings: [english_law] },
])

const possible_clauses: List<Text> = [pay_in_30, pay_in_45, pay_in_90, english_law, audit]

// The lists go by a review's points, and signing goes by `may_sign`, so the two have to agree.
test "the points show a blocker exactly when signing would be refused" (
  first: u8,
  others: List<u8>,
  answers: List<(u8, verdicts.Verdict, Bool)>,
) {
  picks = [first] + others[..min(others.size, 3)]
  text = picks.map(pick => possible_clauses[pick % possible_clauses.size]).join("\n\n")
  stamp = records.Stamp { user_id: "lena", at: Moment.epoch() }
  var matter = Matter {
    id: "acme",
    owner_id: "sam",
    contract: records.Contract { customer: "Acme", title: "Order" },
    draft_number: 1,
    draft: records.Draft { text, note: "", pasted: stamp },
    reading: clauses.Reading { text, clauses: clauses.split(text) },
    rulings: [],
  }

  var asked = checked_questions(matter)
  for (pick, verdict, is_replacing) in answers {
    question = asked[pick % asked.size]
    decision = verdicts.Decision {
      subject: question.subject,
      verdict,
      in_place_of: if is_replacing { question.may_replace } else { none },
      fingerprint: matter.facts(small_book).fingerprint(),
    }

    matter.rulings.push(records.Ruling {
      decision,
      point_name: "",
      draft_number: 1,
      note: "",
      made: stamp,
    })

    asked = checked_questions(matter)
  }
}

fn checked_questions(matter: Matter) -> List<Question> {
  (facts, index) = (matter.facts(small_book), Index(small_book))
  found = points(matter, facts, index)
  expect found.any(blocks) != facts.may_sign()
  found.map(point => point.question)
}
