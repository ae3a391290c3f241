// What passes, and which decisions last, when a clause starts with a number.
import test_tabs { css }
import server/scenarios { TestClient }
import ./book
import ./closing
import ./contracts
import ./deciding
import ./entries { Entry }
import ./fixtures {
  Office, cows, decided_before, english_law, expect_unsignable, is_ready, open_office,
  open_small_office, paste_as_written, pay_in_30, publicity, require_clause, revise,
  revise_as_written, settle, settle_all, standings, zebras,
}
import ./main { play }
import ./people { invited }
import ./sample

with scenarios

// The words of each clause or omission that waits for a lawyer.
fn waiting_words(reader: TestClient, id: Str) -> List<Text> {
  waiting = reader.send(Server.contracts.get(id)).cards.filter(it => it.standing is :waiting)
  waiting.map(card => match card.question.subject {
    :clause(words) => words
    :omission(required) => required.words
  })
}

test "an approved wording waits if its opening amount has changed" with test_tabs {
  play(() => {
    Office { lena, sam } = open_office()
    credits = "Service Credits are due for each hour of downtime."
    entry = Entry { title: "Credits", is_mandatory: false, preferred: "1.5 {credits}" }
    _ = lena.send(Server.book.add(entry))
    (a, b) = ("1. {pay_in_30}", "2. {english_law}")
    expect is_ready(sam, paste_as_written(sam, [a, b, "1.5 {credits}"]))

    id = paste_as_written(sam, [a, b, "7.5 {credits}"])
    expect standings(sam, id)[2..] == ["Paragraph 3, Credits: waiting"]
    tab = sam.open_tab("/contracts/{id}")
    expect tab.texts(css(".point del")) == ["1.5"] and tab.texts(css(".point ins")) == ["7.5"]
  })
}

test "an acceptance lapses when an opening amount or reference changes" {
  play(() => {
    Office { lena, sam } = open_office()
    (a, b) = ("1. {pay_in_30}", "2. {english_law}")
    (users, limit) = ("Users are included.", "Limitation of Liability does not apply to fees.")
    id = paste_as_written(sam, [a, b, "(5) {users}", "Section 9.2 {limit}"])
    settle_all(lena, id, :accept)
    revise_as_written(sam, id, [a, b, "(500) {users}", "Section 9.3 {limit}"])
    expect standings(sam, id)[2..] == ["Paragraph 3, new: waiting", "Paragraph 4, new: waiting"]
  })
}

test "an acceptance lapses when a cross-reference changes" {
  (accepted, changed) = each(
    ("Clause (b) does not apply.", "Clause (c) does not apply."),
    (
      "3.1 We pay, save under sub-clause\n3.1.1 below.",
      "3.1 We pay, save under sub-clause\n3.2. below.",
    ),
  )
  play(() => {
    Office { lena, sam } = open_office()
    (a, b) = ("1. {pay_in_30}", "2. {english_law}")
    id = paste_as_written(sam, [a, b, accepted])
    settle_all(lena, id, :accept)
    revise_as_written(sam, id, [a, b, changed])
    expect not is_ready(sam, id)
  })
}

test "an acceptance lapses when a cross-reference changes, even if both fit the sequence" {
  reference = each("Clause #", "Clause # (Liability)", "Clause #.")
  play(() => {
    Office { lena, sam } = open_office()
    exception = "{reference} does not apply to a data breach."
    paragraphs: List<Text> = [
      "1.1 {pay_in_30}",
      "2.1 Our liability is limited to the fees paid.",
      "2.2 We are not liable for lost profits.",
      exception,
      "3.1 {english_law}",
    ]
    draft = paragraphs.join("\n\n")
    id = paste_as_written(sam, [draft.replace("#", "2.2")])
    settle_all(lena, id, :accept)
    revise_as_written(sam, id, [draft.replace("#", "2.1")])
    expect waiting_words(sam, id) == [exception.replace("#", "2.1")]
    expect_unsignable(sam, id)
  })
}

test "a cross-reference doesn't break the sequence around it" {
  play(() => {
    sam = open_office().sam
    id = paste_as_written(sam, ["1.1 {pay_in_30}", "Clause 7 does not apply.", "1.2 {english_law}"])
    expect standings(sam, id) == [
      "Clause 1.1, Payment: standard",
      "Paragraph 2, new: waiting",
      "Clause 1.2, Governing law: standard",
    ]
  })
}

test "a cross-reference is wording in the book too, and a label with a colon never is" {
  play(() => {
    Office { lena, sam } = open_office()
    (provide, exception) = ("provide the Services;", "Clause 9.2. does not apply.")
    for entry in [
      Entry { title: "Services", is_mandatory: false, preferred: provide },
      Entry { title: "Exception", is_mandatory: false, preferred: exception },
    ] {
      _ = lena.send(Server.book.add(entry))
    }

    (a, b) = ("Section 1 {pay_in_30}", "Section 2 {english_law}")
    expect is_ready(sam, paste_as_written(sam, [a, b, "Section 3: {provide}", exception]))
    id = paste_as_written(sam, [a, b, "Section 3 {provide}", "Clause 11.1. does not apply."])
    expect waiting_words(sam, id) == ["Section 3 {provide}", "Clause 11.1. does not apply."]
  })
}

test "open numbers that are out of sequence are marked as differences" with test_tabs {
  play(() => {
    sam = open_office().sam
    expect is_ready(sam, paste_as_written(sam, ["4.2. {pay_in_30}", "9.7. {english_law}"]))
    id = paste_as_written(sam, ["4.2 {pay_in_30}", "9.7 {english_law}"])
    expect standings(sam, id)
      == ["Paragraph 1, Payment: waiting", "Paragraph 2, Governing law: waiting"]
    tab = sam.open_tab("/contracts/{id}")
    expect tab.texts(css(".point ins")) == ["4.2", "9.7"] and tab.count(css(".point del")) == 0
  })
}

test "approved wordings pass under everyday numbering" {
  play(() => {
    sam = open_office().sam
    for (first, second) in [
      ("Section 2.01.", "Section 2.02."), ("1.01", "1.02"), ("1.0", "2.0"), ("1", "2"),
      ("(1)", "(2)"), ("4.2", "5.1"),
    ] {
      for gap in [" ", "\t"] {
        id = paste_as_written(sam, ["{first}{gap}{pay_in_30}", "{second}{gap}{english_law}"])
        expect is_ready(sam, id)
      }
    }
  })
}

test "the sample book's wordings pass under everyday numbering" {
  play(() => {
    lena = invited("lena", :lawyer).0
    _ = lena.send(Server.sample.load())
    wordings = lena.send(Server.book.list()).map(it => it.entry.preferred)
    for style in ["Section 1.0#.", "1.0#", "#.0", "#"] {
      paragraphs = List.filled_by(8, at => style.replace("#", "{at + 1}") + " " + wordings[at])
      expect is_ready(lena, paste_as_written(lena, [paragraphs.join("\n\n")]))
    }
  })
}

test "an acceptance survives renumbering, whatever word follows the number" {
  play(() => {
    Office { lena, sam } = open_office()
    (a, b) = ("1.1 {pay_in_30}", "2.1 {english_law}")
    day = "“Business Day” means a weekday."
    (plan, provide) = ("Business Continuity. We keep a plan.", "provide the Services;")
    id = paste_as_written(sam, [a, "1.2 {day}", "1.3 {plan}", "1.3.1 {provide}", b])
    settle_all(lena, id, :accept)
    revise_as_written(sam, id, [a, b, "2.2 {day}", "2.3 {plan}", "2.3.1 {provide}"])
    expect standings(sam, id)[2..]
      == ["Clause 2.2, new: accepted", "Clause 2.3, new: accepted", "Clause 2.3.1, new: accepted"]
    expect is_ready(sam, id)
  })
}

test "an acceptance survives the renumbering of a clause's later lines" {
  play(() => {
    Office { lena, sam } = open_office()
    duties = "#.1 The Supplier shall:\n#.1.1 host it;\n#.1.2 back it up."
    id = paste_as_written(sam, ["1. {pay_in_30}", "2. {english_law}", duties.replace("#", "3")])
    settle_all(lena, id, :accept)
    revise_as_written(sam, id, [duties.replace("#", "1"), "2. {pay_in_30}", "3. {english_law}"])
    expect standings(sam, id)[0] == "Clause 1.1, new: accepted" and is_ready(sam, id)
  })
}

test "a decision survives the renumbering of later lines, however the label ends" {
  fees = each(
    "Section #: Fees\n#.1 Fees are fixed.\n#.2 Expenses are extra.",
    "#) Fees\n#.1 Fees are fixed.\n#.2 Expenses are extra.",
    "#.1 (a) Fees are fixed.\n#.2 Expenses are extra.",
  )
  play(() => {
    Office { lena, sam } = open_office()
    for (answer, standing) in [
      (deciding.Answer.accept, "accepted"),
      (deciding.Answer.refuse, "refused"),
    ] {
      id = paste_as_written(sam, ["1. {pay_in_30}", "2. {english_law}", fees.replace("#", "3")])
      settle(lena, id, sam.send(Server.contracts.get(id)).cards[2].name.place, answer)
      revise_as_written(sam, id, [fees.replace("#", "1"), "2. {pay_in_30}", "3. {english_law}"])
      expect standings(sam, id)[0].ends_with("new: {standing}")
      expect is_ready(sam, id) == (answer is :accept)
    }
  })
}

test "a decision survives renumbering a Roman numeral, whatever word follows it" {
  play(() => {
    Office { lena, sam } = open_small_office()
    (a, vat, fees) = ("1. {pay_in_30}", "VAT is payable in addition.", "The fees are fixed.")
    day = "“Business Day” means a weekday."
    id = paste_as_written(sam, [a, "(i) {vat}", "(ii) {fees}", "(iii) {day}"])
    for at, answer in [deciding.Answer.accept, :accept, :refuse] {
      settle(lena, id, sam.send(Server.contracts.get(id)).cards[at + 1].name.place, answer)
    }

    revise_as_written(sam, id, [a, "(i) {fees}", "(ii) {day}", "(iii) {vat}"])
    expect standings(sam, id)[1..]
      == ["Clause (i), new: accepted", "Clause (ii), new: refused", "Clause (iii), new: accepted"]

    other = sam.send(Server.contracts.get(paste_as_written(sam, [a, "iv) {day}"])))
    expect decided_before(other.cards[1]).map(it => (it.contract_id, it.opinion.verdict))
      == [(id, :refused)]
  })
}

test "a decision survives renumbering a doubled letter or a joined label" {
  (first, second) = each(("2.1(a)", "2.1(b)"), ("(z)", "(aa)"), ("(a)(i)", "(a)(ii)"))
  play(() => {
    Office { lena, sam } = open_small_office()
    a = "1. {pay_in_30}"
    id = paste_as_written(sam, [a, "{first} {zebras}", "{second} {cows}"])
    for at, answer in [deciding.Answer.accept, :refuse] {
      settle(lena, id, sam.send(Server.contracts.get(id)).cards[at + 1].name.place, answer)
    }

    revise_as_written(sam, id, [a, "{first} {cows}", "{second} {zebras}"])
    expect standings(sam, id)[1..]
      == ["Clause {first}, new: refused", "Clause {second}, new: accepted"]
  })
}

test "those labels and Roman numerals are numbering before a wording, and in the book" {
  label = each("2.1(a)(ii)", "(bb)", "(ii)")
  play(() => {
    Office { lena, sam } = open_small_office()
    expect is_ready(sam, paste_as_written(sam, ["{label} {pay_in_30}"]))
    require_clause(lena, "Tax", "{label} VAT is extra.")
    expect is_ready(sam, paste_as_written(sam, ["1. {pay_in_30}", "2. VAT is extra."]))
  })
}

test "an acceptance lapses when something that only looks like such a label changes" {
  play(() => {
    Office { lena, sam } = open_small_office()
    a = "1. {pay_in_30}"
    (plan, void, rated) = ("contributions are matched.", "does not apply.", "ratings are required.")
    id = paste_as_written(sam, [a, "401(k) {plan}", "Clause 2.1(a) {void}", "(AA) {rated}"])
    settle_all(lena, id, :accept)
    changed: List<Text> = ["403(b) {plan}", "Clause 2.1(b) {void}", "(BB) {rated}"]
    revise_as_written(sam, id, [a, changed.join("\n\n")])
    expect waiting_words(sam, id) == changed
    expect_unsignable(sam, id)
  })
}

test "moving clauses out of sequence undoes no decision, in that draft or the next" {
  play(() => {
    Office { lena, sam } = open_office()
    (a, audit, b) = ("1.1 {pay_in_30}", "1.2 The Customer may audit us.", "1.3 {english_law}")
    id = paste_as_written(sam, [a, audit, b])
    settle_all(lena, id, :accept)
    revise_as_written(sam, id, [a, b, audit])
    expect is_ready(sam, id)

    settle(lena, id, "Clause 1.2", :refuse)
    revise_as_written(sam, id, [b, audit, a])
    expect standings(sam, id)[1] == "Clause 1.2, new: refused"
    revise_as_written(sam, id, [b, a])
    sam.send(Server.closing.sign(id, 4))
  })
}

test "an accepted omission survives a move out of sequence, and renumbering" {
  play(() => {
    Office { lena, sam } = open_office()
    id = paste_as_written(sam, ["1 {pay_in_30}", "2 {publicity}"])
    settle_all(lena, id, :accept)
    revise_as_written(sam, id, ["2 {publicity}", "1 {pay_in_30}"])
    expect is_ready(sam, id)
    revise_as_written(sam, id, ["1.01 {publicity}", "1.02 {pay_in_30}"])
    expect is_ready(sam, id)
  })
}

test "the preview and the changes read a revised draft as its review does" with test_tabs {
  play(() => {
    sam = open_office().sam
    (a, b) = ("1.1 {pay_in_30}", "1.2 {english_law}")
    id = paste_as_written(sam, [a, b, "(5) Users are included."])
    tab = sam.open_tab("/contracts/{id}/revise")
    tab.type("The customer's wording", "{b}\n\n{a}\n\n(500) Users are included.")
    expect tab.texts(css(".preview strong")) == ["1.2", "1.1", ""]
    tab.click("Check it")
    tab.click("Changes")

    // The clause that moved is struck out where it was, and its number isn't among its words.
    expect tab.texts(css("del")) == [english_law, "5"]
    expect tab.texts(css("ins")) == ["500"]
  })
}
