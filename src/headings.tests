// Contracts that have headings, from pasting to signing.
import test_tabs { css }
import server/scenarios { TestClient }
import ./closing
import ./contracts
import ./entries { Alternative }
import ./fixtures {
  Office, edit_entry, english_law, expect_unsignable, is_ready, open_office,
  open_office_with_headings, paste, paste_as_written, pay_in_30, pay_in_45, pay_in_60, revise,
  set_headings, settle, standings,
}
import ./main { play }

with scenarios

fn approve_60_days(lawyer: TestClient) {
  edit_entry(lawyer, "Payment", it => {
    it.alternatives.push(Alternative { id: 2, text: pay_in_60 })
  })
}

test "anything more or other than an entry's heading and its wording waits" {
  play(() => {
    sam = open_office_with_headings().sam
    for words in [
      "payment. {pay_in_30}", "No Payment. {pay_in_30}", "Governing Law. {pay_in_30}",
      "Payment. Payment. {pay_in_30}", "Payment. {pay_in_30} Unless disputed.",
    ] {
      id = paste(sam, [words, english_law])
      expect standings(sam, id)
        == ["Clause 1, Payment: waiting", "Clause 2, Governing law: standard"]
      expect_unsignable(sam, id)
    }
  })
}

test "a heading is no way round a refusal" with test_tabs {
  refused = each(pay_in_60, "FEES AND PAYMENT: {pay_in_60}")
  play(() => {
    Office { lena, sam } = open_office_with_headings()
    id = paste(sam, [refused, english_law])
    settle(lena, id, "Clause 1", :refuse)
    approve_60_days(lena)
    revise(sam, id, ["Payment. {pay_in_60}", english_law])
    expect standings(sam, id) == ["Clause 1, Payment: waiting", "Clause 2, Governing law: standard"]
    expect_unsignable(sam, id)
    expect lena.open_tab("/contracts/{id}").has_text(css(".point"), "a lawyer has refused it")
    expect is_ready(sam, paste(sam, ["Payment. {pay_in_60}", english_law]))

    settle(lena, id, "Clause 1", :accept)
    sam.send(Server.closing.sign(id, 2))
    expect standings(sam, id)[0] == "Clause 1, Payment: accepted"
  })
}

test "a clause that was waiting passes once its heading is approved, and a title isn't one" {
  play(() => {
    Office { lena, sam } = open_office()
    id = paste(sam, ["Payment. {pay_in_30}", english_law])
    expect standings(sam, id)[0] == "Clause 1, Payment: waiting"
    set_headings(lena, "Payment", ["Payment"])
    expect is_ready(sam, id)
  })
}

test "our clauses pass under approved headings, and a signed contract keeps those" {
  play(() => {
    Office { lena, sam } = open_office_with_headings()
    first = paste_as_written(sam, [
      "1. PAYMENT",
      "1.1 {pay_in_30}",
      "2. GOVERNING LAW\n2.1 {english_law}",
    ])
    second = paste(sam, ["Fees and Payment. {pay_in_45}", "Governing Law: {english_law}"])
    expect is_ready(sam, first) and is_ready(sam, second)

    sam.send(Server.closing.sign(first, 1))
    for title in ["Payment", "Governing law"] { set_headings(lena, title, []) }
    expect standings(sam, first) == [
      "Clause 1, new: standard",
      "Clause 1.1, Payment: standard",
      "Clause 2, Governing law: standard",
    ]
    expect standings(sam, second)
      == ["Clause 1, Payment: waiting", "Clause 2, Governing law: waiting"]
  })
}

test "a signed contract keeps a heading of an entry that it has no clause of" {
  play(() => {
    Office { lena, sam } = open_office()
    set_headings(lena, "Publicity", ["General"])
    id = paste(sam, ["GENERAL", pay_in_30, english_law])
    cards = sam.send(Server.contracts.get(id)).cards
    sam.send(Server.closing.sign(id, 1))
    set_headings(lena, "Publicity", [])
    expect sam.send(Server.contracts.get(id)).cards == cards
  })
}

test "a lone heading passes and is shown as one, and its entry is still missing" with test_tabs {
  heading = each("PAYMENT", "Governing Law")
  play(() => {
    sam = open_office_with_headings().sam
    id = paste(sam, [heading, english_law])
    tab = sam.open_tab("/contracts/{id}?part=whole")
    expect tab.texts(css("#point-clause-1 :is(h3, .badge, .status, .heading)"))
      == ["Clause 1 Heading", "Approved wording", heading]
    expect tab.texts(css(".blockers button")) == ["Missing: Payment"]
    expect_unsignable(sam, id)
  })
}

test "a rewritten clause is paired by its heading, like any other pairing" with test_tabs {
  play(() => {
    Office { lena, sam } = open_office_with_headings()
    id = paste(sam, ["Payment. Sums fall due quarterly in arrears.", english_law])
    expect standings(sam, id) == ["Clause 1, Payment: waiting", "Clause 2, Governing law: standard"]
    settle(lena, id, "Clause 1", :accept_in_place)
    expect is_ready(sam, id)
    settle(lena, id, "Clause 1", :refuse)
    tab = sam.open_tab("/contracts/{id}")
    tab.click("Draft a reply")
    expect tab.value("Message")
      .ends_with("“1. Payment. Sums fall due quarterly in arrears.”\nwith this:\n“3. {pay_in_30}”")

    tab.visit("/contracts/{paste(sam, ["Payment falls due quarterly in arrears.", english_law])}")
    expect tab.texts(css(".blockers button")) == ["Clause 1: Not in the book", "Missing: Payment"]
  })
}
