// What the reply to a customer quotes.
import test_tabs { BrowserTab, css }
import server/scenarios { TestClient }
import ../share/drawn_paragraphs { Paragraph }
import ./fixtures {
  Office, audit, english_law, is_ready, open_office, open_small_office, our_cap, our_exclusions,
  paste, paste_as_written, pay_in_30, pay_in_45, pay_in_60, require_clause, revise_as_written,
  settle, settle_all, zebras,
}
import ./main { play }

with scenarios, test_tabs

fn expect_reply(tab: BrowserTab, requests: [Text]) {
  tab.click("Draft a reply")
  opening = "Thank you for your draft. We need these changes before we can sign."
  expect tab.value("Message") == "{opening}\n\n{requests.join("\n\n")}"
}

test "a reply asks for each refused point, and gives away no note or alternative" {
  play(() => {
    Office { lena, sam } = open_office()
    id = paste(sam, [pay_in_45.replace("shall", "may"), audit, "This is still waiting."])
    for name in ["Clause 1", "Clause 2", "Missing"] { settle(lena, id, name, :refuse) }
    tab = sam.open_tab("/contracts/{id}")
    tab.click("Draft a reply")
    expected = """
      Thank you for your draft. We need these changes before we can sign.

      Please replace this:
      “1. {pay_in_45.replace("shall", "may")}”
      with this:
      “3. {pay_in_30}”

      Please remove this:
      “2. {audit}”

      Governing law: please add this clause.
      “{english_law}”
      """
    expect tab.value("Message") == expected
    tab.click("Copy")
    expect tab.is_visible("Copied. Paste it into your email.")
  })
}

test "a missing clause is shown and asked for as the lawyer wrote it, and then passes" {
  wording = each(our_exclusions, our_cap)
  play(() => {
    Office { lena, sam } = open_small_office()
    require_clause(lena, "Liability", wording)
    id = paste(sam, [pay_in_30])
    settle(lena, id, "Missing", :refuse)
    tab = sam.open_tab("/contracts/{id}")
    expect_reply(tab, ["Liability: please add this clause.\n“{wording}”"])
    expect tab.has_text(css(".absent"), wording)

    revise_as_written(sam, id, ["1. {pay_in_30}", wording])
    expect is_ready(sam, id)
  })
}

test "a request to remove a schedule's paragraph doesn't point at the contract's clause 1" {
  play(() => {
    Office { lena, sam } = open_small_office()
    resale = "1. The Customer may resell the service."
    id = paste_as_written(sam, ["1. {pay_in_30}", "SCHEDULE 1", resale])
    tab = lena.open_tab("/contracts/{id}")
    tab.type("Note on Clause 1: Not in the book", "No resale.")
    tab.click("Refuse: Clause 1: Not in the book")
    expect_reply(tab, ["Please remove this:\n“{resale}”"])
  })
}

test "each request quotes the customer's paragraph, with its label and its lines" {
  play(() => {
    Office { lena, sam } = open_small_office()
    id = paste_as_written(sam, [
      "1. {pay_in_60}",
      "2. The Customer may:",
      "(a) resell\nthe service;",
      zebras,
    ])
    settle(lena, id, "Clause 2", :accept)
    settle_all(lena, id, :refuse)
    expect_reply(sam.open_tab("/contracts/{id}"), [
      "Please replace this:\n“1. {pay_in_60}”\nwith this:\n“{pay_in_30}”",
      "Please remove this:\n“(a) resell\nthe service;”",
      "Please remove this:\n“{zebras}”",
    ])
  })
}

test "one refusal is asked for in each paragraph that has its words" {
  play(() => {
    Office { lena, sam } = open_small_office()
    id = paste_as_written(sam, ["1. {pay_in_30}", "2. {zebras}", "(a) Zebras may\ngraze."])
    settle(lena, id, "Clause (a)", :refuse)
    expect_reply(sam.open_tab("/contracts/{id}"), [
      "Please remove this:\n“2. {zebras}”",
      "Please remove this:\n“(a) Zebras may\ngraze.”",
    ])
  })
}

// ## Drawn wordings and paragraphs

test "however a wording is numbered, its card and the reply have each of its lines" (
  wordings: [Paragraph; 3],
) {
  set_time_limit(5m)
  play(() => {
    Office { lena, sam } = open_small_office()
    for at, wording in wordings { require_clause(lena, "Term {at}", wording.typed("Term{at}")) }
    id = paste(sam, [pay_in_30])
    settle_all(lena, id, :refuse)

    tab = sam.open_tab("/contracts/{id}")
    var requests = List<Text>()
    for at, wording in wordings {
      shown = wording.lines("Term{at}").join("\n")
      expect tab.has_text(css("[aria-label='Missing: Term {at}'] .absent"), shown)
      requests.push("Term {at}: please add this clause.\n“{shown}”")
    }

    expect_reply(tab, requests)
  })
}

// Labels repeat here, so nothing but its words tells one paragraph from another.
test "the reply has each refused paragraph as it was pasted in the latest draft" (
  paragraphs: [Paragraph; 4],
  is_rewrapped: Bool,
) {
  set_time_limit(5m)
  play(() => {
    Office { lena, sam } = open_small_office()
    openings: List<Text> = ["Zebras", pay_in_60, "Cows", "Goats"]
    id = paste_as_written(sam, [
      List.filled_by(4, at => paragraphs[at].typed(openings[at])).join("\n\n"),
    ])
    settle_all(lena, id, :refuse)

    gap = if is_rewrapped { " " } else { "\n" }
    moved = List.filled_by(4, at => paragraphs[at].lines(openings[at]).join(gap)).reversed()
    revise_as_written(sam, id, [moved.join("\n\n")])
    expect_reply(
      sam.open_tab("/contracts/{id}"),
      moved.map(pasted => {
        if pasted.contains(pay_in_60) {
          "Please replace this:\n“{pasted}”\nwith this:\n“{pay_in_30}”"
        } else {
          "Please remove this:\n“{pasted}”"
        }
      }),
    )
  })
}
