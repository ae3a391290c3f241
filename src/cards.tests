// What a card shows of a clause or an omission.
import test_tabs { BrowserTab, css }
import server/scenarios { TestClient }
import ../share/drawn_paragraphs { Paragraph, spaced }
import ./closing
import ./contracts
import ./fixtures {
  Office, audit, edit_entry, english_law, open_office, open_office_with_headings, open_small_office,
  our_cap, our_exclusions, paste, paste_as_written, pay_in_30, pay_in_60, pay_in_90, publicity,
  require_clause, revise_as_written, set_headings, settle,
}
import ./main { play }

with scenarios, test_tabs

test "each card has its point's standing, words and guidance" {
  play(() => {
    Office { lena, sam } = open_office()
    edit_entry(lena, "Governing law", it => { it.guidance = "Never Texas." })
    id = paste(sam, [publicity, pay_in_90, audit])
    settle(lena, id, "Clause 2", :accept_in_place)
    settle(lena, id, "Clause 3", :refuse)

    tab = sam.open_tab("/contracts/{id}?part=whole")
    expect tab.texts(css(".point h3, .point .badge, .point .status")) == [
      "Clause 1 Publicity", "Approved wording", "Clause 2 Payment", "Mandatory", "Accepted",
      "Clause 3 Not in the book", "Refused", "Missing Governing law", "Mandatory", "Needs a lawyer",
    ]
    expect tab.texts(css(".point p.wording")) == [publicity, audit, english_law]
    expect tab.is_visible("Guidance: Never Texas.")
  })
}

test "the differing words are marked, and each side can be read alone" {
  play(() => {
    sam = open_office().sam
    tab = sam.open_tab("/contracts/{paste(sam, [english_law, pay_in_90])}")
    expect tab.texts(css(".point del")) == ["30"] and tab.texts(css(".point ins")) == ["90"]
    tab.click("Theirs")
    expect tab.texts(css(".point .wording")) == [pay_in_90]
    tab.click("Ours")
    expect tab.texts(css(".point .wording")) == [pay_in_30]
  })
}

test "a changed amount is marked whole, wherever it stands" {
  play(() => {
    Office { lena, sam } = open_office()
    edit_entry(lena, "Publicity", it => { it.preferred = "Liability is capped at £1,000,000." })
    tab = sam.open_tab("/contracts/{paste(sam, ["Liability is capped at £5,000,000."])}")
    expect tab.texts(css(".point del, .point ins")) == ["1,000,000", "5,000,000"]
  })
}

test "a hidden character stops a match, and is spelled out" {
  play(() => {
    sam = open_office().sam
    tab = sam.open_tab(
      "/contracts/{paste(sam, [english_law, pay_in_30.replace("30", "\u{202e}30")])}"
    )
    expect tab.is_visible("1 point blocks signing")
    expect tab.has_text(css(".point ins"), "⟨U+202E⟩")
  })
}

test "a signed contract's missing clause stays as it was written at signing" {
  play(() => {
    Office { lena, sam } = open_small_office()
    require_clause(lena, "Liability", our_exclusions)
    id = paste(sam, [pay_in_30])
    settle(lena, id, "Missing", :accept)
    sam.send(Server.closing.sign(id, 1))
    edit_entry(lena, "Liability", it => { it.preferred = our_cap })
    expect sam.open_tab("/contracts/{id}").has_text(css(".absent"), our_exclusions)
  })
}

// ## Numbers that the words leave out

const first_two = "1. {pay_in_30}\n\n2. {english_law}"

const exclusions: List<Text> = [
  "3.1 We are not liable for:",
  "3.1.1 lost profits; or",
  "3.1.2 lost data.",
  "3.2 The exclusion in 3.1.2 does not apply to personal data.",
]

fn paste_as_third(owner: TestClient, paragraph: Str) -> Text {
  paste_as_written(owner, [first_two, paragraph])
}

// Apart from any marked differences, the cards have just these lines.
fn expect_lines(tab: BrowserTab, lines: [Text]) {
  expect tab.texts(css(".point p.wording")) == [spaced(lines.join(" "))]
  expect tab.has_text(css(".point p.wording"), lines.join("\n"))
}

test "a card has each line with its number, and the differences from the book as well" {
  play(() => {
    Office { lena, sam } = open_office()
    tab = lena.open_tab("/contracts/{paste_as_third(sam, exclusions.join("\n"))}")
    expect_lines(tab, exclusions)

    ours = "We are not liable for lost profits or lost data."
    edit_entry(lena, "Publicity", it => { it.preferred = ours })
    tab.reload()
    expect_lines(tab, exclusions)
    expect tab.texts(css(".point ins"))
      == [":", ";", "data. The exclusion in 3.1.2 does not apply to personal"]
    tab.click("Theirs")
    expect_lines(tab, exclusions)
    expect tab.count(css(".point ins")) == 0
    tab.click("Ours")
    expect_lines(tab, [Text(ours)])
  })
}

test "a card keeps a reference that has wrapped, and spells out what's hidden but not spacing" {
  (cap, shown) = each(("cap", "cap"), ("c\u{200b}ap", "c⟨U+200B⟩ap"))
  play(() => {
    Office { lena, sam } = open_office()
    id = paste_as_third(sam, "3.1\tThe {cap} does not apply to clauses\u{a0}9 and\r\n3.1.1 below.")
    tab = lena.open_tab("/contracts/{id}")
    expect_lines(tab, ["3.1\tThe {shown} does not apply to clauses\u{a0}9 and", "3.1.1 below."])
  })
}

test "a card has the lines and the numbers of the latest draft" {
  play(() => {
    Office { lena, sam } = open_office()
    id = paste_as_third(sam, "3. Fees\n3.1 Fees are fixed.")
    settle(lena, id, "Clause 3", :accept)
    revisions: List<List<Text>> = [
      ["3. Fees 3.1 Fees are fixed."],
      ["7. Fees", "7.1 Fees are", "fixed."],
    ]
    for lines in revisions {
      revise_as_written(sam, id, [lines.join("\n"), first_two])
      tab = lena.open_tab("/contracts/{id}")
      expect tab.is_visible("Ready to sign")
      expect_lines(tab, lines)
    }
  })
}

test "an approved clause is shown with its numbers too, if it has any after its label" {
  play(() => {
    Office { lena, sam } = open_office()
    edit_entry(lena, "Publicity", it => { it.preferred = "9. Fees\n9.1 Fees are fixed." })
    id = paste_as_third(sam, "3. Fees\n3.1 Fees are fixed.")
    tab = sam.open_tab("/contracts/{id}?part=whole")
    expect tab.texts(css(".point p.wording"))
      == [pay_in_30, english_law, "3. Fees 3.1 Fees are fixed."]
    expect tab.has_text(css("#point-clause-3"), "3. Fees\n3.1 Fees are fixed.")
  })
}

// ## Headings

test "a card shows the heading apart, and marks the differences in the rest" {
  play(() => {
    sam = open_office_with_headings().sam
    id = paste(sam, ["Payment. {pay_in_60}", "GOVERNING LAW: {english_law}"])
    tab = sam.open_tab("/contracts/{id}?part=whole")
    expect tab.texts(css(".point p.wording")) == ["Payment.", "GOVERNING LAW:", english_law]
    expect tab.texts(css(".point .heading")) == ["Payment.", "GOVERNING LAW:"]
    expect tab.texts(css(".point del")) == ["30"] and tab.texts(css(".point ins")) == ["60"]
    tab.click("Theirs")
    expect tab.texts(css("#point-clause-1 .wording")) == ["Payment.", pay_in_60]
    tab.click("Ours")
    expect tab.texts(css("#point-clause-1 .wording")) == [pay_in_30]
  })
}

test "only the longest heading of the paired entry is shown apart" {
  play(() => {
    Office { lena, sam } = open_office_with_headings()
    set_headings(lena, "Payment", ["Payment", "Payment Terms"])
    openings = [
      "Payment Terms:", "Payment Dates:", "Payment. Payment.", "Payment terms:", "Governing Law.",
    ]
    id = paste(sam, openings.map(it => "{it} {pay_in_60}").map(it => it[..]))
    expect sam.send(Server.contracts.get(id)).cards[..5].map(it => it.theirs?.heading else "")
      == ["Payment Terms:", "Payment", "Payment.", "", ""]
  })
}

test "a heading isn't marked when our wording was saved with it" {
  play(() => {
    Office { lena, sam } = open_office_with_headings()
    edit_entry(lena, "Payment", it => { it.preferred = "Payment. {pay_in_30}" })
    id = paste(sam, ["Payment. {pay_in_30}", "Payment. {pay_in_30} Or not.", english_law])
    tab = sam.open_tab("/contracts/{id}?part=whole")
    expect tab.texts(css(".point del, .point ins")) == ["Or not."]
  })
}

test "a card with a heading still has its paragraph as it was pasted" {
  play(() => {
    sam = open_office_with_headings().sam
    id = paste(sam, ["PAYMENT\n1.1 {pay_in_60}", english_law])
    tab = sam.open_tab("/contracts/{id}")
    expect tab.texts(css(".point p.wording")) == ["1. PAYMENT 1.1 {pay_in_60}", "PAYMENT"]
    expect tab.texts(css(".point del, .point ins")) == ["30", "60"]
    tab.click("Theirs")
    expect tab.texts(css(".point :is(.wording, .caption)"))
      == ["PAYMENT", "As it was pasted", "1. PAYMENT 1.1 {pay_in_60}"]
  })
}

// ## Drawn contracts

fn expect_whole_cards(tab: BrowserTab, paragraphs: [Paragraph]) {
  for at, paragraph in paragraphs {
    after_label = "Extras {paragraph.items.map(item => item.text()).join(" ")}"
    expect tab.texts(css("#point-clause-{at + 1}"))[0].contains(spaced(after_label))
  }
}

fn texts_of(paragraphs: [Paragraph], is_unwrapped: Bool) -> List<Text> {
  paragraphs.map(it => if is_unwrapped { it.on_one_line("Extras") } else { it.typed("Extras") })
}

test "all that follows a paragraph's label is on its card, even once it's moved and rewrapped" (
  paragraphs: [Paragraph; 8],
  is_unwrapped: [Bool; 2],
) {
  set_time_limit(5m)
  play(() => {
    Office { lena, sam } = open_office()
    id = paste_as_written(sam, [texts_of(paragraphs, is_unwrapped[0]).join("\n\n")])
    tab = lena.open_tab("/contracts/{id}")
    expect_whole_cards(tab, paragraphs)

    moved = paragraphs.reversed()
    revise_as_written(sam, id, [texts_of(moved, is_unwrapped[1]).join("\n \n")])
    tab.reload()
    expect_whole_cards(tab, moved)
  })
}
