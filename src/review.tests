import test_tabs { css }
import server/scenarios
import ./fixtures {
  Office, audit, english_law, open_office, paste, pay_in_30, pay_in_45, pay_in_90, publicity,
  settle,
}
import ./main { play }

test "the page counts and lists what blocks signing" with scenarios, test_tabs {
  play(() => {
    sam = open_office().sam
    tab = sam.open_tab("/contracts/{paste(sam, [pay_in_90, publicity, audit])}")
    expect tab.is_visible("3 points block signing")
    expect tab.texts(css(".tally li")) == ["Approved wording 1", "Needs a lawyer 3"]
    expect tab.count(css(".stripes .is-waiting")) == 3 and tab.count(css(".stripes span")) == 4
    expect tab.texts(css(".blockers button"))
      == ["Clause 1: Payment", "Clause 3: Not in the book", "Missing: Governing law"]
    expect tab.count(css(".point")) == 3 and not tab.is_visible(publicity)
    tab.click("Whole contract")
    expect tab.count(css(".point")) == 4 and tab.is_visible(publicity)
    tab.click(css(".blockers button", text: "Clause 3: Not in the book"))
    expect tab.is_focused(css("#point-clause-3"))
  })
}

test "the differing words are marked, and each side can be read alone" with scenarios, test_tabs {
  play(() => {
    sam = open_office().sam
    tab = sam.open_tab("/contracts/{paste(sam, [english_law, pay_in_90])}")
    expect tab.texts(css(".point del")) == ["30"] and tab.texts(css(".point ins")) == ["90"]
    tab.click("Theirs")
    expect tab.texts(css(".point .wording")) == [pay_in_90]
    tab.click("Ours")
    expect tab.texts(css(".point .wording")) == [pay_in_30]
  })
}

test "a hidden character stops a match, and is spelled out" with scenarios, test_tabs {
  play(() => {
    sam = open_office().sam
    tab = sam.open_tab(
      "/contracts/{paste(sam, [english_law, pay_in_30.replace("30", "\u{202e}30")])}"
    )
    expect tab.is_visible("1 point blocks signing")
    expect tab.has_text(css(".point ins"), "⟨U+202E⟩")
  })
}

test "a reply asks for each refused point, and gives away no note or alternative"
    with scenarios, test_tabs {
  play(() => {
    Office { lena, sam } = open_office()
    id = paste(sam, [pay_in_45.replace("shall", "may"), audit, "This is still waiting."])
    for name in ["Clause 1", "Clause 2", "Missing"] { settle(lena, id, name, :refuse) }
    tab = sam.open_tab("/contracts/{id}")
    tab.click("Draft a reply")
    expected = """
      Thank you for your draft. We need these changes before we can sign.

      Clause 1: please use this wording instead.
      “{pay_in_30}”

      Clause 2: please remove this.

      Governing law: please add this clause.
      “{english_law}”
      """
    expect tab.value("Message") == expected
    tab.click("Copy")
    expect tab.is_visible("Copied. Paste it into your email.")
  })
}
