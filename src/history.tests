import test_tabs { css }
import server/scenarios
import ./fixtures {
  Office, audit, english_law, open_office, paste, pay_in_30, pay_in_45, pay_in_90, revise, settle,
}
import ./main { play }

test "the history has each decision under its draft, with the words that were seen"
    with scenarios, test_tabs {
  play(() => {
    Office { lena, sam } = open_office()
    id = paste(sam, [audit, pay_in_90])
    settle(lena, id, "Clause 1", :refuse)
    settle(lena, id, "Clause 2", :accept_in_place)
    revise(lena, id, [pay_in_45])
    settle(lena, id, "Missing", :accept)

    tab = sam.open_tab("/contracts/{id}")
    tab.click("History")
    expect tab.texts(css(".round h3, .record strong, .record p")) == [
      "Draft 2",
      "Missing: Governing law",
      "lena accepted the omission",
      "Draft 1",
      "Clause 1: Not in the book",
      "lena refused these words",
      audit,
      "“Too risky.”",
      "Clause 2: Payment",
      "lena accepted these words in place of ours",
      pay_in_90,
    ]
    expect tab.texts(css(".round .subject small"))
      == ["Pasted by lena on Mar 1, 2027, 9:00 AM", "Pasted by sam on Mar 1, 2027, 9:00 AM"]
    tab.click("Read draft 1 as pasted")
    expect tab.has_text(css("dialog"), "2. {pay_in_90}")
  })
}

test "the latest draft is compared with any earlier one" with scenarios, test_tabs {
  play(() => {
    sam = open_office().sam
    id = paste(sam, [english_law, pay_in_90])
    expect not sam.open_tab("/contracts/{id}").is_visible("Changes")
    revise(sam, id, [english_law, pay_in_45])
    revise(sam, id, [english_law, pay_in_30])

    tab = sam.open_tab("/contracts/{id}")
    tab.click("Changes")
    expect tab.texts(css("del, ins")) == ["45", "30"]
    tab.type("Changes since", "Draft 1")
    expect tab.texts(css("del, ins")) == ["90", "30"]
  })
}
