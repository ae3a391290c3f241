import test_tabs { css }
import server/scenarios
import ./account { joined }
import ./fixtures {
  Office, audit, english_law, numbered, open_office, paste, pay_in_30, pay_in_90, revise,
}
import ./main { play }

test "a salesperson pastes in a contract, and sees how it splits first" with scenarios, test_tabs {
  play(() => {
    tab = open_office().sam.open_tab("/")
    expect tab.has_text(css("main"), "There are no contracts yet.")
    tab.click("Check a contract")
    tab.type("Customer", "Acme")
    tab.type("Contract title", "Order")
    tab.type("The customer's wording", " \n ")
    tab.click("Check it")
    expect tab.has_text(css("form"), "Paste in the contract")
    tab.type("The customer's wording", "1. One.\n2. Two.\n3. Three.\n4. Four.")
    expect tab.has_text(css(".preview"), "This is all one clause.")
    tab.type("The customer's wording", numbered([pay_in_30, english_law]))
    expect tab.is_visible("2 clauses")
    expect tab.texts(css(".preview li")) == ["1. {pay_in_30}", "2. {english_law}"]
    tab.click("Check it")
    expect tab.texts(css("h1")) == ["Acme"] and tab.is_visible("Ready to sign")
  })
}

test "a salesperson's list has their own contracts, and a lawyer's has all"
    with scenarios, test_tabs {
  play(() => {
    Office { lena, sam } = open_office()
    _ = paste(sam, [pay_in_30, english_law], customer: "Acme")
    revise(sam, paste(sam, [audit], customer: "Birch"), [pay_in_90, audit])
    _ = paste(joined("tess"), [pay_in_30], customer: "Cobalt")

    own = sam.open_tab("/")
    expect own.texts(css(".row-link")) == ["Birch", "Acme"]
    expect own.texts(css("td .badge")) == ["With legal", "Ready to sign"]
    expect own.texts(css(".blocking")) == ["3 waiting", "—"]
    expect own.texts(css(".stats dd")) == ["0", "1", "1", "0"]

    everyone = lena.open_tab("/")
    expect everyone.texts(css(".row-link")) == ["Cobalt", "Birch", "Acme"]
    expect everyone.texts(css("td:nth-child(4)")) == ["tess", "sam", "sam"]
    expect everyone.texts(css("td:nth-child(5)"))
      == ["Draft 1, now", "Draft 2, now", "Draft 1, now"]
    expect everyone.texts(css(".stats dd")) == ["0", "2", "1", "0"]
  })
}
