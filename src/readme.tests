// The example in README.md, step by step.
import test_tabs { css }
import server/scenarios
import ./account { signed_in }
import ./fixtures { numbered, pay_in_30, pay_in_60 }
import ./main { play }

const yearly_audit = "The Customer may audit the Supplier once a year."

test "one contract goes from pasting to signing" with scenarios, test_tabs {
  play(() => {
    tab = signed_in("admin").open_tab("/")
    tab.click("Clause book")
    tab.click("New entry")
    tab.type("Title", "Payment")
    tab.click("Mandatory in every contract")
    tab.type("Preferred wording", pay_in_30)
    tab.click("Save")

    tab.click("Contracts")
    tab.click("Check a contract")
    tab.type("Customer", "Acme")
    tab.type("Contract title", "Services agreement")
    tab.type("The customer's wording", numbered([pay_in_60, yearly_audit]))
    tab.click("Check it")
    expect tab.is_visible("2 points block signing")
    expect tab.texts(css(".point del")) == ["30"] and tab.texts(css(".point ins")) == ["60"]

    tab.type("Note on Clause 1: Payment", "We need 30 days.")
    tab.click("Refuse: Clause 1: Payment")
    tab.click("Accept: Clause 2: Not in the book")

    tab.click("Draft a reply")
    reply = """
      Thank you for your draft. We need these changes before we can sign.

      Please replace this:
      “1. {pay_in_60}”
      with this:
      “{pay_in_30}”
      """
    expect tab.value("Message") == reply
    tab.click("Close")

    tab.click("Paste a revised draft")
    tab.type("The customer's wording", numbered([yearly_audit, pay_in_30]))
    tab.click("Check it")
    expect tab.is_visible("Ready to sign")

    tab.click("Mark as signed")
    tab.click("It's signed")
    tab.click("Contracts")
    expect tab.texts(css(".row-link, td .badge")) == ["Acme", "Signed"]
  })
}
