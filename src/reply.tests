// What the reply to a customer quotes.
import test_tabs { BrowserTab, css }
import server/scenarios
import ./closing
import ./fixtures {
  Office, edit_entry, is_ready, open_small_office, paste, paste_as_written, pay_in_30,
  require_clause, revise_as_written, settle,
}
import ./main { play }

with scenarios, test_tabs

const exclusions = """
  3. We are not liable for:
  3.1. lost profits; or
  3.2. lost data.
  The exclusion in 3.2 does not apply to personal data.
  """

const cap = "(a) We cap our liability at the fees.\n(b) Paragraph (a) does not apply to fraud."

fn expect_reply(tab: BrowserTab, requests: [Text]) {
  tab.click("Draft a reply")
  opening = "Thank you for your draft. We need these changes before we can sign."
  expect tab.value("Message") == "{opening}\n\n{requests.join("\n\n")}"
}

test "a missing clause is shown and asked for as the lawyer wrote it, and then passes" {
  wording = each(exclusions, cap)
  play(() => {
    Office { lena, sam } = open_small_office()
    require_clause(lena, "Liability", wording)
    id = paste(sam, [pay_in_30])
    settle(lena, id, "Missing", :refuse)
    tab = sam.open_tab("/contracts/{id}")
    expect_reply(tab, ["Liability: please add this clause.\n“{wording}”"])
    expect tab.has_text(css(".absent"), wording)

    revise_as_written(sam, id, ["1. {pay_in_30}", wording])
    expect is_ready(sam, id)
  })
}

test "a signed contract's missing clause stays as it was written at signing" {
  play(() => {
    Office { lena, sam } = open_small_office()
    require_clause(lena, "Liability", exclusions)
    id = paste(sam, [pay_in_30])
    settle(lena, id, "Missing", :accept)
    sam.send(Server.closing.sign(id, 1))
    edit_entry(lena, "Liability", it => { it.preferred = cap })
    expect sam.open_tab("/contracts/{id}").has_text(css(".absent"), exclusions)
  })
}
