import test_tabs { css }
import server/scenarios { anonymous, kill, start }
import ./account { joined }
import ./fixtures {
  Office, audit, edit_entry, english_law, is_ready, open_office, paste, pay_in_30, pay_in_45,
  pay_in_90, settle, standings,
}
import ./main { play }

with scenarios

test "only the unfamiliar and the missing parts wait for a lawyer" {
  play(() => {
    sam = open_office().sam
    id = paste(sam, [audit, pay_in_45])
    expect standings(sam, id) == [
      "Clause 1, new: waiting",
      "Clause 2, Payment: standard",
      "Missing, Governing law: waiting",
    ]
    expect not is_ready(sam, id)
  })
}

test "a reworded mandatory clause is one point, and not two" {
  play(() => {
    sam = open_office().sam
    expect standings(sam, paste(sam, [pay_in_90, english_law]))
      == ["Clause 1, Payment: waiting", "Clause 2, Governing law: standard"]
  })
}

test "a clause goes by the customer's label, or else by its place" {
  play(() => {
    sam = open_office().sam
    id = sam.send(
      Server.contracts.add("Acme", "Order", "Section 9: {english_law}\n\n{pay_in_30}", "")
    )
    expect standings(sam, id)
      == ["Section 9, Governing law: standard", "Paragraph 2, Payment: standard"]
  })
}

test "a change to the book applies to a contract that's already there" {
  play(() => {
    Office { lena, sam } = open_office()
    id = paste(sam, [english_law, pay_in_45])
    expect is_ready(sam, id)
    edit_entry(lena, "Payment", it => { it.alternatives = [] })
    edit_entry(lena, "Publicity", it => { it.is_mandatory = true })
    expect standings(sam, id)[1..] == ["Clause 2, Payment: waiting", "Missing, Publicity: waiting"]
  })
}

test "a contract is only shown to its owner and the lawyers" {
  play(() => {
    Office { lena, sam } = open_office()
    reading = Server.contracts.get(paste(sam, [audit]))
    expect lena.send(reading).owner == "sam"
    expect joined("tess").send(reading) fails e and e.kind is :not_found
    expect anonymous().send(reading) fails e and e.kind is :signed_out
  })
}

test "a contract is added once, even if it's sent again after the server is killed" {
  play(() => {
    same_call = open_office().sam.with_header("idempotency-key", "first-paste")
    id = paste(same_call, [audit])
    kill()
    start([])
    expect paste(same_call, [audit]) == id
  })
}

test "a salesperson can rename a contract until a lawyer has decided something" with test_tabs {
  play(() => {
    Office { lena, sam } = open_office()
    id = paste(sam, [audit], customer: "Acne")
    tab = sam.open_tab("/contracts/{id}")
    tab.click("Rename")
    tab.type("Customer", "Acme")
    tab.click("Save")
    expect tab.texts(css("h1")) == ["Acme"]

    settle(lena, id, "Clause 1", :accept)
    tab.reload()
    expect not tab.is_visible("Rename")
    name = sam.send(Server.contracts.get(id)).name
    renaming =
      Server.contracts.rename(id, Edit.of(name, ContractName { ..name, customer: "Zenith" }))

    expect sam.send(renaming) fails e and e.kind is :forbidden
    expect lena.send(renaming).customer == "Zenith"
  })
}
