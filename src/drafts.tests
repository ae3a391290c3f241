import test_tabs { css }
import server/scenarios { becomes_true, wait }
import ./account { joined }
import ./fixtures {
  Office, audit, decision_call, english_law, is_ready, numbered, open_office, paste, pay_in_30,
  pay_in_90, publicity, revise, settle, standings,
}
import ./main { play }

with scenarios

test "an acceptance survives a move, and lapses when a word changes" {
  play(() => {
    Office { lena, sam } = open_office()
    id = paste(sam, [pay_in_90, english_law])
    settle(lena, id, "Clause 1", :accept_in_place)

    revise(sam, id, [english_law, publicity, pay_in_90.replace(" each ", "\n  each\t")])
    expect standings(sam, id)[2..] == ["Clause 3, Payment: accepted"]
    expect is_ready(sam, id)

    revise(sam, id, [english_law, publicity, pay_in_90.replace("shall", "may")])
    expect standings(sam, id)[2..] == ["Clause 3, Payment: waiting"]

    revise(sam, id, [english_law, publicity])
    expect standings(sam, id)[2..] == ["Missing, Payment: waiting"]
  })
}

test "a refusal can't be shaken off by taking the clause out and putting it back" {
  play(() => {
    Office { lena, sam } = open_office()
    id = paste(sam, [audit, pay_in_30, english_law])
    settle(lena, id, "Clause 1", :refuse)
    revise(sam, id, [pay_in_30, english_law])
    expect is_ready(sam, id)
    revise(sam, id, [pay_in_30, english_law, audit])
    expect standings(sam, id)[2..] == ["Clause 3, new: refused"]
  })
}

test "a decision that was made on an earlier draft is refused" {
  play(() => {
    Office { lena, sam } = open_office()
    id = paste(sam, [pay_in_90])
    late = decision_call(lena, id, each("Clause 1", "Missing"), :accept)
    revise(sam, id, [pay_in_90.replace("90", "900")])
    expect lena.send(late) fails e
      and e.message.starts_with("Draft 2 has been pasted in meanwhile.")
    expect standings(sam, id) == ["Clause 1, Payment: waiting", "Missing, Governing law: waiting"]
  })
}

test "only its owner or a lawyer revises a contract, and only from its latest draft" {
  play(() => {
    Office { lena, sam } = open_office()
    id = paste(sam, [audit])
    revising = Server.drafts.add(id, Seen.of(1), pay_in_30, "")
    expect joined("tess").send(revising) fails e and e.kind is :not_found
    lena.send(revising)
    expect sam.send(revising) fails e and e.message.starts_with("Draft 2 has been pasted in")
    expect sam.send(Server.drafts.text_of(id, 2)) == pay_in_30
  })
}

// ## Through the page

test "a salesperson edits the last draft into a new one" with test_tabs {
  play(() => {
    sam = open_office().sam
    tab = sam.open_tab("/contracts/{paste(sam, [pay_in_90, english_law])}")
    tab.click("Paste a revised draft")
    tab.click("Start from draft 1")
    expect tab.value("The customer's wording") == numbered([pay_in_90, english_law])
    tab.click("Check it")
    expect tab.is_visible("This is the same as draft 1.")
    tab.type("The customer's wording", numbered([pay_in_30, english_law]))
    tab.type("Note for the lawyers", "They gave in.")
    tab.click("Check it")
    expect tab.is_visible("Ready to sign") and tab.is_visible("sam: They gave in.")
    expect tab.has_text(css("hgroup"), "Draft 2")
  })
}

test "a new draft doesn't replace the words that a lawyer is reading" with test_tabs {
  play(() => {
    Office { lena, sam } = open_office()
    id = paste(sam, [pay_in_90, english_law])
    tab = lena.open_tab("/contracts/{id}")
    revise(sam, id, [pay_in_90.replace("90", "900"), english_law])
    expect becomes_true(
      5s,
      () => tab.is_visible("sam pasted in a new draft while you were reading."),
    )
    expect tab.count(css(".point")) == 0
    wait(1s)
    tab.click("Open draft 2")
    expect tab.texts(css(".point ins")) == ["900"]
  })
}

test "an accepted omission survives a move, and is asked again after a change" with test_tabs {
  play(() => {
    Office { lena, sam } = open_office()
    id = paste(sam, [pay_in_30, publicity])
    settle(lena, id, "Missing", :accept)
    revise(sam, id, [publicity, pay_in_30])
    expect is_ready(sam, id)

    revise(sam, id, [pay_in_30])
    tab = lena.open_tab("/contracts/{id}")
    expect tab.is_visible("The contract has changed since lena accepted this in draft 1")
    tab.click("Accept without it: Missing: Governing law")
    expect tab.is_visible("Ready to sign")
  })
}
