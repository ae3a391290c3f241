import tasks
import test_tabs { css }
import server/scenarios { becomes_true, kill, start, wait }
import ./account { signed_in }
import ./contracts { ContractName }
import ./entries
import ./fixtures {
  Office, Races, audit, decision_call, edit_entry, english_law, is_ready, open_office,
  open_small_office, paste, pay_in_30, pay_in_60, pay_in_90, publicity, settle, standings,
}
import ./main { play }
import ./people { invited }

with scenarios

test "a contract may be signed once every point is accepted, even after a restart" {
  play(() => {
    Office { lena, sam } = open_office()
    id = paste(sam, [pay_in_90, audit])
    settle(lena, id, "Clause 1", :accept_in_place)
    settle(lena, id, "Clause 2", :accept)
    expect not is_ready(sam, id)
    settle(lena, id, "Missing", :accept)
    kill()
    start([])
    expect is_ready(sam, id)
    settle(lena, id, "Clause 2", :refuse)
    expect not is_ready(sam, id)
  })
}

test "accepting a clause that resembles a mandatory one leaves that missing" {
  play(() => {
    Office { lena, sam } = open_office()
    id = paste(sam, [english_law, pay_in_90])
    settle(lena, id, "Clause 2", :accept)
    expect standings(sam, id)[1..] == ["Clause 2, Payment: accepted", "Missing, Payment: waiting"]
  })
}

test "an entry that's made mandatory later isn't covered by an earlier acceptance" {
  play(() => {
    Office { lena, sam } = open_office()
    id = paste(sam, [english_law, pay_in_30, publicity.replace("Neither", "Either")])
    expect settle(lena, id, "Clause 3", :accept_in_place) fails e
      and e.message.contains("no missing mandatory clause")
    settle(lena, id, "Clause 3", :accept)
    edit_entry(lena, "Publicity", it => { it.is_mandatory = true })
    expect standings(sam, id)[2..]
      == ["Clause 3, Publicity: accepted", "Missing, Publicity: waiting"]
  })
}

test "an acceptance covers a repeat of the clause, but not another contract" {
  play(() => {
    Office { lena, sam } = open_office()
    (first, second) = (paste(sam, [audit, audit]), paste(sam, [audit]))
    settle(lena, first, "Clause 1", :accept)
    expect standings(sam, first)[1] == "Clause 2, new: accepted"
    expect standings(sam, second)[0] == "Clause 1, new: waiting"
  })
}

test "a salesperson can't decide, even on their own contract" {
  play(() => {
    sam = open_office().sam
    expect settle(sam, paste(sam, [audit]), "Clause 1", :accept) fails e and e.kind is :forbidden
  })
}

test "a lawyer can't decide on words that aren't in the draft, or that are in the book" {
  play(() => {
    Office { lena, sam } = open_office()
    id = paste(sam, [pay_in_30])
    shown = lena.send(Server.contracts.get(id)).cards[0].question
    question = Seen.of(Question { ..shown, subject: :clause(each(pay_in_90, pay_in_30)) })
    expect lena.send(Server.deciding.decide(id, 1, question, :accept, "")) fails e
      and e.message == "That point has changed, or no longer needs a decision."
  })
}

test "a mandatory clause isn't given up if its wording has changed since the lawyer saw it" {
  play(() => {
    Office { lena, sam } = open_office()
    id = paste(sam, [pay_in_90])
    replacing = decision_call(lena, id, "Clause 1", :accept_in_place)
    waiving = decision_call(lena, id, "Missing", :accept)
    edit_entry(lena, "Payment", it => { it.preferred = pay_in_30.replace("30", "7") })
    edit_entry(lena, "Governing law", it => { it.preferred = "Irish law applies." })
    expect lena.send(replacing) fails e and e.message.contains("changed its entry in the book")
    expect lena.send(waiving) fails e and e.message.contains("That point has changed")
    expect standings(sam, id) == ["Clause 1, Payment: waiting", "Missing, Governing law: waiting"]
  })
}

test "a decision is refused if the contract was renamed since the lawyer saw it" {
  play(() => {
    Office { lena, sam } = open_office()
    id = paste(sam, [audit], customer: "Acme")
    late = decision_call(lena, id, each("Clause 1", "Missing"), :accept)
    name = sam.send(Server.contracts.get(id)).name
    renamed =
      each(ContractName { ..name, customer: "Zenith" }, ContractName { ..name, title: "Resale" })
    _ = sam.send(Server.contracts.rename(id, calls.Edit.of(name, renamed)))
    expect lena.send(late) fails e and e.code == "changed_elsewhere"

    settle(lena, id, "Clause 1", :accept)
    expect standings(sam, id)[0] == "Clause 1, new: accepted"
  })
}

test "of two lawyers who decide at once, one succeeds and the other is told" (races: Races) {
  set_time_limit(2m)
  play(() => {
    Office { lena, sam } = open_office()
    lawyers = [lena, invited("omar", :lawyer).0]
    simulate(only: [], () => {
      for delays in races {
        id = paste(sam, [audit])
        answers = [
          decision_call(sam, id, "Clause 1", :accept),
          decision_call(sam, id, "Clause 1", :refuse),
        ]
        replies = tasks.map_index(2, i => {
          scenarios.wait(1ms * delays[i])
          lawyers[i].post_call(answers[i])
        })

        told = replies.map(reply => reply.contains("Someone has just decided this point"))
        expect told[0] != told[1]
        expect standings(sam, id)[0].ends_with(if told[0] { "refused" } else { "accepted" })
      }
    })
  })
}

test "a decision is saved once, even if the server crashes or its disk fails" {
  play(() => {
    Office { lena, sam } = open_office()
    id = paste(sam, [audit])
    (same_call, accepting) =
      (lena.with_header("idempotency-key", "k1"), decision_call(lena, id, "Clause 1", :accept))
    _ = simulate(() => same_call.post_call(accepting))
    same_call.send(accepting)
    expect sam.send(Server.contracts.get(id)).cards[0].question.last_ruling == 0
  })
}

// ## Through the page

test "a lawyer decides, and the salesperson sees what's left" with test_tabs {
  play(() => {
    Office { lena, sam } = open_office()
    address = "/contracts/{paste(sam, [pay_in_90, audit])}"
    (legal, sales) = (lena.open_tab(address), sam.open_tab(address))
    expect legal.count(css(".point form")) == 3 and sales.count(css(".point form")) == 0

    legal.click("Accept in place of ours: Clause 1: Payment")
    legal.click("Refuse: Clause 2: Not in the book")
    expect legal.has_text(css("#point-clause-2"), "Say why, so that sales knows what to ask for.")
    legal.type("Note on Clause 2: Not in the book", "No visits.")
    legal.click("Refuse: Clause 2: Not in the book")

    expect becomes_true(5s, () => sales.is_visible("No visits."))
    expect sales.is_visible("2 points block signing")
    expect sales.texts(css(".opinion strong"))
      == ["Accepted in place of ours by lena", "Refused by lena"]
    expect sales.texts(css(".blockers > *")) == [
      "Take back to the customer",
      "Clause 2: Not in the book",
      "Waiting for a lawyer",
      "Missing: Governing law",
    ]
    sales.click("Contracts")
    expect sales.texts(css("td .badge, .blocking")) == ["Changes needed", "1 refused, 1 waiting"]

    legal.click("Accept without it: Missing: Governing law")
    legal.click("Change the decision on Clause 2: Not in the book")
    legal.click("Accept: Clause 2: Not in the book")
    expect legal.is_visible("Ready to sign") and legal.count(css(".point form")) == 0
  })
}

test "a lawyer can accept a clause and still require ours" with test_tabs {
  play(() => {
    Office { lena, sam } = open_office()
    tab = lena.open_tab("/contracts/{paste(sam, [pay_in_90, english_law])}")
    tab.click("Accept, but still require ours: Clause 1: Payment")
    expect tab.texts(css(".blockers button")) == ["Missing: Payment"]
  })
}

test "a decision is made once, whatever the network does" with test_tabs {
  play(() => {
    Office { lena, sam } = open_office()
    id = paste(sam, [audit])
    tab = lena.open_tab("/contracts/{id}")
    tab.set_network(each(:lost_request(1), :lost_reply(1), :repeat(5s)))
    tab.click("Accept: Clause 1: Not in the book")
    wait(45s)
    expect tab.texts(css(".opinion strong")) == ["Accepted by lena"]
    expect sam.send(Server.contracts.get(id)).cards[0].question.last_ruling == 0
  })
}

test "a replacement stays beside the clause that it replaces, whatever the book gains"
    with test_tabs {
  play(() => {
    Office { lena, sam } = open_office()
    id = paste(sam, [pay_in_90, english_law])
    settle(lena, id, "Clause 1", :accept_in_place)
    closer: entries.WordingText = each(pay_in_90, pay_in_90.replace("shall", "may"))
    edit_entry(lena, "Publicity", it => { it.preferred = closer })

    tab = lena.open_tab("/contracts/{id}")
    expect tab.texts(css(".point h3, .opinion strong"))
      == ["Clause 1 Payment", "Accepted in place of ours by lena"]
    tab.click("Change the decision on Clause 1: Payment")
    tab.click("Accept, but still require ours: Clause 1: Payment")
    expect tab.texts(css(".blockers button")) == ["Missing: Payment"]
  })
}

test "a clause isn't said to replace ours once that has been reworded" with test_tabs {
  play(() => {
    Office { lena, sam } = open_office()
    id = paste(sam, [pay_in_90, english_law])
    settle(lena, id, "Clause 1", :accept_in_place)
    edit_entry(lena, "Payment", it => { it.preferred = pay_in_30.replace("30", "7") })

    tab = sam.open_tab("/contracts/{id}")
    expect tab.texts(css(".blockers button")) == ["Missing: Payment"]
    expect tab.texts(css(".opinion strong")) == ["Accepted by lena"]
  })
}

test "a decision stands after its lawyer is demoted or disabled" with test_tabs {
  is_disabled = each(false, true)
  play(() => {
    (sam, (omar, omar_id)) = (open_small_office().sam, invited("omar", :lawyer))
    id = paste(sam, [pay_in_60])
    settle(omar, id, "Clause 1", :accept_in_place)
    signed_in("admin").send(
      if is_disabled {
        Server.people.set_disabled(omar_id, true)
      } else {
        Server.people.set_role(omar_id, :salesperson)
      }
    )

    tab = sam.open_tab("/contracts/{id}")
    expect tab.texts(css(".opinion strong")) == ["Accepted in place of ours by omar"]
    tab.click("Mark as signed")
    tab.click("It's signed")
    expect tab.has_text(css("aside"), "Draft 1 was marked as signed by sam")
  })
}
