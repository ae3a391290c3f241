// The list of other contracts' decisions, as people read it on a card.
import calls
import tasks
import test_tabs { BrowserTab, css }
import server/scenarios { TestClient, wait }
import ./book
import ./closing
import ./contracts { ContractName }
import ./deciding
import ./fixtures {
  Office, decided_before, decision_call, edit_entry, entry_called, expect_unsignable, is_ready,
  open_small_office, paste, paste_as_written, pay_in_30, pay_in_45, pay_in_60, revise, set_headings,
  settle, standings, zebras,
}
import ./main { play }
import ./people { invited }

with scenarios, test_tabs

// Returns the id of a new contract whose one clause has been refused.
fn refused_for(owner: TestClient, lawyer: TestClient, customer: Str) -> Text {
  id = paste(owner, [pay_in_60], customer: customer)
  settle(lawyer, id, "Clause 1", :refuse)
  id
}

// All that a contract's lists say, from the top.
fn listed(reader: TestClient, id: Str) -> List<Text> {
  tab = reader.open_tab("/contracts/{id}?part=whole")
  texts = tab.texts(css(".decided-before :is(h4, a, .badge), .decided-before p:not(:has(a))"))
  tab.close()
  texts
}

// Only the links, and any count after them.
fn named(tab: BrowserTab) -> List<Text> { tab.texts(css(".decided-before a, .decided-before > p")) }

const refusal = "Refused by lena on Mar 1, 2027, 9:00 AM"

test "a card lists a refusal of the same words, however they're numbered and spaced" {
  play(() => {
    Office { lena, sam } = open_small_office()
    acme = paste(sam, [pay_in_60])
    wait(90m)
    seen = calls.Seen.of(lena.send(Server.contracts.get(acme)).cards[0].question)
    lena.send(Server.deciding.decide(acme, 1, seen, :refuse, "Finance says no."))
    wait(1h)
    birch =
      paste_as_written(sam, ["7. {pay_in_60.replace("invoice ", "invoice\n")}"], customer: "Birch")
    for reader in [lena, sam] {
      expect listed(reader, birch) == [
        "Decided before",
        "Acme: MSA",
        "Refused by lena on Mar 1, 2027, 10:30 AM",
        "“Finance says no.”",
      ]
      tab = reader.open_tab("/contracts/{birch}")
      expect tab.texts(css(".point .status")) == ["Needs a lawyer"]
      expect not tab.is_visible("Draft a reply")
      tab.click("Acme: MSA")
      expect tab.address() == "/contracts/{acme}" and tab.texts(css("h1")) == ["Acme"]
    }
  })
}

test "an acceptance in a signed contract is listed, and settles nothing in another" {
  play(() => {
    Office { lena, sam } = open_small_office()
    acme = paste(sam, [pay_in_60])
    settle(lena, acme, "Clause 1", :accept_in_place)
    sam.send(Server.closing.sign(acme, 1))
    signed = lena.send(Server.contracts.get(acme))

    birch = paste(sam, [pay_in_60], customer: "Birch")
    expect listed(lena, birch) == [
      "Decided before",
      "Acme: MSA",
      "Signed",
      "Accepted in place of ours by lena on Mar 1, 2027, 9:00 AM",
    ]
    expect standings(lena, birch) == ["Clause 1, Payment: waiting"]
    expect_unsignable(sam, birch)

    settle(lena, birch, "Clause 1", :accept_in_place)
    expect listed(lena, birch).is_empty() and is_ready(sam, birch)
    expect lena.send(Server.contracts.get(acme)) == signed
  })
}

test "a contract has one line, for its last decision, under the name that it has now" {
  play(() => {
    Office { lena, sam } = open_small_office()
    acme = paste(sam, [pay_in_60])
    settle(lena, acme, "Clause 1", :accept_in_place)
    cedar = refused_for(sam, lena, "Cedar")
    settle(lena, acme, "Clause 1", :refuse)
    birch = paste(sam, [pay_in_60], customer: "Birch")
    expect listed(lena, birch) == [
      "Decided before",
      "Acme: MSA",
      refusal,
      "“Too risky.”",
      "Cedar: MSA",
      refusal,
      "“Too risky.”",
    ]
    expect listed(lena, cedar).is_empty()

    name = ContractName { customer: "Acme", title: "MSA" }
    renaming = calls.Edit.of(name, ContractName { ..name, customer: "Acme Group" })
    _ = lena.send(Server.contracts.rename(acme, renaming))
    expect named(lena.open_tab("/contracts/{birch}")) == ["Acme Group: MSA", "Cedar: MSA"]
  })
}

test "a dropped contract that lost the clause is listed, but only for exactly its words" {
  play(() => {
    Office { lena, sam } = open_small_office()
    acme = refused_for(sam, lena, "Acme")
    revise(sam, acme, [pay_in_30])
    sam.send(Server.closing.drop(acme, 2))
    birch = paste(sam, [pay_in_60], customer: "Birch")
    expect listed(lena, birch)
      == ["Decided before", "Acme: MSA", "Dropped", refusal, "“Too risky.”"]
    set_headings(lena, "Payment", ["Payment"])
    for words in ["Payment. {pay_in_60}", pay_in_60.replace(".", "")] {
      expect listed(lena, paste(sam, [words], customer: "Birch")).is_empty()
    }

    tab = lena.open_tab("/contracts/{birch}")
    tab.click("Acme: MSA")
    expect tab.is_visible("Reopen")
  })
}

test "the newest three decisions are listed, and the rest are counted" {
  play(() => {
    Office { lena, sam } = open_small_office()
    ids = List.filled_by(5, at => paste(sam, [pay_in_60], customer: "C{at + 1}"))
    birch = paste(sam, [pay_in_60], customer: "Birch")
    tab = lena.open_tab("/contracts/{birch}")
    for number in [2, 5, 1] { settle(lena, ids[number - 1], "Clause 1", :refuse) }
    tab.reload()
    expect named(tab) == ["C1: MSA", "C5: MSA", "C2: MSA"]
    for number in [4, 3] { settle(lena, ids[number - 1], "Clause 1", :refuse) }
    tab.reload()
    expect named(tab) == ["C3: MSA", "C4: MSA", "C1: MSA", "and 2 more"]
  })
}

test "a clause that isn't in the book has a list, and an omission has none" {
  play(() => {
    Office { lena, sam } = open_small_office()
    (acme, birch) = (paste(sam, [zebras]), paste(sam, [zebras], customer: "Birch"))
    for name in ["Clause 1", "Missing"] { settle(lena, acme, name, :accept) }
    expect listed(lena, birch)
      == ["Decided before", "Acme: MSA", "Accepted by lena on Mar 1, 2027, 9:00 AM"]
    expect lena.open_tab("/contracts/{birch}").texts(css(".point :is(h3, h4)"))
      == ["Clause 1 Not in the book", "Decided before", "Missing Payment"]
  })
}

test "a salesperson's list and count leave out a colleague's contracts" {
  play(() => {
    (Office { lena, sam }, tess) = (open_small_office(), invited("tess").0)
    birch = paste(sam, [pay_in_60], customer: "Birch")
    for number in 1..=4 { _ = refused_for(tess, lena, "T{number}") }
    expect listed(sam, birch).is_empty()
    _ = refused_for(sam, lena, "Acme")
    _ = refused_for(tess, lena, "T5")
    expect named(sam.open_tab("/contracts/{birch}")) == ["Acme: MSA"]
    expect named(lena.open_tab("/contracts/{birch}"))
      == ["T5: MSA", "Acme: MSA", "T4: MSA", "and 3 more"]
  })
}

test "a line outlasts a restart and a lapsed replacement, and goes once its words pass" {
  play(() => {
    Office { lena, sam } = open_small_office()
    (acme, birch) = (paste(sam, [pay_in_60]), paste(sam, [pay_in_60], customer: "Birch"))
    settle(lena, acme, "Clause 1", :accept_in_place)
    edit_entry(lena, "Payment", it => { it.preferred = pay_in_45 })
    scenarios.kill()
    scenarios.start([])
    expect listed(lena, birch)[2].starts_with("Accepted in place of ours by lena")
    edit_entry(lena, "Payment", it => { it.preferred = pay_in_60 })
    expect listed(lena, birch).is_empty()
  })
}

test "once its entry is removed, a replacement is only called one in the history and the list" {
  play(() => {
    Office { lena, sam } = open_small_office()
    (acme, birch) = (paste(sam, [pay_in_60]), paste(sam, [pay_in_60], customer: "Birch"))
    settle(lena, acme, "Clause 1", :accept_in_place)
    payment = entry_called(lena, "Payment")
    lena.send(Server.book.remove(payment.id, calls.Seen.of(payment.entry)))

    tab = lena.open_tab("/contracts/{acme}")
    expect tab.is_visible("Ready to sign")
    expect tab.texts(css(".point h3, .opinion strong"))
      == ["Clause 1 Not in the book", "Accepted by lena"]
    tab.click("History")
    expect tab.texts(css(".record strong, .verdict"))
      == ["Clause 1: Payment", "lena accepted these words in place of ours"]
    expect standings(sam, birch) == ["Clause 1, new: waiting"]
    expect listed(lena, birch)[2] == "Accepted in place of ours by lena on Mar 1, 2027, 9:00 AM"
  })
}

test "a dropped contract is marked on its screen and in both lists, until it's reopened" {
  play(() => {
    Office { lena, sam } = open_small_office()
    (acme, birch) = (refused_for(sam, lena, "Acme"), paste(sam, [pay_in_60], customer: "Birch"))
    wait(1h)
    (tab, overview) = (lena.open_tab("/contracts/{acme}"), lena.open_tab("/"))
    tab.click("Drop")
    tab.click("Drop it")
    expect tab.is_visible("This contract was dropped by lena on Mar 1, 2027, 10:00 AM.")
    overview.reload()
    expect overview.texts(css(".row-link, td .badge")) == ["Birch", "With legal", "Acme", "Dropped"]
    expect listed(lena, birch)[1..4] == ["Acme: MSA", "Dropped", refusal]

    tab.click("Reopen")
    overview.reload()
    expect overview.texts(css(".row-link, td .badge, .blocking"))[..3]
      == ["Acme", "Changes needed", "1 refused"]
    expect listed(lena, birch)[1..3] == ["Acme: MSA", refusal]
  })
}

test "lawyers who decide the same words at once in two contracts both succeed" {
  play(() => {
    (Office { lena, sam }, omar) = (open_small_office(), invited("omar", :lawyer).0)
    acme = paste(sam, [pay_in_60])
    cedar = paste(sam, [pay_in_60], customer: "Cedar")
    birch = paste(sam, [pay_in_60], customer: "Birch")
    late = decision_call(lena, birch, "Clause 1", :accept_in_place)
    racing = [
      decision_call(lena, acme, "Clause 1", :refuse),
      decision_call(omar, cedar, "Clause 1", :accept),
    ]
    _ = tasks.map_index(2, at => [lena, omar][at].send(racing[at]))
    lines = decided_before(sam.send(Server.contracts.get(birch)).cards[0])
    expect lines.map(it => "{it.customer} {it.opinion.verdict.name} {it.opinion.lawyer}").sorted()
      == ["Acme refused lena", "Cedar accepted omar"]

    // Her screen had no list when it was drawn.
    lena.send(late)
    expect is_ready(sam, birch)
  })
}
