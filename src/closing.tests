import tasks
import test_tabs { css }
import server/scenarios { becomes_true }
import ./account { joined }
import ./contracts
import ./fixtures {
  Office, Races, audit, decision_call, edit_entry, english_law, expect_unsignable, open_office,
  paste, pay_in_30, pay_in_45, pay_in_90, publicity, revise, settle, standings,
}
import ./main { play }

with scenarios

test "a contract isn't signed while a point is waiting, refused or missing" {
  play(() => {
    Office { lena, sam } = open_office()
    (waiting, refused) =
      (paste(sam, [pay_in_90, english_law]), paste(sam, [pay_in_90, english_law]))
    settle(lena, refused, "Clause 1", :refuse)
    for id in [waiting, refused, paste(sam, [pay_in_30])] {
      expect_unsignable(sam, id)
      expect_unsignable(lena, id)
    }
  })
}

test "a contract isn't signed by an outsider, or from a screen with an earlier draft" {
  play(() => {
    sam = open_office().sam
    id = paste(sam, [pay_in_30, english_law])
    expect joined("tess").send(Server.closing.sign(id, 1)) fails e and e.kind is :not_found
    revise(sam, id, [pay_in_45, english_law])
    expect sam.send(Server.closing.sign(id, 1)) fails e and e.message.starts_with("Draft 2 has")
  })
}

test "if a signing and a refusal race, only one of them happens" (races: Races) {
  set_time_limit(2m)
  play(() => {
    Office { lena, sam } = open_office()
    simulate(only: [], () => {
      for delays in races {
        id = paste(sam, [pay_in_90, english_law])
        settle(lena, id, "Clause 1", :accept_in_place)
        racing = [
          (sam, Server.closing.sign(id, 1)),
          (lena, decision_call(lena, id, "Clause 1", :refuse)),
        ]
        replies = tasks.map_index(2, i => {
          scenarios.wait(1ms * delays[i])
          racing[i].0.post_call(racing[i].1)
        })

        expect replies.count(reply => reply.status() == 400) == 1
        shown = lena.send(Server.contracts.get(id))
        expect (shown.stage is :open) == (shown.cards[0].standing is :refused)
      }
    })
  })
}

test "a signed contract never changes, even if the book does" {
  play(() => {
    Office { lena, sam } = open_office()
    id = paste(sam, [pay_in_90, publicity])
    settle(lena, id, "Clause 1", :accept_in_place)
    settle(lena, id, "Missing", :accept)
    cards = sam.send(Server.contracts.get(id)).cards
    sam.send(Server.closing.sign(id, 1))

    frozen = "This contract has been signed, so it can't be changed."
    expect revise(sam, id, [audit]) fails e and e.message == frozen
    expect settle(lena, id, "Clause 1", :refuse) fails e and e.message == frozen
    expect sam.send(Server.closing.drop(id, 1)) fails e and e.message == frozen
    expect lena.send(Server.closing.reopen(id)) fails e and e.message == frozen
    for title in ["Payment", "Publicity", "Governing law"] {
      edit_entry(lena, title, it => { it.preferred = "{title} is as we say." })
    }

    expect sam.send(Server.contracts.get(id)).cards == cards
  })
}

test "another salesperson can't drop or reopen a contract" {
  play(() => {
    (id, tess) = (paste(open_office().sam, [audit]), joined("tess"))
    expect tess.send(Server.closing.drop(id, 1)) fails e and e.kind is :not_found
    expect tess.send(Server.closing.reopen(id)) fails e and e.kind is :not_found
  })
}

// ## Through the page

test "a salesperson marks a clear contract as signed" with test_tabs {
  play(() => {
    sam = open_office().sam
    tab = sam.open_tab("/contracts/{paste(sam, [pay_in_30, english_law])}")
    tab.click("Mark as signed")
    tab.click("It's signed")
    expect tab.has_text(css("aside"), "Draft 1 was marked as signed by sam on Mar 1, 2027")
    expect not tab.is_visible("Paste a revised draft")
    tab.click("Contracts")
    expect tab.texts(css("td .badge")) == ["Signed"]
    expect tab.texts(css(".stats dd")) == ["0", "0", "0", "1"]
  })
}

test "a signing that the book has overtaken is refused, and says why" with test_tabs {
  play(() => {
    Office { lena, sam } = open_office()
    tab = sam.open_tab("/contracts/{paste(sam, [pay_in_30, english_law])}")
    tab.click("Mark as signed")
    edit_entry(lena, "Publicity", it => { it.is_mandatory = true })
    tab.click("It's signed")
    expect becomes_true(5s, () => tab.has_text(css("body"), "Something blocks signing now."))
    expect tab.is_visible("1 point blocks signing")
  })
}

test "a dropped contract takes no decisions until it's reopened" with test_tabs {
  play(() => {
    Office { lena, sam } = open_office()
    id = paste(sam, [audit])
    tab = lena.open_tab("/contracts/{id}")
    expect not tab.is_visible("Mark as signed")
    tab.click("Drop")
    tab.click("Drop it")
    expect tab.count(css(".point form")) == 0
    expect settle(lena, id, "Clause 1", :accept) fails e and e.message.contains("has been dropped")
    tab.click("Reopen")
    tab.click("Accept: Clause 1: Not in the book")
    expect standings(sam, id)[0] == "Clause 1, new: accepted"
  })
}
