import test_tabs { css }
import server/scenarios
import ./account { joined, signed_in }
import ./fixtures { is_ready, paste }
import ./main { play }
import ./people { invited }

test "only a lawyer loads the sample, and only into an empty book" with scenarios, test_tabs {
  play(() => {
    expect joined("sam").send(Server.sample.load()) fails e and e.kind is :forbidden
    admin = signed_in("admin")
    tab = admin.open_tab("/book")
    tab.click("Load a sample book and contract")
    expect tab.texts(css(".blockers button")) == [
      "Clause 2: Payment",
      "Clause 5: Limit of liability",
      "Clause 6: Not in the book",
      "Missing: Data protection",
    ]
    entries = admin.send(Server.book.list()).map(it => it.entry)
    expect entries.size == 8 and entries.all(it => it.headings.map(row => row.text) == [it.title])
    expect admin.send(Server.sample.load()) fails e and e.kind is :invalid
  })
}

test "the sample's wordings pass under their titles" with scenarios {
  play(() => {
    admin = signed_in("admin")
    _ = admin.send(Server.sample.load())
    headed = admin.send(Server.book.list()).map(it => "{it.entry.title}. {it.entry.preferred}")
    expect is_ready(admin, paste(admin, headed.map(it => it[..])))
  })
}

test "a lawyer takes the sample contract through to signing" with scenarios, test_tabs {
  play(() => {
    tab = invited("lena", :lawyer).0.open_tab("/book")
    tab.click("Load a sample book and contract")
    expect tab.is_visible("4 points block signing")
    tab.click("Accept in place of ours: Clause 2: Payment")
    tab.click("Accept in place of ours: Clause 5: Limit of liability")
    tab.click("Accept: Clause 6: Not in the book")
    expect tab.texts(css(".blockers button")) == ["Missing: Data protection"]
    tab.click("Accept without it: Missing: Data protection")
    tab.click("Mark as signed")
    tab.click("It's signed")
    tab.click("Contracts")
    expect tab.texts(css(".row-link, td .badge")) == ["Larkspur Logistics", "Signed"]
  })
}
