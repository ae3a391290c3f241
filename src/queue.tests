import test_tabs { css }
import server/scenarios { wait }
import ./closing
import ./fixtures {
  Office, audit, english_law, open_office, paste, pay_in_30, pay_in_90, revise, settle,
}
import ./main { play }

with scenarios

test "the queue has just the waiting points, with the oldest draft first" with test_tabs {
  play(() => {
    Office { lena, sam } = open_office()
    acme = paste(sam, [audit], customer: "Acme")
    settle(lena, paste(sam, [pay_in_90, audit], customer: "Birch"), "Clause 2", :refuse)
    _ = paste(sam, [pay_in_30, english_law], customer: "Clear")
    sam.send(Server.closing.drop(paste(sam, [audit], customer: "Dropped"), 1))
    wait(1m)
    revise(sam, acme, [pay_in_30, english_law, audit])

    tab = lena.open_tab("/queue")
    expect tab.is_visible("3 points in 2 contracts, oldest draft first")
    expect tab.texts(css("nav .badge")) == ["2"]
    expect tab.texts(css(".request h2, .request .badge")) == [
      "Birch",
      "Clause 1: Payment",
      "Missing: Governing law",
      "Acme",
      "Clause 3: Not in the book",
    ]
    expect tab.is_visible("MSA · sam · Draft 2, pasted now")
    tab.click("Review Acme")
    expect tab.address() == "/contracts/{acme}"
  })
}

test "an empty queue says so, and a long list of points is cut short" with test_tabs {
  play(() => {
    Office { lena, sam } = open_office()
    expect lena.open_tab("/queue").is_visible("Nothing is waiting for a lawyer.")
    _ = paste(sam, [audit; 9])
    expect lena.open_tab("/queue").is_visible("and 3 more")
  })
}

test "a salesperson has no queue" with test_tabs {
  play(() => {
    sam = open_office().sam
    expect sam.open_tab("/").texts(css("header nav a")) == ["Contracts", "Clause book"]
    expect sam.send(Server.queue.list()) fails e and e.kind is :forbidden
  })
}
